import icons { Icon }
import ../rules/cards { Subject }

// These are in the same order as the headlines.
const emblems = [
  icons.bird, icons.sprout, icons.target, icons.clock, icons.croissant, icons.droplets,
  icons.ghost, icons.cat, icons.fish, icons.fence, icons.music, icons.amphora,
  icons.cherry, icons.telescope, icons.mail, icons.flower, icons.store, icons.shovel,
  icons.venetian_mask, icons.footprints, icons.cloud_drizzle, icons.egg, icons.wrench, icons.spool,
]

pub view Emblem(subject: Subject) {
  <Icon name={emblems[subject]}/>
}

// The panel beside the map, which has whatever there is to do at this time of day.
import ../session
import ./composer { Composer }
import ./newsstand { Newsstand }

pub view Desk() {
  <section class="desk" aria-label="Your desk">
    match session.game.phase {
      :printing => <Composer/>
      else => <Newsstand/>
    }
  </section>
}

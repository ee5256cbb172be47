// What the computer's editors print and check. Each looks at its own hand, and at nobody else's.
import random { Rng }
import ./cards { Card, Level, levels }
import ./game { Edition, Game }
import ./paper { Paper }
import ./standing { favorite }
import ./story { Story }
import ./suspicion { dossier, honesty_never_hurts }
import ./town { House, houses }

// Both numbers are readers that a check could be expected to turn. `nerve` is how many an editor
// will risk on a bluff, and `bar` is how many it takes to pay for a check.
pub table Temper | label: Str    | nerve: Size | bar: Size {
  stickler       | "a stickler"  | 2           | 4
  chancer        | "a chancer"   | 5           | 5
  scoundrel      | "a scoundrel" | 8           | 6
}

// An editor's mood adds up to this much, so that nobody can be read for certain.
const most_extra_nerve = 7
const most_extra_bar = 24

const doorsteps_considered = 16

// The tempers are dealt afresh in each town, and the player has to work them out.
pub fn temper(seed: Int, paper: Paper) -> Temper {
  var rng = random.stream(seed, 2)
  rng.sample(Temper.all, 3)[Int(paper)]
}

// Each decision has its own dice, so that it can't depend on what another editor was dealt.
fn dice(game: Game, paper: Paper) -> Rng {
  part_of_day = if game.phase == :printing { 100 } else { 200 }
  random.stream(game.seed, part_of_day + 10 * game.day + Int(paper))
}

// The biggest bluff that the editor dares, made with the dullest card, or else the best card told
// truthfully. It's none if nobody in town would take the paper.
pub fn choose_edition(game: Game, paper: Paper) -> Edition? {
  // It opens no hand but its own, turns over no card, and doesn't work out the deal from the seed.
  claim before Game.hand(_, whose) { whose == paper }
  claim never uses Story.truth
  claim never uses Story.is_honest
  claim never uses Story.is_standing_lie
  claim never uses Story.check
  claim never uses cards.deal

  var rng = dice(game, paper)
  hand = game.hand(paper)
  best = try hand.max_by(card => card.truth)
  dullest = try hand.min_by(card => card.truth)
  nerve = temper(game.seed, paper).nerve + rng.between(0, most_extra_nerve)
  for claimed in levels.filter(level => level > best.truth).reversed() {
    doorstep = try choose_doorstep(game, paper, dullest, claimed, edit rng)
    risk = dossier(game, Story(paper, game.day, dullest, claimed, doorstep))
    if not risk.is_worth_checking(nerve) {
      return Edition { subject: dullest.subject, claimed, doorstep }
    }
  }

  doorstep = try choose_doorstep(game, paper, best, best.truth, edit rng)
  Edition { subject: best.subject, claimed: best.truth, doorstep }
}

// The best of a few doorsteps. A reader who isn't loyal yet counts double.
fn choose_doorstep(game: Game, paper: Paper, card: Card, claimed: Level, edit rng: Rng) -> House? {
  wary = game.wariness(paper)
  worth = houses().map(house => if favorite(game.stories, house) == paper { 1 } else { 2 })
  doorsteps = rng.sample(houses().filter(house => not wary.today.has(house)), doorsteps_considered)
  doorsteps.max_by(doorstep => {
    sales = Story(paper, game.day, card, claimed, doorstep).forecast(game.town, wary)
    sales.sum(sale => worth[sale.house])
  })
}

// How many readers this editor has to expect to turn tonight, to pay for a check.
fn bar_tonight(game: Game, paper: Paper) -> Size {
  claim 4 <= result <= 30

  var rng = dice(game, paper)
  temper(game.seed, paper).bar + rng.between(0, most_extra_bar)
}

// The position of the most promising story, if it's worth the fee.
pub fn choose_check(game: Game, paper: Paper) -> Size? {
  // It checks exactly when a story that it may check is worth it, and then takes the best.
  claim if result is some(best) {
    game.can_check(paper, best) and is_tempting(game, paper, best)
  }

  claim if result is some(best) {
    every at in 0..game.stories.size {
      if game.can_check(paper, at) { ranks_with_or_above(game, best, at) }
    }
  }

  claim if result is none {
    every at in 0..game.stories.size {
      not (game.can_check(paper, at) and is_tempting(game, paper, at))
    }
  }

  // In no mood does it pay to check what can't be a lie, or to turn a mere handful of readers.
  claim if result is some(best) {
    game.stories[best].claimed > 1 and dossier(game, game.stories[best]).reach >= 5
  }

  // secrecy.stet proves that the cards make no difference, but the seed could give them away too.
  claim never uses cards.deal

  bar = bar_tonight(game, paper)
  best = try game.checkable(paper).max_by(at => dossier(game, game.stories[at]).promise())
  if dossier(game, game.stories[best]).is_worth_checking(bar) { best } else { none }
}

// The older story wins a tie.
pub spec fn ranks_with_or_above(game: Game, best: Size, other: Size) -> Bool {
  require best < game.stories.size and other < game.stories.size

  lead = dossier(game, game.stories[best]).promise() - dossier(game, game.stories[other]).promise()
  lead > 0 or (lead == 0 and best <= other)
}

pub spec fn is_tempting(game: Game, paper: Paper, position: Size) -> Bool {
  position < game.stories.size
    and dossier(game, game.stories[position]).is_worth_checking(bar_tonight(game, paper))
}

// Take two ways that an evening in a town might have come about. If a rival checks nothing in one,
// then in the other it doesn't check a story that's as safe as one that it passed over.
pub proof fn honesty_never_brings_a_check(
  spared: Game,
  passed_over: Size,
  safer: Game,
  position: Size,
  rival: Paper,
) {
  require spared.seed == safer.seed and spared.day == safer.day and position < safer.stories.size
  require spared.can_check(rival, passed_over) and choose_check(spared, rival) is none
  require dossier(safer, safer.stories[position])
    .is_as_safe_as(dossier(spared, spared.stories[passed_over]))
  claim choose_check(safer, rival) != position

  honesty_never_hurts(
    dossier(safer, safer.stories[position]),
    dossier(spared, spared.stories[passed_over]),
    bar_tonight(spared, rival),
  )
}

// What the computer's editors print and check. Each looks at its own hand, and at nobody else's.
import random { Rng }
import ./cards { Card, Level, levels }
import ./game { Edition, Game }
import ./paper { Paper }
import ./standing { favorite, wary_of }
import ./story { Story }
import ./suspicion { dossier }
import ./town { House, houses }

// Both numbers are readers that a check could be expected to turn. `nerve` is how many an editor
// will risk on a bluff, and `bar` is how many it takes to pay for a check.
pub table Temper | label: Str    | nerve: Size | bar: Size {
  stickler       | "a stickler"  | 2           | 4
  chancer        | "a chancer"   | 5           | 5
  scoundrel      | "a scoundrel" | 8           | 6
}

// An editor's mood adds up to this much, so that nobody can be read for certain.
const most_extra_nerve = 7
const most_extra_bar = 24

const doorsteps_considered = 16

// The tempers are dealt afresh in each town, and the player has to work them out.
pub fn temper(seed: Int, paper: Paper) -> Temper {
  var rng = random.stream(seed, 2)
  rng.sample(Temper.all, 3)[Int(paper)]
}

// Each decision has its own dice, so that it can't depend on what another editor was dealt.
fn dice(game: Game, paper: Paper) -> Rng {
  part_of_day = if game.phase == :printing { 100 } else { 200 }
  random.stream(game.seed, part_of_day + 10 * game.day + Int(paper))
}

// The biggest bluff that the editor dares, made with the dullest card, or else the best card told
// truthfully. It's none if nobody in town would take the paper.
pub fn choose_edition(game: Game, paper: Paper) -> Edition? {
  var rng = dice(game, paper)
  hand = game.hand(paper)
  best = try hand.max_by(card => card.truth)
  dullest = try hand.min_by(card => card.truth)
  nerve = temper(game.seed, paper).nerve + rng.between(0, most_extra_nerve)
  for claimed in levels.filter(level => level > best.truth).reversed() {
    doorstep = try choose_doorstep(game, paper, dullest, claimed, edit rng)
    risk = dossier(game, Story(paper, game.day, dullest, claimed, doorstep))
    if not risk.is_worth_checking(nerve) {
      return Edition { subject: dullest.subject, claimed, doorstep }
    }
  }

  doorstep = try choose_doorstep(game, paper, best, best.truth, edit rng)
  Edition { subject: best.subject, claimed: best.truth, doorstep }
}

// The best of a few doorsteps. A reader who isn't loyal yet counts double.
fn choose_doorstep(game: Game, paper: Paper, card: Card, claimed: Level, edit rng: Rng) -> House? {
  wary = wary_of(game.stories, paper)
  worth = houses().map(house => if favorite(game.stories, house) == paper { 1 } else { 2 })
  doorsteps = rng.sample(houses().filter(house => not wary.has(house)), doorsteps_considered)
  doorsteps.max_by(doorstep => {
    sales = Story(paper, game.day, card, claimed, doorstep).forecast(game.town, wary)
    sales.sum(sale => worth[sale.house])
  })
}

// The position of the most promising story, if it's worth the fee.
pub fn choose_check(game: Game, paper: Paper) -> Size? {
  var rng = dice(game, paper)
  bar = temper(game.seed, paper).bar + rng.between(0, most_extra_bar)
  best = try game.checkable(paper).max_by(at => dossier(game, game.stories[at]).promise())
  if dossier(game, game.stories[best]).is_worth_checking(bar) { best } else { none }
}

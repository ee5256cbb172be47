// How an editor weighs up someone else's story: the paper's past honesty, against the readers that
// a correction could still reach.
import ./cards { Level, cards_worth }
import ./game { Game, sunday }
import ./paper { Paper }
import ./standing { distrusts, times_cleared, times_exposed }
import ./story { Story, correction_lanes_a_night }

// What everyone can see about a face-down story.
pub data Dossier {
  claimed: Level,
  // How often its paper has been caught exaggerating, and how often cleared.
  exposed: Size,
  cleared: Size,
  is_one_too_many: Bool,
  // The readers that a correction could still turn against the paper, if it set out tonight.
  reach: Size,
}

// The story may be one that hasn't been printed yet.
pub fn dossier(game: Game, story: Story) -> Dossier {
  claim never panics
  claim terminates
  claim result.claimed == story.claimed

  // The record is this paper's own, and has just the stories that somebody checked.
  claim result.exposed
    == game.stories.count(past => was_checked(past, story.paper) and past.claimed > past.truth())
  claim result.cleared
    == game.stories.count(past => was_checked(past, story.paper) and past.claimed <= past.truth())

  // The reach is its readers, now and to come, who still trust it and aren't too far to get to.
  spec nights_left = sunday - game.day + 1
  claim result.reach == game.forecast(story).count(sale => {
    sale.lanes <= nights_left * correction_lanes_a_night
      and not distrusts(game.stories, sale.house, story.paper)
  })

  wary = game.wariness(story.paper)
  sales = story.forecast(game.town, wary)
  Dossier {
    claimed: story.claimed,
    exposed: times_exposed(game.stories, story.paper),
    cleared: times_cleared(game.stories, story.paper),
    is_one_too_many: is_one_too_many(game.stories, story.paper, story.day, story.claimed),
    reach: sales.count(
      sale => sale.lanes <= game.correction_range() and not wary.today.has(sale.house)
    ),
  }
}

spec fn was_checked(story: Story, paper: Paper) -> Bool {
  story.paper == paper and story.checker is not none
}

// Whether this day's claim leaves the paper with more of that size than a deck has cards to back.
pub fn is_one_too_many(stories: [Story], paper: Paper, day: Int, claimed: Level) -> Bool {
  others = stories.count(other => {
    other.paper == paper
      and other.day != day
      and other.claimed >= claimed
      and not other.is_exposed()
  })

  others >= cards_worth(claimed)
}

// How likely the story seems to be exaggerated, as a percentage.
pub fn Dossier.doubt(self) -> Int {
  claim 0 <= result <= 95

  // No card is duller than one star.
  if @claimed == 1 { return 0 }
  surplus = if @is_one_too_many { 40 } else { 0 }
  (10 + 5 * @claimed + 15 * @exposed - 10 * @cleared + surplus).clamp(5, 95)
}

// The readers that a check can be expected to turn, in hundredths.
pub fn Dossier.promise(self) -> Int { @doubt() * @reach }

// `bar` is how many readers an editor has to expect to turn before paying the fee.
pub fn Dossier.is_worth_checking(self, bar: Size) -> Bool {
  // Nobody pays for a check that couldn't turn a single reader.
  claim if result { @claimed > 1 and @reach > 0 }

  @promise() > 100 * bar
}

// The same claim, with a record that's as good or better, and a reach that's no longer.
pub spec fn Dossier.is_as_safe_as(self, other: Dossier) -> Bool {
  @claimed == other.claimed
    and @is_one_too_many == other.is_one_too_many
    and @exposed <= other.exposed
    and @cleared >= other.cleared
    and @reach <= other.reach
}

// A better record never brings on a check, and nor does a shorter reach.
pub proof fn honesty_never_hurts(safer: Dossier, riskier: Dossier, bar: Size) {
  require safer.is_as_safe_as(riskier)
  claim if safer.is_worth_checking(bar) { riskier.is_worth_checking(bar) }

  // And the record does count, until doubt is as low or as high as it goes.
  claim if safer.claimed > 1
      and (safer.exposed < riskier.exposed or safer.cleared > riskier.cleared) {
    safer.doubt() < riskier.doubt() or riskier.doubt() == 5 or safer.doubt() == 95
  }
}

// Trust, loyalty, money and the score. None of these is stored: each is worked out from the stories
// that have been printed, so nothing else can change them.
import ./paper { Paper }
import ./story { Story, Wariness, same_forecast }
import ./town { House, Town, houses }

pub const starting_purse = 10
pub const check_fee = 10
pub const points_per_household = 3

pub data Standing { key paper: Paper, purse: Int, loyal: Size, burned: Size, exposed: Size }

// What one household thinks of the papers.
pub data Opinion { favorite: Paper?, distrusted: List<Paper> }

pub fn distrusts(stories: [Story], house: House, paper: Paper) -> Bool {
  // A paper loses only those who bought one of its own exaggerations, and only after a check.
  claim if result {
    any story in stories {
      story.paper == paper
        and story.has_reader(house)
        and story.checker is not none
        and story.claimed > story.truth()
    }
  }

  // Even then, a reader trusts it until the correction arrives.
  claim if result {
    any story in stories {
      story.paper == paper and any sale in story.corrected() { sale.house == house }
    }
  }

  // It does lose everyone whom both a story and its correction have reached.
  claim every story in stories {
    every sale in story.corrected() {
      if story.paper == paper and sale.house == house { result }
    }
  }

  stories.any(story => story.paper == paper and story.has_burned(house))
}

pub fn wary_of(stories: [Story], paper: Paper) -> Set<House> {
  claim every house: House { result.has(house) == distrusts(stories, house, paper) }
  claim result.size == houses().count(house => distrusts(stories, house, paper))

  Set.of(houses().filter(house => distrusts(stories, house, paper)))
}

// Who will distrust a paper once its corrections have walked this many more lanes tonight.
pub fn wary_after(stories: [Story], paper: Paper, lanes: Int, town: Town) -> Set<House> {
  wary = wary_of(stories, paper)
  Set.of(houses().filter(house => {
    stories.any(story => story.paper == paper and story.will_burn(house, lanes, town, wary))
  }))
}

// How many stories and corrections a household has had from a paper.
pub fn deliveries(stories: [Story], house: House, paper: Paper) -> Int {
  bought = stories.count(story => story.paper == paper and story.has_reader(house))
  set_straight = stories.count(story => story.checker == paper and story.has_burned(house))
  bought + set_straight
}

// When a household first bought a paper, if it ever has.
fn first_bought(stories: [Story], house: House, paper: Paper) -> Int? {
  stories
    .filter_map(story => if story.paper == paper { story.time_of_sale(house) } else { none })
    .min()
}

// Deliveries count first, and then how early the paper was bought.
fn goodwill(stories: [Story], house: House, paper: Paper) -> (Int, Int) {
  (deliveries(stories, house, paper), -(first_bought(stories, house, paper) else Int.max_value()))
}

spec fn is_suitor(stories: [Story], house: House, paper: Paper) -> Bool {
  not distrusts(stories, house, paper) and deliveries(stories, house, paper) > 0
}

spec fn is_ahead(stories: [Story], house: House, paper: Paper, other: Paper) -> Bool {
  lead = deliveries(stories, house, paper) - deliveries(stories, house, other)
  was_first = first_bought(stories, house, paper) is some(time)
    and time < (first_bought(stories, house, other) else Int.max_value())
  lead > 0 or (lead == 0 and was_first)
}

// A household is loyal to the trusted paper that it has had most from. A tie goes to the one that
// it bought first, and a dead heat leaves it undecided.
pub fn favorite(stories: [Story], house: House) -> Paper? {
  claim every paper: Paper {
    (result == paper)
      == (is_suitor(stories, house, paper) and every other: Paper {
        other == paper
          or not is_suitor(stories, house, other)
          or is_ahead(stories, house, paper, other)
      })
  }

  suitors = Paper.all.filter(
    paper => not distrusts(stories, house, paper) and deliveries(stories, house, paper) > 0
  )
  best = try suitors.max_by(paper => goodwill(stories, house, paper))
  most = goodwill(stories, house, best)
  if suitors.count(paper => goodwill(stories, house, paper) == most) == 1 { best } else { none }
}

pub fn opinions(stories: [Story]) -> List<Opinion> {
  // The map is drawn from these, so it shows the same loyalty and trust that are scored.
  claim result.size == houses().size and every house: House {
    result[house].favorite == favorite(stories, house) and every paper: Paper {
      result[house].distrusted.has(paper) == distrusts(stories, house, paper)
    }
  }

  houses().map(house => Opinion {
    favorite: favorite(stories, house),
    distrusted: Paper.all.filter(paper => distrusts(stories, house, paper)),
  })
}

// A paper is due one coin from each household for each story bought, and the rest is fees.
pub spec fn coins_due(stories: [Story], paper: Paper) -> Int {
  starting_purse + stories.sum(story => coins_from(story, paper))
}

spec fn coins_from(story: Story, paper: Paper) -> Int {
  paid = if story.checker == paper { check_fee } else { 0 }
  damages = if story.checker is not none and story.claimed <= story.truth() { check_fee } else { 0 }
  (if story.paper == paper { story.households_reached() + damages } else { 0 }) - paid
}

// A paper earns a coin from each reader and pays for each check. If it's checked and found honest,
// it's given the checker's fee as damages.
pub fn purse(stories: [Story], paper: Paper) -> Int {
  claim result == coins_due(stories, paper)

  takings = stories.sum(story => if story.paper == paper { story.takings } else { 0 })
  checks = stories.count(story => story.checker == paper)
  starting_purse + takings + check_fee * (times_cleared(stories, paper) - checks)
}

pub fn times_cleared(stories: [Story], paper: Paper) -> Size {
  stories.count(story => story.paper == paper and story.is_cleared())
}

pub fn times_exposed(stories: [Story], paper: Paper) -> Size {
  stories.count(story => story.paper == paper and story.is_exposed())
}

pub fn standings(stories: [Story]) -> List<Standing> {
  claim result.size == Paper.all.size and every i, one in result {
    one.paper == Paper.all[i]
      and one.purse == purse(stories, one.paper)
      and one.loyal == houses().count(house => favorite(stories, house) == one.paper)
      and one.burned == houses().count(house => distrusts(stories, house, one.paper))
      and one.exposed == times_exposed(stories, one.paper)
  }

  favorites = houses().map(house => favorite(stories, house))
  Paper.all.map(paper => Standing {
    paper,
    purse: purse(stories, paper),
    loyal: favorites.count(chosen => chosen == paper),
    burned: wary_of(stories, paper).size,
    exposed: times_exposed(stories, paper),
  })
}

pub fn Standing.score(self) -> Int { @purse + points_per_household * @loyal }

// Who won the town. Papers with the same score share it.
pub fn winners(all: [Standing]) -> List<Paper> {
  claim every paper: Paper {
    result.has(paper) == any one in all {
      one.paper == paper and every other in all { other.score() <= one.score() }
    }
  }

  all.filter(one => all.all(other => other.score() <= one.score())).map(one => one.paper)
}

// Who burned the town, which is nobody if no reader was lost.
pub fn burners(all: [Standing]) -> List<Paper> {
  claim every paper: Paper {
    result.has(paper) == any one in all {
      one.paper == paper and one.burned > 0 and every other in all { other.burned <= one.burned }
    }
  }

  worst = all.filter(one => one.burned > 0 and all.all(other => other.burned <= one.burned))
  worst.map(one => one.paper)
}

// The same stories have been sold and corrected in both lists. Their cards may differ, and so may
// the checks that found nothing.
pub spec fn have_same_effect(a: [Story], b: [Story]) -> Bool {
  a.size == b.size and every i in 0..a.size {
    a[i].paper == b[i].paper
      and a[i].day == b[i].day
      and a[i].claimed == b[i].claimed
      and a[i].lanes_run == b[i].lanes_run
      and identical(a[i].sales, b[i].sales)
      and a[i].correction == b[i].correction
      and (a[i].correction is none or a[i].checker == b[i].checker)
  }
}

pub proof fn same_trust(a: [Story], b: [Story], paper: Paper) {
  require have_same_effect(a, b)
  claim every house: House { distrusts(a, house, paper) == distrusts(b, house, paper) }
  claim identical(wary_of(a, paper), wary_of(b, paper))

  filter_same(houses(), house => distrusts(a, house, paper), house => distrusts(b, house, paper))
}

pub proof fn same_trust_after(a: [Story], b: [Story], paper: Paper, lanes: Int, town: Town) {
  require have_same_effect(a, b)
  claim identical(wary_after(a, paper, lanes, town), wary_after(b, paper, lanes, town))

  same_trust(a, b, paper)
  wary = wary_of(a, paper)
  prove every i in 0..a.size {
    every house: House {
      a[i].will_burn(house, lanes, town, wary) == b[i].will_burn(house, lanes, town, wary)
    }
  } by {
    same_forecast(a[i], b[i], town, Wariness { day: a[i].day, today: wary, tomorrow: wary })
  }

  filter_same(
    houses(),
    house => a.any(story => story.paper == paper and story.will_burn(house, lanes, town, wary)),
    house => b.any(story => story.paper == paper and story.will_burn(house, lanes, town, wary)),
  )
}

proof fn same_goodwill(a: [Story], b: [Story], house: House, paper: Paper) {
  require have_same_effect(a, b)
  claim deliveries(a, house, paper) == deliveries(b, house, paper)
  claim first_bought(a, house, paper) == first_bought(b, house, paper)
}

pub proof fn same_loyalty(a: [Story], b: [Story], house: House) {
  require have_same_effect(a, b)
  claim favorite(a, house) == favorite(b, house)

  prove every paper: Paper {
    distrusts(a, house, paper) == distrusts(b, house, paper)
      and deliveries(a, house, paper) == deliveries(b, house, paper)
      and first_bought(a, house, paper) == first_bought(b, house, paper)
  } by {
    same_trust(a, b, paper)
    same_goodwill(a, b, house, paper)
  }

  prove if favorite(a, house) is some(paper) { favorite(b, house) == paper }
  prove if favorite(b, house) is some(paper) { favorite(a, house) == paper }
}

// More sales never make a paper poorer.
pub proof fn no_poorer(before: [Story], after: [Story]) {
  require before.size == after.size and every i, was in before {
    after[i].paper == was.paper
      and after[i].checker == was.checker
      and after[i].is_honest() == was.is_honest()
      and after[i].takings >= was.takings
  }

  claim every paper: Paper { coins_due(after, paper) >= coins_due(before, paper) }

  if before.size > 0 {
    no_poorer(before[..before.size - 1], after[..after.size - 1])
  }
}

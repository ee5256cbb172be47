// One printed story: how it spreads, who pays for it, and what a check does to it.
import ./cards { Card, Level, Subject }
import ./game { Day }
import ./paper { Paper }
import ./town { House, Town, house_count, houses }

pub const story_lanes_a_day = 3
pub const correction_lanes_a_night = 2

// A household bought the story from its neighbor `from`, this many `lanes` from the first doorstep.
pub data Sale { house: House, from: House, lanes: Size }

// The households that refuse a paper on this `day`, and those that will on the next. No story runs
// for longer than that.
pub data Wariness { day: Day, today: Set<House>, tomorrow: Set<House> }

// Only the modules that package.stet lists may turn the card over. That it makes no difference to
// the rivals is proved in secrecy.stet.
pub type Story {
  card: Card,
  pub readonly paper: Paper,
  pub readonly day: Day,
  pub readonly claimed: Level,
  pub readonly doorstep: House,
  pub readonly sales: List<Sale> = [],
  pub readonly takings: Size = 0,
  pub readonly lanes_run: Size = 0,
  pub readonly checker: Paper? = none,
  // How many lanes the correction has walked. It's none unless there is one.
  pub readonly correction: Size? = none,
}
  // A household pays for a story at most once, and the story earns nothing else.
  claim every later in 0..@sales.size {
    every earlier in 0..later { @sales[earlier].house != @sales[later].house }
  }
  claim @takings == @sales.size and @takings <= house_count
  claim @sales.first() == Sale { house: @doorstep, from: @doorstep, lanes: 0 }
  // Nothing ever takes a sale back.
  claim every method {
    @sales.size >= old @sales.size and @sales[..old @sales.size] == old @sales
  }
  // A story goes no farther than its claim.
  claim @lanes_run <= @claimed and every sale in @sales { sale.lanes <= @lanes_run }
  // There's a correction exactly when an exaggeration has been checked.
  claim (@correction is not none) == (@checker is not none and @claimed > @card.truth)
  // The correction comes later. It can catch up with its story, but never gets ahead.
  claim if @correction is some(walked) { walked <= @lanes_run }
  // Nothing changes what was printed, takes a check back, or turns a correction around.
  claim every method {
    @card == old @card
      and @paper == old @paper
      and @day == old @day
      and @claimed == old @claimed
      and @doorstep == old @doorstep
  }
  claim every method {
    if old @checker is some(first) { @checker == first }
  }
  claim every method {
    if old @correction is some(before) { @correction is some(now) and now >= before }
  }

// The household at the doorstep is the first to buy.
pub fn Story.new(paper: Paper, day: Day, card: Card, claimed: Level, doorstep: House) -> Story {
  claim result.paper == paper and result.day == day and result.claimed == claimed
  claim result.subject() == card.subject and result.truth() == card.truth
  claim result.sales == [Sale { house: doorstep, from: doorstep, lanes: 0 }]
  claim result.lanes_run == 0 and result.checker is none

  first = Sale { house: doorstep, from: doorstep, lanes: 0 }
  Story { card, paper, day, claimed, doorstep, sales: [first], takings: 1 }
}

pub fn Story.subject(self) -> Subject { @card.subject }

// Turns the card over. The page does that for its own editor, after a check, and at the end.
pub fn Story.truth(self) -> Level { @card.truth }

pub fn Story.is_honest(self) -> Bool { @claimed <= @card.truth }

// An exaggeration that nobody has checked. If it's still standing at the end, it got away.
pub fn Story.is_standing_lie(self) -> Bool { not @is_honest() and @checker is none }

pub fn Story.is_exposed(self) -> Bool { @correction is not none }
pub fn Story.is_cleared(self) -> Bool { @checker is not none and @correction is none }
pub fn Story.is_spreading(self) -> Bool { @lanes_run < @claimed }
pub fn Story.has_reader(self, house: House) -> Bool { @sales.any(sale => sale.house == house) }

// Counted house by house, so that none can count twice.
pub spec fn Story.households_reached(self) -> Int {
  claim result == @takings

  proof one_sale_each(@sales)

  houses().count(house => @has_reader(house))
}

proof fn one_sale_each(sales: [Sale]) {
  require every later in 0..sales.size {
    every earlier in 0..later { sales[earlier].house != sales[later].house }
  }

  claim houses().count(house => sales.any(sale => sale.house == house)) == sales.size

  if sales.last() is some(last) {
    rest = sales[..sales.size - 1]
    one_sale_each(rest)
    count_differs_at(
      houses(),
      last.house,
      house => sales.any(sale => sale.house == house),
      house => rest.any(sale => sale.house == house),
    )
  }
}

// When a household bought the story, on a clock that ticks for each printing and for each lane.
pub fn Story.time_of_sale(self, house: House) -> Int? {
  sale = try @sales.first_where(sale => sale.house == house)
  nights_on_the_way = max(sale.lanes - 1, 0) / story_lanes_a_day
  @day * (story_lanes_a_day + 1) + sale.lanes + nights_on_the_way
}

// Whether the story has a lane left to run, and a neighbor of this house bought it on the last one.
pub spec fn Story.comes_next_to(self, house: House, town: Town) -> Bool {
  @lanes_run < @claimed and any teller in @sales {
    teller.lanes == @lanes_run and are_neighbors(town, teller.house, house)
  }
}

spec fn are_neighbors(town: Town, a: House, b: House) -> Bool {
  town.households[a].neighbors.has(b)
}

// Carries the story one lane farther. The `wary` don't trust its paper, so they neither buy it nor
// pass it on.
pub fn Story.spread(edit self, town: Town, wary: Set<House>) {
  claim every i in old @sales.size..@sales.size { not wary.has(@sales[i].house) }

  // Its new readers are just the trusting neighbors of its latest ones, whether it's checked or
  // not.
  claim every house: House {
    @has_reader(house)
      == (old @has_reader(house) or ((old self).comes_next_to(house, town) and not wary.has(house)))
  }

  claim every i in old @sales.size..@sales.size { @sales[i].lanes == @lanes_run }
  claim @lanes_run == min(old @lanes_run + 1, @claimed)
  claim @checker == old @checker and @correction == old @correction

  if not @is_spreading() { return }
  tellers = @sales.filter(sale => sale.lanes == @lanes_run)
  @lanes_run += 1
  for done, teller in tellers {
    invariant every i in old @sales.size..@sales.size { @sales[i].lanes == @lanes_run }
    invariant every house: House {
      @has_reader(house)
        == (old @has_reader(house)
          or (not wary.has(house)
            and any k in 0..done { are_neighbors(town, tellers[k].house, house) }))
    }

    spec before = self
    neighbors = town.households[teller.house].neighbors
    for asked, neighbor in neighbors {
      invariant every i in old @sales.size..@sales.size { @sales[i].lanes == @lanes_run }
      invariant every house: House {
        @has_reader(house)
          == (before.has_reader(house) or (not wary.has(house) and neighbors[..asked].has(house)))
      }

      if not wary.has(neighbor) { @offer(neighbor, teller.house) }
    }
  }
}

fn Story.offer(edit self, house: House, from: House) {
  // A new reader pays one coin, and an old one pays nothing.
  claim @has_reader(house)
  claim every other: House {
    other == house or @has_reader(other) == old @has_reader(other)
  }

  claim @takings == old @takings + if old @has_reader(house) { 0 } else { 1 }

  if @has_reader(house) { return }
  @sales.push(Sale { house, from, lanes: @lanes_run })
  @takings += 1
  proof one_sale_each(@sales)
}

// Turns the card over, and sends a correction to the first doorstep if the claim was too big.
pub fn Story.check(edit self, checker: Paper) {
  require @checker is none
  claim @checker == checker and @is_exposed() == (@claimed > @card.truth)
  claim if @correction is some(walked) { walked == 0 }
  claim identical(self, Story { ..old self, checker: @checker, correction: @correction })

  is_honest = @is_honest()
  @checker = checker
  if not is_honest { @correction = 0 }
}

// Walks the correction, if there is one, a lane farther along the story's own trail.
pub fn Story.chase(edit self) {
  claim if old @correction is some(walked) { @correction == min(walked + 1, @lanes_run) }
  claim identical(self, Story { ..old self, correction: @correction })

  if @correction is some(walked) and walked < @lanes_run { @correction = walked + 1 }
}

// The sales that the correction has caught up with.
pub fn Story.corrected(self) -> List<Sale> {
  claim if @is_honest() or @checker is none { result.is_empty() }
  claim every sale in result { @sales.has(sale) }
  claim if @correction is some(walked) {
    every sale in @sales { result.has(sale) == (sale.lanes <= walked) }
  }

  walked = @correction else return []
  @sales.filter(sale => sale.lanes <= walked)
}

// Whether both the story and its correction have reached this household.
pub fn Story.has_burned(self, house: House) -> Bool {
  claim if result {
    @has_reader(house) and @checker is not none and not @is_honest()
  }

  claim result == any sale in @corrected() { sale.house == house }

  walked = @correction else return false
  @sales.any(sale => sale.house == house and sale.lanes <= walked)
}

// The sales that the story will have made in the end.
pub fn Story.forecast(self, town: Town, wary: Wariness) -> List<Sale> {
  // Only what's been sold and claimed goes into it, so it can't give away the card or heed a check.
  blank = Card { subject: 0, truth: 1 }
  var future = Story { ..self, card: blank, checker: none, correction: none }
  while future.is_spreading() {
    is_today = future.day + future.lanes_run / story_lanes_a_day <= wary.day
    future.spread(town, if is_today { wary.today } else { wary.tomorrow })
  }

  future.sales
}

// Whether this household will have been burned once the correction has walked this many more lanes
// tonight. It may yet buy the story today, unless it's `wary` already.
pub fn Story.will_burn(self, house: House, lanes: Int, town: Town, wary: Set<House>) -> Bool {
  walked = @correction else return false
  sales = @forecast(town, Wariness { day: @day, today: wary, tomorrow: wary })
  sales.any(sale => sale.house == house and sale.lanes <= walked + lanes)
}

// Neither the card nor a check makes any difference to a forecast.
pub proof fn same_forecast(a: Story, b: Story, town: Town, wary: Wariness) {
  require a.paper == b.paper and a.day == b.day and a.claimed == b.claimed
  require identical(a.sales, b.sales) and a.lanes_run == b.lanes_run
  claim identical(a.forecast(town, wary), b.forecast(town, wary))
}

// One printed story: how it spreads, who pays for it, and what a check does to it.
import ./cards { Card, Level, Subject }
import ./paper { Paper }
import ./town { House, Town }

pub const story_lanes_a_day = 3
pub const correction_lanes_a_night = 2

// A household bought the story from its neighbor `from`, this many `lanes` from the first doorstep.
pub data Sale { house: House, from: House, lanes: Size }

// The card is private, so it stays face down to the code that decides on checks.
pub type Story {
  card: Card,
  pub readonly paper: Paper,
  pub readonly day: Int,
  pub readonly claimed: Level,
  pub readonly doorstep: House,
  pub readonly sales: List<Sale> = [],
  pub readonly takings: Size = 0,
  pub readonly lanes_run: Size = 0,
  pub readonly checker: Paper? = none,
  // How many lanes the correction has walked. It's none unless there is one.
  pub readonly correction: Size? = none,
}
  // A household pays for a story at most once, and the story earns nothing else.
  claim every later in 0..@sales.size {
    every earlier in 0..later { @sales[earlier].house != @sales[later].house }
  }
  claim @takings == @sales.size
  // Nothing ever takes a sale back.
  claim every method {
    @sales.size >= old @sales.size and @sales[..old @sales.size] == old @sales
  }
  // A story goes no farther than its claim.
  claim @lanes_run <= @claimed and every sale in @sales { sale.lanes <= @lanes_run }
  // There's a correction exactly when an exaggeration has been checked.
  claim (@correction is not none) == (@checker is not none and @claimed > @card.truth)
  // The correction comes later. It can catch up with its story, but never gets ahead.
  claim if @correction is some(walked) { walked <= @lanes_run }

// The household at the doorstep is the first to buy.
pub fn Story.new(paper: Paper, day: Int, card: Card, claimed: Level, doorstep: House) -> Story {
  first = Sale { house: doorstep, from: doorstep, lanes: 0 }
  Story { card, paper, day, claimed, doorstep, sales: [first], takings: 1 }
}

pub fn Story.subject(self) -> Subject { @card.subject }

// Turns the card over. The page does that for its own editor, after a check, and at the end.
pub fn Story.truth(self) -> Level { @card.truth }

pub fn Story.is_honest(self) -> Bool { @claimed <= @card.truth }
pub fn Story.is_exposed(self) -> Bool { @correction is not none }
pub fn Story.is_cleared(self) -> Bool { @checker is not none and @correction is none }
pub fn Story.is_spreading(self) -> Bool { @lanes_run < @claimed }
pub fn Story.has_reader(self, house: House) -> Bool { @sales.any(sale => sale.house == house) }

// When a household bought the story, on a clock that ticks for each printing and for each lane.
pub fn Story.time_of_sale(self, house: House) -> Int? {
  sale = try @sales.first_where(sale => sale.house == house)
  nights_on_the_way = max(sale.lanes - 1, 0) / story_lanes_a_day
  @day * (story_lanes_a_day + 1) + sale.lanes + nights_on_the_way
}

// Carries the story one lane farther. The `wary` don't trust its paper, so they neither buy it nor
// pass it on.
pub fn Story.spread(edit self, town: Town, wary: Set<House>) {
  claim every i in old @sales.size..@sales.size { not wary.has(@sales[i].house) }

  if not @is_spreading() { return }
  tellers = @sales.filter(sale => sale.lanes == @lanes_run)
  @lanes_run += 1
  for teller in tellers {
    for neighbor in town.households[teller.house].neighbors {
      if not wary.has(neighbor) { @offer(neighbor, teller.house) }
    }
  }
}

fn Story.offer(edit self, house: House, from: House) {
  // A new reader pays one coin, and an old one pays nothing.
  claim @has_reader(house)
  claim @takings == old @takings + if old @has_reader(house) { 0 } else { 1 }

  if @has_reader(house) { return }
  @sales.push(Sale { house, from, lanes: @lanes_run })
  @takings += 1
}

// Turns the card over, and sends a correction to the first doorstep if the claim was too big.
pub fn Story.check(edit self, checker: Paper) {
  require @checker is none
  claim @checker == checker and @is_exposed() == (@claimed > @card.truth)
  claim identical(self, Story { ..old self, checker: @checker, correction: @correction })

  is_honest = @is_honest()
  @checker = checker
  if not is_honest { @correction = 0 }
}

// Walks the correction, if there is one, a lane farther along the story's own trail.
pub fn Story.chase(edit self) {
  claim identical(self, Story { ..old self, correction: @correction })

  if @correction is some(walked) and walked < @lanes_run { @correction = walked + 1 }
}

// The sales that the correction has caught up with.
pub fn Story.corrected(self) -> List<Sale> {
  claim if @is_honest() { result.is_empty() }
  claim if @correction is some(walked) {
    every sale in @sales { result.has(sale) == (sale.lanes <= walked) }
  }

  walked = @correction else return []
  @sales.filter(sale => sale.lanes <= walked)
}

// Whether both the story and its correction have reached this household.
pub fn Story.has_burned(self, house: House) -> Bool {
  claim if result {
    @has_reader(house) and @checker is not none and not @is_honest()
  }

  walked = @correction else return false
  @sales.any(sale => sale.house == house and sale.lanes <= walked)
}

// The sales that the story will have made in the end, if nobody else turns wary.
pub fn Story.forecast(self, town: Town, wary: Set<House>) -> List<Sale> {
  var future = copy self
  while future.is_spreading() { future.spread(town, wary) }
  future.sales
}

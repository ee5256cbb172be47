import ./fixtures { grid_town, lanes_between }
import ./town { houses }

fn told(truth: Level, claimed: Level, doorstep: House = 0, wary: [House] = []) -> Story {
  grid = grid_town()
  var story = Story(:bugle, 0, Card { subject: 0, truth }, claimed, doorstep)
  for _ in 0..8 { story.spread(grid, Set.of(wary)) }
  story
}

// The same story, with another card under it unless it has been turned over.
pub fn with_hidden_truth(story: Story, truth: Level) -> Story {
  if story.checker is not none { return story }
  Story { ..story, card: Card { ..story.card, truth } }
}

fn burned(story: Story) -> List<House> { houses().filter(house => story.has_burned(house)) }

expect cards.levels.map(level => told(1, level).takings) == [3, 6, 10, 15, 21]

test "everyone within the claim's lanes pays once" (claimed: Level, doorstep: House) {
  story = told(1, claimed, doorstep: doorstep)
  expected = houses().filter(house => lanes_between(house, doorstep) <= claimed)
  expect story.sales.map(sale => sale.house).sorted() == expected
  expect story.sales[1..].all(sale => lanes_between(sale.house, sale.from) == 1)
  expect story.sales.all(sale => sale.lanes == lanes_between(sale.house, doorstep))
}

test "the wary neither buy a story nor pass it on" {
  expect told(1, 5, wary: [1, 8]).takings == 1
  expect told(1, 2, wary: [1]).sales.map(sale => sale.house) == [0, 8, 9, 16]
}

test "a correction follows the story's trail, a lane at a time" {
  var story = told(1, 2)
  story.chase()
  expect burned(story) == []
  story.check(:comet)
  expect burned(story) == [0]
  story.chase()
  expect burned(story) == [0, 1, 8]
  for _ in 0..5 { story.chase() }
  expect burned(story) == [0, 1, 2, 8, 9, 16]
  expect story.corrected().map(sale => sale.house).sorted() == burned(story)
}

test "a story that's true, or understated, is cleared" {
  var story = told(3, each(2, 3))
  story.check(:comet)
  story.chase()
  expect story.is_cleared() and burned(story) == []
}

test "a forecast is what then happens" (claimed: Level, doorstep: House, wary: List<House>) {
  story = Story(:bugle, 0, Card { subject: 0, truth: 1 }, claimed, doorstep)
  expected = told(1, claimed, doorstep: doorstep, wary: wary).sales
  always_wary = Wariness { day: 0, today: Set.of(wary), tomorrow: Set.of(wary) }
  expect story.forecast(grid_town(), always_wary) == expected
}

import ./fixtures { advance_to, grid_town, print_dullest, random_move }
import ./moves { play }
import ./story { with_hidden_truth }
import ./survey { invent_town }

// The same game, except that every card which `viewer` can't see has this truth.
pub fn with_unseen_cards(game: Game, viewer: Paper, truth: Level) -> Game {
  var other = copy game
  for edit printed in other.stories {
    if printed.paper != viewer { printed = with_hidden_truth(printed, truth) }
  }

  for paper in Paper.all {
    for position in 0..other.decks[Int(paper)].size {
      if paper != viewer or position >= hand_size {
        other.decks[Int(paper)][position].truth = truth
      }
    }
  }

  other
}

test "a paper prints one card a morning, from its own hand, and draws another" {
  var game = Game(grid_town(), 1)
  before = game.hand(:bugle)
  expect not game.print(:comet, Edition { subject: before[0].subject, claimed: 1, doorstep: 0 })
  expect game.print(:bugle, Edition { subject: before[0].subject, claimed: 1, doorstep: 0 })
  expect game.hand(:bugle).size == 3 and game.hand(:bugle)[..2] == before[1..]
  expect not print_dullest(edit game, :bugle, 1)
  game.advance()
  expect not print_dullest(edit game, :comet, 1)
}

test "a story runs three lanes a day, and its correction two a night" {
  var game = Game(grid_town(), 1)
  expect print_dullest(edit game, :bugle, 5)
  advance_to(edit game, :checking, 0)
  expect game.check(:comet, 0)

  var race = List<(Int, Int)>()
  for day in 0..4 {
    advance_to(edit game, :resting, day)
    race.push((game.stories[0].takings, wary_of(game.stories, :bugle).size))
  }

  expect race == [(10, 6), (21, 15), (21, 21), (21, 21)]
}

test "a burned household refuses that paper's next story, but not a rival's" {
  var game = Game(grid_town(), 1)
  expect print_dullest(edit game, :bugle, 5)
  advance_to(edit game, :checking, 0)
  expect game.check(:comet, 0)
  advance_to(edit game, :printing, 1)
  expect not print_dullest(edit game, :bugle, 1, doorstep: 2)
  expect print_dullest(edit game, :bugle, 1, doorstep: 3)
  expect print_dullest(edit game, :comet, 1, doorstep: 3)
  advance_to(edit game, :checking, 1)
  expect game.stories[1..].map(story => story.has_reader(2)) == [false, true]
}

// The owner wants this. README.md has the rule under "Checks and corrections".
test "an honest story keeps its sales, but can miss readers when an older lie is checked" {
  var game = Game(grid_town(), 1)
  expect print_dullest(edit game, :bugle, 5, doorstep: 5)
  advance_to(edit game, :printing, 1)
  five = game.hand(:bugle).first_where(card => card.truth == 5) else panic("this deal has it")
  expect game.print(:bugle, Edition { subject: five.subject, claimed: 5, doorstep: 0 })
  advance_to(edit game, :checking, 1)
  expect game.stories[1].takings == 10 and game.forecast(game.stories[1]).size == 21
  expect game.check(:comet, 0)
  advance_to(edit game, :over, sunday)
  expect game.stories[1].takings == 18
}

test "a check needs the evening, a rival's unchecked story, and the fee" {
  var game = Game(grid_town(), 1)
  expect print_dullest(edit game, :bugle, 1) and print_dullest(edit game, :lantern, 1)
  expect not game.check(:comet, 0)
  advance_to(edit game, :checking, 0)
  expect not game.check(:bugle, 0) and not game.check(:comet, 2)
  expect game.check(:comet, 0)
  expect not game.check(:lantern, 0)
  advance_to(edit game, :checking, 1)
  expect purse(game.stories, :comet) == 0 and not game.check(:comet, 1)
  expect game.check(:bugle, 1)
}

test "a paper checks once an evening, however rich it is" {
  var game = Game(grid_town(), 1)
  for paper in Paper.all { expect print_dullest(edit game, paper, 5, doorstep: 27) }
  advance_to(edit game, :checking, 0)
  expect game.check(:bugle, 1) and purse(game.stories, :bugle) > check_fee
  expect not game.check(:bugle, 2)
}

test "the edge of Saturday's lie outruns its correction" {
  var game = Game(grid_town(), 1)
  advance_to(edit game, :printing, 5)
  expect print_dullest(edit game, :bugle, 5)
  advance_to(edit game, :checking, 5)
  expect game.correction_range() == 4 and game.check(:comet, 0)
  advance_to(edit game, :over, sunday)
  expect game.stories[0].takings == 21 and wary_of(game.stories, :bugle).size == 15
}

// Each story's sales when the week ends, if nobody prints or checks again.
fn final_sales(game: Game) -> List<List<Sale>> {
  var future = copy game
  advance_to(edit future, :over, sunday)
  future.stories.map(story => story.sales)
}

test "at every step of a week, a forecast is what happens unless there's another check" {
  seed = each(0..40)
  var game = Game(invent_town(seed), seed), rng = random.new(seed)
  while game.phase != :over {
    expect game.stories.map(story => game.forecast(story)) == final_sales(game)
    if game.is_under_way() {
      game.advance()
      continue
    }

    before = copy game
    expect play(edit game, random_move(game, edit rng))

    // So is the forecast of a story that's yet to be printed.
    printed = before.stories.size
    expect game.stories[printed..].map(story => before.forecast(story))
      == final_sales(game)[printed..]
  }
}

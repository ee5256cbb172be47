import ./fixtures { advance_to, grid_town, print_dullest, random_week }

const plain = Dossier { claimed: 4, exposed: 0, cleared: 0, is_one_too_many: false, reach: 30 }

test "the record and the reach can each tip the decision" {
  expect plain.doubt() == 30 and plain.is_worth_checking(8) and not plain.is_worth_checking(9)
  expect Dossier { ..plain, exposed: 1 }.is_worth_checking(13)
  expect not Dossier { ..plain, cleared: 1 }.is_worth_checking(6)
  expect not Dossier { ..plain, exposed: 2, reach: 10 }.is_worth_checking(8)
}

test "the reach counts readers to come, and shrinks as the week runs out" {
  var game = Game(grid_town(), 1)
  expect print_dullest(edit game, :bugle, 5)

  var reaches = List<Int>()
  for day in 0..7 {
    advance_to(edit game, :checking, day)
    reaches.push(dossier(game, game.stories[0]).reach)
  }

  expect reaches == [21, 21, 21, 21, 21, 15, 6]
}

test "the reach leaves out readers who are already lost" {
  var game = Game(grid_town(), 1)
  expect print_dullest(edit game, :bugle, 5)
  advance_to(edit game, :printing, 1)
  expect print_dullest(edit game, :bugle, 5)
  advance_to(edit game, :checking, 1)
  expect dossier(game, game.stories[0]).doubt() == 75
  expect game.check(:comet, 1)
  advance_to(edit game, :checking, 2)

  // With the other five-star story exposed, this one could be the deck's true five again.
  expected = Dossier { claimed: 5, exposed: 1, cleared: 0, is_one_too_many: false, reach: 15 }
  expect dossier(game, game.stories[0]) == expected
}

// The owner wants this. README.md has the rule under "How the computers think".
test "the count of the cards is at a story's own size, so a bigger claim can be doubted less" {
  var game = Game(grid_town(), 1)
  for day in 1..=3 {
    expect print_dullest(edit game, :bugle, 3)
    advance_to(edit game, :printing, day)
  }

  card = game.hand(:bugle)[0]
  doubts = cards.levels.map(level => dossier(game, Story(:bugle, 3, card, level, 0)).doubt())
  expect doubts == [0, 20, 65, 30, 35]
}

// The trusting readers that a check tonight goes on to turn, if nobody prints or checks again.
fn turned_by_check(game: Game, position: Size) -> Int {
  var future = copy game
  expect future.check(Paper.bugle, position)
  advance_to(edit future, :over, sunday)
  lie = future.stories[position]
  lie.corrected().count(sale => not distrusts(game.stories, sale.house, lie.paper))
}

test "the reach is what a correction then turns" {
  var exact = 0, in_the_way = 0, cut_short_by_sunday = 0
  for seed in 0..60 {
    for turn in random_week(seed) {
      game = turn.before
      for position in game.checkable(Paper.bugle) {
        lie = game.stories[position]
        if lie.is_honest() { continue }
        seen = dossier(game, lie)
        turned = turned_by_check(game, position)
        expect turned == seen.reach
        exact += 1
        if lie.is_spreading() and seen.exposed > 0 { in_the_way += 1 }
        if seen.exposed == 0 and turned < game.forecast(lie).size { cut_short_by_sunday += 1 }
      }
    }
  }

  expect exact > 100 and in_the_way > 10 and cut_short_by_sunday > 10
}

import ./fixtures { advance_to, grid_town, print_dullest }

const plain = Dossier { claimed: 4, exposed: 0, cleared: 0, is_one_too_many: false, reach: 30 }

test "the record and the reach can each tip the decision" {
  expect plain.doubt() == 30 and plain.is_worth_checking(8) and not plain.is_worth_checking(9)
  expect Dossier { ..plain, exposed: 1 }.is_worth_checking(13)
  expect not Dossier { ..plain, cleared: 1 }.is_worth_checking(6)
  expect not Dossier { ..plain, exposed: 2, reach: 10 }.is_worth_checking(8)
}

test "the reach counts readers to come, and shrinks as the week runs out" {
  var game = Game(grid_town(), 1)
  expect print_dullest(edit game, :bugle, 5)

  var reaches = List<Int>()
  for day in 0..7 {
    advance_to(edit game, :checking, day)
    reaches.push(dossier(game, game.stories[0]).reach)
  }

  expect reaches == [21, 21, 21, 21, 21, 15, 6]
}

test "the reach leaves out readers who are already lost" {
  var game = Game(grid_town(), 1)
  expect print_dullest(edit game, :bugle, 5)
  advance_to(edit game, :printing, 1)
  expect print_dullest(edit game, :bugle, 5)
  advance_to(edit game, :checking, 1)
  expect dossier(game, game.stories[0]).doubt() == 75
  expect game.check(:comet, 1)
  advance_to(edit game, :checking, 2)

  // With the other five-star story exposed, this one could be the deck's true five again.
  expected = Dossier { claimed: 5, exposed: 1, cleared: 0, is_one_too_many: false, reach: 15 }
  expect dossier(game, game.stories[0]) == expected
}

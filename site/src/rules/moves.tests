import ./cards { Level }
import ./fixtures { grid_town }
import ./town { House }

fn print_and_settle(edit game: Game, position: Int, claimed: Level, doorstep: House) {
  subject = game.hand(game.player())[position].subject
  expect play(edit game, :print(Edition { subject, claimed, doorstep }))
  settle(edit game)
}

test "a move at the wrong time of day is refused" {
  var game = Game(grid_town(), 1)
  expect not play(edit game, :sleep) and not play(edit game, :check_nothing)
  print_and_settle(edit game, 0, 2, 0)
  expect game.stories.map(story => story.paper) == [:bugle, :comet, :lantern]
  expect not play(edit game, :print_nothing) and not play(edit game, :sleep)
  expect play(edit game, :check_nothing) and not play(edit game, :check(1))
}

test "rivals make the same checks whichever card is face down" {
  var times_checked = 0
  for seed in 0..30 {
    checkers = [0, 1, 2].map(position => {
      var game = Game(grid_town(), seed)
      print_and_settle(edit game, position, 4, 27)
      _ = play(edit game, :check_nothing)
      game.stories.map(story => story.checker)
    })

    expect checkers[0] == checkers[1] and checkers[1] == checkers[2]
    if checkers[0][0] is not none { times_checked += 1 }
  }

  expect 0 < times_checked < 30
}

test "a person can't print a friend's card, or check a story of their own" {
  var game = Game(grid_town(), 1, friends: Friends { comet: true })
  theirs = Edition { subject: game.hand(:comet)[0].subject, claimed: 2, doorstep: 0 }
  expect not play(edit game, :print(theirs))
  print_and_settle(edit game, 0, 2, 0)
  expect game.stories.size == 1 and not play(edit game, :sleep)
  expect play(edit game, :print(theirs))
  settle(edit game)
  expect not play(edit game, :check(0)) and play(edit game, :check_nothing)
  expect not play(edit game, :check(1)) and play(edit game, :check(0))
}

import ./fixtures { advance_to, grid_town, print_dullest }

// In how many of 60 games the Comet checks a four-star story, after the Lantern checked Monday's.
fn times_checked(monday_claim: Level, day: game.Day, doorstep: House) -> Int {
  var times = 0
  for seed in 0..60 {
    var week = Game(grid_town(), seed)
    expect print_dullest(edit week, :bugle, monday_claim)
    advance_to(edit week, :checking, 0)
    expect week.check(:lantern, 0)
    advance_to(edit week, :printing, 1)
    expect print_dullest(edit week, :bugle, 4, doorstep: doorstep)
    advance_to(edit week, :checking, day)
    if choose_check(week, :comet) is not none { times += 1 }
  }

  times
}

test "a rival checks a known liar most, and less as a correction's reach shrinks" {
  liar_in_the_middle = times_checked(5, 1, 36)
  expect liar_in_the_middle > 2 * times_checked(1, 1, 36)
  expect liar_in_the_middle > 2 * times_checked(5, 1, 63)
  expect liar_in_the_middle > 2 * times_checked(5, 6, 36)
}

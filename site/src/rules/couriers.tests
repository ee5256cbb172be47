import ./cards { Card }
import ./fixtures { grid_town }

test "a courier goes to each new reader, and another when the correction follows" {
  printed = Story(:comet, 0, Card { subject: 0, truth: 1 }, 2, 0)
  var sold = copy printed
  sold.spread(grid_town(), Set())
  expect couriers_between([printed], [sold]).map(one => (one.from, one.to, one.is_correction))
    == [(0, 1, false), (0, 8, false)]

  sold.check(:bugle)
  var chased = copy sold
  chased.chase()
  expect couriers_between([sold], [chased]).map(one => (one.from, one.to, one.is_correction))
    == [(0, 1, true), (0, 8, true)]
}

import ./cards { Card }
import ./fixtures { lineups, random_week }
import ./paper { Paper }

test "at the end, each reminder is of the card that left its paper's hand that morning" {
  set_time_limit(120s)
  friends = lineups[each(0..4)]
  for seed in 0..10 {
    turns = random_week(seed, friends: friends)
    var laid_down = Map<(Paper, Int), Card>()
    for turn in turns {
      for paper in Paper.all {
        gone = turn.before.hand(paper).first_where(card => not turn.after.hand(paper).has(card))
        if gone is some(card) { laid_down[(paper, turn.before.day)] = card }
      }
    }

    game = turns[turns.size - 1].after
    expect game.stories.size == laid_down.size and laid_down.size > 12
    for printed in game.stories {
      card = laid_down[(printed.paper, printed.day)]
      expect reminder(game, printed, true) == Reminder {
        truth: card.truth,
        headline: headline(card.subject, card.truth),
        is_standing_lie: printed.claimed > card.truth and printed.checker is none,
      }
    }
  }
}

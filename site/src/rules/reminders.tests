import random
import ./cards { Card }
import ./fixtures { lineups, random_move }
import ./game { Game }
import ./moves { play, settle }
import ./paper { Paper }
import ./survey { invent_town }

test "at the end, each reminder is of the card that left its paper's hand that morning" {
  set_time_limit(120s)
  friends = lineups[each(0..4)]
  for seed in 0..10 {
    var game = Game(invent_town(seed), seed, friends: friends), rng = random.new(seed)
    var laid_down = Map<(Paper, Int), Card>()
    while game.phase != :over {
      earlier = copy game
      expect play(edit game, random_move(game, edit rng))
      settle(edit game)
      for paper in Paper.all {
        gone = earlier.hand(paper).first_where(card => not game.hand(paper).has(card))
        if gone is some(card) { laid_down[(paper, earlier.day)] = card }
      }
    }

    expect game.stories.size == laid_down.size and laid_down.size > 12
    for printed in game.stories {
      card = laid_down[(printed.paper, printed.day)]
      expect reminder(game, printed, true) == Reminder {
        truth: card.truth,
        headline: headline(card.subject, card.truth),
        is_standing_lie: printed.claimed > card.truth and printed.checker is none,
      }
    }
  }
}

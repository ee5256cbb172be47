import ./cards { levels }
import ./fixtures { lineups, random_week }
import ./game { with_unseen_cards }
import ./rivals { choose_edition }

test "all week, a rival prints and checks the same whatever the unseen cards are" {
  set_time_limit(120s)
  friends = lineups[each(0..3)]
  var bluffs = 0, checks = 0
  for seed in 0..20 {
    for turn in random_week(seed, friends: friends) {
      game = turn.before
      for rival in friends.computers_in_turn(game.day) {
        worlds = levels.map(truth => with_unseen_cards(game, rival, truth))
        expect worlds[0] != worlds[4]
        if game.phase == :printing and choose_edition(game, rival) is some(edition) {
          for world in worlds { expect choose_edition(world, rival) == edition }
          if game.hand(rival).all(card => card.truth < edition.claimed) { bluffs += 1 }
        }

        check = choose_check(game, rival)
        for world in worlds { expect choose_check(world, rival) == check }
        if check is not none { checks += 1 }
      }
    }
  }

  // Rivals who never bluffed or checked would pass all of that too.
  expect bluffs >= 20 and checks >= 20
}

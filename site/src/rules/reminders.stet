// What the scoreboard may tell of a printed card, beyond its claim.
import ./cards { Level }
import ./game { Game }
import ./headlines { headline }
import ./story { Story }

pub data Reminder { truth: Level, headline: Text, is_standing_lie: Bool }

// It's none if the card has to stay face down. Friends share the screen, so one of them has it to
// themselves only on their turn in the morning, with the cover off.
pub fn reminder(game: Game, printed: Story, is_covered: Bool) -> Reminder? {
  // It tells of a card that's checked, of every card at the end, and of a person's own. Alone, that
  // person is the Bugle.
  spec has_asked = game.phase == :printing and not is_covered and printed.paper == game.player()
  claim (result is not none)
    == (printed.checker is not none
      or game.phase == :over
      or if game.friends.comet or game.friends.lantern {
        has_asked
      } else {
        printed.paper == :bugle
      })

  // What it tells is that story's own card.
  claim if result is some(told) {
    told.truth == printed.truth() and told.headline == headline(printed.subject(), printed.truth())
  }

  // A standing lie is just what a check would expose, and hasn't yet.
  claim if result is some(told) {
    told.is_standing_lie == (not printed.is_honest() and not printed.is_exposed())
  }

  // Nobody learns a computer's secret, or a friend's while the others are looking.
  spec is_secret = printed.checker is none and game.phase != :over
  claim if is_secret and not game.friends.is_person(printed.paper) { result is none }
  claim if is_secret
      and game.friends.people().size > 1
      and (is_covered or game.phase != :printing) {
    result is none
  }

  is_private = game.friends.is_empty() or (game.phase == :printing and not is_covered)
  is_own = is_private and printed.paper == game.player()
  if printed.checker is none and game.phase != :over and not is_own { return none }
  truth = printed.truth()
  Reminder {
    truth,
    headline: headline(printed.subject(), truth),
    is_standing_lie: printed.is_standing_lie(),
  }
}

// What the scoreboard may tell of a printed card, beyond its claim.
import ./cards { Level }
import ./game { Game }
import ./headlines { headline }
import ./story { Story }

// A standing lie is an exaggeration that nobody has checked.
pub data Reminder { truth: Level, headline: Text, is_standing_lie: Bool }

// It's none if the card has to stay face down. Friends share the screen, so one of them has it to
// themselves only on their turn in the morning, with the cover off.
pub fn reminder(game: Game, printed: Story, is_covered: Bool) -> Reminder? {
  is_private = game.friends.is_empty() or (game.phase == :printing and not is_covered)
  is_own = is_private and printed.paper == game.player()
  if printed.checker is none and game.phase != :over and not is_own { return none }
  truth = printed.truth()
  is_standing_lie = printed.claimed > truth and printed.checker is none
  Reminder { truth, headline: headline(printed.subject(), truth), is_standing_lie }
}

// What the scoreboard may tell of a printed card, beyond its claim.
import ./cards { Level }
import ./game { Game }
import ./headlines { headline }
import ./story { Story }

pub data Reminder { truth: Level, headline: Text }

// It's none if the card has to stay face down.
pub fn reminder(game: Game, printed: Story) -> Reminder? {
  is_own = game.friends.is_empty() and printed.paper == game.player()
  if printed.checker is none and game.phase != :over and not is_own { return none }
  truth = printed.truth()
  Reminder { truth, headline: headline(printed.subject(), truth) }
}

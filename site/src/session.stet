// The game that's on the page.
import router
import ./draft
import ./rules/game { Game }
import ./rules/moves { Move, play, settle }
import ./rules/standing
import ./rules/survey { invent_town }

const town_count = 1_000_000

pub var game = first_game()

pub live town = @game.town
pub live opinions = standing.opinions(@game.stories)
pub live standings = standing.standings(@game.stories)

// An address such as /?town=7 gives everyone the same town and the same cards.
fn first_game() -> Game {
  linked = (router.query("town") else "").to_int()
  new_game(linked else Random.below(town_count))
}

fn new_game(seed: Int) -> Game { Game(invent_town(seed), seed) }

pub fn make(move: Move) {
  if not play(edit @game, move) { return }
  draft.clear()
  settle(edit @game)
}

// The game that's on the page.
import ./rules/game { Game }
import ./rules/standing
import ./rules/survey { invent_town }

const town_count = 1_000_000

pub var game = new_game(Random.below(town_count))

pub live town = @game.town
pub live opinions = standing.opinions(@game.stories)

fn new_game(seed: Int) -> Game { Game(invent_town(seed), seed) }

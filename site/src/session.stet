// The game that's on the page.
import router
import ./draft
import ./rules/couriers { Courier, couriers_between }
import ./rules/game { Game }
import ./rules/moves { Move, play }
import ./rules/standing
import ./rules/survey { invent_town }
import ./spotlight

const town_count = 1_000_000

// How long it takes to go along one lane, and how long to pause if nothing is going anywhere.
const story_time = 750ms
const correction_time = 1200ms
const quiet_time = 350ms

// The couriers that are on the lanes, and those that have just got to the end of one.
pub data Leg {
  traveling: List<Courier> = [],
  arrived: List<Courier> = [],
  start: MonotonicTime? = none,
  time: Duration = story_time,
}

pub var game = first_game()
pub var leg = Leg {}

pub live town = @game.town
pub live opinions = standing.opinions(@game.stories)
pub live standings = standing.standings(@game.stories)

// An address such as /?town=7 gives everyone the same town and the same cards.
fn first_game() -> Game {
  linked = (router.query("town") else "").to_int()
  new_game(linked else Random.below(town_count))
}

fn new_game(seed: Int) -> Game { Game(invent_town(seed), seed) }

pub fn start(seed: Int) {
  @game = new_game(seed)
  move_on()
}

pub fn start_new_town() { start(Random.below(town_count)) }

pub fn make(move: Move) {
  if play(edit @game, move) { move_on() }
}

fn move_on() {
  draft.clear()
  spotlight.clear()
  travel()
}

// Plays out the gossip or the corrections. Each step takes effect once its couriers have arrived.
action travel() {
  restart if running

  @leg = Leg {}
  while @game.is_under_way() {
    var next = copy @game
    next.advance()
    set_out(couriers_between(@game.stories, next.stories))
    await sleep(if @leg.traveling.is_empty() { quiet_time } else { @leg.time })
    @game = next
  }

  set_out([])
}

fn set_out(traveling: List<Courier>) {
  time = if @game.phase is :correcting(_) { correction_time } else { story_time }
  @leg = Leg { traveling, arrived: @leg.traveling, start: Clock.monotonic(), time }
}

// How far along their lanes the couriers are, from 0 to 1.
pub fn progress() -> F64 {
  start = @leg.start else return 1.0
  min(F64((Clock.monotonic() - start).ms()) / F64(@leg.time.ms()), 1.0)
}

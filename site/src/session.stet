// The game that's on the page.
import router
import storage
import ./draft
import ./rules/couriers { Courier, couriers_between }
import ./rules/moves { History, Move, play }
import ./rules/standing
import ./sound
import ./spotlight

const town_count = 1_000_000

// How long it takes to go along one lane, and how long to pause if nothing is going anywhere.
const story_time = 750ms
const correction_time = 1200ms
const quiet_time = 350ms

// The couriers that are on the lanes, and those that have just got to the end of one.
pub data Leg {
  traveling: List<Courier> = [],
  arrived: List<Courier> = [],
  start: MonotonicTime? = none,
  time: Duration = story_time,
}

live saved = storage.slot("game", History { seed: 0 })
var history = opening_history()

pub var game = @history.replay()
pub var leg = Leg {}

pub live town = @game.town
pub live opinions = standing.opinions(@game.stories)
pub live standings = standing.standings(@game.stories)

// An address such as /?town=7 gives everyone the same town and the same cards. The saved game goes
// on unless the address names a different town.
fn opening_history() -> History {
  linked = (router.query("town") else "").to_int()
  if @saved.found is some(kept) and (linked is none or linked == kept.seed) { return kept }
  History { seed: linked else Random.below(town_count) }
}

pub fn start(seed: Int) {
  @history = History { seed }
  @game = @history.replay()
  move_on()
}

pub fn start_new_town() {
  // If the address still named a town, a reload would go back there.
  router.replace("/")
  start(Random.below(town_count))
}

pub fn make(move: Move) {
  if not play(edit @game, move) { return }
  @history.moves.push(move)
  if move is :print(_) { sound.press() }
  if move is :check(_) | :check_nothing { sound_verdicts() }
  move_on()
}

fn sound_verdicts() {
  if @game.checked_today.any(position => @game.stories[position].is_exposed()) {
    sound.exposed()
  } else if not @game.checked_today.is_empty() {
    sound.cleared()
  }
}

fn sound_arrivals() {
  first = @leg.arrived.first() else return
  if first.is_correction { sound.knock() } else { sound.coins(@leg.arrived.size) }
}

fn move_on() {
  @saved.set(@history)
  draft.clear()
  spotlight.clear()
  travel()
}

// Plays out the gossip or the corrections. Each step takes effect once its couriers have arrived.
action travel() {
  restart if running

  @leg = Leg {}
  while @game.is_under_way() {
    var next = copy @game
    next.advance()
    set_out(couriers_between(@game.stories, next.stories))
    await sleep(if @leg.traveling.is_empty() { quiet_time } else { @leg.time })
    @game = next
  }

  set_out([])
}

fn set_out(traveling: List<Courier>) {
  time = if @game.phase is :correcting(_) { correction_time } else { story_time }
  @leg = Leg { traveling, arrived: @leg.traveling, start: Clock.monotonic(), time }
  sound_arrivals()
}

// How far along their lanes the couriers are, from 0 to 1.
pub fn progress() -> F64 {
  start = @leg.start else return 1.0
  min(F64((Clock.monotonic() - start).ms()) / F64(@leg.time.ms()), 1.0)
}

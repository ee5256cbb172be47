// The game that's on the page.
import ./address
import ./draft
import ./rules/couriers { couriers_between }
import ./rules/friends { Friends }
import ./rules/moves { History, Move, play }
import ./rules/standing
import ./saving
import ./sound
import ./spotlight
import ./travel

const town_count = 1_000_000

var history = opening_history()

pub var game = @history.replay()

pub live town = @game.town
pub live player = @game.player()
pub live has_friends = not @game.friends.is_empty()
pub live opinions = standing.opinions(@game.stories)
pub live standings = standing.standings(@game.stories)

// The saved game goes on unless the address names a different game.
fn opening_history() -> History {
  saved = saving.find()
  linked = address.linked_game() else return saved else History { seed: Random.below(town_count) }
  if saved is some(kept) and kept.starts_like(linked) { kept } else { linked }
}

// Returns false, and changes nothing, if the player would rather keep a week that this would lose.
pub fn start(seed: Int, friends: Friends) -> Bool {
  if not await record(History { seed, friends }) { return false }

  // If the address still named another game, a reload would go back there.
  if seed != @game.seed or friends != @game.friends { address.clear() }
  @game = @history.replay()
  move_on()
  true
}

pub fn start_new_town(friends: Friends) -> Bool { await start(Random.below(town_count), friends) }

// Returns false in the same case, or if the move isn't allowed.
pub fn make(move: Move) -> Bool {
  var next = copy @game
  if not play(edit next, move) { return false }
  if not await record(History { ..@history, moves: @history.moves + [move] }) { return false }
  earlier_checks = @game.checked_today.size
  @game = next
  sound.play_move(move, @game, earlier_checks)
  move_on()
  true
}

fn record(take next: History) -> Bool {
  if not await saving.save(next, @history, @game) { return false }
  @history = next
  true
}

fn move_on() {
  draft.clear()
  spotlight.clear()
  play_out()
}

// Plays out the gossip or the corrections. Each lane takes effect once its couriers have arrived.
action play_out() {
  restart if running

  travel.clear()
  while @game.is_under_way() {
    var next = copy @game
    next.advance()
    await travel.run_leg(couriers_between(@game.stories, next.stories), @game.phase)
    @game = next
  }

  travel.finish()
}

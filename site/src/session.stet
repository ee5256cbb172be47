// The game that's on the page.
import browser
import router
import storage
import widgets/dialog
import ./card_tip
import ./draft
import ./pace
import ./rules/couriers { couriers_between }
import ./rules/friends { Friends }
import ./rules/moves { History, Move, play }
import ./rules/paper { Paper }
import ./rules/standing
import ./sound
import ./spotlight
import ./travel

const town_count = 1_000_000

live saved = storage.slot("game", History { seed: 0 })
var history = opening_history()

pub var game = @history.replay()

pub live town = @game.town
pub live player = @game.player()
pub live has_friends = not @game.friends.is_empty()
pub live opinions = standing.opinions(@game.stories)
pub live standings = standing.standings(@game.stories)

// Among friends nobody is "You", since they all read the same screen.
pub fn is_you(paper: Paper) -> Bool { paper == :bugle and not @has_friends }

// An address such as /?town=7&friends=comet gives everyone the same town, cards and players. The
// saved game goes on unless the address names a different game.
fn opening_history() -> History {
  linked = linked_game() else return @saved.found else History { seed: Random.below(town_count) }
  if @saved.found is some(kept) and kept.starts_like(linked) { kept } else { linked }
}

fn linked_game() -> History? {
  seed = try (router.query("town") else "").to_int()
  History { seed, friends: Friends.from_names(router.query("friends") else "") }
}

pub fn link_to(seed: Int, friends: Friends) -> Text {
  players = if friends.is_empty() { "" } else { "&friends={friends.names()}" }
  "{window.location.origin}/?town={seed}{players}"
}

// The browser saves one game. After a friend's link, or a move in another tab, that isn't the one
// on this page, so the player is asked before it's lost. `given_up` is a week that they've already
// agreed to lose.
fn may_replace_save(next: History, take given_up: History?) -> Bool {
  // Another tab may save while a question is open, so this looks again after each yes.
  loop {
    @saved.read_again()
    kept = copy @saved.found else return true
    if next.goes_on_from(kept) or given_up?.goes_on_from(kept) == true { return true }
    week = kept.replay()
    if not week.is_unfinished() { return true }
    link = link_to(kept.seed, kept.friends)
    is_sure = await dialog.confirm(
      "Give up your saved week in {week.town.name}?",
      detail: "This browser saves one game. To go on with that one, open {link}",
      accept: "Give it up",
      decline: "Keep it",
      is_destructive: true,
    )
    if not is_sure { return false }
    given_up = kept
  }
}

// Returns false, and changes nothing, if the player would rather keep the game that's saved.
pub fn save(next: History, given_up: History? = none) -> Bool {
  if not await may_replace_save(next, given_up) { return false }
  @history = next
  @saved.set(next)
  true
}

pub action start(seed: Int, friends: Friends) {
  skip if running

  var given_up: History? = none
  if @game.is_unfinished() {
    is_sure = await dialog.confirm(
      "Leave {@town.name}?",
      detail: "This week’s game will be lost.",
      accept: "Leave",
      decline: "Stay",
    )
    if not is_sure { return }
    given_up = @history
  }

  if not await save(History { seed, friends }, given_up: given_up) { return }

  // If the address still named another game, a reload would go back there.
  if seed != @game.seed or friends != @game.friends { router.replace("/") }
  @game = @history.replay()
  move_on()
}

pub fn start_new_town(friends: Friends) { start(Random.below(town_count), friends) }

pub action make(move: Move) {
  skip if running

  var next = copy @game
  if not play(edit next, move) { return }
  if not await save(History { ..@history, moves: @history.moves + [move] }) { return }
  earlier_checks = @game.checked_today.size
  @game = next
  sound.play_move(move, @game, earlier_checks)
  move_on()
}

fn move_on() {
  pace.pause()
  draft.clear()
  spotlight.clear()
  card_tip.close()
  play_out()
}

// Plays out the gossip or the corrections. Each lane takes effect once its couriers have arrived.
action play_out() {
  restart if running

  travel.clear()
  while @game.is_under_way() {
    var next = copy @game
    next.advance()
    await travel.run_leg(couriers_between(@game.stories, next.stories), @game.phase)
    @game = next
  }

  travel.finish()
}

// The browser saves one game, and an unfinished week is never lost without a question.
import storage
import widgets/dialog
import ./address
import ./rules/game { Game }
import ./rules/moves { History }

live slot = storage.slot("game", History { seed: 0 })

pub fn find() -> History? { @slot.found }

// Saves `next` in place of the week on the page, which has got to `game` by the moves in `playing`.
// Returns false, and changes nothing, if the player would rather keep a week that this would lose.
//
// Two weeks could be lost: the page's, and the one that's saved. They differ after a friend's link,
// or a move in another tab. Each is asked about if it's unfinished, and `next` doesn't carry it on.
pub fn save(next: History, playing: History, game: Game) -> Bool {
  // A yes also covers any earlier save of the same week, so that nobody is asked about it twice.
  var given_up: History? = none
  if game.is_unfinished() and not next.goes_on_from(playing) {
    if not await ask_to_leave(game.town.name) { return false }
    given_up = playing
  }

  // Another tab may save while a question is open, so this looks again after each yes.
  loop {
    @slot.read_again()
    kept = copy @slot.found else break
    if next.goes_on_from(kept) or given_up?.goes_on_from(kept) == true { break }
    town_name = kept.town_if_unfinished() else break
    if not await ask_to_give_up(kept, town_name) { return false }
    given_up = kept
  }

  @slot.set(next)
  true
}

fn ask_to_leave(town_name: Str) -> Bool {
  await dialog.confirm(
    "Leave {town_name}?",
    detail: "This week’s game will be lost.",
    accept: "Leave",
    decline: "Stay",
  )
}

fn ask_to_give_up(week: History, town_name: Str) -> Bool {
  link = address.link_to(week.seed, week.friends)
  await dialog.confirm(
    "Give up your saved week in {town_name}?",
    detail: "This browser saves one game. To go on with that one, open {link}",
    accept: "Give it up",
    decline: "Keep it",
    is_destructive: true,
  )
}

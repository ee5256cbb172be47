// An address such as /?town=7&friends=comet gives everyone the same town, cards and players.
import browser
import router
import ./rules/friends { Friends }
import ./rules/moves { History }

// The game that the page's address names, if it names one.
pub fn linked_game() -> History? {
  seed = try (router.query("town") else "").to_int()
  History { seed, friends: Friends.from_names(router.query("friends") else "") }
}

pub fn link_to(seed: Int, friends: Friends) -> Text {
  players = if friends.is_empty() { "" } else { "&friends={friends.names()}" }
  "{window.location.origin}/?town={seed}{players}"
}

pub fn clear() { router.replace("/") }

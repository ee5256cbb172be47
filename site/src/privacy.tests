// With friends, the page gives away no unchecked card, and no hand that wasn't asked for.
import json
import random { Rng }
import test_tabs { BrowserTab, css, wait }
import ./playing { open_with_friends }
import ./rules/cards { levels }
import ./rules/friends { Friends }
import ./rules/game { Game, day_names }
import ./rules/headlines { headline }
import ./rules/moves { History }
import ./rules/paper { Paper }

with test_tabs

// `asker` is the person who has lifted the cover, if anyone has.
fn expect_secrets_kept(tab: BrowserTab, game: Game, asker: Paper?) {
  // This has the labels that a screen reader is given, as well as what's seen.
  page = tab.screen()
  for paper in Paper.all {
    for card in game.hand(paper) {
      is_shown = levels.any(level => page.contains(headline(card.subject, level)))
      expect is_shown == (paper == asker)
    }
  }

  for story in game.stories.filter(story => story.checker is none) {
    told = levels.filter(level => page.contains(headline(story.subject(), level)))
    expect told == [story.claimed]
  }

  expect tab.count(css(".face-up")) == game.checked_today.size
  has_draft =
    ["☆", "invented", "Honest.", "Exaggerated.", "At risk"].any(word => page.contains(word))
  expect has_draft == (asker is not none)
}

fn take_turn(tab: BrowserTab, game: Game, edit rng: Rng) {
  if game.phase == :printing {
    tab.click("Show my cards")
    tab.click(css(".hand button:nth-child({rng.between(1, 3)})"))
    tab.click("Claim {rng.between(2, 4)} stars")
    expect_secrets_kept(tab, game, game.player())
    tab.click("Print it face down")
  } else if rng.choice(game.checkable(game.player())) is some(position) and rng.chance(0.3) {
    story = game.stories[position]
    tab.click("Check {story.paper.title}’s {day_names[story.day]} story")
  } else {
    tab.click(css(".desk footer button"))
  }
}

test "all week, the page shows only the hand that was asked for, and no unchecked card" {
  set_time_limit(5m)
  (names, friends) = each(
    ("comet,lantern", Friends { comet: true, lantern: true }),
    ("lantern", Friends { lantern: true }),
  )
  tab = open_with_friends(names: names)
  var game = History { seed: 7, friends }.replay(), rng = random.new(1)
  while game.phase != :over {
    take_turn(tab, game, edit rng)
    game = json.decode<History>(tab.stored(:local, "game") else "").replay()
    if game.phase == :over { break }

    // The second look is after any gossip or corrections have finished.
    expect_secrets_kept(tab, game, none)
    wait(4s)
    expect_secrets_kept(tab, game, none)
  }

  expect game.stories.count(story => story.checker is none and not story.is_honest()) > 0
  expect game.stories.count(story => story.is_exposed()) > 0
}

// With friends, the page shows no hand or unchecked card, but those of the person who has asked.
import random { Rng }
import test_tabs { BrowserTab, css, role, wait }
import ./playing {
  card, card_label, check_nothing, click_and_watch, desk_heading, faces, open_evening_with_friends,
  open_with_friends, red_corners, saved_game,
}
import ./rules/cards { levels }
import ./rules/friends { Friends }
import ./rules/game { Game, day_names }
import ./rules/headlines { headline }
import ./rules/moves { History }
import ./rules/paper { Paper }

with test_tabs

// `asker` is the person who has lifted the cover, if anyone has.
fn expect_secrets_kept(tab: BrowserTab, game: Game, asker: Paper?) {
  // This has the labels that a screen reader is given, as well as what's seen.
  page = tab.screen()
  for paper in Paper.all {
    for held in game.hand(paper) {
      is_shown = levels.any(level => page.contains(headline(held.subject, level)))
      expect is_shown == (paper == asker)
    }
  }

  for story in game.stories.filter(story => story.checker is none) {
    told = levels.filter(level => page.contains(headline(story.subject(), level)))
    is_own = story.paper == asker
    expect told
      == levels.filter(level => level == story.claimed or (is_own and level == story.truth()))
  }

  // Neither "was 2", nor a red corner, nor a tip is on any other card.
  known = game.stories.filter(story => story.checker is not none or story.paper == asker)
  for paper in Paper.all {
    truths = known.filter(story => story.paper == paper).map(story => "was {story.truth()}")
    expect tab.texts(css(".paper.{paper.name} .was")) == truths
  }

  expect tab.count(css("[aria-label*=Really], [data-tip*=Really]")) == known.size
  expect tab.count(css(".red-corner"))
    == known.count(story => story.checker is none and not story.is_honest())

  expect tab.count(css(".face-up")) == game.checked_today.size
  has_draft =
    ["☆", "invented", "Honest.", "Exaggerated.", "At risk"].any(word => page.contains(word))
  expect has_draft == (asker is not none)
}

fn take_turn(tab: BrowserTab, game: Game, edit rng: Rng) {
  if game.phase == :printing {
    click_and_watch(tab, "Show my cards")
    tab.click(css(".hand button:nth-child({rng.between(1, 3)})"))
    tab.click("Claim {rng.between(2, 4)} stars")
    expect_secrets_kept(tab, game, game.player())
    tab.click("Print it face down")
  } else if rng.choice(game.checkable(game.player())) is some(position) and rng.chance(0.3) {
    story = game.stories[position]
    tab.click("Check {story.paper.title}’s {day_names[story.day]} story")
  } else {
    tab.click(css(".desk footer button"))
  }
}

test "all week, the page shows no hand or unchecked card but those that were asked for" {
  set_time_limit(5m)
  (names, friends) = each(
    ("comet,lantern", Friends { comet: true, lantern: true }),
    ("lantern", Friends { lantern: true }),
  )
  tab = open_with_friends(names: names)
  var game = History { seed: 7, friends }.replay(), rng = random.new(1)
  while game.phase != :over {
    take_turn(tab, game, edit rng)
    game = saved_game(tab).replay()
    if game.phase == :over { break }

    // The second look is after any gossip or corrections have finished.
    expect_secrets_kept(tab, game, none)
    wait(4s)
    expect_secrets_kept(tab, game, none)
  }

  expect game.stories.count(story => story.checker is none and not story.is_honest()) > 0
  expect game.stories.count(story => story.is_exposed()) > 0
}

// On Monday the Bugle printed a two as five, and nobody checked anything. The Comet goes first.
fn open_tuesday() -> BrowserTab {
  tab = open_evening_with_friends()
  check_nothing(tab)
  click_and_watch(tab, "Next morning")
  tab
}

test "each friend sees what their own cards were, only while their cover is off" {
  set_time_limit(120s)
  tab = open_tuesday()
  for (paper, truth) in [(Paper.comet, "was 4"), (:lantern, "was 2"), (:bugle, "was 2")] {
    expect tab.count(css(".was, .red-corner")) == 0
    tab.click("Show my cards")
    expect tab.texts(css(".was")) == [truth] and faces(tab, paper)[0].ends_with(truth)
    expect red_corners(tab) == if paper == :bugle { ["bugle Monday"] } else { [] }
    expect Paper.all.filter(one => card_label(tab, one, 0).contains("Really")) == [paper]
    tab.reload()
    expect tab.count(css(".was, .red-corner")) == 0
    click_and_watch(tab, "Show my cards")
    click_and_watch(tab, "Print it face down")
  }

  expect desk_heading(tab) == "The Comet’s turn to check"
    and tab.count(css(".was, .red-corner")) == 0
}

test "a tip that's open as its owner prints doesn't stay for the next person" {
  set_time_limit(120s)
  tab = open_tuesday()
  tab.resize(1280, 1000)
  click_and_watch(tab, "Show my cards")
  tab.focus("Print it face down")
  way = each("enter", "held space", "screen reader")
  if way == "held space" { tab.key_down("space") }
  own = card(:comet, 0)
  if way == "screen reader" and each(true, false) { tab.tap(own) } else { tab.hover(own) }
  wait(1s)
  expect tab.has_text(role(:tooltip), "Really 4 stars")
  match way {
    "enter" => tab.press("enter")
    "held space" => tab.key_up("space")
    else => tab.fire_event("Print it face down", "click")
  }

  expect desk_heading(tab) == "Pass to The Lantern" and not tab.screen().contains("Really")
  wait(1s)
  expect not tab.screen().contains("Really")
}

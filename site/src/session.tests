import test_tabs { BrowserTab, css, open_blank_tab, open_tab, wait }
import ./playing {
  click_and_watch, coins, desk_heading, faces, open_game, open_save, open_town, open_with_big_lie,
  open_with_friends, play_days, play_week, print_card, saved_game, within,
}
import ./rules/fixtures { save_after }
import ./rules/game { day_names }
import ./rules/saves { thursday_in_4242 }
import ./rules/paper { Paper }

with test_tabs

test "readers pay as the story reaches them, a lane at a time" {
  set_time_limit(120s)
  tab = open_town(7)
  tab.type("Doorstep", "Cobb")
  tab.click("Claim 5 stars")
  tab.click("Print it face down")
  wait(100ms)
  for lanes in 0..=3 {
    expect tab.texts(css(".paper.bugle li"))[0] == "{10 + within(7, 9, lanes).size} coins"
    wait(750ms)
  }
}

test "a reload in the middle of the night neither undoes a check nor repeats it" {
  set_time_limit(120s)
  tab = open_with_big_lie()
  tab.click("Check The Comet’s Monday story")
  tab.visit("/")
  expect tab.texts(css(".paper li:first-child")) == ["19 coins", "35 coins", "13 coins"]
  expect tab.is_visible("Old Prattle") and tab.is_visible("Next morning")
}

// Makes a move, and expects a second tab, which has only the save to go on, to show the same.
fn play_and_compare(tab: BrowserTab, label: Str) {
  click_and_watch(tab, label)
  restored = open_tab("/")
  shown = css(".dateline, .desk, .papers")
  expect restored.texts(shown) == tab.texts(shown)
  restored.close()
}

test "all week, the saved game opens just as it was played" {
  set_time_limit(5m)
  tab = open_town(7)
  for day, stars in [5, 2, 4, 1, 3, 5] {
    tab.click("Claim {stars.with_noun("star", "stars")}")
    play_and_compare(tab, "Print it face down")
    check = "Check The Comet’s {day_names[day]} story"
    play_and_compare(tab, if day is 0 | 3 { check } else { "Check nothing tonight" })
    play_and_compare(tab, "Next morning")
  }

  play_and_compare(tab, "Check nothing tonight")
  play_and_compare(tab, "See the final map")
  expect tab.is_visible("Final edition")

  // The rules, run outside the browser, make the same week of that save.
  week = saved_game(tab).replay()
  expect week.phase == :over and week.stories.count(story => story.checker == Paper.bugle) == 2
  expect tab.texts(css(".score")) == standing.standings(week.stories).map(one => "{one.score()}")
}

test "leaving town asks first, and stops the gossip that was under way" {
  set_time_limit(120s)
  tab = open_town(7)
  tab.click("Print it face down")
  tab.click("New town")
  tab.click("Stay")
  expect tab.is_visible("Old Prattle") and tab.is_visible("Read all about it!")
  tab.click("New town")
  click_and_watch(tab, "Leave")
  expect tab.texts(css(".score")) == ["10", "10", "10"] and not tab.is_visible("Old Prattle")
  name = tab.texts(css(".dateline strong"))
  tab.reload()
  expect tab.texts(css(".dateline strong")) == name
}

test "looking at a friend's town doesn't lose the saved game" {
  set_time_limit(120s)
  tab = open_with_big_lie()
  tab.click("Share")
  expect (tab.copied() else "").ends_with("/?town=7")
  tab.visit("/?town=8")
  expect tab.texts(css(".score")) == ["10", "10", "10"]
  tab.visit("/")
  expect tab.is_visible("Do you believe them?")
}

test "printing in a friend's town doesn't silently replace the saved game" {
  set_time_limit(120s)
  tab = open_with_big_lie()
  tab.visit("/?town=8")
  tab.click("Print it face down")
  expect tab.is_focused("Keep it")
  tab.visit("/")
  expect tab.is_visible("Old Prattle") and tab.is_visible("Do you believe them?")
}

// Opens town 7 after this many moves. Another tab then saves `other`.
fn open_beside(moves: Int, other: Str) -> BrowserTab {
  tab = open_game("/", saved: save_after(moves, 7), is_muted: true)
  tab.store(:local, "game", other)
  tab
}

// Each button that saves, and how far into the week it's pressed.
const saving_buttons: List<(Int, Text)> = [
  (0, "Print it face down"), (0, "New town"), (1, "Check The Comet’s Monday story"),
  (1, "Check nothing tonight"), (2, "Next morning"), (20, "New town"), (20, "Replay this town"),
  (20, "Play a new town"),
]

test "an unfinished week that the page isn't playing is replaced only if the player agrees" {
  set_time_limit(120s)
  (moves, label) = saving_buttons[each(0..saving_buttons.size)]

  // That's a week in another town, or this one further on.
  other = if moves == 20 or each(true, false) { save_after(1, 8) } else { save_after(19, 7) }
  tab = open_beside(moves, other)
  shown = tab.texts(css(".dateline, .desk, .papers"))
  click_and_watch(tab, label)
  expect tab.stored(:local, "game") == other
  click_and_watch(tab, "Keep it")
  expect tab.stored(:local, "game") == other
  expect tab.texts(css(".dateline, .desk, .papers")) == shown

  click_and_watch(tab, label)
  click_and_watch(tab, "Give it up")
  week = saved_game(tab)
  expect week.moves.size == if label.contains("town") { 0 } else { moves + 1 }
  expect tab.texts(css(".score"))
    == standing.standings(week.replay().stories).map(one => "{one.score()}")
}

test "a tab at the final edition asks before it erases a replay that repeats its moves" {
  set_time_limit(120s)
  first = open_save(thursday_in_4242)
  play_week(first, [4, 5, 5])
  second = open_game("/")
  click_and_watch(second, "Replay this town")
  play_days(second, [4, 5])
  second.close()
  replay = saved_game(first)
  expect replay.moves.size == 6

  for label in ["Play a new town", "Replay this town", "New town", "Start a new town"] {
    if label == "Start a new town" { click_and_watch(first, "Players") }
    click_and_watch(first, label)
    expect first.texts(css("dialog h2")) == ["Give up your saved week in Long Tattling?"]
    click_and_watch(first, "Keep it")
    expect saved_game(first) == replay and first.is_visible("Final edition")
  }
}

// Says yes to every question, and returns them.
fn agree_to_all(tab: BrowserTab) -> List<Text> {
  var questions = List<Text>()
  while tab.texts(css("dialog.confirm h2")) is [question] {
    questions.push(question)
    wait(1s)
    tab.click(css(".confirm-buttons :is(.primary, .danger)"))
  }

  questions
}

test "whatever another tab has saved, the page asks just when an unfinished week would be lost" {
  set_time_limit(5m)
  (moves, label) = each(
    (20, "Play a new town"),
    (20, "Replay this town"),
    (20, "Players"),
    (0, "New town"),
    (2, "New town"),
    (0, "Print it face down"),
    (1, "Check nothing tonight"),
    (19, "See the final map"),
  )
  tab = open_beside(moves, "")

  // That's this week or one in another town, from not begun to finished.
  for (seed, length) in [(7, 0), (7, 2), (7, 19), (7, 20), (8, 1)] {
    tab.store(:local, "game", save_after(moves, 7))
    tab.visit("/")
    tab.store(:local, "game", save_after(length, seed))
    other = saved_game(tab)
    tab.click(label)
    if label == "Players" { tab.click("Start a new town") }
    questions = agree_to_all(tab)

    now = saved_game(tab)
    expect now.moves.size
      == if label.contains("town") or label == "Players" { 0 } else { moves + 1 }
    is_kept = now.seed == seed and now.moves.size >= length and now.moves[..length] == other.moves
    is_lost = 0 < length < 20 and not is_kept

    // Leaving the page's own week is one question, which covers its save too.
    var expected = List<Text>()
    is_leaving = label == "New town" and 0 < moves < 20
    if is_leaving { expected.push("Leave Old Prattle?") }
    if is_lost and not (is_leaving and seed == 7 and length <= moves) {
      expected.push("Give up your saved week in {other.replay().town.name}?")
    }

    expect questions == expected
  }
}

test "a yes gives up only the week that was asked about, if another is saved meanwhile" {
  set_time_limit(120s)
  (moves, label) = each((2, "Next morning"), (2, "New town"), (20, "Play a new town"))
  tab = open_beside(moves, save_after(1, 8))
  click_and_watch(tab, label)
  tab.store(:local, "game", thursday_in_4242)
  expect agree_to_all(tab)[1..] == ["Give up your saved week in Long Tattling?"]
}

test "nobody is asked about a save that's finished, not begun, or just behind the page" {
  set_time_limit(120s)
  (moves, seed) = each((20, 8), (0, 8), (1, 7))
  tab = open_beside(2, save_after(moves, seed))
  tab.click("Next morning")
  expect tab.stored(:local, "game") == save_after(3, 7)
}

test "two tabs each play their own game, and the last to move is saved if the player agrees" {
  set_time_limit(120s)
  (first, second) = (open_town(7), open_town(7))
  first.click("Claim 1 star")
  first.click("Print it face down")
  second.click("Claim 5 stars")
  second.click("Print it face down")
  click_and_watch(second, "Give it up")
  expect faces(first, :bugle) == ["1 ★ was 2"]
  first.reload()
  expect first.texts(css(".papers")) == second.texts(css(".papers"))
}

test "a damaged save, or a senseless address, gives a fresh game" {
  tab = open_blank_tab()
  tab.store(:local, "game", each("nonsense", `{"seed":7,"moves":["sleep",{"check":99}]}`))
  tab.visit(each("/?town=pickle", "/?town=-9223372036854775808"))
  expect tab.texts(css(".score")) == ["10", "10", "10"]
}

test "a week played alone, or a save of it from before there were friends, ends the same" {
  set_time_limit(120s)
  tab = open_town(4242)
  if each(true, false) {
    play_days(tab, [4, 5, 3])
  } else {
    tab.store(:local, "game", thursday_in_4242)
    tab.visit("/")
  }

  expect tab.texts(css("[aria-current=date], .desk h2")) == ["Thursday", "Make today’s front page"]
  expect tab.texts(css(".score")) == ["183", "99", "173"]
  play_week(tab, [4, 5, 5])
  expect tab.is_visible("You win the town!") and tab.texts(css(".score")) == ["216", "155", "158"]
}

test "a week with friends is shared and reopened with its players" {
  set_time_limit(120s)
  tab = open_with_friends()
  print_card(tab, 1, 5, "Cobb")
  tab.click("Share")
  expect (tab.copied() else "").ends_with("/?town=7&friends=comet,lantern")
  for address in ["/", "/?friends=comet", "/?town=7&friends=lantern,goose,comet,comet"] {
    tab.visit(address)
    expect desk_heading(tab) == "Pass to The Comet" and coins(tab) == [11, 10, 10]
  }
}

test "the same town with other players is another game, and the question leads back" {
  set_time_limit(120s)
  tab = open_with_friends()
  print_card(tab, 1, 5, "Cobb")
  is_alone = each(true, false)
  tab.visit(if is_alone { "/?town=7" } else { "/?town=7&friends=comet" })
  expect coins(tab) == [10, 10, 10] and tab.is_visible("Show my cards") != is_alone
  if not is_alone { click_and_watch(tab, "Show my cards") }
  tab.click("Print it face down")
  question = tab.texts(css("dialog p")).join(" ")
  click_and_watch(tab, "Keep it")
  tab.visit("/{question.cut_last('/').1 else panic("the question has no address")}")
  expect tab.address() == "/?town=7&friends=comet,lantern"
  expect desk_heading(tab) == "Pass to The Comet" and coins(tab) == [11, 10, 10]
}

test "an address that names friends but no town starts a week alone" {
  tab = open_tab(each("/?friends=comet", "/?town=pickle&friends=comet"))
  expect desk_heading(tab) == "Make today’s front page"
}

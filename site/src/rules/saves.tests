// A save has to open as it was left, and it doesn't hold the computers' moves. So these tests pin
// down how saves replay. If one fails, people's saves would open differently: keep the old rules
// for them, and don't record new answers.
import codec
import json
import random { Rng }
import sha256
import ./cards { levels }
import ./fixtures { lineups, random_week }
import ./friends { Friends }
import ./game { Edition, Game }
import ./headlines { headline }
import ./moves { History, Move, play, settle }
import ./paper { Paper }
import ./standing { standings, wary_of }
import ./suspicion { Dossier }
import ./town { houses }

fn scores(game: Game) -> List<Int> { standings(game.stories).map(one => one.score()) }

test "a save from before there were friends opens on the morning that it was left" {
  week = json.decode<History>(thursday_in_4242).replay()
  expect week.day == 3 and week.phase == :printing and scores(week) == [183, 99, 173]
}

pub const thursday_in_4242 = `{"seed":4242,"moves":[`
  + `{"print":{"subject":12,"claimed":4,"doorstep":60}},"check_nothing","sleep",`
  + `{"print":{"subject":10,"claimed":5,"doorstep":18}},"check_nothing","sleep",`
  + `{"print":{"subject":8,"claimed":3,"doorstep":6}},"check_nothing","sleep"]}`

test "a save with friends opens on the turn that it was left" {
  saved = `{"seed":7,"friends":{"comet":true,"lantern":true},"moves":[`
    + `{"print":{"subject":14,"claimed":5,"doorstep":9}},`
    + `{"print":{"subject":19,"claimed":4,"doorstep":54}},`
    + `{"print":{"subject":21,"claimed":2,"doorstep":56}},`
    + `{"check":1},{"check":0},"check_nothing","sleep"]}`
  week = json.decode<History>(saved).replay()
  expect week.day == 1 and week.player() == :comet and scores(week) == [22, 70, 41]
}

fn reloaded(history: History) -> Game { json.decode<History>(json.encode(history)).replay() }

test "after every move of a week, its save replays to the very same game" {
  (seed, friends) = (each(0..12), lineups[each(0..4)])
  var history = History { seed, friends }
  for turn in random_week(seed, friends: friends) {
    history.moves.push(turn.move)
    expect reloaded(history) == turn.after
  }

  // Each person has six mornings and seven evenings, and there are seven nights.
  expect history.moves.size == 13 * friends.people().size + 7
}

// Some moves that aren't allowed now.
fn refused_moves(game: Game) -> List<Move> {
  var junk: List<Move> = [:print_nothing, :check_nothing, :sleep, :check(0), :check(1), :check(99)]
  for subject in 0..24 {
    junk.push(:print(Edition { subject, claimed: 5, doorstep: 9 }))
  }

  junk.filter(move => {
    var trial = copy game
    not play(edit trial, move)
  })
}

test "moves that aren't allowed can be slipped into a save, and change nothing" {
  (seed, friends) = (each(0..6), lineups[each(0..4)])
  turns = random_week(seed, friends: friends)
  finished = turns[turns.size - 1].after
  moves = turns.flat_map(turn => refused_moves(turn.before) + [turn.move]) + refused_moves(finished)
  expect moves.size > 500 and reloaded(History { seed, friends, moves }) == finished
}

// This isn't the fixtures' random_move, since a change to that mustn't change these weeks.
fn recorded_move(game: Game, edit rng: Rng) -> Move {
  if game.phase == :resting { return :sleep }
  if game.phase == :checking {
    position = rng.choice(game.checkable(game.player())) else return :check_nothing
    return if rng.chance(0.4) { :check(position) } else { :check_nothing }
  }

  wary = wary_of(game.stories, game.player())
  doorstep = rng.choice(houses().filter(house => not wary.has(house))) else return :print_nothing
  subject = game.hand(game.player())[rng.below(3)].subject
  :print(Edition { subject, claimed: rng.between(1, 5), doorstep })
}

fn describe_town(game: Game) -> Text {
  homes = game.town.households.map(home => "{home.name} {json.encode(home.neighbors)}")
  "{game.town.name}: {homes.join(" ")}"
}

// Where a week has got to: the time, the scores, the hands, and what has become of each story.
fn describe(game: Game) -> Text {
  var text = "{game.day} {game.phase == :printing} {json.encode(scores(game))}"
  for paper in Paper.all {
    for card in game.hand(paper) { text.add(" {headline(card.subject, card.truth)}") }
  }

  for story in game.stories {
    text.add(" {story.paper.name} {story.subject()} {story.truth()} {story.claimed}")
    text.add(" {json.encode(story.sales.map(sale => sale.house))}")
    text.add(" {story.checker?.name else "unchecked"} {story.corrected().size}")
  }

  text
}

// A digest of 250 weeks, which covers each move as it's saved and the game that it leads to.
fn digest_of_weeks(first_seed: Int, friends: Friends) -> Text {
  var record = ""
  for seed in first_seed..first_seed + 250 {
    var game = History { seed, friends }.replay(), rng = random.new(seed)
    record.add(describe_town(game))
    while game.phase != :over {
      move = recorded_move(game, edit rng)
      expect play(edit game, move)
      settle(edit game)
      record.add("\n{json.encode(move)} {describe(game)}")
    }
  }

  codec.hex(sha256.sha256(record)[..8])
}

test "weeks played alone replay as they did before there were friends" {
  set_time_limit(120s)
  (first_seed, digest) = each(
    (0, "457cda05d52f39ac"),
    (250, "04befcb062ea467e"),
    (4200, "e8eaacc95b997ac1"),
    (999750, "05ccf90c7b74bde3"),
  )
  expect digest_of_weeks(first_seed, Friends {}) == digest
}

test "weeks with friends replay as they did when friends were first saved" {
  set_time_limit(120s)
  (friends, digest) = each(
    (Friends { comet: true }, "f351c3152c392884"),
    (Friends { lantern: true }, "90df9350e27569a8"),
    (Friends { comet: true, lantern: true }, "b08d45e57a54f62b"),
  )
  expect digest_of_weeks(0, friends) == digest
}

// Random weeks seldom come to the extremes of doubt, where a change would alter a few saves.
test "a computer doubts every record just as much as it did" {
  var doubts = List<Int>()
  for claimed in levels {
    for exposed in 0..=6 {
      for cleared in 0..=6 {
        for is_one_too_many in [false, true] {
          doubts.push(Dossier { claimed, exposed, cleared, is_one_too_many, reach: 1 }.doubt())
        }
      }
    }
  }

  expect codec.hex(sha256.sha256(json.encode(doubts))[..8]) == "35adfe92815a230c"
}

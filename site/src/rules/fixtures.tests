import json
import random { Rng }
import ./cards { Card, Level }
import ./friends { Friends }
import ./game { Day, Edition, Game, Phase }
import ./moves { History, Move, play, settle }
import ./paper { Paper }
import ./point { Point }
import ./standing { wary_of }
import ./story { Story }
import ./survey { invent_town }
import ./town { House, Household, River, Town, houses }

// Eight rows of eight houses, each joined to those above, below and beside it. From the corner at
// house 0, a story finds 1, 2, 3, 4, 5 and then 6 new readers.
pub fn grid_town() -> Town {
  households = houses().map(house => Household {
    name: "No. {house}",
    place: Point { x: F64(house % 8) * 70.0, y: F64(house / 8) * 70.0 },
    neighbors: houses().filter(other => lanes_between(house, other) == 1),
  })

  Town { name: "Gridley", river: River { middle: 900.0, slant: 0.0, phase: 0.0 }, households }
}

pub fn lanes_between(a: Int, b: Int) -> Int { (a % 8 - b % 8).abs() + (a / 8 - b / 8).abs() }

// A story that has run its course in the grid town, as has its correction if it has one.
pub fn finished(
  paper: Paper,
  truth: Level,
  claimed: Level,
  doorstep: House = 0,
  checker: Paper? = none,
  day: Day = 0,
) -> Story {
  grid = grid_town()
  var story = Story(paper, day, Card { subject: 0, truth }, claimed, doorstep)
  if checker is some(rival) { story.check(rival) }
  for _ in 0..5 {
    story.spread(grid, Set())
    story.chase()
  }

  story
}

// Prints the dullest card in the paper's hand, which is never a true five.
pub fn print_dullest(edit game: Game, paper: Paper, claimed: Level, doorstep: House = 0) -> Bool {
  card = game.hand(paper).min_by(card => card.truth) else panic("the hand is empty")
  game.print(paper, Edition { subject: card.subject, claimed, doorstep })
}

pub fn advance_to(edit game: Game, phase: Phase, day: Day) {
  while game.phase != phase or game.day != day { game.advance() }
}

// Every choice of players.
pub const lineups: List<Friends> = [
  Friends {},
  Friends { comet: true },
  Friends { lantern: true },
  Friends { comet: true, lantern: true },
]

// A move that the player may make now. Of the evenings when a check is allowed, half have one.
pub fn random_move(game: Game, edit rng: Rng) -> Move {
  player = game.player()
  match game.phase {
    :printing => {
      wary = wary_of(game.stories, player)
      doorstep =
        rng.choice(houses().filter(house => not wary.has(house))) else return :print_nothing
      subject = game.hand(player)[rng.below(3)].subject
      :print(Edition { subject, claimed: rng.between(1, 5), doorstep })
    }
    :checking => {
      position = rng.choice(game.checkable(player)) else return :check_nothing
      if rng.chance(0.5) { :check(position) } else { :check_nothing }
    }
    else => :sleep
  }
}

// One move of a week: the game before it, and the game once everything has stopped traveling.
pub data Turn { before: Game, move: Move, after: Game }

// A whole week of random play. It has 7 moves, and 13 more for each person.
pub fn random_week(seed: Int, friends: Friends = Friends {}) -> List<Turn> {
  var week = Game(invent_town(seed), seed, friends: friends), rng = random.new(seed)
  var turns = List<Turn>()
  while week.phase != :over {
    before = copy week
    move = random_move(week, edit rng)
    expect play(edit week, move)
    settle(edit week)
    turns.push(Turn { before, move, after: week })
  }

  turns
}

// The first moves of a week of random play, as they're saved.
pub fn save_after(moves: Int, seed: Int, friends: Friends = Friends {}) -> Text {
  turns = random_week(seed, friends: friends)
  json.encode(History { seed, friends, moves: turns[..moves].map(turn => turn.move) })
}

// Three people play until Saturday morning. Each prints the widest lie that they can, and whoever
// may check one of the Bugle's does.
pub fn week_of_lies(seed: Int) -> History {
  var kept = History { seed, friends: Friends { comet: true, lantern: true } }
  var week = kept.replay()
  while week.day < 5 {
    lie = week.checkable(week.player()).first_where(at => week.stories[at].paper == :bugle)
    move: Move = match week.phase {
      :printing => widest_lie(week)
      :checking => if lie is some(position) { :check(position) } else { :check_nothing }
      else => :sleep
    }

    expect play(edit week, move)
    settle(edit week)
    kept.moves.push(move)
  }

  kept
}

fn widest_lie(game: Game) -> Move {
  paper = game.player()
  card = game.hand(paper).min_by(card => card.truth) else panic("the hand is empty")
  wary = wary_of(game.stories, paper)
  doorstep = houses()
      .filter(house => not wary.has(house))
      .max_by(house => game.forecast(Story(paper, game.day, card, 5, house)).size)
    else return :print_nothing
  :print(Edition { subject: card.subject, claimed: 5, doorstep })
}

// People's moves, and the computers' answers. A seed, the players and a list of moves make a whole
// game.
import json { Json }
import ./friends { Friends }
import ./game { Edition, Game, keeps_grudges, keeps_sales }
import ./paper { Paper }
import ./rivals { choose_check, choose_edition }
import ./story { Story }
import ./survey { invent_town }

// A move doesn't name a paper. It's made for the person whose turn it is.
pub type Move = print(Edition) | print_nothing | check(Size) | check_nothing | sleep
pub Move is Json

pub data History { seed: Int, friends: Friends = Friends {}, moves: List<Move> = [] }
pub History is Json

// It skips any move that isn't allowed, so a saved game can't be edited to break the rules.
pub fn History.replay(self) -> Game {
  var game = Game(invent_town(@seed), @seed, friends: @friends)
  for move in @moves {
    if play(edit game, move) { settle(edit game) }
  }

  game
}

// The town's name, if the week has begun and isn't over. Unlike a replay, it gives no card away.
pub fn History.town_if_unfinished(self) -> Text? {
  week = @replay()
  if week.is_unfinished() { week.town.name } else { none }
}

// The same town with different players is a different game.
pub fn History.starts_like(self, other: History) -> Bool {
  @seed == other.seed and @friends == other.friends
}

// Whether this is the same week as `earlier`, at that point or a later one.
pub fn History.goes_on_from(self, earlier: History) -> Bool {
  @starts_like(earlier) and @moves[..min(earlier.moves.size, @moves.size)] == earlier.moves
}

// Returns false, and changes nothing, if the move isn't allowed now.
pub fn play(edit game: Game, move: Move) -> Bool {
  claim if not result { identical(game, old game) }
  claim keeps_grudges(old game.stories, game.stories)
    and keeps_sales(old game.stories, game.stories)

  // A move uses up one turn. Until the last person has had theirs, the day stands still.
  spec was = old game
  spec is_last = not was.is_time_for_turns() or was.turns_taken + 1 == was.friends.people().size
  claim if result and not is_last {
    game.turns_taken == was.turns_taken + 1 and game.phase == was.phase and game.day == was.day
  }

  claim if result and not is_last { moves_only(was.player(), was.stories, game.stories) }
  claim if result and is_last { game.turns_taken == 0 and game.phase != was.phase }

  // Then each computer has one turn, and no computer ever goes for a person.
  claim if result and is_last {
    (was.friends.comet or take_turn(rival: :comet) called)
      and (was.friends.lantern or take_turn(rival: :lantern) called)
  }

  claim take_turn.calls.size <= Paper.all.size - was.friends.people().size
  claim before take_turn(_, rival) { is_last and not was.friends.is_person(rival) }

  // They do so before the day moves on, while they may still print or check.
  claim before take_turn(now, _) { now.phase == old game.phase and now.day == old game.day }

  // Nothing is printed or checked in a paper's name unless it's that person's turn, or that
  // computer's choice.
  claim before Game.print(_, printer, edition) {
    printer == was.player()
      or (not was.friends.is_person(printer)
        and last choose_edition(paper: printer) returned some(edition))
  }

  claim before Game.check(_, checker, position) {
    checker == was.player()
      or (not was.friends.is_person(checker)
        and last choose_check(paper: checker) returned some(position))
  }

  // Someone whose turn it is can always pass.
  claim if was.phase == :printing and move == :print_nothing { result }
  claim if was.phase == :checking and move == :check_nothing { result }

  is_made = match move {
    :print(edition) => game.print(game.player(), edition)
    :print_nothing => game.phase == :printing
    :check(position) => game.check(game.player(), position)
    :check_nothing => game.phase == :checking
    :sleep => game.phase == :resting
  }

  if not is_made { return false }
  if game.pass_to_next_person() { return true }
  for rival in game.friends.computers_in_turn(game.day) { take_turn(edit game, rival) }
  game.advance()
  true
}

// No story or correction has traveled, and whatever has been printed or checked is this paper's
// doing.
spec fn moves_only(paper: Paper, before: [Story], after: [Story]) -> Bool {
  before.size <= after.size <= before.size + 1 and every i, now in after {
    if i >= before.size {
      now.paper == paper and now.lanes_run == 0 and now.checker is none
    } else {
      identical(now, before[i])
        or (now.checker == paper and now.sales == before[i].sales and (now.correction else 0) == 0)
    }
  }
}

fn take_turn(edit game: Game, rival: Paper) {
  claim keeps_grudges(old game.stories, game.stories)
    and keeps_sales(old game.stories, game.stories)

  // In the evening, the rival makes the check that it chose, and no other.
  claim if old game.phase == :checking {
    game.stories.size == old game.stories.size and every at, was in old game.stories {
      game.stories[at].checker
        == if choose_check(old game, rival) == at { some(rival) } else { was.checker }
    }
  }

  if game.phase == :printing and choose_edition(game, rival) is some(edition) {
    if not game.print(rival, edition) { panic("a rival broke the rules of printing") }
  }

  if game.phase == :checking and choose_check(game, rival) is some(position) {
    if not game.check(rival, position) { panic("a rival broke the rules of checking") }
  }
}

// Lets stories and corrections travel until there's something to decide.
pub fn settle(edit game: Game) {
  claim keeps_grudges(old game.stories, game.stories)
    and keeps_sales(old game.stories, game.stories)

  while game.is_under_way() { game.advance() }
}

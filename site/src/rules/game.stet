// A week in the town: whose turn it is to do what, and which moves are allowed.
import json { Json }
import random
import ./cards { Card, Level, Subject }
import ./friends { Friends }
import ./paper { Paper }
import ./standing {
  check_fee, coins_due, distrusts, favorite, have_same_effect, no_poorer, purse, same_loyalty,
  same_trust, same_trust_after, wary_after, wary_of,
}
import ./story { Sale, Story, Wariness, correction_lanes_a_night, story_lanes_a_day }
import ./town { House, Town }

pub const hand_size = 3

// Nothing is printed on Sunday, but gossip goes on, and so do checks.
pub const sunday = 6
pub type Day = Int where 0 <= it <= sunday

pub const day_names: List<Text> = [
  "Monday", "Tuesday", "Wednesday", "Thursday", "Friday", "Saturday", "Sunday",
]

// The parts of a day, in order. Two of them count the lanes that have been traveled so far.
pub type Phase = printing | spreading(Size) | checking | correcting(Size) | resting | over

pub data Edition { subject: Subject, claimed: Level, doorstep: House }
pub Edition is Json

pub type Game {
  // The cards that each paper has yet to print. The first few are its hand.
  decks: List<List<Card>>,
  pub readonly seed: Int,
  pub readonly town: Town,
  pub readonly friends: Friends,
  pub readonly stories: List<Story> = [],
  pub readonly day: Day = 0,
  pub readonly phase: Phase = :printing,
  // How many people have had their turn this morning or this evening.
  pub readonly turns_taken: Size = 0,
  // The stories that have been checked today, by their positions in `stories`.
  pub readonly checked_today: List<Size> = [],
}
  claim every position in @checked_today { position < @stories.size }
  claim @turns_taken < @friends.people().size
  claim every method { @friends == old @friends }
  // No paper is ever in debt.
  claim every paper: Paper { coins_due(@stories, paper) >= 0 }
  claim every method { keeps_grudges(old @stories, @stories) }
  claim every method { keeps_sales(old @stories, @stories) }

// A household that a paper had burned is still burned, and has bought nothing from it since.
pub spec fn keeps_grudges(before: [Story], after: [Story]) -> Bool {
  every house: House {
    every paper: Paper {
      if distrusts(before, house, paper) {
        distrusts(after, house, paper) and every i, story in after {
          if story.paper == paper and story.has_reader(house) {
            i < before.size and before[i].has_reader(house)
          }
        }
      }
    }
  }
}

// No story has been withdrawn, or has lost a sale.
pub spec fn keeps_sales(before: [Story], after: [Story]) -> Bool {
  before.size <= after.size and every i, was in before {
    after[i].paper == was.paper
      and after[i].sales.size >= was.sales.size
      and after[i].sales[..was.sales.size] == was.sales
  }
}

pub fn Game.new(town: Town, seed: Int, friends: Friends = Friends {}) -> Game {
  var rng = random.stream(seed, 1)
  Game { decks: cards.deal(edit rng), seed, town, friends }
}

// Whether it's morning or evening, when the papers take turns.
pub fn Game.is_time_for_turns(self) -> Bool { @phase is :printing | :checking }

// The person who is to print or check. At other times, it's the day's first person.
pub fn Game.player(self) -> Paper {
  claim @friends.is_person(result) and result == @friends.people_in_turn(@day)[@turns_taken]

  @friends.people_in_turn(@day)[@turns_taken]
}

// Returns false, and changes nothing, if no other person is waiting for a turn.
pub fn Game.pass_to_next_person(edit self) -> Bool {
  if not @is_time_for_turns() or @turns_taken + 1 == @friends.people().size { return false }
  @turns_taken += 1
  true
}

pub fn Game.hand(self, paper: Paper) -> List<Card> {
  deck = @decks[Int(paper)]
  deck[..min(hand_size, deck.size)]
}

// Prints a card from the paper's hand, face down. Returns false if that isn't allowed.
pub fn Game.print(edit self, paper: Paper, edition: Edition) -> Bool {
  claim if not result { identical(self, old self) }
  claim if result { not distrusts(old @stories, edition.doorstep, paper) }

  // The card that goes face down is the one that was chosen from the paper's own hand.
  claim if result {
    @stories.size == old @stories.size + 1 and any card in (old self).hand(paper) {
      card.subject == edition.subject
        and @stories.last() == Story(paper, @day, card, edition.claimed, edition.doorstep)
    }
  }

  // That card leaves the deck, so it can't be printed again.
  spec deck = old @decks[Int(paper)]
  claim if result {
    any at, card in deck {
      card.subject == edition.subject and @decks[Int(paper)] == deck[..at] + deck[at + 1..]
    }
  }

  // A paper prints in the morning, and only once a day.
  claim if result {
    @phase == :printing
      and every story in old @stories { story.paper != paper or story.day != @day }
  }

  if @phase != :printing or distrusts(@stories, edition.doorstep, paper) { return false }
  if @stories.any(story => story.paper == paper and story.day == @day) { return false }
  position = @hand(paper).find_where(card => card.subject == edition.subject) else return false
  card = @decks[Int(paper)].remove(position)
  @stories.push(Story(paper, @day, card, edition.claimed, edition.doorstep))
  true
}

// Each evening, a paper that has the fee may check one rival's story that nobody has checked yet.
pub fn Game.can_check(self, checker: Paper, position: Size) -> Bool {
  // Nobody checks their own story, checks one twice, or checks on credit.
  claim if result {
    position < @stories.size
      and @stories[position].paper != checker
      and @stories[position].checker is none
      and purse(@stories, checker) >= check_fee
  }

  story = @stories.get(position) else return false
  is_open = @phase == :checking and story.paper != checker and story.checker is none
  has_checked = @checked_today.any(other => @stories[other].checker == checker)
  is_open and not has_checked and purse(@stories, checker) >= check_fee
}

pub fn Game.checkable(self, checker: Paper) -> List<Size> {
  claim every at: Size { result.has(at) == @can_check(checker, at) }
  claim every later in 0..result.size {
    every earlier in 0..later { result[earlier] < result[later] }
  }

  List.filled_by(@stories.size, at => Size(at)).filter(at => @can_check(checker, at))
}

// Returns false if the check isn't allowed.
pub fn Game.check(edit self, checker: Paper, position: Size) -> Bool {
  claim if not result { identical(self, old self) }
  claim result == old @can_check(checker, position)

  // It marks that story as this paper's to have checked, and touches no other.
  claim if result {
    @stories[position].checker == checker and @stories.size == old @stories.size
  }

  claim every i, was in old @stories { i == position or identical(@stories[i], was) }

  // An exaggeration always gets a correction, which starts at the doorstep.
  claim if result and @stories[position].claimed > @stories[position].truth() {
    @stories[position].correction == 0
      and distrusts(@stories, @stories[position].doorstep, @stories[position].paper)
  }

  // An honest story never loses readers to a check: it keeps its sales, and nobody's trust changes.
  claim if result { @stories[position].sales == old @stories[position].sales }
  claim if result and @stories[position].claimed <= @stories[position].truth() {
    every house: House {
      every paper: Paper {
        distrusts(@stories, house, paper) == distrusts(old @stories, house, paper)
      }
    }
  }

  // It changes nobody's loyalty either, nor whom any story has yet to reach.
  claim if result and @stories[position].claimed <= @stories[position].truth() {
    every house: House { favorite(@stories, house) == favorite(old @stories, house) }
  }

  claim if result and @stories[position].claimed <= @stories[position].truth() {
    every i, was in old @stories { @forecast(@stories[i]) == (old self).forecast(was) }
  }

  if not @can_check(checker, position) { return false }
  @stories[position].check(checker)
  @checked_today.push(position)
  prove every house: House {
    if @stories[position].is_honest() { favorite(@stories, house) == favorite(old @stories, house) }
  } by {
    same_loyalty(@stories, old @stories, house)
  }

  prove every i, was in old @stories {
    if @stories[position].is_honest() { @forecast(@stories[i]) == (old self).forecast(was) }
  } by {
    same_wariness(self, old self, was.paper)
  }

  true
}

// Whether the week has begun and isn't over, so that leaving it would lose something.
pub fn Game.is_unfinished(self) -> Bool { not @stories.is_empty() and @phase != :over }

// Whether stories or corrections are traveling, so that there's nothing to decide.
pub fn Game.is_under_way(self) -> Bool { @phase is :spreading(_) | :correcting(_) }

// Moves the day on by a step.
pub fn Game.advance(edit self) {
  claim @stories.size == old @stories.size

  // Each morning and evening starts with the day's first person.
  claim @turns_taken == 0

  // By day, each story is bought by just those next in its path who trust its own paper.
  claim if old @phase is :spreading(_) { has_spread(old @stories, @stories, @town) }

  // By night, each correction walks a lane, unless it has caught up.
  claim if old @phase is :correcting(_) { has_chased(old @stories, @stories) }
  claim if not old @is_under_way() { identical(@stories, old @stories) }

  @turns_taken = 0
  match @phase {
    :printing => @phase = :spreading(0)
    :spreading(lanes) => {
      @spread_stories()
      @phase = if lanes + 1 < story_lanes_a_day { :spreading(lanes + 1) } else { :checking }
    }
    :checking => @phase = :correcting(0)
    :correcting(lanes) => {
      for edit story in @stories { story.chase() }
      @phase = if lanes + 1 < correction_lanes_a_night { :correcting(lanes + 1) } else { :resting }
    }
    :resting => @start_next_day()
    :over => {}
  }
}

spec fn has_spread(before: [Story], after: [Story], town: Town) -> Bool {
  before.size == after.size and every i, was in before {
    after[i].checker == was.checker
      and after[i].correction == was.correction
      and every house: House {
        after[i].has_reader(house)
          == (was.has_reader(house)
            or (was.comes_next_to(house, town) and not distrusts(before, house, was.paper)))
      }
  }
}

spec fn has_chased(before: [Story], after: [Story]) -> Bool {
  before.size == after.size and every i, was in before {
    after[i].sales == was.sales
      and after[i].checker == was.checker
      and after[i].correction == was.correction.map(walked => min(walked + 1, was.lanes_run))
  }
}

fn Game.spread_stories(edit self) {
  claim has_spread(old @stories, @stories, @town)

  wary = Paper.all.map(paper => wary_of(@stories, paper))
  for edit story in @stories { story.spread(@town, wary[Int(story.paper)]) }
  proof no_poorer(old @stories, @stories)
}

fn Game.start_next_day(edit self) {
  @checked_today.clear()
  if @day == sunday {
    @phase = :over
    return
  }

  @day += 1
  @phase = if @day == sunday { :spreading(0) } else { :printing }
}

// Who refuses a paper now, and who will once the corrections on their way have walked tonight.
pub fn Game.wariness(self, paper: Paper) -> Wariness {
  Wariness {
    day: @day,
    today: wary_of(@stories, paper),
    tomorrow: wary_after(@stories, paper, @lanes_left_tonight(), @town),
  }
}

// Neither a card nor a check that found nothing makes any difference to that.
pub proof fn same_wariness(a: Game, b: Game, paper: Paper) {
  require identical(a.town, b.town) and a.day == b.day and a.phase == b.phase
  require have_same_effect(a.stories, b.stories)
  claim identical(a.wariness(paper), b.wariness(paper))

  same_trust(a.stories, b.stories, paper)
  same_trust_after(a.stories, b.stories, paper, a.lanes_left_tonight(), a.town)
}

fn Game.lanes_left_tonight(self) -> Int {
  match @phase {
    :printing | :spreading(_) | :checking => correction_lanes_a_night
    :correcting(walked) => correction_lanes_a_night - walked
    :resting | :over => 0
  }
}

// All the sales that a story will make, unless a check starts another correction.
pub fn Game.forecast(self, story: Story) -> List<Sale> {
  story.forecast(@town, @wariness(story.paper))
}

// How far a correction that sets out tonight can walk before the week ends.
pub fn Game.correction_range(self) -> Int { (sunday + 1 - @day) * correction_lanes_a_night }

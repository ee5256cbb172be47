// Story cards. A card has a subject, which is public once it's printed, and a truth, which isn't.
import random { Rng }

pub const subject_count = 24
pub type Subject = Int where 0 <= it < subject_count

// How exciting a story is, or is claimed to be.
pub type Level = Int where 1 <= it <= 5
pub const levels: List<Level> = [1, 2, 3, 4, 5]

pub data Card { key subject: Subject, truth: Level }

// Every editor's deck has the same truths. So nobody wins on a lucky deal, and anybody can count
// that a second five-star story is one too many.
pub const deck_truths: List<Level> = [1, 1, 1, 2, 2, 3, 4, 5]

// How many cards in a deck could honestly be printed at this level.
pub fn cards_worth(level: Level) -> Size { deck_truths.count(truth => truth >= level) }

// Three shuffled decks, which have no subject in common.
pub fn deal(edit rng: Rng) -> List<List<Card>> {
  var subjects = List<Subject>()
  for subject in 0..subject_count { subjects.push(subject) }
  rng.shuffle(edit subjects)

  var decks = List<List<Card>>()
  for share in subjects.chunks(deck_truths.size) {
    var deck = List.filled_by(share.size, i => Card { subject: share[i], truth: deck_truths[i] })
    rng.shuffle(edit deck)
    decks.push(deck)
  }

  decks
}

test "each editor is dealt the same truths, on different subjects" (seed: u32) {
  var rng = random.new(seed)
  decks = deal(edit rng)
  expect decks.size == 3
  for deck in decks {
    expect deck.map(card => card.truth).sorted() == [1, 1, 1, 2, 2, 3, 4, 5]
  }

  expect Set.of(decks.flat_map(deck => deck.map(card => card.subject))).size == 24
}

expect levels.map(cards_worth) == [8, 5, 3, 2, 1]

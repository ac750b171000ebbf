// The two piles of cards. Both lean toward one key, so that the line comes out as a tune.
import ./music { Chord, Interval, Pitch, Quality }

const scale: List<Interval> = [0, 2, 4, 5, 7, 9, 11]

const scale_chords: List<(Interval, Quality)> = [
  (0, :major),
  (2, :minor),
  (4, :minor),
  (5, :major),
  (7, :dominant),
  (9, :minor),
  (11, :half_diminished),
]

// Secondary dominants, and chords that are borrowed from the minor key or the blues.
const color_chords: List<(Interval, Quality)> = [
  (0, :dominant),
  (2, :dominant),
  (4, :dominant),
  (9, :dominant),
  (11, :dominant),
  (1, :dominant),
  (5, :dominant),
  (10, :dominant),
  (5, :minor),
  (2, :half_diminished),
]

// Cards are drawn from the end of each list.
pub data Deck { key: Pitch, notes: List<Pitch>, chords: List<Chord> }

// There are enough cards to keep four hands full even if every three beats are captured.
pub fn in_key(key: Pitch) -> Deck {
  var deck = Deck { key, notes: [], chords: [] }
  for degree in 0..12 {
    deck.notes.grow_by(if scale.has(degree) { 8 } else { 3 }, music.shift(key, degree))
  }

  for (degree, quality) in scale_chords {
    deck.chords.grow_by(3, Chord { root: music.shift(key, degree), quality })
  }

  for (degree, quality) in color_chords {
    deck.chords.push(Chord { root: music.shift(key, degree), quality })
  }

  deck
}

pub fn shuffled() -> Deck {
  var deck = in_key(Random.below(12))
  shuffle(edit deck.notes)
  shuffle(edit deck.chords)
  deck
}

// Hands are secret, so this doesn't use a seeded generator, whose output can be predicted.
fn shuffle<T>(edit cards: [T]) {
  for at in 1..cards.size { cards.swap(at, Random.below(at + 1)) }
}

expect in_key(each(0..12)).notes.size == 71 and in_key(0).chords.size == 31

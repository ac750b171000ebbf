import ./cards

test "the decks have the cards that NOTES.md lists" {
  pile = in_key(0)
  for note in cards.notes("C D E F G A B") { expect pile.notes.count(card => card == note) == 8 }
  for note in cards.notes("Db Eb F# Ab Bb") { expect pile.notes.count(card => card == note) == 3 }
  for chord in cards.chords("Cmaj7 Dm7 Em7 Fmaj7 G7 Am7 Bm7b5") {
    expect pile.chords.count(card => card == chord) == 3
  }

  for chord in cards.chords("C7 D7 E7 A7 B7 Db7 F7 Bb7 Fm7 Dm7b5") {
    expect pile.chords.count(card => card == chord) == 1
  }
}

// A player who could guess the order of the cards wouldn't need to see them.
test "a shuffle gives each order of three cards about as often" {
  var counts = Map<[Int; 3], Int>()
  for _ in 0..6000 {
    var order = [0, 1, 2]
    shuffle(edit order)
    counts.increment(order)
  }

  expect counts.size == 6 and counts.all((_, count) => 850 < count < 1150)
}

test "a deal can be in any key, with any of its cards on top" {
  var keys = Set<Pitch>(), notes = Set<Pitch>(), chords = Set<Chord>()
  for _ in 0..1000 {
    pile = shuffled()
    expect pile.notes.sorted() == in_key(pile.key).notes.sorted()
    to_c = music.interval(pile.key, 0)
    keys.add(pile.key)
    notes.add(music.shift(pile.notes[pile.notes.size - 1], to_c))
    chords.add(pile.chords[pile.chords.size - 1].shifted(to_c))
  }

  expect keys.size == 12
  expect notes == Set.of(in_key(0).notes) and chords == Set.of(in_key(0).chords)
}

import ./cards

const ann = 0
const bob = 1

fn Line.add(edit self, names: Str) {
  for note in cards.notes(names) { @add_note(note) }
}

fn line_of(names: Str) -> Line {
  var line = Line()
  line.add(names)
  line
}

// Lays the chord, and returns the beats that it captured.
fn Line.put(edit self, name: Str, owner: Seat) -> (Int, Int)? {
  span = (try @lay(cards.chord(name), owner)).span
  (span.start, span.end)
}

test "a chord takes the latest stretch, even if an earlier one is longer" {
  var line = line_of("C D E F G Db Db E G C F#")
  expect line.put("Cmaj7", ann) == (7, 10)
  expect line.put("Cmaj7", bob) == (0, 5)
  expect line.put("Cmaj7", bob) is none
  expect line.captures.map(held => held.owner) == [bob, ann]
  expect line.score(ann) == 3 and line.score(bob) == 8
}

test "a capture needs three beats" {
  var line = line_of("C E")
  expect line.put("Cmaj7", ann) is none
  line.add("G")
  expect line.put("Cmaj7", ann) == (0, 3)
}

test "a stretch stops at a beat that's taken" {
  var line = line_of("C E G")
  expect line.put("Cmaj7", ann) == (0, 3)
  line.add("A C E")
  expect line.put("Am7", bob) == (3, 6)
}

import ./cards

// The jobs and the points of all of the notes under the chord.
fn analysis(note_names: Str, chord_name: Str) -> Text {
  notes = cards.notes(note_names)
  chord = cards.chord(chord_name)
  whole = Stretch { start: 0, end: notes.size }
  if not explains(notes, whole, chord) { return "unexplained" }
  jobs = List.filled_by(notes.size, beat => job(notes, beat, chord).name)
  "{jobs.join(" ")} = {points(notes, whole, chord)}"
}

expect analysis("C E G B", "Cmaj7") == "root third fifth seventh = 5"
expect analysis("E E E", "Cmaj7") == "third third third = 3"
expect analysis("D E F", "Dm7") == "root passing third = 5"
expect analysis("C B Bb", "C7") == "root passing seventh = 5"
expect analysis("G Ab G", "C7") == "fifth neighbor fifth = 4"
expect analysis("C F# G", "C7") == "root approach fifth = 5"

// Both moves are steps, but the second turns back to a different note.
expect analysis("C D C", "Cmaj7") == "root neighbor root = 5"
expect analysis("B C# C", "Cmaj7") == "seventh approach root = 4"

expect analysis("D E G", "Cmaj7") == "unexplained"     // begins outside
expect analysis("C E F", "Cmaj7") == "unexplained"     // ends outside
expect analysis("C D G", "Cmaj7") == "unexplained"     // leaps from an outside note
expect analysis("C D Eb E", "Cmaj7") == "unexplained"  // steps to another outside note
expect analysis("C D D E", "Cmaj7") == "unexplained"   // repeats an outside note
expect analysis("", "Cmaj7") == "unexplained"

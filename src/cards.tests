// Lets tests write cards by name.
import ./music { Chord, Pitch }
import ./spelling

pub fn note(name: Str) -> Pitch { spelling.parse_note(name) else panic("not a note") }

pub fn notes(names: Str) -> List<Pitch> { names.words().map(name => note(name)) }

pub fn chord(name: Str) -> Chord { spelling.parse_chord(name) else panic("not a chord") }

pub fn chords(names: Str) -> List<Chord> { names.words().map(name => chord(name)) }

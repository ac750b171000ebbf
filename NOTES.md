# Notes

## Open questions about the spec

SPEC.md is a brief, so these were decided here. README.md has the rules that came of them.

- **Where does an outside note resolve?** On the very next beat, inside the same stretch, so a
  stretch also ends on a chord note. A bassist's approach to the *next* chord's root doesn't count.
- **What is "the latest stretch"?** The one that ends latest, taken as far back as it goes. It
  needn't reach the newest note. It has at least three beats, or any lone chord note would do.
- **What is "smoother"?** The chords of all the captures, in order, move by fewer semitones in
  total with the new chord in place of the rival's. A tie stays with its owner.
- **What job has a note that nobody captured?** It has no chord to serve, so it's labeled free.

## Rules that must always hold

1. A captured stretch begins on a chord note, and every outside note in it moves by step to a chord
   note.
2. Each beat belongs to at most one capture.
3. Shifting all notes and chords into another key changes no verdict.
4. My chord captures the latest stretch that it can, and is refused only if there is none.
5. I lose a stretch only to a rival whose chord explains all of it and makes the chords smoother.
6. Nobody sees my cards until I play them.
7. Nobody plays out of turn or plays a card that they don't hold, and a refused move costs nothing.

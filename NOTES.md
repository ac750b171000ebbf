# Notes

## Open questions about the spec

SPEC.md is a brief, so these were decided here. README.md has the rules that came of them.

- **Where does an outside note resolve?** On the very next beat, inside the same stretch, so a
  stretch also ends on a chord note. A bassist's approach to the *next* chord's root doesn't count.
- **What is "the latest stretch"?** The one that ends latest, taken as far back as it goes. It
  needn't reach the newest note. It has at least three beats, or any lone chord note would do. If
  the latest is someone's and can't be stolen, the chord takes an earlier one. The alternative is to
  refuse a chord that doesn't reach the newest note.
- **What is "smoother"?** The chords of all the captures, in order, move by fewer semitones in
  total with the new chord in place of the rival's. A tie stays with its owner. So a lone capture
  can't be stolen, and repeating the chord next door counts as the smoothest change of all.
- **What job has a note that nobody captured?** It has no chord to serve, so it's labeled free. The
  alternative is to label it by the nearest capture's chord, for no points.
- **Should an accident cost a player the game?** A dropped connection, a pasted line of over 256
  bytes and an hour's silence all count as quitting, with no way back in. The alternative is to
  refuse just the long line, and to hold a lost seat for its player, who'd need a token to claim it.
- **Who may enter a room?** Anyone who knows its name, between games. A stranger can then start a
  game, and nobody can put them out. The alternative is a password, or a host for each room.

## Rules that must always hold

1. A captured stretch begins on a chord note, and every outside note in it moves by step to a chord
   note.
2. Each beat belongs to at most one capture.
3. Shifting all notes and chords into another key changes no verdict.
4. My chord captures the latest stretch that it can, and is refused only if there is none.
5. I lose a stretch only to a rival whose chord explains all of it and makes the chords smoother.
6. Nobody sees my cards until I play them.
7. Nobody plays out of turn or plays a card that they don't hold, and a refused move costs nothing.
8. I hear of things in the order in which they happened, and no reply overtakes my room's news.

## Other rules that a player would notice

- A tune's key is drawn at random. The note deck has eight of each note in that major scale and
  three of each other note. The chord deck has three of each of the scale's chords, and ten others.
- A stolen chord goes to the bottom of the deck, and its owner loses the stretch's points.
- A capture can't be stolen while it's the only one, since a lone chord has no motion.
- If a move's chord would capture nothing, the whole move is refused, and the player moves again.
- `try` works out of turn too, on the line as it stands, but only with one's own cards.
- The first to join leads the first game, and the lead then goes round. A tie is a shared win.
- Nobody can join a room during its game. Between games, `show` prints the last tune again.
- A player who quits or loses their connection is out of that game, and can't win it. Their captures
  stay. If only one player is left, the game ends.
- Room and player names are 1 to 10 ASCII letters or digits, and case doesn't tell them apart.
  There are no passwords, so anyone who knows a room's name can join it.
- A chord's suffix is case-sensitive, since CM7 is Cmaj7 and not Cm7.
- A connection is closed after an hour of silence, a line of over 256 bytes, or falling 64 KB behind.
- Nothing is saved. A room goes when its last player does, and a restart ends every game.

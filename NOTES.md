# Notes

## Rules that must always hold

1. A captured stretch begins on a chord note, and every outside note in it moves by step to a chord
   note. A lead-in moves by step to the stretch's first note.
2. Each beat belongs to at most one capture, in its stretch or as its lead-in.
3. Shifting all notes and chords into another key changes no verdict. The same beats are lead-ins,
   and the hint and the computer's move are the same, shifted.
4. My chord captures the latest stretch that it can, and is refused only if there is none.
5. I lose a stretch only to a rival whose chord explains all of it and makes the chords smoother.
6. My score is the sum of the points that the finished tune lists for me.
7. Nobody plays out of turn or plays a card that they don't hold, and a refused move costs nothing.
8. Nobody sees my cards until I play them, and my hint tells my rivals nothing of them. No hint or
   computer's move depends on cards that its player can't see.
9. I hear of things in the order in which they happened, and no reply overtakes my room's news.
10. Being cut off and coming back changes nobody's cards or captures, nor the line, nor whose turn
    it is. If I rejoin within README.md's limits, I have the same seat, cards and captures, even if
    nobody else stayed connected. Rivals may still steal from me meanwhile, by rule 5.
11. A seat answers to one connection at most, and without my code, nobody can take my seat or see my
    cards. My code opens only my own seat, and only until I leave the room. It's told to nobody
    else.
12. Only a plain `quit`, or a skip after two minutes away, puts me out of a game that goes on.
13. A computer keeps every rule that I keep, and never holds up the game.

## Other rules that a player would notice

### Cards and captures

- A tune's key is drawn at random. The note deck has eight of each note in that major scale and
  three of each other note. The chord deck has three of each of the scale's chords, and ten others.
- The "latest" stretch needn't reach the newest note. If the latest is someone's and can't be
  stolen, the chord takes an earlier one.
- A tie in motion stays with the owner, so a capture can't be stolen while it's the only one.
  Repeating the chord next door is the smoothest change of all.
- A lead-in is settled as its chord is laid, and a thief of that capture needn't explain it.
- A stolen chord goes to the bottom of the deck.

### Rooms and games

- Room and player names are 1 to 10 ASCII letters or digits, and case doesn't tell them apart.
- There are no passwords or hosts. Between games, anyone who knows a room's name can join it, and
  anyone in it may invite or dismiss a computer. Nobody can join during a game, even one that waits.
- The first to join leads the first game, and the lead then goes round.
- A player who quits, or is put out by a skip, can't win, but their captures stay. If only one
  player is left, the game ends. A computer counts as a player.
- Between games, `show` prints the last tune again. It marks a computer even after it's dismissed,
  but doesn't mark whoever was away at the end, and nobody is told that they have left the room.

### Being away

- A lost connection counts as connected until the server sees it end, which can take an hour. Till
  then its player isn't away, and stays in the room from game to game.
- Time away counts whoever's turn it is, and even while the room waits. So whoever rejoins first may
  be able to skip a rival out at once. The others read of the skip, and then that the player leaves.
- A code is eight letters and digits, and may be typed in either case.
- `rejoin` gives its player what `show` gives, and missed news isn't replayed. A wrong room, a
  computer's name and any misspelled word get the same refusal as a wrong code.
- A room's wait begins as its last connection ends, even by `quit`. Its computers still move when
  the turn reaches them, and if that ends the game, the room goes at once. Only a successful
  `rejoin` ends the wait, and a later wait starts afresh.

### Computers and hints

- The news before a computer's move ends with "Waiting for max.", as it would for anyone.
- A hint is never an easy computer's move. It's refused out of turn, or with no game on, in the same
  words as `play`.
- A turn that comes round again after skips has a first hint of its own, and one that its player
  rejoins doesn't.

### Typing and connections

- A command's form is checked first, in a room or not.
- `invite` checks its form before the name, and `easy` may be in either case. `invite easy` is
  refused, but `invite easy easy` gives an easy computer of that name. `dismiss` treats a misspelled
  name like any that isn't a computer's.
- A chord's suffix is case-sensitive, since CM7 is Cmaj7 and not Cm7. Maj7 and MAJ7 are maj7 too,
  and min7 or -7 may stand for m7, also in m7b5.
- A line of over 256 bytes is refused once, without waiting for its end, and none of it is carried
  out.
- A connection is closed after an hour of silence, or falling 64 KB behind.

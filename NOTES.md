# Notes

## Open questions about the spec

- Should the listener's own limit on one address go? The owner says that connections from one
  address stay unlimited. That's so for this machine and private networks. But by the listener's
  default, once the server is three-quarters full, an Internet address may hold only half of its
  places. That has always been so, and is left as it is.

## Rules that must always hold

1. A captured stretch begins on a chord note, and every outside note in it moves by step to a chord
   note.
2. Each beat belongs to at most one capture, in its stretch or as its lead-in.
3. Shifting all notes and chords into another key changes no verdict.
4. My chord captures the latest stretch that it can, and is refused only if there is none.
5. I lose a stretch only to a rival whose chord explains all of it and makes the chords smoother.
6. Nobody sees my cards until I play them.
7. Nobody plays out of turn or plays a card that they don't hold, and a refused move costs nothing.
8. I hear of things in the order in which they happened, and no reply overtakes my room's news.
9. Being cut off and coming back changes nobody's cards or captures, nor the line, nor whose turn it
   is.
10. Without my code, nobody can take my seat or see my cards. My code opens only my own seat, and
    only until I leave the room. It's told to nobody else.
11. A seat answers to one connection at most.
12. A computer keeps every rule that I keep, and never holds up the game.
13. No hint or computer's move depends on cards that its player can't see, and my hint tells my
    rivals nothing of my cards.
14. In another key, the hint and the computer's move are the same, shifted.
15. A lead-in always moves by step to the first note of its capture's stretch.
16. My score is the sum of the points that the finished tune lists for me.
17. In another key, the same beats are lead-ins.
18. Only a plain `quit`, or a skip after two minutes away, puts me out of a game that goes on.
19. If I'm cut off and rejoin within README.md's limits, I have the same seat, cards and captures,
    even if nobody else stayed connected. Rivals may still steal from me meanwhile, by rule 5.

## Other rules that a player would notice

- An outside note resolves on the very next beat, inside the same stretch, so a stretch also ends on
  a chord note. A step into the *next* chord can only be that capture's lead-in.
- A lead-in is settled as its chord is laid. A thief of that capture can have the beat as its own
  lead-in or inside a longer stretch, and needn't explain it.
- The "latest" stretch needn't reach the newest note. If the latest is someone's and can't be
  stolen, the chord takes an earlier one.
- "Smoother" is strict, so a tie stays with its owner. Repeating the chord next door counts as the
  smoothest change of all.
- A note that's in no stretch and isn't a lead-in has no chord to serve, so it's labeled free.
- A tune's key is drawn at random. The note deck has eight of each note in that major scale and
  three of each other note. The chord deck has three of each of the scale's chords, and ten others.
- A stolen chord goes to the bottom of the deck, and its owner loses the capture's points.
- A capture can't be stolen while it's the only one, since a lone chord has no motion.
- If a move's chord would capture nothing, the whole move is refused, and the player moves again.
- `try` works out of turn too, on the line as it stands, but only with one's own cards.
- The first to join leads the first game, and the lead then goes round. A tie is a shared win.
- Nobody can join a room during its game. Between games, `show` prints the last tune again.
- A player who quits is out of that game, and can't win it. Their captures stay. If only one player
  is left, the game ends. A computer counts as a player.
- A player whose connection ends in any other way during a game is away. They keep their seat, their
  turn waits for them, and they can win. Between games, they just leave the room.
- Going away and coming back don't restart a turn's two minutes. Time away is counted from the
  latest cut, whoever's turn it was. A skip that puts a player out does so as `quit` would, and the
  others read of the skip and then that the player leaves.
- When a game ends, whoever is away is no longer in the room. Nobody is told, and the finished tune
  doesn't mark them.
- A lost connection counts as connected until the server sees it end, which can take the hour. Till
  then its player isn't away, and stays in the room from game to game.
- A code is eight random letters and digits, in either case. Its player is told it at each deal, and
  by `show` during a game. Whoever joins under a leaver's name has none until their own first deal.
- `rejoin` tells the room that its player is back, and gives them what `show` gives. Missed news
  isn't replayed. A wrong room, name or code, however it's spelled, and a player who has left the
  room all get the same refusal. So does a computer's name, since it has no code.
- Between games, anyone in a room may invite or dismiss a computer. It takes a seat and a name as if
  it had joined, and stays from game to game. The score marks it, even after it's dismissed.
- `invite` checks its form before the name, and `easy` may be in either case. `invite easy` is
  refused, but `invite easy easy` gives an easy computer of that name. `dismiss` treats a misspelled
  name like any that isn't a computer's.
- A computer moves as soon as the turn reaches it, so it's never skipped. The news before its move
  ends with "Waiting for max.", as it would for anyone.
- A hint is refused out of turn, or with no game on, as `play` is. It doesn't restart the two
  minutes, and it's never an easy computer's move.
- The others hear only of a turn's first hint. A turn that comes round again after skips is a new
  one, and one that its player rejoins isn't.
- Room and player names are 1 to 10 ASCII letters or digits, and case doesn't tell them apart.
  There are no passwords or hosts, so anyone who knows a room's name can join it.
- `quit`, `skip` and `start` are refused if any word follows them, in a room or not. Words after
  `help`, `rules`, `show` and `hint` are ignored.
- A chord's suffix is case-sensitive, since CM7 is Cmaj7 and not Cm7.
- A line of over 256 bytes is refused once, without waiting for its end, and none of it is carried
  out.
- A connection is closed after an hour of silence, or falling 64 KB behind.
- A room's wait begins as its last connection ends, however it ends. Meanwhile `join` is refused as
  in any game, and computers move when the turn reaches them. If that ends the game, the room goes
  at once. Only a successful `rejoin` ends the wait, and a later wait starts afresh.
- A wait stops no other clock, so whoever rejoins first may be able to skip a rival out at once.
- Nothing is saved, so a restart ends every game.

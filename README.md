# Walk the Bass

Walk the Bass is a card game for two to four players, in which music students learn how a walking
bass line fits its chords. Everyone adds notes to one line, and claims stretches of it by laying
chords that explain them. This program is the game's server. It labels every note's job, scores the
captures and prints the finished tune, and it has computer players for anyone who wants to practice
alone.

## Your first move

Build the server and start it, from this folder:

    stet build
    tmp/main --listen 127.0.0.1:9000

In another terminal, connect with a plain line client:

    nc 127.0.0.1 9000

Then type each line that's marked with `>` here, without the mark:

    Welcome to Walk the Bass. Type join ROOM NAME to sit down, or rules, or help.
    > join blue ann
    ann joins. In the room: ann.
    > invite max
    max (computer) joins. In the room: ann, max.
    > start
    A new tune in Db major, 48 beats long. Turns go: ann, max.
    If you're cut off, reconnect and type: rejoin blue ann 0JEVRMVR

    Score: ann 0, max 0 (computer)
    Your notes: C Db Eb Gb B
    Your chords: Eb7 (Eb G Bb Db), D7 (D F# A C), Db7 (Db F Ab Cb)
    Your turn, on beat 1 of 48.
    > hint
    Hint: play Db
    That would only add a note.
    > play Db
    ann plays Db on beat 1.
    Waiting for max.
    max plays Eb on beat 2.

    beat    1
    chord
    note  | Db  Eb
    job     -   -
    by
    Score: ann 0, max 0 (computer)
    Your notes: C Eb F Gb B
    Your chords: Eb7 (Eb G Bb Db), D7 (D F# A C), Db7 (Db F Ab Cb)
    Your turn, on beat 3 of 48.

The key, the code, your cards, the hint and max's note differ with the deal. So in place of
`play Db`, type what your own hint says, or play any of your notes.

The five rows near the end are the *sheet*. Both notes are still free, so their job is `-`. Once a
chord captures a stretch, the sheet shows that chord, each note's job under it and whose it is.

To play with other people, have each of them connect and `join` the same room under their own name.
Then any of you types `start`.

## The commands

| Command | What it does |
|-|-|
| `join blue ann` | Seats you as ann in the room blue, which opens if it's new |
| `invite max`, `invite max easy` | Adds a computer player, between games |
| `dismiss max` | Sends a computer away, between games |
| `start` | Deals a game to everyone in the room |
| `play F#` | Adds a note from your hand to the line |
| `play F# D7` | Adds a note, and then lays a chord |
| `try F# D7` | Tells you in private what your cards would capture now, even out of turn |
| `hint` | Tells you in private your best move, on your turn |
| `show` | Shows the line, the score, your cards and your seat's code |
| `skip` | Passes over a rival who has had the turn for two minutes |
| `rejoin blue ann 0JEVRMVR` | Gives you your seat back, on a new connection |
| `rules`, `help` | Prints the rules, or the list of commands |
| `quit` | Takes you out of the game and the room, and closes your connection |

A command with a word too many is refused, so `quit stalling` doesn't put you out. Only `show`,
`hint`, `rules` and `help` ignore any words after them.

## The rules

- **Turns.** You hold five notes and three secret chords, of the kinds Cmaj7, G7, Dm7 and Bm7b5.
  On your turn you add a note, may lay a chord, and draw what you played. If the chord would capture
  nothing, the whole move is refused, and you move again. Octaves don't matter, and F# is the same
  card as Gb. The tune ends after twelve bars of four beats.
- **Explaining.** A chord explains a stretch that begins on one of its notes, if every outside note
  moves by one or two semitones to a chord note on the stretch's next beat.
- **Capturing.** A chord captures an explained stretch of three beats or more, which is either all
  free or a steal. Of those it takes the one that ends latest, as far back as it goes.
- **Stealing.** A steal takes in the whole stretch of just one capture, which is a rival's, and may
  add that capture's lead-in and free beats. The chord has to make the sequence smoother. A change's
  motion is the fewest semitones that four voices move in all, so Dm7 to G7 is 3, and the total over
  all changes has to go down.
- **Lead-ins.** If the beat just before a captured stretch is free, and its note is one or two
  semitones from the stretch's first, it's that capture's *lead-in*, as Eb is in Eb D F A under Dm7.
  The sheet marks it `led`. It isn't one of the three beats, but it belongs to the capture, so it's
  no longer free. A later chord can't take it, except by stealing that capture. So on C E G F Ab C,
  once Fm7 has F Ab C with the G as its lead-in, Cmaj7 can't capture C E G. A lead-in is lost with a
  stolen stretch, and the thief gets one by the same rule.
- **Scoring.** A root, third, fifth or seventh scores 1. An outside note scores 2, whether it's
  *passing* (steps in and out in one direction), a *neighbor* (steps away and back) or an *approach*
  (any other), and so does a lead-in. A stretch that begins on its root scores 1 more, with or
  without a lead-in. A note that's in no capture is *free*, and scores nothing. You lose a capture's
  points if it's stolen. The best score at the end wins, and a tie is a shared win.

Here is the sheet once ann has captured D F A with Dm7, and Eb as its lead-in, for 6 points:

    beat    1
    chord       Dm7________
    note  | Eb  D   F   A   |
    job     led R   3   5
    by          ann

## Computers and hints

A computer takes one of the four seats and a name, and stays until it's dismissed. It plays by your
rules, and moves as soon as the turn reaches it.

A computer plays the *best move*, and `hint` shows you yours. A hint costs nothing and doesn't
restart your two minutes, but the others are told of your first one in each turn. The best move is
the one that gains most: its capture's points, plus the stolen one's in a steal, lead-ins included.
Ties go, in this order, to:

1. The note nearest the line's last note, up before down, with a repeated note last. On beat 1, it's
   the key note, or else the fewest semitones above it.
2. The chord whose root is fewest semitones above the key note.
3. maj7, then 7, m7 and m7b5.

An easy computer plays the best of the moves that steal nothing and whose stretch, if any, begins on
the chord's root. It may have a lead-in. It's marked "(easy computer)" as it joins and in the score,
where a full-strength one is marked "(computer)".

## If you're cut off

At each deal, and by `show` during a game, you're told a `rejoin` line with your secret code. If
your connection ends during a game by anything but `quit`, you're *away*. You keep your cards,
captures and place in the turns, and can still win. Reconnect and type that line to go on, and the
others are told that you're back. It also works while your old connection still looks open, even
between games, and closes that one. A wrong name or code always gets the same refusal.

You get your code at your first deal, and keep it from game to game. It ends when you leave the
room: by `quit`, by being put out, by being away as a game ends, or by being cut off between games.

There are four limits:

- Your turn waits for you, but its two minutes keep running, and then a rival may `skip` it. If by
  then you've been away for two minutes or more, without a break, you're out of the game. Otherwise
  you lose just the turn.
- When no person is connected, a room waits for 30 minutes, if its game is still on and a person in
  it is away. Then it goes, with its game and its computers. Any other room with nobody connected
  goes at once.
- At most 1,000 rooms wait. To make space, the one that has waited longest goes.
- A full server keeps no place for a rejoin. Your new connection is turned away like any other, even
  while your old one still holds your seat.

Nothing survives a restart. Guesses at a code are unlimited, and the server never slows or shuts out
someone who keeps guessing. Nor does the game limit the connections from one address, though once
the server is three-quarters full, its listener gives no Internet address more than half the places.

## What's proved, and what's only tested

The rules of play, the scores, the best move and the secrecy of cards and codes are proved, for
every bass line, hand and move. The text, the connections and the waiting rooms are mostly only
tested. Three gaps apply to all of the proofs:

- They're about what a room does with a command. Reading what was typed, taking it to the right
  room under the right name, and sending each reply to the right connection are only tested, apart
  from the two rules under "Typing".
- The words that players read, including the sheet and the finished tune, are only tested.
- It isn't proved that a command never stops with an internal error.

### Proved

- **Captures.** A chord takes the latest stretch that the rules allow it, and gets a lead-in exactly
  when they say. No beat belongs to two captures.
- **Steals.** You lose a stretch only to a rival whose chord explains all of it and lowers the total
  motion. A move changes no other capture.
- **Scores.** The jobs in a stretch, the points and the totals are as the rules give them. The
  winners are those with the best total, of the players who stayed.
- **Other keys.** In another key, a chord captures and steals the same beats, with the same lead-in,
  jobs and points. The best move is the same, shifted.
- **Moves.** A move is accepted exactly when the rules allow it, and a refused one changes nothing.
  `try` accepts the same moves, at any turn. No card is dealt twice, and a move's cards are replaced
  from the top of the deck.
- **Turns.** The turn goes to the next player who hasn't left. A skip is accepted exactly when a
  rival's turn has lasted two minutes or more.
- **Leaving.** Leaving takes just that player out of the game, and so does skipping one who has been
  away for two minutes or more. Any other skip takes nobody out. Once a game is over, leaving
  doesn't change who won it.
- **Being away.** During a game, being cut off or coming back changes only whether you're away, and
  since when. If you're away as it ends, you leave the room.
- **Codes.** A room accepts your `rejoin` exactly when the code is yours. That lasts from your first
  deal until you leave. A connection that has lost its seat can't change any room.
- **Computers.** A computer makes the best move at its level, which is never refused, and no game
  waits for it. It has no code, and is never away. It can be invited exactly when a person could
  join, and `dismiss` takes out nobody else.
- **Hints.** A hint gives the best move, only on your own turn, and changes no card, score, turn or
  timer.
- **Secrets.** Nothing that a room tells you, not even a refusal, gives away a rival's code or
  unplayed cards, or the undrawn ones, except that `rejoin` shows whether a guess at a code was
  right. A computer chooses by no cards but its own and those that have been played. The proof
  leaves out what you could guess from timing, or from the moves that others choose.
- **Typing.** No line is taken as a command with a word left over, except for the four that ignore
  such words. An invitation is for an easy computer exactly when it has the word `easy`.

### Only tested

- The motion between two chords is measured rightly. That's tested for every pair.
- The points that the finished tune lists for a player add up to their score.
- A whole game goes the same way in another key.
- `try` reports what the move would do.
- The deck has the right cards, is well shuffled and never runs out, and a new code is random.
- The right rooms wait, and they go after 30 minutes or to keep within the 1,000.
- `rejoin` takes the seat from the old connection.
- Each of a computer's turns gets a move. Players hear of those in order, and see nothing of its
  hand.

That whoever moves, skips, leaves or asks to see cards is in the room isn't proved, but is checked
on every call.

### Running the checks

`stet prove` proves the claims, and `stet prove --list-claims` lists them in full.
`stet test --scripts` runs the tests. One of those replays whole games between people with every
unseen card and code changed. Another, test/run.stet, runs the built server with fifty four-player
games at once, then fifty students who each play three computers, and then 1,001 who are cut off and
try to come back.

## The code

| In src/ | Job |
|-|-|
| music, stretch, line | Notes and chords; explaining and scoring; captures, steals and lead-ins |
| deck, game | The cards; one game's deal, turns and end |
| strategy | The best move, for hints and computers |
| room, seat_code | A room's state, and who is connected; the codes |
| room/seats, absence, turns, computers, hints | What a room does with each command |
| room/news, terms | Who is told what; the spec functions that the room's claims use |
| transposition, strategy_keys, secrecy | The proofs about keys, and about hidden cards and codes |
| spelling, sheet, screen, command, refusal | Text in and out |
| club, outboxes, waiting_rooms | Shared rooms and sessions; unsent text; rooms that wait |
| talk, main | One connection; the listener |

Secrecy is proved separately for each command, so a new one needs its own proof in src/secrecy.stet.

A module's tests are beside it, in its .tests file. What a client sees is tested on the real main,
by subject in src/scenes/, and in src/main.tests for the connection itself. The helpers that tests
share are in cards.tests, robot.tests, printed.tests and scenes/client.tests.

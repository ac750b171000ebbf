# Walk the Bass

A capture card game for two to four music students. Everyone adds notes to one bass line, and
claims stretches of it by laying chords that explain them. The server labels every note's job,
scores the captures and prints the finished tune.

## Running it

    stet build
    tmp/main --listen 127.0.0.1:9000

Each player connects with a plain line client, such as `nc 127.0.0.1 9000`. They all type
`join ROOM NAME` with the same room, as in `join blue ann`, and one of them types `start`.

| Command | What it does |
|-|-|
| `play F#` | Adds a note from your hand to the line |
| `play F# D7` | Adds a note, and then lays a chord |
| `try F# D7` | Tells you in private what that move would capture |
| `show` | Shows the line, the score and your cards |
| `skip` | Passes over a rival who has had the turn for two minutes |
| `rules`, `help`, `quit` | What they say |

A game in progress looks like this:

    bob steals ann's G7 with a smoother Bm7b5 on beats 4-6 for 4 points: B root, D third, F fifth.

    beat    1                 5
    chord   Dm7________ Bm7b5________
    note  | D   C   A   B   | D   F   C   G   |
    job     R   7   5   R     3   5   -   -
    by      ann         bob
    Changes: Dm7 -1- Bm7b5
    Score: ann 4, bob 4

## The rules

- **Turns.** You hold five notes and three secret chords, of the kinds Cmaj7, G7, Dm7 and Bm7b5.
  On your turn you add a note, may lay a chord, and draw what you played. Octaves don't matter, and
  F# is the same card as Gb. The tune ends after twelve bars of four beats.
- **Explaining.** A chord explains a stretch that begins on one of its notes, if every outside note
  moves by one or two semitones to a chord note on the stretch's next beat.
- **Capturing.** A chord captures an explained stretch of three beats or more, which is either all
  free or a steal. Of those it takes the one that ends latest, as far back as it goes.
- **Stealing.** A steal takes in the whole of just one capture, which is a rival's, and may add free
  beats. The chord has to make the sequence smoother. A change's motion is the fewest semitones that
  four voices move in all, so Dm7 to G7 is 3, and the total over all changes has to go down.
- **Scoring.** A root, third, fifth or seventh scores 1. An outside note scores 2, whether it's
  *passing* (steps in and out in one direction), a *neighbor* (steps away and back) or an *approach*
  (any other). A stretch that begins on its root scores 1 more. The best score at the end wins.

## What's proved, and what's only tested

These are proved for every line and move:

- A captured stretch begins on a chord note, and each outside note moves by step to a chord note.
- Each beat belongs to at most one capture.
- Shifting the line and the chord into another key doesn't change whether the chord captures, which
  beats it takes, whom it steals from, the notes' jobs or the stretch's points.
- A chord takes the latest stretch that the rules allow it, and has no capture only if there's none.
- Laying a chord removes a capture only if it's a rival's, the new stretch covers it, and the total
  motion goes down. That a change's motion is the fewest semitones is only tested.
- A stretch's points are as given above. Adding up the scores and naming the winner are only tested.
- A move is accepted only from the seat whose turn it is, with cards from that seat's hand. It
  leaves the other hands alone, and if it's refused the game stays as it was. Matching a connection
  to its seat, and the order of turns, are only tested.

The rest is only tested: that hands stay secret, which notes each kind of chord has, the name of
each job, spelling, the printed tune, the deal, rooms, and connections. test/run.stet plays fifty
four-player games at once against the built server.

## The code

| In src/ | Job |
|-|-|
| music, stretch, line | Notes and chords; explaining and scoring; capturing and stealing |
| transposition | The proof about keys |
| deck, game, room | The cards; turns; who is told what |
| spelling, sheet, screen, command, refusal | Text in and out |
| club, talk, main | Shared state; one connection; the listener |

# Reviews

## 2027-01-09, at 68c8312 (after lead-ins)

**No bug found.**

### What was tried, on the built server

- 6,620 whole games in all twelve keys, with two to four seats, both kinds of computer, odd names,
  rejoins and second games. A separate model, written for this review, agreed with every capture,
  steal, job, lead-in, sheet, change, score and winner, and with 216,000 hints and 2.5 million
  tries. Among them were 28,000 lead-ins, 1,100 at a row's end, and 7,100 steals of a capture that
  had one.
- Lines of 255 to 258 bytes with either line ending, a line of 50 MB, bytes that aren't UTF-8, 2,000
  commands at once, and a connection that ends in the middle of a `play`.
- Three rejoins and four moves racing for one seat, 200 times. One connection kept the seat, and one
  note was played. Also a rejoin while the old connection had stopped reading.
- `skip` just before and after two real minutes, twice running, of a player who is away, and as the
  end of a game. A newcomer then took the skipped player's name.
- A flood of news, a shutdown and restart, and 3,000 games at once (128 MB).

The hour's silence and a full server weren't tried.

### For the owner to decide

README.md or NOTES.md allows each of these, so none is a bug, but each could hurt a player. All were
seen.

1. **A lone student who is cut off loses the game.** After `join solo ann`, `invite max` and
   `start`, she's told "If you're cut off, reconnect and type: rejoin …". She does so 0.2 s after
   the cut, and gets "Sorry, no seat matches that." README.md warns of it, but the server promises
   the opposite. A player who is away also loses the game when the last connected rival quits, even
   if that would have made them the winner. Should a room wait a few minutes?
2. **A moment's cut can put a slow player out.** ann thinks for two minutes, her connection drops,
   and bob's `skip` 0.1 s later puts her out for good. Connected, she'd have lost only the turn.
   Should being away have its own two minutes?
3. **A stranger who knows a room's name can take it over between games.** eve joined ann's room,
   dismissed her computer and started a game. No command removes a person, and if eve stays
   connected and never moves, each of her turns costs two minutes. Should a room have a host?
4. **A lead-in can block a later capture** (the open question in NOTES.md). On E C# E C# D E D# G#
   F#, with F#7 on beats 1-3 and beat 6 as D#m7b5's lead-in, A7 is refused, though it explains
   C# D E on beats 4-6. The refusal doesn't mention the lead-in.
5. **A restart ends every game.** A code from before it is refused.
6. **Guesses at a code are unlimited.** One connection made about 800,000 a second on loopback. At
   that rate, an hour's guessing has about one chance in a thousand of taking a seat.

## 2027-01-09, at 171e58e (a second look at the same code)

**No bug found.** This review looked where the one above didn't, and didn't check the scoring of
captures again.

### What was tried, on the built server

- A real hour's silence: outside a room, between games, in a game, while hearing news, and partway
  through a line. Each connection was closed on time with its goodbye. A silent player became away,
  and could then rejoin or be skipped out.
- A full server, with 80 places and with 14,936. Games went on, and newcomers were told that it was
  full. A shutdown said goodbye to all 14,936 within a second.
- About 970,000 random steps against a separate model of rooms: joins, quits, cuts, rejoins, old
  codes, invites, dismissals and moves, with names that clash. Each player's news of who came, went
  and moved agreed, as did the lead, and the totals and winners of 3,700 games.
- 200,000 games begun and then cut off, after which memory hadn't grown. Five kinds of flood from
  one connection, which never delayed another room by as much as 10 ms.
- 20,000 deals. The cards came up as often as NOTES.md says, and every chord was rightly spelled in
  every key.
- Capitals, tabs, telnet's opening bytes, an HTTP request, a byte at a time, every line length from
  254 to 1,103, a client that closes only its sending side, and text after `quit`.

### For the owner to decide

These add to the six above. No rule is broken, but each could hurt a player. All were seen.

7. **Words after `quit`, `skip` or `start` are ignored.** bob types `quit stalling, ann`, as if to
   chat, and is out of the game for good. `skip cy` on bob's turn skips bob. Should these refuse
   extra words, as `join` and `play` do?
8. **A lost connection that still looks open can lock its player out of the next game.** Once a game
   of four ends, bob's code is refused, his name is taken and the room is full. The next `start`
   deals his old connection in, and tells the new code only to it. His turns then cost two minutes
   each, and a skip doesn't put him out. That can last the hour, unless everyone moves to a new
   room. Should a code stay good between games?
9. **A break of an hour loses the game.** Both players stayed connected and typed nothing. They were
   closed together with no warning, and a code was then refused. A wait for empty rooms (1) would
   help here too.
10. **A full server keeps no place for a rejoin.** With every place taken, bob's new connection got
    "The server is full", while his old one still held his seat. One local address took all the spare
    places by sending a blank line on each. Should there be a limit for each address?
11. **`invite easy` invites a full-strength computer named easy.** Nothing that a player reads gives
    a computer's level, so a beginner who leaves out the name isn't told.

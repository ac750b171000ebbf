import ./cards
import ./command
import ./robot

fn now() -> MonotonicTime { Clock.monotonic() }

fn told(notices: [Notice], name: Str) -> Text {
  notices.filter(notice => notice.to == name).map(notice => notice.text).join("")
}

fn room_of(names: [Name]) -> Room {
  var room = Room("blue")
  for name in names { _ = room.join(name) }
  room
}

fn rigged_deck() -> Deck {
  cards.stacked("D A D C C  C B F G G", "Dm7 G7 A7  Bm7b5 Am7 C7")
}

const seat_codes: List<SeatCode> = ["AAAA0000", "BBBB1111", "CCCC2222", "DDDD3333"]

fn Room.deal(edit self, pile: Deck) -> List<Notice> {
  @start(pile, seat_codes[..@names.size], now())
}

fn Room.say(edit self, name: Name, words: Str) -> List<Notice> {
  @play(name, cards.move(words), now())
}

test "players are told of captures and steals, and the next one sees the position" {
  var room = room_of(["ann", "bob"])
  expect told(room.deal(rigged_deck()), "bob") == """
    A new tune in C major, 48 beats long. Turns go: ann, bob.
    If you're cut off, reconnect and type: rejoin blue bob BBBB1111

    Score: ann 0, bob 0
    Your notes: C F G G B
    Your chords: Bm7b5 (B D F A), Am7 (A C E G), C7 (C E G Bb)
    Waiting for ann.

    """
  _ = room.say("ann", "D")
  _ = room.say("bob", "C")
  expect told(room.say("ann", "A Dm7"), "ann") == """
    ann plays A on beat 3.
    ann captures with Dm7 on beats 1-3 for 4 points: D root, C seventh, A fifth.
    Waiting for bob.

    """
  _ = room.say("bob", "B")
  _ = room.say("ann", "D")
  _ = room.say("bob", "F")
  _ = room.say("ann", "C G7")
  expect told(room.preview("bob", cards.move("G Bm7b5")), "bob")
    .starts_with("That would steal ann's G7 with a smoother Bm7b5 on beats 4-6")
  expect told(room.say("bob", "G Bm7b5"), "ann") == """
    bob plays G on beat 8.
    bob steals ann's G7 with a smoother Bm7b5 on beats 4-6 for 4 points: B root, D third, F fifth.

    beat    1                 5
    chord   Dm7________ Bm7b5________
    note  | D   C   A   B   | D   F   C   G   |
    job     R   7   5   R     3   5   -   -
    by      ann         bob
    Changes: Dm7 -1- Bm7b5
    Score: ann 4, bob 4
    Your notes: C B B B B
    Your chords: Dm7b5 (D F Ab C), Fm7 (F Ab C Eb), A7 (A C# E G)
    Your turn, on beat 9 of 48.

    """
}

test "a move can be tried in private, with one's own cards" {
  var room = room_of(["ann", "bob"])
  _ = room.deal(rigged_deck())
  _ = room.say("ann", "D")
  expect room.preview("ann", cards.move("A Dm7")) fails :captures_nothing
  _ = room.say("bob", "C")
  expect room.preview("ann", cards.move("A Dm7")) == [
    Notice {
      to: "ann",
      text: "That would capture with Dm7 on beats 1-3 for 4 points: D root, C seventh, A fifth.\n",
    },
  ]
  expect room.preview("bob", cards.move("F Dm7")) fails :chord_not_held
}

// What ann reads after typing this `try` line.
fn Room.reply_to_try(self, typed: Str) -> Text {
  {
    :act(:preview(move)) = command.parse(typed) else panic("it isn't a try")
    told(@preview("ann", move), "ann")
  } catch Refusal(reason) {
    reason.reply()
  }
}

test "a chord can be spelled in several ways, and the case of its suffix matters" {
  var room = room_of(["ann", "bob"])
  _ = room.deal(cards.stacked("D F C C C  E G G G G", "Dm7 G7 A7"))
  _ = room.say("ann", "D")
  _ = room.say("bob", "E")
  for typed in ["try F Dm7", "try F Dmin7", "try f d-7"] {
    expect room.reply_to_try(typed)
      == "That would capture with Dm7 on beats 1-3 for 5 points: D root, E passing, F third.\n"
  }

  expect room.reply_to_try("try F DM7") == "Sorry, you don't hold that chord.\n"
  expect room.reply_to_try("try F DMIN7")
    == "Sorry, a chord is written like Cmaj7, G7, Dm7 or Bm7b5.\n"
}

// All that ann is told, in a game where bob keeps back these cards.
fn heard_by_ann(bobs_notes: Str, bobs_chords: Str) -> Text {
  var room = room_of(["ann", "bob"])
  var notices = room.deal(cards.stacked("D A D C C  F {bobs_notes}", "Dm7 G7 A7  {bobs_chords}"))
  notices += room.say("ann", "D")
  notices += room.show("bob")
  notices += room.say("bob", "F")
  notices += room.say("ann", "A Dm7")
  notices += room.show("ann")
  notices += room.leave("bob", now())
  told(notices, "ann")
}

test "what a player is told doesn't depend on a rival's hand" {
  expect heard_by_ann("G G G G", "C7 C7 C7") == heard_by_ann("Eb F# A B", "Fm7 Bb7 Em7")
}

test "a game needs two players, and takes no newcomers" {
  var room = room_of(["ann"])
  expect room.deal(rigged_deck()) fails :too_few_players
  expect room.show("ann") fails :no_game
  expect room.say("ann", "D") fails :no_game
  _ = room.join("bob")
  _ = room.deal(rigged_deck())
  expect room.deal(rigged_deck()) fails :game_in_progress
  expect room.join("cy") fails :game_in_progress
}

test "a game ends when one player is left, and the room goes on" {
  var room = room_of(["ann", "bob", "cy"])
  _ = room.deal(rigged_deck())
  expect told(room.leave("ann", now()), "bob").ends_with("Your turn, on beat 1 of 48.\n")
  ending = "Score: ann 0 (left), bob 0, cy 0 (left)\nbob wins! Type start for another tune.\n"
  expect told(room.leave("cy", now()), "bob").ends_with(ending)

  _ = room.join("di")
  expect told(room.show("di"), "di").ends_with(ending)
  expect room.say("di", "D") fails :no_game
  expect told(room.deal(rigged_deck()), "di").contains("Turns go: bob, di.")
}

test "a capture can be stolen from a player who has left" {
  var room = room_of(["ann", "bob", "cy"])
  _ = room.deal(cards.stacked("D B C E E  C D G E E  A F E E E", "Dm7 G7 A7  Bm7b5"))
  for beat, words in ["D", "C", "A", "B Dm7", "D", "F", "C G7"] {
    _ = room.say(robot.everyone[beat % 3], words)
  }

  expect told(room.leave("ann", now()), "bob").contains("\nScore: ann 7 (left), bob 0, cy 0\n")
  news = told(room.say("bob", "G Bm7b5"), "cy")
  expect news.lines()[1]
    == "bob steals ann's G7 with a smoother Bm7b5"
      + " on beats 4-6 for 4 points: B root, D third, F fifth."
  expect news.contains("\nScore: ann 4 (left), bob 4, cy 0\n")
}

test "the lead goes round the room, from game to game" {
  var room = room_of(["ann", "bob", "cy"])
  for order in ["ann, bob, cy", "bob, cy, ann", "cy, ann, bob", "ann, bob, cy"] {
    expect told(room.deal(rigged_deck()), "ann").contains("Turns go: {order}.")
    while room.current() is some(current) {
      mover = copy current.board.players[current.board.turn].name
      _ = room.play(mover, robot.greedy_move(current), now())
    }
  }
}

// What `try` should say, going by what happens when the others are skipped and the move is made.
fn outcome_of(room: Room, name: Name, move: Move) -> Text {
  var real = copy room, time = now()
  while real.current() is some(current) and current.board.players[current.board.turn].name != name {
    time += thinking_time
    _ = real.skip(name, time)
  }

  news = told(real.play(name, move, time) catch reason { return reason.reply() }, name)
  laying = news.lines()[1].replace("{name} captures", "capture").replace("{name} steals", "steal")
  "That would {laying}\n"
}

// Tries every note with every chord in the player's hand, and returns all that they're told.
fn checked_tries(room: Room, name: Name, hand: Hand) -> Text {
  var all_said = ""
  for note in hand.notes {
    for chord in hand.chords {
      move = Move { note, chord }
      said = told(room.preview(name, move), name) catch reason { reason.reply() }
      expect said == outcome_of(room, name, move)
      all_said.add(said)
    }
  }

  all_said
}

test "through whole games, a try at any turn foretells what the move would do" {
  var out_of_turn = ""
  for players in 2..5 {
    var room = room_of(robot.everyone[..players])
    _ = room.deal(robot.seeded_deck(players, players))
    while room.current() is some(current) {
      for seat, player in current.board.players {
        said = checked_tries(room, player.name, current.hand(seat))
        if seat != current.board.turn { out_of_turn.add(said) }
      }

      mover = copy current.board.players[current.board.turn].name
      _ = room.play(mover, robot.greedy_move(current), now())
    }
  }

  expect out_of_turn.contains("That would capture") and out_of_turn.contains("That would steal")
}

test "a game that ends as a player quits lets go of whoever is away, who may still win it" {
  var room = room_of(["ann", "bob"])
  _ = room.deal(rigged_deck())
  expect room.cut_off("bob", now()) == [Notice { to: "ann", text: "bob is away.\n" }]
  expect room.say("ann", "D").map(notice => notice.to) == ["ann"]
  expect room.leave("ann", now()).is_empty() and room.names.is_empty()

  // The finished game doesn't count a new bob as away.
  for name in robot.everyone { _ = room.join(name) }
  expect room.leave("cy", now()).map(notice => notice.to) == ["ann", "bob", "di"]
  expect told(room.show("bob"), "bob").contains("Score: ann 0 (left), bob 0\nbob wins!")
}

test "a skip puts out a player who has been away for two minutes, but not a connected one" {
  var room = room_of(robot.everyone)
  _ = room.deal(rigged_deck())
  _ = room.cut_off("bob", now())
  _ = room.cut_off("di", now())
  expect told(room.skip("cy", now() + 2m), "ann") == "cy skips ann's turn.\nWaiting for bob.\n"
  expect room.skip("ann", now() + 4m - 1ms) fails :too_soon
  expect told(room.skip("ann", now() + 4m), "ann")
    == "ann skips bob's turn.\nbob leaves.\nWaiting for cy.\n"
  expect room.skip("ann", now() + 6m - 1ms) fails :too_soon
  expect told(room.show("ann"), "ann").contains("Score: ann 0, bob 0 (left), cy 0, di 0 (away)\n")

  _ = room.leave("cy", now() + 5m)
  expect told(room.skip("ann", now() + 7m), "ann").contains("di 0 (left)\nann wins!")
  expect room.names == ["ann"]
}

test "a player who is skipped before two minutes away keeps their seat, and is still away" {
  (time_away, news, mark) = each((2m - 1ms, "", "away"), (2m, "ann leaves.\n", "left"))
  var room = room_of(["ann", "bob", "cy"])
  _ = room.deal(rigged_deck())
  _ = room.cut_off("ann", now() + 1m)
  notices = room.skip("cy", now() + 1m + time_away)
  expect told(notices, "cy") == "cy skips ann's turn.\n{news}Waiting for bob.\n"
  expect told(notices, "bob").contains("\nScore: ann 0 ({mark}), bob 0, cy 0\n")
}

test "a hint gives the best move, and the others hear only of a turn's first" {
  var room = room_of(["ann", "bob"])
  _ = room.deal(cards.stacked("D C F G A  E E E E E  B", "Dm7 G7 Fmaj7"))
  _ = room.say("ann", "D")
  _ = room.say("bob", "E")
  shown = room.show("ann")
  advice = """
    Hint: play F Dm7
    That would capture with Dm7 on beats 1-3 for 5 points: D root, E passing, F third.

    """
  for news in ["ann takes a hint.\n", ""] {
    notices = room.hint("ann")
    expect told(notices, "ann") == advice and told(notices, "bob") == news
  }

  expect room.hint("bob") fails :not_your_turn
  expect room.show("ann") == shown
}

test "a hint may be a note alone, and there's none without a game" {
  var room = room_of(["ann", "bob"])
  expect room.hint("ann") fails :no_game
  _ = room.deal(cards.stacked("B D E G A  E E E Bb Bb", ""))
  expect told(room.hint("ann"), "ann") == "Hint: play D\nThat would only add a note.\n"
  _ = room.say("ann", "E")
  expect told(room.hint("bob"), "bob") == "Hint: play Bb\nThat would only add a note.\n"
  _ = room.leave("ann", now())
  expect room.hint("bob") fails :no_game
}

// Returns who else hears of the hint.
fn Room.hear_hint(edit self, name: Name) -> List<Name> {
  @hint(name).map(notice => notice.to).filter(to => to != name)
}

test "a turn has a first hint however it begins, and nothing else gives it another" {
  var room = room_of(robot.everyone)
  _ = room.deal(rigged_deck())
  _ = room.cut_off("di", now())
  expect room.hear_hint("ann") == ["bob", "cy"]
  _ = room.leave("di", now())
  _ = room.cut_off("ann", now())
  _ = room.rejoin("ann", seat_codes[0])
  expect room.say("ann", "F") fails :note_not_held
  expect room.hear_hint("ann").is_empty()

  // Her turn comes round again, still on beat 1.
  for at, name in ["bob", "cy", "ann"] {
    _ = room.skip(name, now() + 2m * (at + 1))
    expect room.hear_hint(name).size == 2
  }

  _ = room.say("ann", "D")
  expect room.hear_hint("bob") == ["cy", "ann"]
  _ = room.leave("bob", now())
  expect room.hear_hint("cy") == ["ann"]
  _ = room.leave("ann", now())
  _ = room.join("bob")
  _ = room.deal(rigged_deck())
  expect room.hear_hint("cy") == ["bob"]
}

test "in every key, a hint can be typed back, and says what a try would" {
  key = each(0..12)
  var room = room_of(["ann", "bob"])
  _ = room.deal(robot.seeded_deck(key, key))
  while room.current() is some(current) {
    mover = copy current.board.players[current.board.turn].name
    best = strategy.best_move(current.board, current.hand(current.board.turn), :full)
    advice = told(room.hint(mover), mover)
    (first, rest) = advice.cut('\n')
    expect cards.move(first.trim_prefix("Hint: play ")) == best
    expect rest == told(room.preview(mover, best), mover)
    _ = room.play(mover, best, now())
  }
}

// ann has two captures, and it's max's turn on beat 9.
fn before_maxs_choice(level: Level) -> Room {
  var room = room_of(["ann"])
  _ = room.invite("max", level)
  _ = room.deal(
    cards.stacked("D A D C C  C B F E G  C G C A C Bb C F#", "Dm7 G7 A7  Bm7b5 Cmaj7 E7")
  )
  for beat, words in ["D", "C", "A Dm7", "B", "D", "F", "C G7", "E"] {
    _ = room.say(if beat % 2 == 0 { "ann" } else { "max" }, words)
  }

  _ = room.skip("max", now() + 2m)
  room
}

test "a computer's steal is told like anyone's, and an easy one captures instead" {
  var room = before_maxs_choice(:full), easy = before_maxs_choice(:easy)
  notices = room.play_computers(now())
  expect notices.map(notice => notice.to) == ["ann"]
  expect notices[0].text.lines()[..2] == [
    "max plays F# on beat 9.",
    "max steals ann's G7 with a smoother Bm7b5 on beats 4-6 for 4 points: B root, D third, F fifth.",
  ]
  expect notices[0].text.contains("\nScore: ann 4, max 4 (computer)\n")
  expect notices[0].text.ends_with("Your turn, on beat 10 of 48.\n")
  expect room.play_computers(now()).is_empty()

  expect told(easy.play_computers(now()), "ann").lines()[..2] == [
    "max plays G on beat 9.",
    "max captures with Cmaj7 on beats 7-9 for 4 points: C root, E third, G fifth.",
  ]
}

test "wherever a computer is marked, from its invitation to the tune, the mark gives its level" {
  levels = [each(Level.all), each(Level.all), each(Level.all)]
  var room = room_of(["ann"]), notices = List<Notice>()
  for at, level in levels { notices += room.invite("m{at}", level) }
  notices += room.deal(robot.seeded_deck(1, 0))
  while room.current() is some(current) {
    notices += room.play("ann", robot.greedy_move(current), now())
    notices += room.play_computers(now())
  }

  // The finished tune keeps a level, even once another computer has the name.
  _ = room.dismiss_computer("m0")
  _ = room.invite("m0", each(Level.all))
  notices += room.show("ann")

  marked = told(notices, "ann").split_in(ascii_set(",\n")).filter(part => part.contains("computer"))
  expect marked.size == 3 + 3 * 14  // The invitations, and then twelve turns and two tunes.
  for part in marked {
    at = part.cut('m').1?.first_bytes(1).to_int() else panic("it reads: {part}")
    expect part.contains(if levels[at] is :easy { " (easy computer)" } else { " (computer)" })
  }
}

test "a computer has no code, and the one that was drawn for its seat is refused" {
  var room = room_of(["ann"])
  _ = room.invite("max", :full)
  expect room.deal(rigged_deck()).map(notice => notice.to) == ["ann"]
  expect room.rejoin("max", each(seat_codes[0], seat_codes[1])) fails :no_seat
  expect room.connected() == ["ann"]
}

test "a computer's last note ends the game, which it can win, and lets go of whoever is away" {
  var room = room_of(["ann", "bob"]), heard = ""
  _ = room.invite("max", :full)
  _ = room.deal(robot.seeded_deck(1, 0))
  while room.current() is some(current) {
    mover = copy current.board.players[current.board.turn].name
    is_last = current.board.line.notes.size == 46
    _ = room.play(mover, Move { note: current.hand(current.board.turn).notes[0] }, now())
    if is_last { _ = room.cut_off("bob", now()) }
    heard = told(room.play_computers(now()), "ann")
  }

  expect heard.starts_with("max plays ") and heard.contains(" on beat 48.\n")
  expect heard.ends_with(" (computer)\nmax wins! Type start for another tune.\n")
  expect room.names == ["max", "ann"]
}

// The player makes the move, after skipping the rival if the turn is theirs.
fn Room.say_next(edit self, name: Name, words: Str) -> List<Notice> {
  if @current() is some(current) and current.board.players[current.board.turn].name != name {
    _ = @skip(name, now() + thinking_time)
  }

  @say(name, words)
}

// bob has played this line of up to five notes, and it's ann's turn, with these cards.
fn anns_turn_after(line: Str, notes: Str, chords: Str) -> Room {
  var room = room_of(["ann", "bob"])
  _ = room.deal(cards.stacked("{notes} {line}", chords))
  for note in line.words() { _ = room.say_next("bob", note) }
  room
}

test "a lead-in is listed first and scores 2, in a try, the news and the finished tune" {
  (line, words, points, jobs) = each(
    ("Eb D F", "A Dm7", 6, "Eb lead-in, D root, F third, A fifth"),
    ("E D F", "A Dm7", 6, "E lead-in, D root, F third, A fifth"),
    ("B D F", "A Dm7", 4, "D root, F third, A fifth"),
    ("F E D F", "A Dm7", 6, "F third, E passing, D root, F third, A fifth"),
    ("E F A", "C Dm7", 5, "E lead-in, F third, A fifth, C seventh"),
  )
  beats = if line == "F E D F" { "1-5" } else { "2-4" }
  analysis = "Dm7 on beats {beats} for {points} points: {jobs}.\n"
  var room = anns_turn_after(line, "A C C C C", "Dm7")
  expect told(room.preview("ann", cards.move(words)), "ann") == "That would capture with {analysis}"

  news = told(room.say("ann", words), "bob")
  expect news.contains("\nann captures with {analysis}")
  expect news.contains("\nScore: ann {points}, bob 0\n")
  expect told(room.leave("bob", now()), "ann").contains("\nann: {analysis}Score: ann {points}, ")
}

test "a lead-in and two beats aren't enough to capture" {
  var room = anns_turn_after("Eb D", "F C C C C", "Dm7")
  expect room.say("ann", "F Dm7") fails :captures_nothing
}

test "whoever is stolen from loses the lead-in's points, and the thief gets a lead-in" {
  var room = room_of(["ann", "bob"])
  _ = room.deal(cards.stacked("D A B F G  C Bb D C G", "Dm7 G7 A7  Bm7b5"))
  for beat, words in ["D", "C", "A Dm7", "Bb", "B", "D", "F G7"] {
    _ = room.say(robot.everyone[beat % 2], words)
  }

  expect told(room.show("ann"), "ann").contains("\nScore: ann 9, bob 0\n")
  notices = room.say("bob", "C Bm7b5")
  for name in ["ann", "bob"] {
    expect told(notices, name).lines()[1]
      == "bob steals ann's G7 with a smoother Bm7b5"
        + " on beats 5-7 for 6 points: Bb lead-in, B root, D third, F fifth."
  }

  expect told(notices, "ann").contains("\nScore: ann 4, bob 6\n")
}

test "a hint counts a lead-in" {
  var room = anns_turn_after("D E G", "B B Bb F# Ab", "Em7 G7 Cmaj7")
  expect told(room.hint("ann"), "ann") == """
    Hint: play B Cmaj7
    That would capture with Cmaj7 on beats 2-4 for 5 points: D lead-in, E third, G fifth, B seventh.

    """
  expect told(room.preview("ann", cards.move("B Em7")), "ann").contains(" 1-4 for 4 points: ")
}

test "an easy computer's stretch begins on the root, whatever leads into it" {
  var room = room_of(["ann"])
  _ = room.invite("max", :easy)
  _ = room.deal(cards.stacked("Eb G A A A  E C C F# Ab  A B", "A7 A7 A7  Em7 Cmaj7 G7"))
  for beat, note in ["Eb", "E", "G"] {
    _ = room.say(if beat == 1 { "max" } else { "ann" }, note)
  }

  expect room.current()?.hand(1).notes == cards.notes("B C C F# Ab")
  expect told(room.play_computers(now()), "ann").lines()[..2] == [
    "max plays B on beat 4.",
    "max captures with Em7 on beats 2-4 for 6 points: Eb lead-in, E root, G third, B fifth.",
  ]
}

// Being cut off and coming back, and a seat's move from one connection to another.
import server/scenarios { close, wait }
import ../printed { code_in }
import ./client {
  code_of, deal, expect_seat_moved, first_note, game_in_progress, gather, no_seat, pair, play_note,
  race, receive, rejoin, seat_moved, send, silent_too_long, too_long, try_chords, with_server,
}

with scenarios

test "a player who is cut off is away, and comes back to their cards and their turn" {
  with_server(() => {
    deal(pair)
    _ = play_note("ann")
    _ = receive("bob")
    before = send("bob", "show\n")
    close("bob")
    expect receive("ann") == "bob is away.\n"
    shown = send("ann", "show\n")
    expect shown.contains("\nScore: ann 0, bob 0 (away)\n")
      and shown.ends_with("Waiting for bob.\n")

    code = code_in(before, "blue", "bob")
    expect rejoin("bob", "BLUE Bob {code.lower_ascii()}") == "bob is back.\n{before}"
    expect receive("ann") == "bob is back.\n"
    note = first_note("bob")
    expect send("bob", "play {note}\n").starts_with("bob plays {note} on beat 2.\n")
  })
}

test "an hour's silence in a game leaves a player away" {
  with_server(() => {
    deal(pair)
    code = code_of("bob")
    wait(40m)
    _ = send("ann", "show\n")
    wait(20m)
    expect receive("bob") == silent_too_long
    expect receive("ann") == "bob is away.\n"
    expect rejoin("new", "blue bob {code}").starts_with("bob is back.\n")
  })
}

test "a connection that ends partway through a line hasn't quit" {
  with_server(() => {
    deal(pair)
    expect send("bob", "quit") == ""
    close("bob")
    expect receive("ann") == "bob is away.\n"
  })
}

// Plays 47 beats, in which only ann captures.
fn play_to_anns_lead() {
  var has_captured = false
  for beat in 0..47 {
    name = pair[beat % 2]
    _ = receive(name)
    move = if name == "ann" { try_chords(name) } else { none }
    _ = send(name, "play {move else first_note(name)}\n")
    if move is not none { has_captured = true }
  }

  expect has_captured
  _ = receive("bob")
}

test "a player who is away can win, and is then no longer in the room" {
  with_server(() => {
    deal(pair)
    code = code_of("ann")
    play_to_anns_lead()
    close("ann")
    expect receive("bob") == "ann is away.\n"
    ending = play_note("bob")
    expect ending.ends_with("\nann wins! Type start for another tune.\n")
    expect not ending.contains("(away)") and not ending.contains("(left)")
    expect send("bob", "start\n")
      == "Sorry, a game needs at least two players. Type invite NAME to play a computer.\n"

    expect rejoin("ann", "blue ann {code}") == no_seat
    expect send("ann", "join blue ann\n") == "ann joins. In the room: bob, ann.\n"
    tune = send("ann", "show\n")
    expect tune.starts_with("\nThe finished tune") and ending.ends_with(tune)
    expect rejoin("other", "blue ann {code}") == no_seat
    expect send("ann", "start\n").contains("Turns go: bob, ann.")
    expect send("other", "rejoin blue ann {code}\n") == no_seat
  })
}

test "every wrong rejoin gets the same refusal, and nobody else hears of it" {
  with_server(() => {
    deal(pair)
    gather("green", ["cy"])
    anns = code_of("ann")
    bobs = code_of("bob")
    close("bob")
    _ = receive("ann")
    for words in [
      "blue bob {anns}",
      "blue cy {bobs}",
      "red bob {bobs}",
      "green cy {bobs}",
      "blue ann {bobs}",
      "blue bob {bobs[..7]}",
      "blue bob {bobs}0",
      "blue b*b {bobs}",
      "bluebluebl\u{fc} bob {bobs}",
    ] {
      expect rejoin("new", words) == no_seat
    }

    expect send("new", "join blue bob\n") == game_in_progress
    for name in ["ann", "cy"] {
      for words in ["blue bob {bobs}", "blue b*b 0"] {
        expect send(name, "rejoin {words}\n") == "Sorry, you're already in a room.\n"
      }
    }

    expect receive("ann") == ""
    expect send("new", "rejoin blue bob {bobs}\n").starts_with("bob is back.\n")
  })
}

test "a seat moves from a connection that's still open, as often as it's asked" {
  with_server(() => {
    deal(pair)
    shown = send("bob", "show\n")
    for (from, to) in [("bob", "second"), ("second", "third")] {
      expect rejoin(to, "blue bob {code_in(shown, "blue", "bob")}") == "bob is back.\n{shown}"
      expect_seat_moved(from)
      close(from)
      wait(10s)
      expect receive("ann") == "bob is back.\n"
    }

    expect send("third", "show\n") == shown
  })
}

test "a seat moves from a connection that's in the middle of a long line" {
  with_server(() => {
    deal(pair)
    code = code_of("bob")
    expect send("bob", "x".repeat(300)) == too_long
    expect rejoin("new", "blue bob {code}").starts_with("bob is back.\n")
    expect_seat_moved("bob")
  })
}

test "of two who rejoin at once, one ends up with the seat" {
  with_server(() => {
    deal(pair)
    line = "rejoin blue ann {code_of("ann")}\n"
    heard = race(["second", "third"], [line, line])
    expect heard.all(text => text.count("ann is back.") == 1)
    expect heard.count(text => text.ends_with(seat_moved)) == 1
    expect receive("ann") == seat_moved
    expect receive("bob") == "ann is back.\nann is back.\n"
  })
}

test "what the old connection sends counts only if it comes before the seat moves" {
  verb = each("play", "quit", "show")
  with_server(() => {
    deal(["ann", "bob", "cy"])
    lines = [
      if verb == "play" { "play {first_note("ann")}\n" } else { "{verb}\n" },
      "rejoin blue ann {code_of("ann")}\n",
    ]
    _ = receive("new")
    replies = race(["ann", "new"], lines)
    heard = receive("cy")
    if replies[0] == seat_moved {
      expect heard == "ann is back.\n" and replies[1].ends_with("Your turn, on beat 1 of 48.\n")
    } else if verb == "quit" {
      expect replies == ["Goodbye.\n", no_seat] and heard == "ann leaves.\nWaiting for bob.\n"
    } else {
      expect replies[0].ends_with(seat_moved) and replies[1].starts_with("ann is back.\n")
      expect heard.starts_with("ann plays ") == (verb == "play")
      expect heard.ends_with("ann is back.\n")
    }
  })
}

test "a rejoin that races with the next deal gets the seat and the cards" {
  with_server(() => {
    deal(pair)
    code = code_of("ann")
    _ = send("bob", "quit\n")
    gather("blue", ["cy"])
    _ = receive("new")
    lines = ["rejoin blue ann {code}\n", "start\n"]
    replies = race(["new", "cy"], lines)
    expect replies[0].starts_with("ann is back.\n") and code_in(replies[0], "blue", "ann") == code
    expect replies[0].ends_with("Your turn, on beat 1 of 48.\n")
    expect replies[1].count("ann is back.\n") == 1 and receive("ann").ends_with(seat_moved)
  })
}

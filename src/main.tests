// These tests run the real main on a simulated network and clock.
import server/scenarios { checkpoint, close, send_sigterm, wait, write_bytes }
import ./printed { code_in, moves_in }
import ./scenes/client {
  catch_up, code_of, deal, first_note, game_in_progress, gather, name_taken, no_game, no_seat, pair,
  play_note, play_notes, race, receive, rejoin, room_full, send, silent_too_long, too_long,
  too_soon, unknown_command, wait_until, with_server,
}

test "a mistake is explained, and quit closes the connection" with scenarios {
  with_server(() => {
    gather("blue", ["ann"])
    expect send("ann", "\ndance\n") == unknown_command
    expect send("ann", "join red ann\n") == "Sorry, you're already in a room.\n"
    expect send("bob", "join blue ANN\n").ends_with(name_taken)
    help = send("ann", "help\n")
    expect help.starts_with("join ROOM NAME") and help.contains("\nrejoin ROOM NAME CODE")
    rules = send("ann", "rules\n")
    expect rules.contains("To steal, explain all of one rival's stretch")
    expect rules.contains("it's your lead-in")

    reply = write_bytes("ann", "quit\n", 1s)
    expect reply.bytes() == "Goodbye.\n"
    expect reply.is_closed()
  })
}

test "each turn has its own two minutes before it can be skipped" with scenarios {
  with_server(() => {
    gather("blue", ["ann", "bob", "cy", "di"])
    wait(5m)
    _ = send("ann", "start\n")
    wait(115s)
    expect send("bob", "skip\n").ends_with(too_soon)

    // Someone else's leaving doesn't give ann more time.
    _ = send("di", "quit\n")
    wait(5s)
    expect send("ann", "skip\n").ends_with("Sorry, it's your own turn, so play a note.\n")
    expect send("cy", "skip\n").ends_with("cy skips ann's turn.\nWaiting for bob.\n")
    expect send("cy", "skip\n") == too_soon

    wait(2m)
    _ = play_note("bob")
    expect send("ann", "skip\n").ends_with(too_soon)

    wait(2m)
    _ = send("cy", "quit\n")
    expect receive("bob").ends_with("cy leaves.\nWaiting for ann.\n")
    expect send("bob", "skip\n") == too_soon
  })
}

test "a long line is refused once, and no part of it is carried out" with scenarios {
  with_server(() => {
    deal(pair)
    note = first_note("ann")
    spaces = " ".repeat(300)
    for line in ["play {note}{spaces}", "{spaces}play {note}", "x".repeat(1_000_000)] {
      expect send("ann", "{line}\n") == too_long
      expect receive("ann") == "" and receive("bob") == ""
    }

    expect send("ann", "play {note}\n").starts_with("ann plays {note} on beat 1.\n")
  })
}

test "a line may have 256 bytes and no more, in a room or out of one" with scenarios {
  is_in_room = each(false, true)
  ending = each("\n", "\r\n")
  with_server(() => {
    if is_in_room { gather("blue", ["ann"]) } else { _ = receive("ann") }
    lines = [256, 257, 257, 1].map(size => "x".repeat(size) + ending)
    reply = write_bytes("ann", lines.join("") + "quit\n", 1s)
    expect reply.bytes().utf8_lossy()
      == "{unknown_command}{too_long}{too_long}{unknown_command}Goodbye.\n"
    expect reply.is_closed()
  })
}

test "news arrives in the middle of a long line, and the line's end is dropped" with scenarios {
  with_server(() => {
    gather("blue", ["ann"])
    expect send("ann", "x".repeat(300)) == too_long
    gather("blue", ["bob"])
    expect receive("ann") == "bob joins. In the room: ann, bob.\n"
    expect send("ann", "x".repeat(300)) == ""
    expect send("ann", "quit\n") == ""
    expect send("ann", "quit\n") == "Goodbye.\n"
  })
}

test "an hour's silence ends a connection" with scenarios {
  with_server(() => {
    gather("blue", ["ann"])
    wait(59m)
    expect receive("ann") == ""
    wait(1m)
    expect receive("ann") == silent_too_long
  })
}

test "hearing from others doesn't put off the end of an hour's silence" with scenarios {
  with_server(() => {
    gather("blue", ["ann"])
    wait(40m)
    gather("blue", ["bob"])
    expect receive("ann") == "bob joins. In the room: ann, bob.\n"
    wait(19m)
    expect receive("ann") == ""
    wait(1m)
    expect receive("ann") == silent_too_long
  })
}

test "a shutdown says goodbye, and doesn't wait for an idle player" with scenarios {
  with_server(() => {
    gather("blue", ["ann"])
    since = checkpoint()
    send_sigterm()
    expect receive("ann") == "The server is closing. Goodbye.\n"
    expect since.exit_codes() == [0]
  })
}

test "a room goes, with its game, once nobody has been connected to it for 30 minutes"
    with scenarios {
  does_ann_quit = each(false, true)
  with_server(() => {
    deal(["ann", "bob", "di"])
    codes = pair.map(name => code_of(name))
    close("bob")
    close("di")
    expect receive("ann").count(" is away.\n") == 2
    if does_ann_quit { _ = send("ann", "quit\n") } else { close("ann") }
    _ = receive("cy")
    wait(30m)
    for at, name in pair {
      expect send("cy", "rejoin blue {name} {codes[at]}\n") == no_seat
    }

    expect send("cy", "join blue cy\n") == "cy joins. In the room: cy.\n"
    expect send("cy", "show\n") == no_game
  })
}

test "coming and going doesn't put off a skip, and a long absence puts a player out"
    with scenarios {
  with_server(() => {
    deal(["ann", "bob", "cy"])
    code = code_of("bob")
    _ = play_note("ann")
    began = Clock.monotonic()
    wait_until(began + 60s)
    close("bob")
    wait(30s)
    expect rejoin("bob", "blue bob {code}").starts_with("bob is back.\n")
    wait_until(began + 100s)
    close("bob")
    expect receive("cy").ends_with("bob is away.\nbob is back.\nbob is away.\n")
    wait_until(began + 119s)
    expect send("cy", "skip\n") == too_soon
    wait_until(began + 120s)
    expect send("cy", "skip\n").starts_with("cy skips bob's turn.\n\n")

    play_notes(["cy", "ann"], 2)
    wait(2m)
    reply = send("cy", "skip\n")
    expect reply.starts_with("cy skips bob's turn.\nbob leaves.\n")
    expect reply.contains("\nScore: ann 0, bob 0 (left), cy 0\n")

    for at, name in ["cy", "ann", "cy", "ann"] {
      note = first_note(name)
      expect send(name, "play {note}\n").starts_with("{name} plays {note} on beat {at + 4}.\n")
    }

    expect rejoin("bob", "blue bob {code}") == no_seat
  })
}

test "a skip that races with a rejoin either puts the player out or finds them back"
    with scenarios {
  with_server(() => {
    deal(["ann", "bob", "cy"])
    lines = ["rejoin blue ann {code_of("ann")}\n", "skip\n"]
    close("ann")
    wait(2m, jumps: 1)
    catch_up(["ann", "cy"])
    replies = race(pair, lines)
    news = if replies[0] == no_seat {
      "bob skips ann's turn.\nann leaves.\n"
    } else {
      "ann is back.\nbob skips ann's turn.\n"
    }

    expect receive("cy") == "{news}Waiting for bob.\n"
  })
}

test "a computer takes a seat and a name until it's dismissed" with scenarios {
  with_server(() => {
    gather("blue", ["ann"])
    help = send("ann", "help\n")
    expect help.contains("\ninvite NAME ") and help.contains("\ndismiss NAME ")
    expect send("ann", "invite max\n") == "max (computer) joins. In the room: ann, max.\n"
    expect send("ann", "invite MAX\n") == name_taken and send("ann", "invite Ann\n") == name_taken
    expect send("bob", "join blue max\n").ends_with(name_taken)
    expect send("ann", "invite zed hard\n")
      == "Sorry, write that as: invite NAME, or invite NAME easy.\n"
    for name in ["ann", "zed", "m*x"] {
      expect send("ann", "dismiss {name}\n") == "Sorry, no computer here has that name.\n"
    }

    expect send("ann", "invite zed easy\ninvite Kit\n").ends_with("room: ann, max, zed, Kit.\n")
    expect send("ann", "invite lu\n") == room_full and send("bob", "join blue bob\n") == room_full
    expect send("ann", "dismiss Max\n") == "max leaves.\n"
    expect send("bob", "join blue bob\n") == "bob joins. In the room: ann, zed, Kit, bob.\n"

    // Anyone may dismiss one, and a person may then have its name.
    expect send("bob", "dismiss kit\n") == "Kit leaves.\n"
    expect receive("ann").ends_with("Kit, bob.\nKit leaves.\n")
    gather("blue", ["Kit"])
    expect send("Kit", "dismiss Kit\n") == "Sorry, no computer here has that name.\n"
    expect send("Kit", "start\n").contains("\nScore: ann 0, zed 0 (easy computer), bob 0, Kit 0\n")
  })
}

test "a computer answers each move at once, and leads the next game" with scenarios {
  with_server(() => {
    gather("blue", ["ann"])
    _ = send("ann", "invite max\n")
    expect send("ann", "start\n").contains("\nScore: ann 0, max 0 (computer)\n")
    for line in ["invite zed", "dismiss max", "dismiss ann"] {
      expect send("ann", "{line}\n") == game_in_progress
    }

    var reply = ""
    for beat in 1..48 by 2 {
      reply = play_note("ann")
      expect moves_in(reply) == ["ann {beat}", "max {beat + 1}"]
      expect reply.contains("The finished tune") == (beat == 47)
    }

    expect reply.ends_with(" (computer)\nmax wins! Type start for another tune.\n")
    reply = send("ann", "start\nskip\n")
    expect reply.contains("Turns go: max, ann.") and moves_in(reply) == ["max 1"]
    expect reply.ends_with(
      "Your turn, on beat 2 of 48.\nSorry, it's your own turn, so play a note.\n"
    )
  })
}

test "computers move as soon as a skip or someone's leaving gives them the turn" with scenarios {
  (exit, news) = each(
    ("close", "ann skips bob's turn.\nbob leaves.\n"),
    ("quit", "bob leaves.\n"),
    ("stay", "ann skips bob's turn.\n"),
  )
  with_server(() => {
    gather("blue", pair)
    _ = send("ann", "invite max\ninvite zed\nstart\n")
    _ = play_note("ann")
    if exit == "close" { close("bob") }
    wait(2m)
    _ = receive("ann")
    if exit == "quit" { _ = send("bob", "quit\n") }
    heard = if exit == "quit" { receive("ann") } else { send("ann", "skip\n") }
    expect heard.starts_with("{news}Waiting for max.\nmax plays ")
    expect moves_in(heard) == ["max 2", "zed 3"]
    expect heard.ends_with("Your turn, on beat 4 of 48.\n")
    if exit == "stay" { expect send("bob", "skip\n").ends_with(too_soon) }
  })
}

test "a computer's seat can't be taken, and it doesn't keep a room open" with scenarios {
  is_playing = each(true, false)
  does_ann_quit = each(false, true)
  with_server(() => {
    gather("blue", ["ann"])
    _ = send("ann", "invite max\ninvite zed\n")
    if is_playing {
      code = code_in(send("ann", "start\n"), "blue", "ann")
      expect rejoin("cy", "blue max {code}") == no_seat
    }

    if does_ann_quit { _ = send("ann", "quit\n") } else { close("ann") }
    _ = receive("cy")
    if is_playing and not does_ann_quit {
      expect send("cy", "join blue cy\n") == game_in_progress
      wait(30m)
    }

    expect send("cy", "join blue cy\n") == "cy joins. In the room: cy.\n"
  })
}

test "a join and an invitation that race for a name or the last seat don't both get it"
    with scenarios {
  (line, refusal) = each(("invite cy\n", name_taken), ("invite zed\n", room_full))
  with_server(() => {
    gather("blue", pair)
    _ = send("ann", "invite max\n")
    catch_up(["bob", "cy"])
    replies = race(["ann", "cy"], [line, "join blue cy\n"])
    expect replies.count(reply => reply.ends_with(refusal)) == 1
    expect receive("bob").count(" joins. ") == 1
  })
}

test "a dismissal that races with a start either comes before the deal or is refused"
    with scenarios {
  with_server(() => {
    gather("blue", pair)
    _ = send("ann", "invite max\n")
    _ = receive("bob")
    replies = race(pair, ["start\n", "dismiss max\n"])
    if replies[1].starts_with("max leaves.\n") {
      expect replies.all(reply => reply.contains("Turns go: ann, bob.\n"))
    } else {
      expect replies.all(reply => reply.contains("Turns go: ann, bob, max.\n"))
      expect replies[1].ends_with(game_in_progress)
    }
  })
}

test "no command gets in between a move and the computer's answer" with scenarios {
  verb = each("skip", "hint", "show")
  with_server(() => {
    gather("blue", ["ann"])
    _ = send("ann", "invite max\n")
    gather("blue", ["bob"])
    _ = send("ann", "start\n")
    lines = ["play {first_note("ann")}\n", "{verb}\n"]
    _ = receive("bob")
    replies = race(pair, lines)
    for reply in replies {
      expect moves_in(reply) == ["ann 1", "max 2"]
      expect reply.contains(" on beat 1.\nWaiting for max.\nmax plays ")
      expect reply.count("Waiting for max.") == 1
    }
  })
}

test "quit, skip and start do nothing if a word follows them" with scenarios {
  with_server(() => {
    _ = receive("cy")
    for verb in ["quit", "skip", "start"] {
      expect send("cy", "{verb} now\n") == "Sorry, write that as: {verb}.\n"
    }

    gather("blue", pair)
    expect send("ann", "start over\n") == "Sorry, write that as: start.\n"
    expect send("ann", "start\n").starts_with("A new tune")
    _ = receive("bob")
    shown = send("bob", "show\n")
    expect send("bob", "quit stalling, ann\n") == "Sorry, write that as: quit.\n"
    wait(2m)
    expect send("bob", "skip cy\n") == "Sorry, write that as: skip.\n"
    expect send("bob", "show\n") == shown and receive("ann") == ""

    expect send("bob", "help me\n").starts_with("join ROOM NAME")
    expect send("bob", "QUIT  \n") == "Goodbye.\n"
    expect receive("ann").starts_with("bob leaves.\n")
  })
}

test "easy alone is no name for a computer, and an easy one is marked as such" with scenarios {
  with_server(() => {
    gather("blue", ["ann"])
    for word in ["easy", "EASY"] {
      expect send("ann", "invite {word}\n")
        == "Sorry, write that as: invite NAME, or invite NAME easy.\n"
    }

    expect send("ann", "invite max easy\n") == "max (easy computer) joins. In the room: ann, max.\n"
    expect send("ann", "invite zed\n") == "zed (computer) joins. In the room: ann, max, zed.\n"
    expect send("ann", "start\n")
      .contains("\nScore: ann 0, max 0 (easy computer), zed 0 (computer)\n")
  })
}

test "a skip just after a cut costs only the turn, and the next one puts the player out"
    with scenarios {
  does_ann_rejoin = each(true, false)
  with_server(() => {
    gather("blue", ["ann", "bob", "cy"])
    code = code_in(send("ann", "start\n"), "blue", "ann")
    began = Clock.monotonic()
    wait_until(began + 119s)
    close("ann")
    wait_until(began + 120s)
    reply = send("bob", "skip\n")
    expect reply.contains("\nScore: ann 0 (away), bob 0, cy 0\n")
    expect receive("cy").ends_with("ann is away.\nbob skips ann's turn.\nWaiting for bob.\n")

    if not does_ann_rejoin {
      play_notes(["bob", "cy"], 2)
      wait(2m)
      expect send("cy", "skip\n") == "cy skips ann's turn.\nann leaves.\nWaiting for bob.\n"
    }

    expect rejoin("ann", "blue ann {code}")
      .starts_with(if does_ann_rejoin { "ann is back.\n" } else { no_seat })
  })
}

test "the two minutes away are counted from the latest cut" with scenarios {
  (time, news) = each((219s, ""), (220s, "ann leaves.\n"))
  with_server(() => {
    gather("blue", ["ann", "bob", "cy"])
    code = code_in(send("ann", "start\n"), "blue", "ann")
    began = Clock.monotonic()
    wait_until(began + 10s)
    close("ann")
    wait_until(began + 90s)
    expect rejoin("ann", "blue ann {code}").starts_with("ann is back.\n")
    wait_until(began + 100s)
    close("ann")
    _ = receive("cy")
    wait_until(began + time)
    expect send("cy", "skip\n") == "cy skips ann's turn.\n{news}Waiting for bob.\n"
  })
}

// Seats ann against max in this room, on a connection of the room's name. Returns her `rejoin`
// line.
fn practice(room: Str) -> Text {
  dealt = send(room, "join {room} ann\ninvite max\nstart\n")
  "rejoin {room} ann {code_in(dealt, room, "ann")}\n"
}

test "a lone student's room waits 30 minutes for her, each time that she's cut off" with scenarios {
  with_server(() => {
    way_back = practice("solo")
    expect moves_in(play_note("solo")) == ["ann 1", "max 2"]
    shown = send("solo", "show\n")
    _ = receive("eve")
    for absence in [30m - 1s, 29m] {
      cut_at = Clock.monotonic()
      close("solo")
      expect send("eve", "join solo eve\n") == game_in_progress
      expect send("eve", "rejoin solo ann 00000000\n") == no_seat
      _ = receive("solo")
      wait_until(cut_at + absence)
      expect send("solo", way_back) == "ann is back.\n{shown}"
    }

    last_cut_at = Clock.monotonic()
    close("solo")
    wait(20m)
    expect rejoin("solo", "solo ann 00000000") == no_seat
    expect send("solo", "join solo eve\n") == game_in_progress
    wait_until(last_cut_at + 30m)
    expect send("solo", way_back) == no_seat
    expect send("solo", "join solo eve\n") == "eve joins. In the room: eve.\n"
  })
}

test "a room waits after a quit too, and its computer moves, unless the quit ends the game"
    with scenarios {
  has_max = each(true, false)
  with_server(() => {
    gather("blue", pair)
    if has_max { _ = send("ann", "invite max\n") }
    code = code_in(send("ann", "start\n"), "blue", "ann")
    _ = play_note("ann")
    close("ann")
    _ = receive("bob")
    expect send("bob", "quit\n") == "Goodbye.\n"
    reply = rejoin("ann", "blue ann {code}")
    if has_max {
      expect reply.contains("\nScore: ann 0, bob 0 (left), max 0 (computer)\n")
      expect reply.ends_with("Your turn, on beat 3 of 48.\n")
    } else {
      expect reply == no_seat
      expect send("ann", "join blue eve\n") == "eve joins. In the room: eve.\n"
    }
  })
}

test "a room doesn't wait if a computer ends the game after the last quit" with scenarios {
  with_server(() => {
    // cy only gives max the first seat, so that the turn goes from bob to max.
    _ = send("cy", "join blue cy\ninvite max\n")
    gather("blue", pair)
    _ = send("cy", "quit\n")
    code = code_in(send("ann", "start\n"), "blue", "ann")
    play_notes(pair, 31)
    close("ann")
    expect send("bob", "show\n").ends_with("Your turn, on beat 48 of 48.\n")
    _ = send("bob", "quit\n")
    expect rejoin("ann", "blue ann {code}") == no_seat
    expect send("ann", "join blue eve\n") == "eve joins. In the room: eve.\n"
  })
}

test "a table that's silent for an hour can come back, all at once" with scenarios {
  with_server(() => {
    deal(pair)
    codes = pair.map(name => code_of(name))
    wait(89m)
    for name in pair {
      expect receive(name).ends_with(silent_too_long)
      close(name)
      _ = receive(name)
    }

    replies = race(pair, ["rejoin blue ann {codes[0]}\n", "rejoin blue bob {codes[1]}\n"])
    for at, name in pair { expect replies[at].starts_with("{name} is back.\n") }

    // The wait is over, so the room outlasts its 30 minutes.
    wait(40m)
    expect play_note("ann").starts_with("ann plays ")
    expect receive("bob").contains("\nScore: ann 0, bob 0\n")
  })
}

test "of 1,001 rooms that would wait, the first goes" with scenarios {
  with_server(() => {
    deal(pair)
    shown = send("ann", "show\n")
    var ways_back = List<Text>()
    for student in 0..1001 {
      ways_back.push(practice("r{student}"))
      close("r{student}")
    }

    _ = receive("first")
    expect send("first", ways_back[0]) == no_seat
    expect send("second", ways_back[1]).contains("\nann is back.\n")
    expect send("last", ways_back[1000]).contains("\nann is back.\n")
    expect send("ann", "show\n") == shown
  })
}

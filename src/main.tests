// These tests run the real main on a simulated network and clock.
import server/scenarios { checkpoint, close, send_sigterm, wait, write_bytes }
import ./printed { code_in, moves_in }
import ./scenes/client {
  catch_up, deal, first_note, game_in_progress, gather, name_taken, no_seat, pair, play_note, race,
  receive, rejoin, room_full, send, silent_too_long, too_long, too_soon, unknown_command,
  with_server,
}

test "a mistake is explained, and quit closes the connection" with scenarios {
  with_server(() => {
    gather("blue", ["ann"])
    expect send("ann", "\ndance\n") == unknown_command
    expect send("ann", "join red ann\n") == "Sorry, you're already in a room.\n"
    expect send("bob", "join blue ANN\n").ends_with(name_taken)
    help = send("ann", "help\n")
    expect help.starts_with("join ROOM NAME") and help.contains("\nrejoin ROOM NAME CODE")
    rules = send("ann", "rules\n")
    expect rules.contains("To steal, explain all of one rival's stretch")
    expect rules.contains("it's your lead-in")

    reply = write_bytes("ann", "quit\n", 1s)
    expect reply.bytes() == "Goodbye.\n"
    expect reply.is_closed()
  })
}

test "a long line is refused once, and no part of it is carried out" with scenarios {
  with_server(() => {
    deal(pair)
    note = first_note("ann")
    spaces = " ".repeat(300)
    for line in ["play {note}{spaces}", "{spaces}play {note}", "x".repeat(1_000_000)] {
      expect send("ann", "{line}\n") == too_long
      expect receive("ann") == "" and receive("bob") == ""
    }

    expect send("ann", "play {note}\n").starts_with("ann plays {note} on beat 1.\n")
  })
}

test "a line may have 256 bytes and no more, in a room or out of one" with scenarios {
  is_in_room = each(false, true)
  ending = each("\n", "\r\n")
  with_server(() => {
    if is_in_room { gather("blue", ["ann"]) } else { _ = receive("ann") }
    lines = [256, 257, 257, 1].map(size => "x".repeat(size) + ending)
    reply = write_bytes("ann", lines.join("") + "quit\n", 1s)
    expect reply.bytes().utf8_lossy()
      == "{unknown_command}{too_long}{too_long}{unknown_command}Goodbye.\n"
    expect reply.is_closed()
  })
}

test "news arrives in the middle of a long line, and the line's end is dropped" with scenarios {
  with_server(() => {
    gather("blue", ["ann"])
    expect send("ann", "x".repeat(300)) == too_long
    gather("blue", ["bob"])
    expect receive("ann") == "bob joins. In the room: ann, bob.\n"
    expect send("ann", "x".repeat(300)) == ""
    expect send("ann", "quit\n") == ""
    expect send("ann", "quit\n") == "Goodbye.\n"
  })
}

test "an hour's silence ends a connection" with scenarios {
  with_server(() => {
    gather("blue", ["ann"])
    wait(59m)
    expect receive("ann") == ""
    wait(1m)
    expect receive("ann") == silent_too_long
  })
}

test "hearing from others doesn't put off the end of an hour's silence" with scenarios {
  with_server(() => {
    gather("blue", ["ann"])
    wait(40m)
    gather("blue", ["bob"])
    expect receive("ann") == "bob joins. In the room: ann, bob.\n"
    wait(19m)
    expect receive("ann") == ""
    wait(1m)
    expect receive("ann") == silent_too_long
  })
}

test "a shutdown says goodbye, and doesn't wait for an idle player" with scenarios {
  with_server(() => {
    gather("blue", ["ann"])
    since = checkpoint()
    send_sigterm()
    expect receive("ann") == "The server is closing. Goodbye.\n"
    expect since.exit_codes() == [0]
  })
}

test "a computer takes a seat and a name until it's dismissed" with scenarios {
  with_server(() => {
    gather("blue", ["ann"])
    help = send("ann", "help\n")
    expect help.contains("\ninvite NAME ") and help.contains("\ndismiss NAME ")
    expect send("ann", "invite max\n") == "max (computer) joins. In the room: ann, max.\n"
    expect send("ann", "invite MAX\n") == name_taken and send("ann", "invite Ann\n") == name_taken
    expect send("bob", "join blue max\n").ends_with(name_taken)
    expect send("ann", "invite zed hard\n")
      == "Sorry, write that as: invite NAME, or invite NAME easy.\n"
    for name in ["ann", "zed", "m*x"] {
      expect send("ann", "dismiss {name}\n") == "Sorry, no computer here has that name.\n"
    }

    expect send("ann", "invite zed easy\ninvite Kit\n").ends_with("room: ann, max, zed, Kit.\n")
    expect send("ann", "invite lu\n") == room_full and send("bob", "join blue bob\n") == room_full
    expect send("ann", "dismiss Max\n") == "max leaves.\n"
    expect send("bob", "join blue bob\n") == "bob joins. In the room: ann, zed, Kit, bob.\n"

    // Anyone may dismiss one, and a person may then have its name.
    expect send("bob", "dismiss kit\n") == "Kit leaves.\n"
    expect receive("ann").ends_with("Kit, bob.\nKit leaves.\n")
    gather("blue", ["Kit"])
    expect send("Kit", "dismiss Kit\n") == "Sorry, no computer here has that name.\n"
    expect send("Kit", "start\n").contains("\nScore: ann 0, zed 0 (easy computer), bob 0, Kit 0\n")
  })
}

test "a computer answers each move at once, and leads the next game" with scenarios {
  with_server(() => {
    gather("blue", ["ann"])
    _ = send("ann", "invite max\n")
    expect send("ann", "start\n").contains("\nScore: ann 0, max 0 (computer)\n")
    for line in ["invite zed", "dismiss max", "dismiss ann"] {
      expect send("ann", "{line}\n") == game_in_progress
    }

    var reply = ""
    for beat in 1..48 by 2 {
      reply = play_note("ann")
      expect moves_in(reply) == ["ann {beat}", "max {beat + 1}"]
      expect reply.contains("The finished tune") == (beat == 47)
    }

    expect reply.ends_with(" (computer)\nmax wins! Type start for another tune.\n")
    reply = send("ann", "start\nskip\n")
    expect reply.contains("Turns go: max, ann.") and moves_in(reply) == ["max 1"]
    expect reply.ends_with(
      "Your turn, on beat 2 of 48.\nSorry, it's your own turn, so play a note.\n"
    )
  })
}

test "computers move as soon as a skip or someone's leaving gives them the turn" with scenarios {
  (exit, news) = each(
    ("close", "ann skips bob's turn.\nbob leaves.\n"),
    ("quit", "bob leaves.\n"),
    ("stay", "ann skips bob's turn.\n"),
  )
  with_server(() => {
    gather("blue", pair)
    _ = send("ann", "invite max\ninvite zed\nstart\n")
    _ = play_note("ann")
    if exit == "close" { close("bob") }
    wait(2m)
    _ = receive("ann")
    if exit == "quit" { _ = send("bob", "quit\n") }
    heard = if exit == "quit" { receive("ann") } else { send("ann", "skip\n") }
    expect heard.starts_with("{news}Waiting for max.\nmax plays ")
    expect moves_in(heard) == ["max 2", "zed 3"]
    expect heard.ends_with("Your turn, on beat 4 of 48.\n")
    if exit == "stay" { expect send("bob", "skip\n").ends_with(too_soon) }
  })
}

test "a computer's seat can't be taken, and it doesn't keep a room open" with scenarios {
  is_playing = each(true, false)
  does_ann_quit = each(false, true)
  with_server(() => {
    gather("blue", ["ann"])
    _ = send("ann", "invite max\ninvite zed\n")
    if is_playing {
      code = code_in(send("ann", "start\n"), "blue", "ann")
      expect rejoin("cy", "blue max {code}") == no_seat
    }

    if does_ann_quit { _ = send("ann", "quit\n") } else { close("ann") }
    _ = receive("cy")
    if is_playing and not does_ann_quit {
      expect send("cy", "join blue cy\n") == game_in_progress
      wait(30m)
    }

    expect send("cy", "join blue cy\n") == "cy joins. In the room: cy.\n"
  })
}

test "a join and an invitation that race for a name or the last seat don't both get it"
    with scenarios {
  (line, refusal) = each(("invite cy\n", name_taken), ("invite zed\n", room_full))
  with_server(() => {
    gather("blue", pair)
    _ = send("ann", "invite max\n")
    catch_up(["bob", "cy"])
    replies = race(["ann", "cy"], [line, "join blue cy\n"])
    expect replies.count(reply => reply.ends_with(refusal)) == 1
    expect receive("bob").count(" joins. ") == 1
  })
}

test "a dismissal that races with a start either comes before the deal or is refused"
    with scenarios {
  with_server(() => {
    gather("blue", pair)
    _ = send("ann", "invite max\n")
    _ = receive("bob")
    replies = race(pair, ["start\n", "dismiss max\n"])
    if replies[1].starts_with("max leaves.\n") {
      expect replies.all(reply => reply.contains("Turns go: ann, bob.\n"))
    } else {
      expect replies.all(reply => reply.contains("Turns go: ann, bob, max.\n"))
      expect replies[1].ends_with(game_in_progress)
    }
  })
}

test "no command gets in between a move and the computer's answer" with scenarios {
  verb = each("skip", "hint", "show")
  with_server(() => {
    gather("blue", ["ann"])
    _ = send("ann", "invite max\n")
    gather("blue", ["bob"])
    _ = send("ann", "start\n")
    lines = ["play {first_note("ann")}\n", "{verb}\n"]
    _ = receive("bob")
    replies = race(pair, lines)
    for reply in replies {
      expect moves_in(reply) == ["ann 1", "max 2"]
      expect reply.contains(" on beat 1.\nWaiting for max.\nmax plays ")
      expect reply.count("Waiting for max.") == 1
    }
  })
}

test "quit, skip and start do nothing if a word follows them" with scenarios {
  with_server(() => {
    _ = receive("cy")
    for verb in ["quit", "skip", "start"] {
      expect send("cy", "{verb} now\n") == "Sorry, write that as: {verb}.\n"
    }

    gather("blue", pair)
    expect send("ann", "start over\n") == "Sorry, write that as: start.\n"
    expect send("ann", "start\n").starts_with("A new tune")
    _ = receive("bob")
    shown = send("bob", "show\n")
    expect send("bob", "quit stalling, ann\n") == "Sorry, write that as: quit.\n"
    wait(2m)
    expect send("bob", "skip cy\n") == "Sorry, write that as: skip.\n"
    expect send("bob", "show\n") == shown and receive("ann") == ""

    expect send("bob", "help me\n").starts_with("join ROOM NAME")
    expect send("bob", "QUIT  \n") == "Goodbye.\n"
    expect receive("ann").starts_with("bob leaves.\n")
  })
}

test "easy alone is no name for a computer, and an easy one is marked as such" with scenarios {
  with_server(() => {
    gather("blue", ["ann"])
    for word in ["easy", "EASY"] {
      expect send("ann", "invite {word}\n")
        == "Sorry, write that as: invite NAME, or invite NAME easy.\n"
    }

    expect send("ann", "invite max easy\n") == "max (easy computer) joins. In the room: ann, max.\n"
    expect send("ann", "invite zed\n") == "zed (computer) joins. In the room: ann, max, zed.\n"
    expect send("ann", "start\n")
      .contains("\nScore: ann 0, max 0 (easy computer), zed 0 (computer)\n")
  })
}

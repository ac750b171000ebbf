// Inviting and dismissing computers, and playing against them.
import server/scenarios { close, wait }
import ../printed { code_in, moves_in }
import ./client {
  catch_up, first_note, game_in_progress, gather, name_taken, no_seat, pair, play_note, race,
  receive, rejoin, room_full, send, too_soon, with_server,
}

with scenarios

test "a computer takes a seat and a name until it's dismissed" {
  with_server(() => {
    gather("blue", ["ann"])
    help = send("ann", "help\n")
    expect help.contains("\ninvite NAME ") and help.contains("\ndismiss NAME ")
    expect send("ann", "invite max\n") == "max (computer) joins. In the room: ann, max.\n"
    expect send("ann", "invite MAX\n") == name_taken and send("ann", "invite Ann\n") == name_taken
    expect send("bob", "join blue max\n").ends_with(name_taken)
    expect send("ann", "invite zed hard\n")
      == "Sorry, write that as: invite NAME, or invite NAME easy.\n"
    for name in ["ann", "zed", "m*x"] {
      expect send("ann", "dismiss {name}\n") == "Sorry, no computer here has that name.\n"
    }

    expect send("ann", "invite zed easy\ninvite Kit\n").ends_with("room: ann, max, zed, Kit.\n")
    expect send("ann", "invite lu\n") == room_full and send("bob", "join blue bob\n") == room_full
    expect send("ann", "dismiss Max\n") == "max leaves.\n"
    expect send("bob", "join blue bob\n") == "bob joins. In the room: ann, zed, Kit, bob.\n"

    // Anyone may dismiss one, and a person may then have its name.
    expect send("bob", "dismiss kit\n") == "Kit leaves.\n"
    expect receive("ann").ends_with("Kit, bob.\nKit leaves.\n")
    gather("blue", ["Kit"])
    expect send("Kit", "dismiss Kit\n") == "Sorry, no computer here has that name.\n"
    expect send("Kit", "start\n").contains("\nScore: ann 0, zed 0 (easy computer), bob 0, Kit 0\n")
  })
}

test "easy alone is no name for a computer, and an easy one is marked as such" {
  with_server(() => {
    gather("blue", ["ann"])
    for word in ["easy", "EASY"] {
      expect send("ann", "invite {word}\n")
        == "Sorry, write that as: invite NAME, or invite NAME easy.\n"
    }

    expect send("ann", "invite max easy\n") == "max (easy computer) joins. In the room: ann, max.\n"
    expect send("ann", "invite zed\n") == "zed (computer) joins. In the room: ann, max, zed.\n"
    expect send("ann", "start\n")
      .contains("\nScore: ann 0, max 0 (easy computer), zed 0 (computer)\n")
  })
}

test "an easy computer may be named easy" {
  with_server(() => {
    gather("blue", ["ann"])
    expect send("ann", "invite easy easy\n")
      == "easy (easy computer) joins. In the room: ann, easy.\n"
    expect send("ann", "dismiss EASY\n") == "easy leaves.\n"
  })
}

test "a computer answers each move at once, and leads the next game" {
  with_server(() => {
    gather("blue", ["ann"])
    _ = send("ann", "invite max\n")
    expect send("ann", "start\n").contains("\nScore: ann 0, max 0 (computer)\n")
    for line in ["invite zed", "dismiss max", "dismiss ann"] {
      expect send("ann", "{line}\n") == game_in_progress
    }

    var reply = ""
    for beat in 1..48 by 2 {
      reply = play_note("ann")
      expect moves_in(reply) == ["ann {beat}", "max {beat + 1}"]
      expect reply.contains("The finished tune") == (beat == 47)
    }

    expect reply.ends_with(" (computer)\nmax wins! Type start for another tune.\n")
    reply = send("ann", "start\nskip\n")
    expect reply.contains("Turns go: max, ann.") and moves_in(reply) == ["max 1"]
    expect reply.ends_with(
      "Your turn, on beat 2 of 48.\nSorry, it's your own turn, so play a note.\n"
    )
  })
}

test "computers move as soon as a skip or someone's leaving gives them the turn" {
  (exit, news) = each(
    ("close", "ann skips bob's turn.\nbob leaves.\n"),
    ("quit", "bob leaves.\n"),
    ("stay", "ann skips bob's turn.\n"),
  )
  with_server(() => {
    gather("blue", pair)
    _ = send("ann", "invite max\ninvite zed\nstart\n")
    _ = play_note("ann")
    if exit == "close" { close("bob") }
    wait(2m)
    _ = receive("ann")
    if exit == "quit" { _ = send("bob", "quit\n") }
    heard = if exit == "quit" { receive("ann") } else { send("ann", "skip\n") }
    expect heard.starts_with("{news}Waiting for max.\nmax plays ")
    expect moves_in(heard) == ["max 2", "zed 3"]
    expect heard.ends_with("Your turn, on beat 4 of 48.\n")
    if exit == "stay" { expect send("bob", "skip\n").ends_with(too_soon) }
  })
}

test "a computer's seat can't be taken, and it doesn't keep a room open" {
  is_playing = each(true, false)
  does_ann_quit = each(false, true)
  with_server(() => {
    gather("blue", ["ann"])
    _ = send("ann", "invite max\ninvite zed\n")
    if is_playing {
      code = code_in(send("ann", "start\n"), "blue", "ann")
      expect rejoin("cy", "blue max {code}") == no_seat
    }

    if does_ann_quit { _ = send("ann", "quit\n") } else { close("ann") }
    _ = receive("cy")
    if is_playing and not does_ann_quit {
      expect send("cy", "join blue cy\n") == game_in_progress
      wait(30m)
    }

    expect send("cy", "join blue cy\n") == "cy joins. In the room: cy.\n"
  })
}

test "a join and an invitation that race for a name or the last seat don't both get it" {
  (line, refusal) = each(("invite cy\n", name_taken), ("invite zed\n", room_full))
  with_server(() => {
    gather("blue", pair)
    _ = send("ann", "invite max\n")
    catch_up(["bob", "cy"])
    replies = race(["ann", "cy"], [line, "join blue cy\n"])
    expect replies.count(reply => reply.ends_with(refusal)) == 1
    expect receive("bob").count(" joins. ") == 1
  })
}

test "a dismissal that races with a start either comes before the deal or is refused" {
  with_server(() => {
    gather("blue", pair)
    _ = send("ann", "invite max\n")
    _ = receive("bob")
    replies = race(pair, ["start\n", "dismiss max\n"])
    if replies[1].starts_with("max leaves.\n") {
      expect replies.all(reply => reply.contains("Turns go: ann, bob.\n"))
    } else {
      expect replies.all(reply => reply.contains("Turns go: ann, bob, max.\n"))
      expect replies[1].ends_with(game_in_progress)
    }
  })
}

test "no command gets in between a move and the computer's answer" {
  verb = each("skip", "hint", "show")
  with_server(() => {
    gather("blue", ["ann"])
    _ = send("ann", "invite max\n")
    gather("blue", ["bob"])
    _ = send("ann", "start\n")
    lines = ["play {first_note("ann")}\n", "{verb}\n"]
    _ = receive("bob")
    replies = race(pair, lines)
    for reply in replies {
      expect moves_in(reply) == ["ann 1", "max 2"]
      expect reply.contains(" on beat 1.\nWaiting for max.\nmax plays ")
      expect reply.count("Waiting for max.") == 1
    }
  })
}

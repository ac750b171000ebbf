// What a connection does with lines, silence and a shutdown. The game's own scenes are in scenes/.
import server/scenarios { checkpoint, send_sigterm, wait, write_bytes }
import ./scenes/client {
  deal, first_note, gather, name_taken, not_joined, pair, receive, send, silent_too_long, too_long,
  unknown_command, with_server,
}

with scenarios

test "a mistake is explained, and quit closes the connection" {
  with_server(() => {
    gather("blue", ["ann"])
    expect send("ann", "\ndance\n") == unknown_command
    expect send("ann", "join red ann\n") == "Sorry, you're already in a room.\n"
    expect send("bob", "join blue ANN\n").ends_with(name_taken)
    help = send("ann", "help\n")
    expect help.starts_with("join ROOM NAME") and help.contains("\nrejoin ROOM NAME CODE")
    rules = send("ann", "rules\n")
    expect rules.contains("To steal, explain all of one rival's stretch")
    expect rules.contains("it's your lead-in")

    reply = write_bytes("ann", "quit\n", 1s)
    expect reply.bytes() == "Goodbye.\n"
    expect reply.is_closed()
  })
}

test "a line's form is checked first, it needn't be UTF-8, and tabs part its words too" {
  with_server(() => {
    _ = receive("ann")
    expect send("ann", "play H\n") == "Sorry, a move begins with a note, such as C, F# or Bb.\n"
    expect send("ann", "play C\n") == not_joined
    expect write_bytes("ann", [0xFF, 0xFE, '\n'], 1s).bytes() == unknown_command
    expect send("ann", "join\tblue\tann\n") == "ann joins. In the room: ann.\n"
  })
}

test "quit, skip and start do nothing if a word follows them" {
  with_server(() => {
    _ = receive("cy")
    for verb in ["quit", "skip", "start"] {
      expect send("cy", "{verb} now\n") == "Sorry, write that as: {verb}.\n"
    }

    gather("blue", pair)
    expect send("ann", "start over\n") == "Sorry, write that as: start.\n"
    expect send("ann", "start\n").starts_with("A new tune")
    _ = receive("bob")
    shown = send("bob", "show\n")
    expect send("bob", "quit stalling, ann\n") == "Sorry, write that as: quit.\n"
    wait(2m)
    expect send("bob", "skip cy\n") == "Sorry, write that as: skip.\n"
    expect send("bob", "show\n") == shown and receive("ann") == ""

    expect send("bob", "help me\n").starts_with("join ROOM NAME")
    expect send("bob", "QUIT  \n") == "Goodbye.\n"
    expect receive("ann").starts_with("bob leaves.\n")
  })
}

test "a word after show, hint or rules is ignored" {
  with_server(() => {
    deal(pair)
    for (verb, words) in [("show", "Your notes: "), ("hint", "Hint: "), ("rules", "To steal")] {
      reply = send("ann", "{verb} please\n")
      expect reply.contains(words) and send("ann", "{verb}\n") == reply
    }

    expect receive("bob") == "ann takes a hint.\n"
  })
}

test "a long line is refused once, and no part of it is carried out" {
  with_server(() => {
    deal(pair)
    note = first_note("ann")
    spaces = " ".repeat(300)
    for line in ["play {note}{spaces}", "{spaces}play {note}", "x".repeat(1_000_000)] {
      expect send("ann", "{line}\n") == too_long
      expect receive("ann") == "" and receive("bob") == ""
    }

    expect send("ann", "play {note}\n").starts_with("ann plays {note} on beat 1.\n")
  })
}

test "a line may have 256 bytes and no more, in a room or out of one" {
  is_in_room = each(false, true)
  ending = each("\n", "\r\n")
  with_server(() => {
    if is_in_room { gather("blue", ["ann"]) } else { _ = receive("ann") }
    lines = [256, 257, 257, 1].map(size => "x".repeat(size) + ending)
    reply = write_bytes("ann", lines.join("") + "quit\n", 1s)
    expect reply.bytes().utf8_lossy()
      == "{unknown_command}{too_long}{too_long}{unknown_command}Goodbye.\n"
    expect reply.is_closed()
  })
}

test "news arrives in the middle of a long line, and the line's end is dropped" {
  with_server(() => {
    gather("blue", ["ann"])
    expect send("ann", "x".repeat(300)) == too_long
    gather("blue", ["bob"])
    expect receive("ann") == "bob joins. In the room: ann, bob.\n"
    expect send("ann", "x".repeat(300)) == ""
    expect send("ann", "quit\n") == ""
    expect send("ann", "quit\n") == "Goodbye.\n"
  })
}

test "an hour's silence ends a connection" {
  with_server(() => {
    gather("blue", ["ann"])
    wait(59m)
    expect receive("ann") == ""
    wait(1m)
    expect receive("ann") == silent_too_long
  })
}

test "hearing from others doesn't put off the end of an hour's silence" {
  with_server(() => {
    gather("blue", ["ann"])
    wait(40m)
    gather("blue", ["bob"])
    expect receive("ann") == "bob joins. In the room: ann, bob.\n"
    wait(19m)
    expect receive("ann") == ""
    wait(1m)
    expect receive("ann") == silent_too_long
  })
}

test "a shutdown says goodbye, and doesn't wait for an idle player" {
  with_server(() => {
    gather("blue", ["ann"])
    since = checkpoint()
    send_sigterm()
    expect receive("ann") == "The server is closing. Goodbye.\n"
    expect since.exit_codes() == [0]
  })
}

// Rooms that wait for their players, with nobody connected.
import server/scenarios { close, wait }
import ../printed { code_in, moves_in }
import ./client {
  code_of, deal, game_in_progress, gather, no_game, no_seat, pair, play_note, play_notes, race,
  receive, rejoin, send, silent_too_long, wait_until, with_server,
}

with scenarios

// Seats ann against max in this room, on a connection of the room's name. Returns her `rejoin`
// line.
fn practice(room: Str) -> Text {
  dealt = send(room, "join {room} ann\ninvite max\nstart\n")
  "rejoin {room} ann {code_in(dealt, room, "ann")}\n"
}

test "a lone student's room waits 30 minutes for her, each time that she's cut off" {
  with_server(() => {
    way_back = practice("solo")
    expect moves_in(play_note("solo")) == ["ann 1", "max 2"]
    shown = send("solo", "show\n")
    _ = receive("eve")
    for absence in [30m - 1s, 29m] {
      cut_at = Clock.monotonic()
      close("solo")
      expect send("eve", "join solo eve\n") == game_in_progress
      expect send("eve", "rejoin solo ann 00000000\n") == no_seat
      _ = receive("solo")
      wait_until(cut_at + absence)
      expect send("solo", way_back) == "ann is back.\n{shown}"
    }

    last_cut_at = Clock.monotonic()
    close("solo")
    wait(20m)
    expect rejoin("solo", "solo ann 00000000") == no_seat
    expect send("solo", "join solo eve\n") == game_in_progress
    wait_until(last_cut_at + 30m)
    expect send("solo", way_back) == no_seat
    expect send("solo", "join solo eve\n") == "eve joins. In the room: eve.\n"
  })
}

test "a room goes, with its game, once nobody has been connected to it for 30 minutes" {
  does_ann_quit = each(false, true)
  with_server(() => {
    deal(["ann", "bob", "di"])
    codes = pair.map(name => code_of(name))
    close("bob")
    close("di")
    expect receive("ann").count(" is away.\n") == 2
    if does_ann_quit { _ = send("ann", "quit\n") } else { close("ann") }
    _ = receive("cy")
    wait(30m)
    for at, name in pair {
      expect send("cy", "rejoin blue {name} {codes[at]}\n") == no_seat
    }

    expect send("cy", "join blue cy\n") == "cy joins. In the room: cy.\n"
    expect send("cy", "show\n") == no_game
  })
}

test "a room waits after a quit too, and its computer moves, unless the quit ends the game" {
  has_max = each(true, false)
  with_server(() => {
    gather("blue", pair)
    if has_max { _ = send("ann", "invite max\n") }
    code = code_in(send("ann", "start\n"), "blue", "ann")
    _ = play_note("ann")
    close("ann")
    _ = receive("bob")
    expect send("bob", "quit\n") == "Goodbye.\n"
    reply = rejoin("ann", "blue ann {code}")
    if has_max {
      expect reply.contains("\nScore: ann 0, bob 0 (left), max 0 (computer)\n")
      expect reply.ends_with("Your turn, on beat 3 of 48.\n")
    } else {
      expect reply == no_seat
      expect send("ann", "join blue eve\n") == "eve joins. In the room: eve.\n"
    }
  })
}

test "a room doesn't wait if a computer ends the game after the last quit" {
  with_server(() => {
    // cy only gives max the first seat, so that the turn goes from bob to max.
    _ = send("cy", "join blue cy\ninvite max\n")
    gather("blue", pair)
    _ = send("cy", "quit\n")
    code = code_in(send("ann", "start\n"), "blue", "ann")
    play_notes(pair, 31)
    close("ann")
    expect send("bob", "show\n").ends_with("Your turn, on beat 48 of 48.\n")
    _ = send("bob", "quit\n")
    expect rejoin("ann", "blue ann {code}") == no_seat
    expect send("ann", "join blue eve\n") == "eve joins. In the room: eve.\n"
  })
}

test "a table that's silent for an hour can come back, all at once" {
  with_server(() => {
    deal(pair)
    codes = pair.map(name => code_of(name))
    wait(89m)
    for name in pair {
      expect receive(name).ends_with(silent_too_long)
      close(name)
      _ = receive(name)
    }

    replies = race(pair, ["rejoin blue ann {codes[0]}\n", "rejoin blue bob {codes[1]}\n"])
    for at, name in pair { expect replies[at].starts_with("{name} is back.\n") }

    // The wait is over, so the room outlasts its 30 minutes.
    wait(40m)
    expect play_note("ann").starts_with("ann plays ")
    expect receive("bob").contains("\nScore: ann 0, bob 0\n")
  })
}

test "of 1,001 rooms that would wait, the first goes" {
  with_server(() => {
    deal(pair)
    shown = send("ann", "show\n")
    var ways_back = List<Text>()
    for student in 0..1001 {
      ways_back.push(practice("r{student}"))
      close("r{student}")
    }

    _ = receive("first")
    expect send("first", ways_back[0]) == no_seat
    expect send("second", ways_back[1]).contains("\nann is back.\n")
    expect send("last", ways_back[1000]).contains("\nann is back.\n")
    expect send("ann", "show\n") == shown
  })
}

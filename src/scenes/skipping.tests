// Skipping a slow player, and putting out one who has been away too long.
import server/scenarios { close, wait }
import ../printed { code_in }
import ./client {
  catch_up, code_of, deal, first_note, gather, no_seat, pair, play_note, play_notes, race, receive,
  rejoin, send, too_soon, wait_until, with_server,
}

with scenarios

test "each turn has its own two minutes before it can be skipped" {
  with_server(() => {
    gather("blue", ["ann", "bob", "cy", "di"])
    wait(5m)
    _ = send("ann", "start\n")
    wait(115s)
    expect send("bob", "skip\n").ends_with(too_soon)

    // Someone else's leaving doesn't give ann more time.
    _ = send("di", "quit\n")
    wait(5s)
    expect send("ann", "skip\n").ends_with("Sorry, it's your own turn, so play a note.\n")
    expect send("cy", "skip\n").ends_with("cy skips ann's turn.\nWaiting for bob.\n")
    expect send("cy", "skip\n") == too_soon

    wait(2m)
    _ = play_note("bob")
    expect send("ann", "skip\n").ends_with(too_soon)

    wait(2m)
    _ = send("cy", "quit\n")
    expect receive("bob").ends_with("cy leaves.\nWaiting for ann.\n")
    expect send("bob", "skip\n") == too_soon
  })
}

test "coming and going doesn't put off a skip, and a long absence puts a player out" {
  with_server(() => {
    deal(["ann", "bob", "cy"])
    code = code_of("bob")
    _ = play_note("ann")
    began = Clock.monotonic()
    wait_until(began + 60s)
    close("bob")
    wait(30s)
    expect rejoin("bob", "blue bob {code}").starts_with("bob is back.\n")
    wait_until(began + 100s)
    close("bob")
    expect receive("cy").ends_with("bob is away.\nbob is back.\nbob is away.\n")
    wait_until(began + 119s)
    expect send("cy", "skip\n") == too_soon
    wait_until(began + 120s)
    expect send("cy", "skip\n").starts_with("cy skips bob's turn.\n\n")

    play_notes(["cy", "ann"], 2)
    wait(2m)
    reply = send("cy", "skip\n")
    expect reply.starts_with("cy skips bob's turn.\nbob leaves.\n")
    expect reply.contains("\nScore: ann 0, bob 0 (left), cy 0\n")

    for at, name in ["cy", "ann", "cy", "ann"] {
      note = first_note(name)
      expect send(name, "play {note}\n").starts_with("{name} plays {note} on beat {at + 4}.\n")
    }

    expect rejoin("bob", "blue bob {code}") == no_seat
  })
}

test "a skip just after a cut costs only the turn, and the next one puts the player out" {
  does_ann_rejoin = each(true, false)
  with_server(() => {
    gather("blue", ["ann", "bob", "cy"])
    code = code_in(send("ann", "start\n"), "blue", "ann")
    began = Clock.monotonic()
    wait_until(began + 119s)
    close("ann")
    wait_until(began + 120s)
    reply = send("bob", "skip\n")
    expect reply.contains("\nScore: ann 0 (away), bob 0, cy 0\n")
    expect receive("cy").ends_with("ann is away.\nbob skips ann's turn.\nWaiting for bob.\n")

    if not does_ann_rejoin {
      play_notes(["bob", "cy"], 2)
      wait(2m)
      expect send("cy", "skip\n") == "cy skips ann's turn.\nann leaves.\nWaiting for bob.\n"
    }

    expect rejoin("ann", "blue ann {code}")
      .starts_with(if does_ann_rejoin { "ann is back.\n" } else { no_seat })
  })
}

test "the two minutes away are counted from the latest cut" {
  (time, news) = each((219s, ""), (220s, "ann leaves.\n"))
  with_server(() => {
    gather("blue", ["ann", "bob", "cy"])
    code = code_in(send("ann", "start\n"), "blue", "ann")
    began = Clock.monotonic()
    wait_until(began + 10s)
    close("ann")
    wait_until(began + 90s)
    expect rejoin("ann", "blue ann {code}").starts_with("ann is back.\n")
    wait_until(began + 100s)
    close("ann")
    _ = receive("cy")
    wait_until(began + time)
    expect send("cy", "skip\n") == "cy skips ann's turn.\n{news}Waiting for bob.\n"
  })
}

test "time away counts while a room waits, so the first one back can skip a rival out" {
  with_server(() => {
    deal(pair)
    codes = pair.map(name => code_of(name))
    for name in pair { close(name) }
    wait(2m + 1s)
    shown = rejoin("bob", "blue bob {codes[1]}")
    expect shown.contains("\nScore: ann 0 (away), bob 0\n")
    expect shown.ends_with("\nWaiting for ann.\n")

    ending = send("bob", "skip\n")
    expect ending.starts_with("bob skips ann's turn.\nann leaves.\n\nThe finished tune")
    expect ending.ends_with(
      "\nScore: ann 0 (left), bob 0\nbob wins! Type start for another tune.\n"
    )
    expect rejoin("ann", "blue ann {codes[0]}") == no_seat
  })
}

test "a skip that races with a rejoin either puts the player out or finds them back" {
  with_server(() => {
    deal(["ann", "bob", "cy"])
    lines = ["rejoin blue ann {code_of("ann")}\n", "skip\n"]
    close("ann")
    wait(2m, jumps: 1)
    catch_up(["ann", "cy"])
    replies = race(pair, lines)
    news = if replies[0] == no_seat {
      "bob skips ann's turn.\nann leaves.\n"
    } else {
      "ann is back.\nbob skips ann's turn.\n"
    }

    expect receive("cy") == "{news}Waiting for bob.\n"
  })
}

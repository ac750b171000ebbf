// Who is told a seat's code, and how long it lasts.
import server/scenarios { close }
import ../printed { code_in }
import ./client {
  catch_up, code_of, deal, expect_seat_moved, gather, no_seat, pair, play_note, play_notes, receive,
  rejoin, send, with_server,
}

with scenarios

test "each player alone is told a code at the deal, and show repeats it" {
  with_server(() => {
    gather("BLUE", pair)
    dealt = [send("ann", "start\n"), receive("bob")]
    for at, name in pair {
      code = code_in(dealt[at], "blue", name)
      expect code.size == 8 and code_of(name) == code
      expect not dealt[1 - at].contains(code)
    }

    _ = send("bob", "quit\n")
    expect not send("ann", "show\n").contains("rejoin")
  })
}

test "a code lasts from game to game, and takes the seat from a dead connection" {
  rejoins_first = each(true, false)
  with_server(() => {
    names = ["ann", "bob", "cy", "di"]
    deal(names)
    code = code_of("bob")
    play_notes(names, 48)
    if not rejoins_first { _ = send("ann", "start\n") }
    catch_up(names)
    shown = send("bob", "show\n")
    expect shown.starts_with("\nThe finished tune") == rejoins_first

    expect rejoin("new", "blue bob {code}") == "bob is back.\n{shown}"
    for name in ["ann", "cy", "di"] { expect receive(name) == "bob is back.\n" }
    expect_seat_moved("bob")
    close("bob")

    if rejoins_first {
      expect send("ann", "start\n").contains("Turns go: bob, cy, di, ann.")
      expect code_in(receive("new"), "blue", "bob") == code
    }

    expect play_note("new").starts_with("bob plays ")
  })
}

test "a code ends when its player leaves the room, and a namesake gets another" {
  exit = each("quit", "away at the end", "cut off between games")
  with_server(() => {
    names = ["bob", "ann"]
    deal(names)
    code = code_of("bob")
    play_notes(names, 47)
    if exit == "away at the end" { close("bob") }
    expect play_note("ann").contains("The finished tune")
    if exit == "quit" { _ = send("bob", "quit\n") }
    if exit == "cut off between games" { close("bob") }
    expect rejoin("old", "blue bob {code}") == no_seat

    expect send("new", "join blue bob\n").ends_with("bob joins. In the room: ann, bob.\n")
    expect rejoin("old", "blue bob {code}") == no_seat
    expect code_in(send("new", "start\n"), "blue", "bob") != code
    expect rejoin("old", "blue bob {code}") == no_seat
  })
}

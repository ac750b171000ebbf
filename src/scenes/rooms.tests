// Gathering in a room, and playing a game there.
import tasks
import server/scenarios { close, wait }
import ./client {
  catch_up, code_of, deal, first_note, game_in_progress, gather, name_taken, no_game, no_seat,
  not_joined, pair, play_note, receive, rejoin, room_full, send, try_chords, wait_until,
  with_server,
}

with scenarios

test "players hear who comes and goes in their own room" {
  with_server(() => {
    expect receive("ann").starts_with("Welcome to Walk the Bass.")
    expect send("ann", "join blue ann\r\n") == "ann joins. In the room: ann.\n"
    gather("red", ["cy"])
    gather("BLUE", ["bob"])
    expect receive("ann") == "bob joins. In the room: ann, bob.\n"

    close("bob")
    expect receive("ann") == "bob leaves.\n"
    expect receive("cy") == ""
    expect send("bob", "join blue bob\n").ends_with("In the room: ann, bob.\n")
  })
}

test "of six who join at once, four get in" {
  with_server(() => {
    replies = simulate(only: [], () => tasks.map_index(6, i => send("p{i}", "join blue p{i}\n")))
    expect replies.count(reply => reply.ends_with(room_full)) == 2
    expect replies.count(reply => reply.contains(" joins. ")) == 4
  })
}

test "a stranger is refused for a game first, then for a name, and then for a full room" {
  with_server(() => {
    _ = send("ann", "join blue ann\ninvite max\ninvite zed\ninvite kit\n")
    _ = receive("eve")
    expect send("eve", "join blue ANN\n") == name_taken
    expect send("eve", "join blue eve\n") == room_full
    _ = send("ann", "start\n")
    for name in ["ANN", "eve"] { expect send("eve", "join blue {name}\n") == game_in_progress }
  })
}

test "a whole game ends with the tune, and the other player leads the next" {
  with_server(() => {
    expect send("ann", "start\n").ends_with(not_joined)
    gather("blue", pair)
    expect send("bob", "start\n").ends_with("Waiting for ann.\n")

    var reply = ""
    for beat in 0..48 {
      name = pair[beat % 2]
      expect receive(name).ends_with("Your turn, on beat {beat + 1} of 48.\n")
      reply = play_note(name)
    }

    expect reply.contains("The finished tune") and reply.contains("ann and bob share the win!")
    expect receive("ann") == reply
    expect send("ann", "start\n").contains("Turns go: bob, ann.")
  })
}

test "nobody else hears a show, a try or a refusal, and a try costs no turn" {
  with_server(() => {
    names = ["ann", "bob", "cy"]
    deal(names)

    var captures = 0
    for beat in 0..48 {
      catch_up(names)
      name = names[beat % 3]
      rival = names[(beat + 1) % 3]
      move = try_chords(name)
      _ = try_chords(rival)
      expect play_note(rival) == "Sorry, it isn't your turn.\n"
      expect names.all(each => receive(each) == "")

      reply = send(name, "play {move else first_note(name)}\n")
      expect reply.starts_with("{name} plays ") and reply.contains(" on beat {beat + 1}.\n")
      has_laid = reply.contains("\n{name} captures ") or reply.contains("\n{name} steals ")
      expect has_laid == (move is not none)
      if has_laid { captures += 1 }
    }

    expect captures > 0
  })
}

test "a hint is private, and doesn't put off a skip" {
  with_server(() => {
    expect send("ann", "hint\n").ends_with(not_joined)
    gather("blue", pair)
    expect send("ann", "help\n").contains("\nhint ")
    expect send("ann", "hint\n") == no_game
    expect receive("bob") == ""
    _ = send("ann", "start\n")
    began = Clock.monotonic()
    _ = receive("bob")

    wait(1m)
    advice = send("ann", "hint\n")
    expect advice.starts_with("Hint: play ") and advice.ends_with("\nThat would only add a note.\n")
    expect receive("bob") == "ann takes a hint.\n"
    expect send("ann", "HINT\n") == advice
    expect send("bob", "hint\n") == "Sorry, it isn't your turn.\n"
    expect receive("ann") == ""

    wait_until(began + 120s)
    expect send("bob", "skip\n").starts_with("bob skips ann's turn.\n")
  })
}

test "a player who quits is out at once, and their code is refused" {
  with_server(() => {
    deal(pair)
    code = code_of("bob")
    expect send("bob", "quit\n") == "Goodbye.\n"
    heard = receive("ann")
    expect heard.starts_with("bob leaves.\n") and heard.contains("bob 0 (left)\nann wins!")
    expect rejoin("new", "blue bob {code}") == no_seat
  })
}

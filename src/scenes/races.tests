// Players who act at the same moment. Races to do with one subject are among its own scenes.
import server/scenarios { wait }
import ./client { deal, first_note, gather, pair, play_notes, race, receive, send, with_server }

with scenarios

test "two starts at once deal one game" {
  with_server(() => {
    gather("blue", pair)
    replies = race(pair, ["start\n", "start\n"])
    expect replies.all(reply => reply.count("A new tune") == 1)
    expect replies.count(reply => reply.contains("in the middle of a game")) == 1
  })
}

test "a player hears that the game has begun before they're refused for it" {
  with_server(() => {
    gather("blue", pair)
    replies = race(pair, ["start\n", "start\n"])
    expect replies.all(reply => reply.starts_with("A new tune"))
  })
}

test "a move that races with a leaver's exit is played once" {
  with_server(() => {
    deal(["ann", "bob", "cy"])
    move = "play {first_note("ann")}\n"
    _ = race(pair, [move + move, "quit\n"])

    heard = receive("cy")
    expect heard.count("ann plays") == 1 and heard.count("bob leaves") == 1
    expect heard.ends_with("Your turn, on beat 2 of 48.\n")
  })
}

test "a player who stays to the last note gets the tune, even as they quit" {
  with_server(() => {
    deal(pair)
    play_notes(pair, 47)
    replies = race(pair, ["quit\n", "play {first_note("bob")}\n"])
    has_stayed = replies[1].contains("ann and bob share the win!")
    expect replies[0].contains("The finished tune") == has_stayed
  })
}

// What a text tells of, without the cards, which differ from deal to deal.
fn gist(text: Str) -> List<Text> {
  text.lines().map(line => {
    if line.starts_with("Sorry") { copy line } else { line.words().list().first_items(2).join(" ") }
  })
}

// Opens a room for ann and bob. If they play, it's ann's turn, and she can be skipped. Returns the
// line that each would type for their verb.
fn set_table(is_playing: Bool, verbs: [Str]) -> List<Text> {
  gather("blue", pair)
  if is_playing {
    _ = send("ann", "start\n")
    wait(2m, jumps: 1)
  }

  List.filled_by(2, i => {
    _ = receive(pair[i])
    if is_playing and verbs[i] == "play" { "play {first_note(pair[i])}\n" } else { "{verbs[i]}\n" }
  })
}

// What ann and bob hear if one's line is answered before the other's is typed.
fn heard_in_turn(is_playing: Bool, verbs: [Str], order: [Int]) -> List<List<Text>> {
  lines = set_table(is_playing, verbs)
  var heard: List<Text> = ["", ""]
  for i in order { heard[i].add(send(pair[i], lines[i])) }
  for i in 0..2 {
    if verbs[i] != "quit" { heard[i].add(receive(pair[i])) }
  }

  // They quit, since the room would wait for them if they were only cut off.
  for i in 0..2 {
    if verbs[i] != "quit" { _ = send(pair[i], "quit\n") }
  }

  heard.map(text => gist(text))
}

test "two lines at once sound to both players as if one had come first" {
  set_time_limit(120s)
  is_playing = each(false, true)
  verbs = [
    each("start", "play", "skip", "help", "quit"),
    each("start", "play", "skip", "rules", "quit"),
  ]
  with_server(() => {
    ann_first = heard_in_turn(is_playing, verbs, [0, 1])
    bob_first = heard_in_turn(is_playing, verbs, [1, 0])
    lines = set_table(is_playing, verbs)
    heard = race(pair, lines).map(text => gist(text))
    expect heard == ann_first or heard == bob_first
  })
}

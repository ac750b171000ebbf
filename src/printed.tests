// Lets tests pick things out of what a player reads.

// The code that the text gives this player for this room.
pub fn code_in(text: Str, room: Str, name: Str) -> Text {
  rest = text.cut_text("If you're cut off, reconnect and type: rejoin {room} {name} ").1
    else panic("{name} was told no code for room {room}")
  rest.cut('\n').0
}

// Who plays on which beat, as in "max 2".
pub fn moves_in(text: Str) -> List<Text> {
  text.lines().filter_map(line => {
    [name, "plays", _, "on", "beat", beat] = line.words().list() else return none
    "{name} {beat.trim_suffix(".")}"
  })
}

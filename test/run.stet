// Plays whole games against the built server on real sockets, in many full rooms at once. Every
// player pastes a huge line, and moves to a new connection in the middle of the game. Then, in
// as many rooms, a lone student follows the hints against three computers. Last, one more student
// is cut off than there are places to wait, and they all try to come back.
import exec
import net
import settings
import tasks
import unix
import server/listener

const rooms = 50
const players = 4
const max_waiting_rooms = 1000
const way_back_title = "If you're cut off, reconnect and type: "

fn main() {
  program = Env.get("PROGRAM") else panic("PROGRAM isn't set")
  port = settings.port("PORT") else panic("PORT isn't set")
  command = exec.any_program(program, ["--listen", "127.0.0.1:{port}"])
  :started(server) = exec.start(command, exec.Start { output: :pipe, error: :inherit })
    else panic("the server didn't start")
  if Exec.stream(server, :output)?.next() is none { panic("the server didn't start") }

  tunes = tasks.map_index(rooms, room => play_game(port, room))
  if Set.of(tunes).size != rooms { panic("two rooms played the same tune") }
  _ = tasks.map_index(rooms, room => practice(port, room))

  ways_back = List.filled_by(max_waiting_rooms + 1, room => get_cut_off(port, room))
  if can_rejoin(port, ways_back[0]) { panic("too many rooms waited") }
  are_back = tasks.map(ways_back[1..], max_tasks: rooms, line => can_rejoin(port, line))
  if are_back.has(false) { panic("a room didn't wait") }

  // On Windows, :term is a kill.
  stopped = exec.stop(server, :term, 10s)
  if stopped is not :exited(0) and Process.system() is not :windows {
    panic("the server didn't stop cleanly")
  }
}

// Returns the finished tune.
fn play_game(port: net.Port, room: Int) -> Text {
  var sockets = List<net.Conn>(), clients = List<listener.Connection>()
  for seat in 0..players {
    sockets.push(net.connect("127.0.0.1", port))
    clients.push(listener.wrap_outgoing(sockets[seat].id(), 30s))
    clients[seat].send("join room{room} p{seat}\n")
    _ = read_to(edit clients[seat], ["p{seat} joins."])
  }

  clients[0].send("start\n")
  var ways_back = List<Text>()
  for edit client in clients {
    ways_back.push(last_field(read_to(edit client, [way_back_title]), way_back_title))
  }

  for beat in 0..48 {
    seat = beat % players
    if beat / players == 5 {
      clients[seat].send("{"x".repeat(1_000_000)}\n")
      _ = read_to(edit clients[seat], ["Sorry, that line is too long."])

      // Half of the old connections close first. The others are still open as their seat moves.
      earlier = replace(edit sockets[seat], net.connect("127.0.0.1", port))
      if seat % 2 == 0 {
        _ = take earlier
        _ = read_to(edit clients[seat + 1], ["p{seat} is away."])
      }

      clients[seat] = listener.wrap_outgoing(sockets[seat].id(), 30s)
      clients[seat].send("{ways_back[seat]}\n")
      _ = read_to(edit clients[seat], ["p{seat} is back."])
    }

    take_turn(edit clients[seat], "p{seat}", beat + 1)
  }

  var tunes = List<Text>()
  for edit client in clients {
    _ = read_to(edit client, ["The finished tune"])
    tunes.push(read_to(edit client, ["Score: "]))
  }

  if tunes.any(tune => tune != tunes[0]) { panic("the players saw different tunes") }
  if not tunes[0].contains(" points: ") { panic("nothing was captured") }
  tunes[0]
}

fn practice(port: net.Port, room: Int) {
  socket = net.connect("127.0.0.1", port)
  var client = listener.wrap_outgoing(socket.id(), 30s)
  client.send("join alone{room} ann\ninvite max\ninvite zed easy\ninvite kit\nstart\n")
  for beat in 1..48 by players {
    _ = read_to(edit client, ["Your turn, on beat {beat} "])
    client.send("hint\n")
    client.send("{last_field(read_to(edit client, ["Hint: "]), "Hint: ")}\n")
  }

  _ = read_to(edit client, ["The finished tune"])
  score = last_field(read_to(edit client, ["Score: "]), "Score: ")
  if score.count("(computer)") != 2 or score.count("(easy computer)") != 1 {
    panic("the score doesn't mark the computers")
  }
}

// Begins a lone student's game, and returns her `rejoin` line once the server has seen her go.
fn get_cut_off(port: net.Port, room: Int) -> Text {
  socket = net.connect("127.0.0.1", port)
  var client = listener.wrap_outgoing(socket.id(), 30s)
  client.send("join cut{room} ann\ninvite max\nstart\n")
  dealt = read_to(edit client, ["Your turn, on beat 1 "])
  Net.shutdown(socket.id())
  _ = client.read_line(1000) catch :closed { return last_field(dealt, way_back_title) }
  panic("the server didn't close the connection")
}

fn can_rejoin(port: net.Port, way_back: Str) -> Bool {
  socket = net.connect("127.0.0.1", port)
  var client = listener.wrap_outgoing(socket.id(), 30s)
  client.send("{way_back}\n")
  read_to(edit client, ["ann is back.", "Sorry, no seat matches that."]).ends_with("ann is back.\n")
}

// Plays the first move that captures, or else the first note.
fn take_turn(edit client: listener.Connection, name: Str, beat: Int) {
  screen = read_to(edit client, ["Your turn, on beat {beat} "])
  notes = last_field(screen, "Your notes: ").words().list()
  chords = last_field(screen, "Your chords: ").split(',').map(card => card.trim().cut(' ').0)
  for note in notes {
    for chord in chords {
      client.send("play {note} {chord}\n")
      reply = read_to(edit client, ["{name} plays", "Sorry, that chord has no stretch"])
      if not reply.starts_with("Sorry") { return }
    }
  }

  client.send("play {notes[0]}\n")
  _ = read_to(edit client, ["{name} plays"])
}

// What follows the title, on the last line that begins with it.
fn last_field(screen: Str, title: Str) -> Str {
  screen.lines().filter_map(line => line.strip_prefix(title)).last()
    else panic("no line begins with: {title}")
}

// Reads up to and including a line that begins in one of these ways.
fn read_to(edit client: listener.Connection, beginnings: [Text]) -> Text {
  var text = ""
  loop {
    line = client.read_line(1000).utf8_lossy()
    text.add("{line}\n")
    if beginnings.any(beginning => line.starts_with(beginning)) { return text }
  }
}

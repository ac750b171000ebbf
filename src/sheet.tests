import ./cards
import ./game { Player }

// A tune in C, whose phrases go to ann and Bartolomeo in turn.
fn board_of(phrases: [(Str, Str)]) -> Board {
  players: List<Player> = [Player { name: "ann" }, Player { name: "Bartolomeo", has_left: true }]
  Board { key: 0, line: cards.tune(phrases, [0, 1]), players, turn: 0 }
}

test "the sheet labels every note, and carries a chord over to the next row" {
  board = board_of([
    ("D E F", "Dm7"),
    ("B D F", "Bm7b5"),
    ("Eb Eb E Ab A Ab", "E7"),
    ("F F A Eb E C", "Am7"),
    ("F#", ""),
  ])
  expect draw(board) == """
    beat    1                 5                 9                 13
    chord   Dm7________ Bm7b5________           E7_____________           Am7____
    note  | D   E   F   B   | D   F   Eb  Eb  | E   G#  A   G#  | F   F   A   Eb  |
    job     R   pas 3   R     3   5   -   led   R   3   nbr 3     -   -   R   app
    by      ann         Bartolomeo              ann                       Bartolomeo

    beat    17
    chord   _______
    note  | E   C   F#
    job     5   3   -
    by

    """
  expect analysis(board, board.line.captures[0])
    == "Dm7 on beats 1-3 for 5 points: D root, E passing, F third."
  expect changes(board) == "Changes: Dm7 -1- Bm7b5 -2- E7 -5- Am7\n"
  expect scores(board) == "Score: ann 13, Bartolomeo 10 (left)\n"
}

test "a chord and its owner's name begin after the lead-in" {
  expect draw(board_of([("Eb D F A", "Dm7")])) == """
    beat    1
    chord       Dm7________
    note  | Eb  D   F   A   |
    job     led R   3   5
    by          ann

    """
  expect draw(board_of([("B D F A", "Dm7")])).contains("\njob     -   R   3   5\n")
  expect legend.contains(" app approach, led lead-in, ")
}

test "a lead-in can end a row, and its chord begin the next" {
  board = board_of([("{"Bb ".repeat(15)} Eb D F A", "Dm7")])
  expect draw(board) == """
    beat    1                 5                 9                 13
    chord
    note  | Bb  Bb  Bb  Bb  | Bb  Bb  Bb  Bb  | Bb  Bb  Bb  Bb  | Bb  Bb  Bb  Eb  |
    job     -   -   -   -     -   -   -   -     -   -   -   -     -   -   -   led
    by

    beat    17
    chord   Dm7________
    note  | D   F   A
    job     R   3   5
    by      ann

    """
  expect analysis(board, board.line.captures[0]).starts_with("Dm7 on beats 17-19 for 6 points: ")
}

expect draw(board_of([])) == "" and changes(board_of([("D E F", "Dm7")])) == ""

test "a long sequence of changes is wrapped" {
  phrases: List<(Str, Str)> = List.filled(7, ("D F A", "Dm7"))
  expect changes(board_of(phrases)) == """
    Changes: Dm7 -0- Dm7 -0- Dm7 -0- Dm7 -0- Dm7 -0- Dm7
             -0- Dm7

    """
}

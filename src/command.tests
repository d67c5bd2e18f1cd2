test "moves can be chained, shortened and typed in any case" {
  expect parse("down") == :fly([:down])
  expect parse("  D w 3 Up wait u ") == :fly([:down, :wait, :wait, :wait, :up, :wait, :up])
  expect parse("wait 48") == :fly(List.filled(48, Move.wait))
  expect parse("") == :board
  expect parse("FIRSTS") == :firsts
}

test "each short form in the help means its command" {
  (short, long) = each(
    ("a", "advise"),
    ("b", "board"),
    ("g", "go"),
    ("m", "map"),
    ("s", "spray"),
    ("h", "help"),
    ("?", "help"),
    ("q", "quit"),
    ("r salt", "route salt"),
  )
  expect parse(short) == parse(long)
}

test "a forecast may be for some moves" {
  expect parse("forecast") == :forecast([])
  expect parse("f down wait 2") == :forecast([:down, :wait, :wait])
  expect parse("plans") == :plans([])
  expect parse("p up") == :plans([:up])
  expect parse("forecast salt") fails :unknown_word
}

test "a wait has to be a number of turns that a game can have" {
  expect parse("wait {each("0", "-1", "49", "1.5", "99999999999999999999")}") fails :bad_wait
}

test "a line with any unknown word is refused whole" {
  expect parse(each("sideways", "down 2", "up up away", "quit now", "3")) fails :unknown_word
}

test "a route names at least one discovery" {
  expect parse("route Salt soda salt") == :route([:salt, :soda])
  expect parse(each("route", "r cheese", "route salt up")) fails :bad_discovery
}

test "follow takes one number" {
  expect parse("Follow 0") == :follow(0)
  expect parse(
    "follow {each("", "x", "1.5", "2 4", "2 up", "99999999999999999999")}"
  ) fails :bad_row
}

test "undo stands alone, and has no short form" {
  expect parse(" Undo ") == :undo
  expect parse(each("undo 2", "undo undo", "undo up", "wait undo")) fails :unknown_word
}

test "u is up only in a longer line, and d is always down" {
  expect parse(each("u", "U", " u\t")) fails :lone_u
  expect parse("u w") == :fly([:up, :wait])
  expect parse("f u") == :forecast([:up])
  expect parse("up") == :fly([:up])
  expect parse("d") == :fly([:down])
}

test "moves that are spelled out read back the same" (first: Move, rest: List<Move>) {
  moves = [first] + rest
  expect parse(spell(moves)) == :fly(moves)
}

test "a wait that's too long to type at once is spelled in pieces" {
  expect spell(List.filled(48, Move.wait)) == "wait 48"
  expect spell(List.filled(49, Move.wait)) == "wait 48 wait"
  expect spell(List.filled(95, Move.wait) + [:up]) == "wait 48 wait 47 up"
}

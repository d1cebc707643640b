import ./samples { curve_of, upset_of }

fn edit_in(line: Str) -> Edit? {
  if parse(line) is some(:in_session(:change(change))) { change } else { none }
}

test "each edit is read" {
  expect edit_in("  TUNNEL 7-east  a B.2\t0.25 # new") == :tunnel("7-east", "a", "B.2", 0.25)
  expect edit_in("DOOR d 50") == :fit_door("d", 50)
  expect edit_in("DOOR d open") == :set_door("d", false)
  expect edit_in("DOOR d shut") == :set_door("d", true)
  expect edit_in("FAN f 0:900 7.5:0.5") == :fit_fan("f", curve_of([(0, 900), (7.5, 0.5)]))
  expect edit_in("FAN f on") == :set_fan("f", true)
  expect edit_in("FAN f off") == :set_fan("f", false)
  expect edit_in("AREA crew t 12.5") == :area("crew", Area { airway: "t", need: 12.5 })
  expect edit_in("RENAME TUNNEL t u") == :rename_tunnel("t", "u")
  expect edit_in("DROP TUNNEL t") == :drop_tunnel("t")
  expect edit_in("DROP DOOR t") == :drop_door("t")
  expect edit_in("DROP FAN t") == :drop_fan("t")
  expect edit_in("DROP AREA crew") == :drop_area("crew")
  expect edit_in("UPSET u 100 f:off d:open")
    == :upset("u", upset_of(100, [("d", :open), ("f", :off)]))
  expect edit_in("DROP UPSET u") == :drop_upset("u")
}

test "an upset has up to eight settings, and a door and a fan in one airway are two" {
  eight = "a:on a:shut b:off b:open c:on d:on e:on f:on"
  expect edit_in("UPSET u 1 {eight}") is some(:upset(_, it)) and it.settings.size == 8
  expect parse("UPSET u 1 {eight} g:on") fails :bad(_)
}

test "an upset in any other form is refused" {
  rest = each(
    "-5 f:off",
    "+5 f:off",
    "50.0 f:off",
    "50% f:off",
    "99999999999999999999 f:off",
    "f:off",
    "50 f",
    "50 f:",
    "50 :off",
    "50 é:off",
    "50 f:OFF",
    "50 f:off:on",
    "50 f:off f:off",
    "50 d:open f:on d:shut",
  )
  expect parse("UPSET u {rest}") fails :bad(_)
}

test "a number is refused, and not rounded, if it's out of range or too precise" {
  number = each("0", "-1", "0.0000001", "1000000.000001", "99999999999999999999", "nan", "1,5")
  expect parse("TUNNEL t a b {number}") fails :bad(_)
  expect parse("DOOR t {number}") fails :bad(_)
  expect parse("AREA c t {number}") fails :bad(_)
}

test "a command with the wrong words is refused" {
  line = each(
    "BEGIN now",
    "TUNNEL t a b",
    "TUNNEL é a b 1",
    "DROP t",
    "RENAME",
    "RENAME TUNNEL t u v",
    "RENAME tunnel t u",
    "RENAME TUNNEL é u",
    "RENAME TUNNEL t 123456789012345678901234567890123",
    "CURSOR c everything",
    "FETCH c 0",
    "FETCH c 1001",
    "FAN t 0:900",
    "FAN t 0:900 50",
    "FAN t 0:900 50:901",
    "FAN t -1:900 50:0",
  )
  expect parse(line) fails :bad(_)
}

expect parse("begin") fails :unknown
expect parse("POST / HTTP/1.1") fails :unknown

test "no line causes a panic" (verb: Verb, rest: List<u8>) {
  _ = parse(concat(["{verb.name.upper_ascii()} ", rest])) catch _ { return }
}

type Visible = u8 where '!' <= it <= '~'

// Only a line's last word can lose its end and leave the line with enough words.
test "a line's last word is taken whole, or else refused" (ending: List<Visible>) {
  word = "1" + ending.map(it => "{Char(it)}").join("")
  if Name.of(word) is some(name) {
    expect parse("SAVEPOINT {word}") == :in_session(:save(name))
    expect parse("ROLLBACK TO {word} # why") == :in_session(:roll_back_to(name))
    expect edit_in("DROP AREA {word}\t#why") == :drop_area(name)
  } else {
    for verb in ["SAVEPOINT", "ROLLBACK TO", "RELEASE", "CLOSE", "DROP AREA", "DROP TUNNEL"] {
      expect parse("{verb} {word}") fails :bad(_)
    }
  }

  if Flow.read(word) is none {
    for start in ["AREA crew t ", "TUNNEL t a b ", "DOOR t ", "FAN t 0:900 5:", "FETCH c "] {
      expect parse("{start}{word}") fails :bad(_)
    }
  }
}

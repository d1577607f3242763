import ./angle { degree }

test "each word names its own command" {
  (line, command) = each(
    ("poll", Command.poll),
    ("control", Command.control),
    ("release", Command.release),
    ("park", Command.park),
    ("stop", Command.stop),
    ("open", Command.open),
    ("close", Command.close),
    ("abort", Command.abort),
    ("rain on", Command.rain(true)),
    ("rain off", Command.rain(false)),
    ("unjam dome", Command.unjam(:dome)),
    ("unjam mount", Command.unjam(:mount)),
  )
  expect parse(line) == command
  expect parse("{line} 1") fails :bad_arguments
}

test "coordinates are decimal or in sixtieths" {
  star = Star { right_ascension: 165 * degree / 2, declination: -degree / 2 }
  expect parse("goto 5.5 -0.5") == :goto(star)
  expect parse("  goto\t05:30:00.0  -00:30:00 ") == :goto(star)
  expect parse("goto 0 +90:00:00") == :goto(Star { right_ascension: 0, declination: 90 * degree })
}

test "coordinates that aren't in the sky are refused" {
  arguments = each(
    "",
    "1",
    "1 2 3",
    "24 0",
    "-1 0",
    "1 90.001",
    "1 -91",
    "nan 0",
    "1 nan",
    "1 inf",
    "1 1e300",
    "1:60:00 0",
    "1:00:60 0",
    "1:-5:00 0",
    "1:00:-5 0",
    "1:30 0",
    "1 --1:00:00",
    "1 -+1:00:00",
  )
  expect parse("goto {arguments}") fails :bad_arguments
}

test "an offset is two decimal numbers of arcseconds, each up to 300" {
  (text, shift) = each(
    ("0", 0),
    ("-0", 0),
    ("+0.5", arcsecond / 2),
    ("7.2", 72 * arcsecond / 10),
    ("1e-3", arcsecond / 1000),
    ("300", degree / 12),
    ("-300.0", -degree / 12),
  )
  expect parse("offset {text} 0") == :offset(Offset { right_ascension: shift, declination: 0 })
  expect parse("offset 0 {text}") == :offset(Offset { right_ascension: 0, declination: shift })

  wrong = each("", "1 2", "300.0000000001", "-301", "1e300", "nan", "inf", "00:00:05", "5s")
  expect parse("offset {wrong} 0") fails :bad_arguments
  expect parse("offset 0 {wrong}") fails :bad_arguments
}

test "an exposure's length is rounded up to a whole tick" {
  expect parse("expose 0.3") == :expose(3)
  expect parse("expose 0.001") == :expose(1)
  expect parse("expose 600.01") == :expose(6001)
  expect parse("expose {each("", "0", "-1", "-0.01", "nan", "inf", "1 2")}") fails :bad_arguments
}

test "a jam is at once, or after a time that's read as an exposure's is" {
  part = each(Part.all)
  expect parse("jam {part.name}") == :jam(part, none)
  expect parse("jam {part.name} 0.3") == :jam(part, 3)
  expect parse("jam {part.name} 0.001") == :jam(part, 1)
  expect parse("jam {part.name} 600.01") == :jam(part, 6001)
  wrong = each("0", "-1", "-0.01", "nan", "inf", "1e300", "1 2", "on")
  expect parse("jam {part.name} {wrong}") fails :bad_arguments
}

expect parse("park now") fails :bad_arguments
expect parse("rain") fails :bad_arguments
expect parse("") fails :bad_arguments
expect parse("PARK") fails :unknown_command
expect parse([0xff]) fails :unknown_command

test "no line makes the parser panic" (first: Text, second: Text) {
  _ = parse(
    "{each("", "expose", "offset ", "goto ", "goto 1:2:", "goto 1 1:2:")}{first} {second}"
  ) catch _ {}
}

// The server hangs up after `unknown_command`, so only the first word may cause that.
test "whatever bytes follow a command's name, it's still a known command" (rest: List<u8>) {
  name = each(
    "poll",
    "goto",
    "goto 1",
    "offset",
    "offset 1",
    "expose",
    "rain",
    "jam",
    "jam dome",
    "unjam",
  )
  _ = parse(concat([name, " ", rest])) catch problem { expect problem == :bad_arguments }
}

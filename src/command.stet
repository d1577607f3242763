// What a client can ask for, and how it's written.
import ./angle { Bearing, Latitude, arcsecond }
import ./exposure
import ./jam { Delay, Part }
import ./ticks

pub data Star { right_ascension: Bearing, declination: Latitude }

const max_shift = 300 * arcsecond

pub type Shift = Int where -max_shift <= it <= max_shift

pub data Offset { right_ascension: Shift, declination: Shift }

// Returns none if the offset would take it past a pole.
pub fn Star.shifted_by(self, offset: Offset) -> Star? {
  Star {
    right_ascension: angle.bearing(@right_ascension + offset.right_ascension),
    declination: try Latitude.of(@declination + offset.declination),
  }
}

pub type Command =
  | poll
  | control
  | release
  | goto(Star)
  | offset(Offset)
  | park
  | stop
  | open
  | close
  | expose(exposure.Length)
  | abort
  | rain(is_raining: Bool)
  | jam(part: Part, delay: Delay?)
  | unjam(Part)

// Anyone may make it rain or jam a part, so that a test can do it behind the controller's back.
pub table Command.needs_control(self) -> Bool {
  :poll or :control or :rain(_) => false
  :jam(_, _) or :unjam(_)       => false
  :release                      => true
  :goto(_) or :park or :stop    => true
  :offset(_)                    => true
  :open or :close               => true
  :expose(_) or :abort          => true
}

pub type ParseError = unknown_command | bad_arguments

pub fn parse(line: [u8]) -> Command fails ParseError {
  text = line.utf8_lossy()  // A stray byte spoils only the word that it's in.
  words = text.words().list()
  name = words.first() else fail ParseError.bad_arguments
  arguments = words[1..]
  command = match name {
    "poll" => alone(:poll, arguments)
    "control" => alone(:control, arguments)
    "release" => alone(:release, arguments)
    "goto" => parse_goto(arguments)
    "offset" => parse_offset(arguments)
    "park" => alone(:park, arguments)
    "stop" => alone(:stop, arguments)
    "open" => alone(:open, arguments)
    "close" => alone(:close, arguments)
    "expose" => parse_expose(arguments)
    "abort" => alone(:abort, arguments)
    "rain" => parse_rain(arguments)
    "jam" => parse_jam(arguments)
    "unjam" => parse_unjam(arguments)
    else => fail ParseError.unknown_command
  }

  command else fail ParseError.bad_arguments
}

fn alone(command: Command, arguments: [Str]) -> Command? {
  if arguments.is_empty() { command } else { none }
}

fn parse_expose(arguments: [Str]) -> Command? {
  [seconds] = arguments else return none
  :expose(try exposure.Length.of(try parse_ticks(seconds)))
}

fn parse_ticks(seconds: Str) -> Int? {
  ticks.covering(try Duration.from_float_seconds(try seconds.to_float()))
}

fn parse_rain(arguments: [Str]) -> Command? {
  match arguments {
    ["on"] => :rain(true)
    ["off"] => :rain(false)
    else => none
  }
}

fn parse_jam(arguments: [Str]) -> Command? {
  match arguments {
    [name] => :jam(try Part.from_name(name), none)
    [name, seconds] => :jam(try Part.from_name(name), try Delay.of(try parse_ticks(seconds)))
    else => none
  }
}

fn parse_unjam(arguments: [Str]) -> Command? {
  [name] = arguments else return none
  :unjam(try Part.from_name(name))
}

fn parse_goto(arguments: [Str]) -> Command? {
  [hours_text, degrees_text] = arguments else return none
  hours = try parse_coordinate(hours_text)
  if not (0.0 <= hours < 24.0) { return none }
  :goto(Star {
    right_ascension: angle.bearing(try angle.from_degrees(hours * 15.0)),
    declination: try Latitude.of(try angle.from_degrees(try parse_coordinate(degrees_text))),
  })
}

fn parse_offset(arguments: [Str]) -> Command? {
  [east, north] = arguments else return none
  :offset(Offset { right_ascension: try parse_shift(east), declination: try parse_shift(north) })
}

fn parse_shift(arcseconds: Str) -> Shift? {
  shift = (try arcseconds.to_float()) * F64(arcsecond)

  // The limit comes before the rounding, which would let in a number that's just over it.
  if shift.abs() > F64(max_shift) { return none }
  Shift.of(try shift.round().to_int())
}

// Reads a decimal number, or one in sixtieths such as -05:23:28.1.
fn parse_coordinate(text: Str) -> F64? {
  [signed_whole, minutes_text, seconds_text] = text.split(':').list() else return text.to_float()

  // The sign is read apart from the number, or -00:30:00 would lose it.
  whole_text = signed_whole.strip_prefix("-") else signed_whole.trim_prefix("+")
  whole = F64(try whole_text.parse_digits(10))
  minutes = F64(try minutes_text.parse_digits(10))
  seconds = try seconds_text.to_float()
  if not (minutes < 60.0 and 0.0 <= seconds < 60.0) { return none }
  size = whole + minutes / 60.0 + seconds / 3600.0
  if text.starts_with("-") { -size } else { size }
}

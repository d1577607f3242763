// Writes the lines that the server sends. Each is a word or two, and then NAME=VALUE fields.
import time
import ./angle
import ./observatory { Observatory }

pub fn poll(observatory: Observatory) -> Text {
  "ok time={time.format_ms(observatory.time())} lst={hours(observatory.sidereal_time)}"
}

// Rounds before it wraps, so that the last instant of a day is 0 and not 24.
fn hours(bearing: Int) -> Text {
  (angle.to_degrees(bearing) / 15.0).round_to(6).floor_mod(24.0).to_fixed(6)
}

expect hours(angle.turn - 1) == "0.000000"

// The simulation moves in ticks, each a tenth of a second of the observatory's time.

pub const tick: Duration = 100ms

pub fn to_duration(ticks: Int) -> Duration { tick * ticks }

// Rounds up, so that an exposure or a silence limit is never shorter than was asked.
pub fn covering(duration: Duration) -> Int { duration.micros().ceil_div(tick.micros()) }

// How many times faster than real time the observatory runs. The limit leaves a core mostly idle.
pub type Speed = Int where 1 <= it <= 1000

// Returns how many whole ticks pass in a stretch of real time.
pub fn in_real_time(elapsed: Duration, speed: Speed) -> Int { (elapsed * speed) / tick }

expect in_real_time(199ms, 1) == 1
expect in_real_time(1s, 60) == 600

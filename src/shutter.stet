// The shutter over the slit, which takes 20 seconds to open or close.

pub const full_travel = 200

type Travel = Int where 0 <= it <= full_travel

pub type CloseReason = startup | command | rain | silence | release | disconnect

pub type Shutter {
  pub readonly travel: Travel = 0,                  // how many ticks it is from being shut
  pub readonly closed_by: CloseReason? = :startup,  // This is none while it's open or opening.
}

pub fn Shutter.new() -> Shutter { Shutter {} }

pub fn Shutter.is_told_to_open(self) -> Bool { @closed_by is none }

pub fn Shutter.is_open(self) -> Bool {
  // The claims about exposures rely on this to mean that it has opened for the whole 20 seconds.
  claim result == (@closed_by is none and @travel == 200)

  @is_told_to_open() and @travel == full_travel
}

// Returns the share of the slit's width that's uncovered.
pub fn Shutter.opening(self) -> F64 { F64(@travel) / F64(full_travel) }

pub fn Shutter.ticks_left(self) -> Int {
  if @is_told_to_open() { full_travel - @travel } else { @travel }
}

pub fn Shutter.open(edit self) { @closed_by = none }

// A shutter that's already closing or closed keeps its first reason.
pub fn Shutter.close(edit self, reason: CloseReason) {
  if @is_told_to_open() { @closed_by = reason }
}

pub fn Shutter.tick(edit self) {
  if @ticks_left() > 0 {
    @travel += if @is_told_to_open() { 1 } else { -1 }
  }
}

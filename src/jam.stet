// A fault that a test has asked for, now or later. Only one that's `on` affects its part.

pub type Part = dome | mount

pub type Delay = Int where it >= 1  // in ticks

pub type Jam = off | waiting(ticks_left: Delay) | on

// A new jam replaces one that's waiting, but never frees a part that's already jammed.
pub fn Jam.after_order(self, delay: Delay?) -> Jam {
  if self is not :on and delay is some(ticks) { :waiting(ticks) } else { :on }
}

pub fn Jam.after_tick(self) -> Jam {
  :waiting(ticks_left) = self else return self
  if ticks_left == 1 { :on } else { :waiting(ticks_left - 1) }
}

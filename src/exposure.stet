// The camera's latest exposure. Its outcome stays here, for polls, until the next one starts.
import ./dome
import ./shutter { CloseReason }

pub type Length = Int where it >= 1  // in ticks

pub type Exposure =
  | not_started
  | running(ticks_left: Length)
  | done
  | aborted                   // by the controller
  | interrupted(CloseReason)  // by the shutter
  | interrupted_by_jam        // of the mount

pub fn Exposure.is_running(self) -> Bool { self is :running(_) }

pub fn Exposure.ticks_left(self) -> Int {
  if self is :running(ticks) { ticks } else { 0 }
}

pub fn Exposure.after_tick(self) -> Exposure {
  :running(ticks_left) = self else return self
  if ticks_left == 1 { :done } else { :running(ticks_left - 1) }
}

// The light that an exposure has lost in the ticks that it has run. Whole rays add up exactly.
pub data Loss { ticks: Int = 0, blocked_rays: Int = 0 }

pub fn Loss.share(self) -> F64 {
  if @ticks == 0 { 0.0 } else { F64(@blocked_rays) / F64(@ticks * dome.ray_count) }
}

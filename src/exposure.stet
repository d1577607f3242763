// The camera's latest exposure. Its outcome stays here, for polls, until the next one starts.
import ./shutter { CloseReason }

pub type Length = Int where it >= 1  // in ticks

pub type Exposure =
  | not_started
  | running(ticks_left: Length)
  | done
  | aborted                   // by the controller
  | interrupted(CloseReason)  // by the shutter
  | interrupted_by_jam        // of the mount

pub fn Exposure.is_running(self) -> Bool { self is :running(_) }

pub fn Exposure.ticks_left(self) -> Int {
  if self is :running(ticks) { ticks } else { 0 }
}

pub fn Exposure.after_tick(self) -> Exposure {
  :running(ticks_left) = self else return self
  if ticks_left == 1 { :done } else { :running(ticks_left - 1) }
}

# Notes

## Open question
**An offset gets `dome_turning` if the dome had caught up, and the line of sight now meets it over 10 cm beyond the top, away from the slit.** No ticket lists this refusal. Without it, offsets that are aimed on every tick can keep the dome rocking there until it blocks the light (rules 5 and 8). The dome could instead finish a turn that it has begun, but it would then no longer always take the short way. Is the refusal what's wanted?

## Rules that must always hold
1. No move takes the tube through the pier's keep-out zone, whether it's a slew, tracking, an offset or a flip, and whatever is jammed or freed.
2. An exposure is refused if a flip would be needed before it ends, and so is an offset that would bring one that soon, so no flip ever ruins one.
3. Rain closes the shutter, and so does a controlling client that goes silent or goes away, whatever is jammed or freed.
4. The shutter never reopens by itself. Only the controlling client opens it, and only when it's dry.
5. Once the dome has caught up, its slit stays in front of the telescope, and none of the light is blocked, until the dome jams.
6. Only one client is in control at a time, and nobody else can move the telescope.
7. A jammed part never moves. A mount that has jammed stays still until the controller sends it somewhere after it's freed.
8. An exposure that a jammed mount cut short is never called `done`, and one during which the dome never jammed loses no light, however soon after an offset it starts.
9. While the mount tracks, it points at the coordinates that `goto` gave plus the latest accepted offset, from the tick after that offset on, however many came before.
10. A refused offset moves nothing, and leaves a running exposure alone.
11. Once the dome has caught up, neither offsets nor tracking get an exposure refused with `dome_turning`. Only an accepted `goto`, a flip or a jam of the dome makes it catch up again.

## Other rules that a user would notice
- Time moves in ticks of 0.1 s of the observatory's time. An exposure's length, or the wait before a jam, is read to the nearest microsecond, and rounded up to a whole tick.
- The silence limit is rounded up to a whole tick too, so a controller always gets all of it.
- Once it has started, the observatory's clock ignores changes to the machine's date.
- Coordinates are of the date. There's no precession, nutation or refraction, and no Sun.
- The horizon is at 0°. The mount stops when its star sets, even partway through a slew or a flip.
- A slew may point the tube well below the horizon on its way, as by 17° at the default site.
- The mount goes on tracking and flipping while the shutter is closed, so a client that comes back finds its star.
- A star that only touches the horizon from above never sets, and one that only touches it from below never rises. One that stays on it counts as up.
- A side is named for where the tube is at the upper meridian. So a star that passes below the pole flips from `east` to `west`.
- At the pole, where the sides meet, the mount keeps the side that it came by until it gets to where it's next sent. Once `park` has finished, it's `east`.
- `slew_left` and `dome_left` allow for the sky's motion, a flip and the star's setting, and assume that no command or jam comes first.
- During a slew, the dome turns straight to where it will be needed, so light may be blocked on the way.
- Any well-formed command from the controller breaks its silence, even one that's refused. A malformed or unfinished line doesn't.
- An offset is read to the nearest nanoarcsecond. Like the other commands' numbers, it may have an exponent, as in `1e-3`.
- An offset moves the tube at once, and the dome follows from the next tick.
- A `goto` or a jam that leaves the slit in place holds up no exposure, since the dome has caught up again at once. A refused `goto` doesn't count, and nor does a jam that's still waiting.
- A blank line gets `bad_arguments`, and the connection stays open.
- Any byte starts a connection's idle limit again, even one of a malformed or unfinished line.
- A full server may make room by closing a connection that has yet to send a line, which gets `server_full`. A shutdown closes connections without a line.
- `closed_by` keeps the first reason, if a second comes before the shutter is opened again.
- An exposure that's cut short never resumes. There are no dark frames, since an exposure needs an open shutter.
- A waiting jam begins at the end of its last tick, just as if `jam` were sent then. So if the controller's silence runs out on that same tick, the exposure is `interrupted_by_silence`.
- A mount that jams in its parking place still polls as `parked`, as it does after `stop`.
- `exposure_blocked` takes `blocked` as it stands at the end of each of the exposure's ticks. An exposure that's cut short before its first tick keeps `0.000`.

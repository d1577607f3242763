# Notes

## Rules that must always hold
1. No move takes the tube through the pier's keep-out zone, whether it's a slew, tracking, an offset or a flip.
2. No flip ever ruins an exposure. One is refused if a flip would be needed before it ends, and so is an offset that would bring a flip that soon.
3. Rain closes the shutter, and so does a controlling client that goes silent or goes away. It never reopens by itself: only the controlling client opens it, and only when it's dry.
4. Only one client is in control at a time, and nobody else can move the telescope.
5. Once the dome has caught up, it blocks no light and holds up no exposure, whatever offsets and tracking do. Only an accepted `goto`, a flip or a jam of the dome makes it catch up again. So an exposure loses light only if the dome jams during it.
6. A jammed part never moves, and no jam or freeing breaks rule 1 or 3. A mount that has jammed stays still until the controller sends it somewhere after it's freed, and an exposure that it cut short is never called `done`.
7. While the mount tracks, it points at the coordinates that `goto` gave plus the latest accepted offset, however many came before. A refused offset moves nothing, and leaves a running exposure alone.

## Other rules that a user would notice
### Time and numbers
- An exposure's length, or the wait before a jam, is read to the nearest microsecond. Both are rounded up to a whole tick, and so is the silence limit.
- An offset is read to the nearest nanoarcsecond. Any command's numbers may have an exponent, as in `1e-3`.
- Once it has started, the observatory's clock ignores changes to the machine's date.

### The sky and the mount
- Coordinates are of the date. There's no precession, nutation or refraction, and no Sun.
- The horizon is at 0°. A star that only touches it from above never sets, and one that only touches it from below never rises. One that stays on it counts as up.
- The mount stops when its star sets, even partway through a flip.
- A slew may point the tube well below the horizon on its way, as by 17° at the default site.
- The mount goes on tracking and flipping while the shutter is closed, so a client that comes back finds its star.
- A side is named for where the tube is at the upper meridian. So a star that passes below the pole flips from `east` to `west`.
- At the pole, where the sides meet, the mount keeps the side that it came by until it gets to where it's next sent. Once `park` has finished, it's `east`.
- A mount that stops or jams in its parking place polls as `parked`.
- `slew_left` and `dome_left` allow for the sky's motion, a flip and the star's setting, and assume that no command comes first.

### The dome, the shutter and exposures
- Light may be blocked during a slew, since the dome doesn't follow the tube on its way.
- After an offset, the dome follows from the next tick.
- An offset gets `dome_turning` if the dome has caught up, and the line of sight meets it over 10 cm beyond the top, away from the slit.
- A `goto` or a jam that leaves the slit in place holds up no exposure, since the dome has caught up again at once.
- `closed_by` keeps the first reason, if a second comes before the shutter is opened again.
- There are no dark frames, since an exposure needs an open shutter.
- A waiting jam begins at the end of its last tick, just as if `jam` were sent then. So if the controller's silence runs out on that same tick, the exposure is `interrupted_by_silence`.
- `exposure_blocked` takes `blocked` as it stands at the end of each of the exposure's ticks. An exposure that's cut short before its first tick keeps `0.000`.

### Connections
- A malformed or unfinished line doesn't break the controller's silence, but any byte starts a connection's idle limit again.
- A blank line gets `bad_arguments`, and the connection stays open.
- A full server may make room by closing a connection that has yet to send a line, which gets `server_full`. A shutdown closes connections without a line.

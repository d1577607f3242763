# Notes

## Open questions
- SPEC.md gives no protocol, hardware or keep-out zone. They're ours, and README.md describes them. Should the hardware's sizes be settings, so that a team can match its own observatory?
- SPEC.md has no sign-in, so whoever can reach the port may take control while it's free, or start and stop the rain. A flood of polls can also delay the controller's commands, by about 1 ms for each connection, until it counts as silent. Is that enough outside a test bench?
- SPEC.md doesn't say what the mount does when the shutter closes. It goes on tracking and flipping, so a client that comes back finds its star.
- A `goto` is accepted even if its star will set before the tube gets there, and the slew then halts partway. The only warning is that `slew_left` is more than `sets_in`. Should it be refused?
- Only the pier limits a slew, so the tube may point well below the horizon on its way, as by 17° at the default site. Should there be a floor?

## Rules that must always hold
1. No move takes the tube through the pier's keep-out zone, whether it's a slew, tracking or a flip.
2. An exposure is refused if a flip would be needed before it ends, so no flip ever ruins one.
3. Rain closes the shutter, and so does a controlling client that goes silent or goes away.
4. The shutter never reopens by itself. Only the controlling client opens it, and only when it's dry.
5. Once the dome has caught up, its slit stays in front of the telescope, and none of the light is blocked.
6. Only one client is in control at a time, and nobody else can move the telescope.

## Other rules that a user would notice
- Time moves in ticks of 0.1 s of the observatory's time. An exposure's length is read to the nearest microsecond, and rounded up to a whole tick.
- The silence limit is rounded up to a whole tick too, so a controller always gets all of it.
- Once it has started, the observatory's clock ignores changes to the machine's date.
- Coordinates are of the date. There's no precession, nutation or refraction, and no Sun.
- The horizon is at 0°. The mount stops when its star sets, even partway through a slew or a flip.
- A star that only touches the horizon from above never sets, and one that only touches it from below never rises. One that stays on it counts as up.
- A side is named for where the tube is at the upper meridian. So a star that passes below the pole flips from `east` to `west`.
- At the pole, where the sides meet, the mount keeps the side that it came by until it gets to where it's next sent. Once `park` has finished, it's `east`.
- `slew_left` and `dome_left` allow for the sky's motion, a flip and the star's setting, and assume that no command comes first.
- During a slew, the dome turns straight to where it will be needed, so light may be blocked on the way.
- Any well-formed command from the controller breaks its silence, even one that's refused. A malformed or unfinished line doesn't.
- A blank line gets `bad_arguments`, and the connection stays open.
- A connection that sends nothing for a minute longer than the silence limit is closed.
- `closed_by` keeps the first reason, if a second comes before the shutter is opened again.
- An exposure that's cut short never resumes. There are no dark frames, since an exposure needs an open shutter.

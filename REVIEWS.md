# Reviews

## 2027-01-09, at 8f379c2
**No bug was found.**

### What was tried
All of it ran over TCP against the built server.
- Random commands on 60 servers, at sites from pole to pole, with stars at the zone's corners, the horizon, the zenith and the poles. About 4.8 million polls were checked against a separate model of sidereal time, pointing, the dome's crossing, setting times and the keep-out zone. They covered 240,000 accepted offsets and 2,600 exposures. No exposure lost light without a jammed dome, or was due to outlast a flip.
- The offsets in the ticket's cases 1 to 6, and offsets that throw the line of sight across the top of the dome during an exposure.
- Odd, huge and non-finite numbers, lines of 256 and 257 bytes, a line that's cut short, an HTTP request, and 20,000 polls sent at once.
- A controller that trickles bytes, never reads, or resets its connection. Each lost control and the shutter.
- 1,000 watchers flooding the server with polls. The controller waited 0.13 s at most, and kept control at `--silence 1s`.
- Pausing the server for 40 s at `--speed 1000`. It caught up in 0.03 s.

### For the owner to decide
README.md or NOTES.md gives each of these, but they could trip up guiding software. Each example starts as the ticket's cases do.
1. **A tiny offset, or even `offset 0 0`, can get a refusal that the ticket doesn't list.** These are NOTES.md's open questions. The refusals keep SPEC.md's rules, but no poll warns of them.
   - `goto 6.7 2`. At 100 s, `offset 0 1` gets `flip_needed` while polls say `flip_in=none`, and it still does at 1000 s. No flip is coming, and waiting is the cure: it's accepted at 1500 s.
   - `goto 7.5 2.01`, and `offset 0 -60` at 100 s. At 7000 s, `offset 0 0` gets `flip_needed` with `flip_in=1980.4`, though the ticket says that it returns to the star.
   - `goto 7.5 2`, and `expose 7200` at 100 s, which leaves 28 minutes to spare. `offset 0 0.1` gets `flip_needed`, so a guider can correct southward but not northward for the whole exposure.
2. **Between exposures, an offset can bring the flip 40 minutes nearer, and replies only `ok`.** `goto 7.5 2`. At 6500 s, `offset 0 1` takes `flip_in` from 2480.4 to 87.0. A client has to poll again after each dither.
3. **An `expose` just after a dither gets `dome_turning`, though no light is blocked.** `goto 5 10`, and then `offset 10 0` and `expose 10` in one tick. The wait is usually 0.1 s, so a client that doesn't allow for it fails only some of the time. Near the top of the dome it's far longer: after `goto 4.1497 41.970`, `offset 0 150` at 120 s and `offset 0 -150` at 195 s, a poll says `dome_left=56.4` and `blocked=0.000`.

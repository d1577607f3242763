# Reviews

## 2027-01-09, at 8f379c2
**No bug was found.**

### What was tried
All of it ran over TCP against the built server.
- Random commands on 60 servers, at sites from pole to pole, with stars at the zone's corners, the horizon, the zenith and the poles. About 4.8 million polls were checked against a separate model of sidereal time, pointing, the dome's crossing, setting times and the keep-out zone. They covered 240,000 accepted offsets and 2,600 exposures. No exposure lost light without a jammed dome, or was due to outlast a flip.
- The offsets in the ticket's cases 1 to 6, and offsets that throw the line of sight across the top of the dome during an exposure.
- Odd, huge and non-finite numbers, lines of 256 and 257 bytes, a line that's cut short, an HTTP request, and 20,000 polls sent at once.
- A controller that trickles bytes, never reads, or resets its connection. Each lost control and the shutter.
- 1,000 watchers flooding the server with polls. The controller waited 0.13 s at most, and kept control at `--silence 1s`.
- Pausing the server for 40 s at `--speed 1000`. It caught up in 0.03 s.

### For the owner to decide
README.md or NOTES.md gives each of these, but they could trip up guiding software. Each example starts as the ticket's cases do.
1. **A tiny offset, or even `offset 0 0`, can get a refusal that the ticket doesn't list.** These are NOTES.md's open questions. The refusals keep SPEC.md's rules, but no poll warns of them.
   - `goto 6.7 2`. At 100 s, `offset 0 1` gets `flip_needed` while polls say `flip_in=none`, and it still does at 1000 s. No flip is coming, and waiting is the cure: it's accepted at 1500 s.
   - `goto 7.5 2.01`, and `offset 0 -60` at 100 s. At 7000 s, `offset 0 0` gets `flip_needed` with `flip_in=1980.4`, though the ticket says that it returns to the star.
   - `goto 7.5 2`, and `expose 7200` at 100 s, which leaves 28 minutes to spare. `offset 0 0.1` gets `flip_needed`, so a guider can correct southward but not northward for the whole exposure.
2. **Between exposures, an offset can bring the flip 40 minutes nearer, and replies only `ok`.** `goto 7.5 2`. At 6500 s, `offset 0 1` takes `flip_in` from 2480.4 to 87.0. A client has to poll again after each dither.
3. **An `expose` just after a dither gets `dome_turning`, though no light is blocked.** `goto 5 10`, and then `offset 10 0` and `expose 10` in one tick. The wait is usually 0.1 s, so a client that doesn't allow for it fails only some of the time. Near the top of the dome it's far longer: after `goto 4.1497 41.970`, `offset 0 150` at 120 s and `offset 0 -150` at 195 s, a poll says `dome_left=56.4` and `blocked=0.000`.

## 2027-01-09, again, at 67a1058
**No bug was found.** This review looked where the one above didn't.

### What was tried
All but the pier's clearance ran over TCP against the built server.
- **Light.** `blocked` in 39,000 polls, 31,000 of them partly blocked, was within 0.003 of a separate ray model. `exposure_blocked` was within 0.001 of that model's mean, in five exposures of 9,000 s behind a jammed dome, three of which freed it partway.
- **Countdowns and jams.** 1.9 million polls from 42 servers, at sites from pole to pole, amid random slews, flips, settings and jams. Every countdown ran down tick for tick, nothing turned too fast, and no jammed part moved.
- **The pier.** In a separate model of the solid parts, at each degree of latitude and on a finer grid than the tests', the zone left at least 10 cm. A `goto` chose the right side just inside and just outside the time for an early flip, above and below the pole, in both hemispheres.
- **Callers at once.** Eight clients raced for control over 144,000 connections, amid rain, resets and hang-ups. No two held it at once, none inherited an open shutter, and memory stayed at 3 MB. A full server refused newcomers, and kept its controller.
- **Options and text.** Odd and out-of-range values of each option, starts from the year 0 to 9999, a leap second, a time zone and IPv6. Coordinates in sixtieths with odd signs and huge parts, CRLF, and a bad line with 250 KB behind it.
- **Real time.** A silence of 100 s, an idle connection, and a line left half typed for 130 s. A restart on the same port during an exposure, after SIGTERM, SIGINT and SIGKILL. A pause through the whole of a 49,000 s exposure behind a jammed dome, after which the server caught up in 3.7 s.

### For the owner to decide
None of these breaks a rule, but the first three could make a client's tests fail for no clear reason.
1. **A test's own connection is closed without a word if it waits too long.** With the default options, B connects and polls, and A takes control, opens the shutter and polls every second. At 95 s, B sends `rain on`. The write succeeds, but no reply comes, and A still sees `rain=off` and `shutter=open`. The limit of 90 s is in NOTES.md alone, and README.md's list of hang-ups leaves it out.
2. **If the server itself is paused, the controller gets the blame.** At `--silence 2s`, suspend the server for 3 s during an exposure, while the controller sends `poll` every 0.5 s. The first reply says `control=free` and `exposure=interrupted_by_silence`. That's the safe way to fail, but a stalled test machine would look like a faulty client.
3. **A controller that disconnects and reconnects at once can get `control_taken`,** from its own old connection. It happened once in 3,000 tries, and asking again cured it.
4. **README.md's "20 minutes if it passes within 30° of the zenith" holds only at the crossing that's near the zenith.** At the default site, a star at declination 60 has 20 minutes above the pole, but an hour below it. So at `--start 2027-01-08T06:16:00Z`, `goto 18.9 60` takes the early side with 54 minutes to go. The program follows the zone as README.md defines it.

# Telescope and Dome

This is a simulated observatory, which lets you test observing software in daylight. Your software connects over TCP, sends sky coordinates and exposure lengths, and polls to see what happens.

The telescope's tube hangs to one side of a pier, so as it follows a star it may have to swing round to the other side, which is called a flip. The server chooses the side, predicts and makes the flips, and keeps the dome's slit in front of the tube. Rain closes the shutter, and so does a controlling client that goes silent. A test can make it rain, or jam the dome or the mount, to see how your software copes.

## Taking an exposure
Build the server and start it. These options choose a night, and run it at 20 times real speed.

    stet build
    tmp/main --listen 127.0.0.1:9000 --start 2027-01-08T06:16:00Z --speed 20

A client takes control, opens the shutter and sends the telescope to a star. Each command returns at once, so the client polls until everything is in place. It then starts the exposure, and polls until that's done. Save this as expose.py, and run `python3 expose.py` in another terminal.

```python
import socket, time

server = socket.create_connection(("127.0.0.1", 9000)).makefile("rw")

def ask(command):
    print(command, file=server, flush=True)
    return server.readline().split()

def send(command):
    print(command, "->", ask(command)[0])

def wait_for(*fields):
    while not set(fields) <= set(ask("poll")):
        time.sleep(0.1)
    print("poll ->", *fields)

send("control")
send("open")
send("goto 05:30:00 +70:00:00")  # This star never sets.
wait_for("mount=tracking", "shutter=open", "dome_left=0.0")
send("expose 60")
wait_for("exposure=done", "exposure_blocked=0.000")
send("release")
```

It takes about five seconds, and prints this:

    control -> ok
    open -> ok
    goto 05:30:00 +70:00:00 -> ok
    poll -> mount=tracking shutter=open dome_left=0.0
    expose 60 -> ok
    poll -> exposure=done exposure_blocked=0.000
    release -> ok

You can also type the commands into any line client, such as `nc 127.0.0.1 9000`. For that, add `--silence 10m`, or you'll lose control whenever you pause for 30 seconds.

## Options
The server needs `--listen`, with the address and port that clients connect to. The other options have defaults.

| Option | Default | Meaning |
|-|-|-|
| `--latitude`, `--longitude` | 32, -111.6 | The site, in degrees north and east |
| `--start` | now | The observatory's time at startup |
| `--speed` | 1 | How many times faster than real time it runs, up to 1000 |
| `--silence` | 30s | How long the controller may be silent, in real time |

It prints `listening on` once it's ready. It exits with 2 if an option is wrong, and with 1 if it can't listen.

There's no sign-in, so listen only where you trust everyone. Nothing is saved: each run starts parked, with the shutter closed.

## Commands
Send one command on a line of up to 256 bytes, and get one line back: `ok` or `error CODE`, and then any `NAME=VALUE` fields. For example, `open` may get `ok shutter_left=20.0`, and an `expose` that's too long may get `error flip_needed flip_in=2936.8`.

| Command | What it does | Refusals |
|-|-|-|
| `poll` | Reports the fields below | |
| `rain on`, `rain off` | Sets the weather | |
| `jam dome`, `jam mount` | Jams that part at once. With `SECONDS` after it, the part works for that much longer first | |
| `unjam dome`, `unjam mount` | Frees the part, and cancels any jam that's waiting for it | |
| `control` | Makes this connection the controller | `control_taken` |
| `release` | Gives up control, and closes the shutter | |
| `goto RA DEC` | Slews to a star and tracks it. RA is in hours and DEC in degrees, as `5.5` or `05:30:00` | `exposing`, `mount_jammed`, `below_horizon` |
| `offset RA DEC` | Shifts the tube from that star by so many arcseconds, each from -300 to 300 | `not_tracking`, `past_pole`, `below_horizon`, `flip_needed`, `star_sets`, `dome_turning` |
| `park` | Points at the pole, with the counterweight down | `exposing`, `mount_jammed` |
| `stop` | Halts the mount, and aborts any exposure | |
| `open` | Opens the shutter | `raining` |
| `close` | Closes the shutter, which interrupts any exposure | |
| `expose SECONDS` | Starts an exposure | `exposing`, `not_tracking`, `shutter_not_open`, `dome_jammed`, `dome_turning`, `flip_needed`, `star_sets` |
| `abort` | Aborts any exposure | |

Anyone may send the first five, and the rest are refused with `not_in_control` unless the controller sends them. If several refusals apply, the first that's listed is given. A command that's written wrongly gets `bad_arguments`.

## A poll's fields
A poll's angles are in degrees, with azimuth from north through east. Its durations are in the observatory's seconds, which pass in ticks of 0.1 s.

| Fields | Meaning |
|-|-|
| `time`, `lst` | UTC, and the local sidereal time in hours |
| `control` | `free`, `yours` or `taken` |
| `mount` | `parked`, `stopped`, `slewing` (which includes a flip) or `tracking` |
| `ra`, `dec`, `alt`, `az` | Where the tube points now, with `ra` in hours |
| `hour_axis`, `dec_axis` | The mount's axes, which are both 0 when it's parked |
| `side` | `east` or `west`: the side of the pier that it's on or making for |
| `slew_left`, `flip_in`, `sets_in` | The time until the slew ends, the mount flips, and the star sets. The last two may be `none`. If the star sets first, the slew ends there, short of it |
| `dome_az`, `dome_left` | Where the slit faces, and the time until it's in place, which is `none` while it's jammed |
| `crossing_az`, `crossing_alt` | Where the line of sight meets the dome, seen from the dome's center |
| `shutter`, `shutter_left` | `closed`, `opening`, `open` or `closing`, and the time until it stops |
| `closed_by` | `startup`, `command`, `rain`, `silence`, `release`, `disconnect` or `none` |
| `rain` | `on` or `off` |
| `blocked` | The share of the light that the dome and shutter stop, from 0 to 1 |
| `exposure`, `exposure_left` | `none`, `running`, `done`, `aborted`, `interrupted_by_jam` or `interrupted_by_` and a `closed_by` reason, and its time left |
| `dome_jam`, `mount_jam` | `off`, `on`, or the time until a waiting jam begins |
| `exposure_blocked` | The share of the latest exposure's light that was lost: the mean of `blocked` over the ticks that it has run. It's `none` before the first, and stays until the next one starts |

## The rules in more detail
### Control and silence
The controller has to send a command, such as `poll`, within each `--silence`. If it doesn't, or it disconnects, it loses control and the shutter closes. After that or after rain, the shutter stays closed until a controller sends `open`.

A command breaks the silence only when the server reads it, and time that the server spends paused counts as silence. So if the server is suspended for longer than `--silence`, even a controller that kept sending is dropped, and its exposure ends as `interrupted_by_silence`.

After a disconnection, control is free only once the server has noticed it. So a controller that reconnects at once can get `control_taken` from its own old connection. It can ask again, or avoid that by sending `release` and waiting for its `ok` before it leaves.

### Connections
The server hangs up after it sends `unknown_command`, `line_too_long`, `server_full` or `idle`.

Any connection that sends nothing for a minute longer than `--silence` gets the line `error idle`, unasked, and is closed. That's 90 s of real time by default, so a connection that's kept for the weather or for jams has to send a `poll` now and then.

### Waiting for the dome
An exposure gets `dome_turning` until the dome has caught up with the tracking telescope, which is when `dome_left` reaches 0. After that, it doesn't again until the next accepted `goto`, flip or jam of the dome. Offsets and tracking can leave the slit behind, for about a minute near the top of the dome, but they block no light. So an exposure may start while `dome_left` is above 0.

### Offsets
An offset is added to the coordinates of the latest accepted `goto`, with no allowance for the declination's cosine, so 15 arcseconds of RA are always one second of time. Each replaces the one before, and `offset 0 0` returns to the star. It lasts through flips and changes of controller, until the next accepted `goto`.

The tube moves at once, on the same side of the pier, and a running exposure goes on. The mount then follows the shifted position as it would a star, and polls describe that position, so `flip_in` and `sets_in` change too.

A refused offset leaves the one before in force. It gets `flip_needed` if the keep-out zone is in the way of the move. During an exposure, it gets `flip_needed` or `star_sets` if the shifted position would need a flip or set before the end, for whichever comes first. These replies have no fields.

Even `offset 0 0` can be refused, since returning to the star is a move like any other. An offset can also get `flip_needed` while polls say `flip_in=none`, since polls describe only the position that's in force, and an arcsecond of declination can bring the zone's edge 10° nearer.

Ordinary guiding never gets `dome_turning`. But after a star passes over the top of the dome, offsets that are aimed tick by tick can keep the dome rocking with its back to the tube. If they do that for about ten minutes, they're refused with that code until the dome has started round, so that no light is lost.

### Jams
The two parts jam separately, and a jam outlasts connections and controllers. A new `jam` replaces one that's waiting for that part, and changes nothing if it's already jammed. A waiting jam gives no warning: refusals and the other countdowns are as they'd be without it.

- **A jammed dome** doesn't turn. A running exposure goes on while the tube drifts behind the slit's edge, but a new one is refused. Once freed, the dome catches up by itself.
- **A jammed mount** halts where it is, and gives up its star or its parking, as after `stop`. A running exposure ends as `interrupted_by_jam`, unless it finishes just as the jam begins. Once freed, the mount waits for an order.

## The observatory
- **The mount** is a German equatorial, whose axes slew at 3°/s. They cross 0.2 m east of the dome's center, 0.3 m south and 0.4 m up. The tube hangs 0.6 m from there, and has a 0.4 m aperture.
- **The keep-out zone** is wherever the hour axis is more than 105° from counterweight-down. It begins at 95° if the declination axis is within 30° of where it would stand the tube vertically on the meridian. So a star can be tracked for an hour past the meridian, or for 20 minutes if it's within 30° of the zenith at that crossing. The crossings above and below the pole count separately: at the default site, a star at declination 60 has 20 minutes above the pole, and an hour below it.
- **The side** is whichever can track for longer. The mount flips by itself at the zone's edge. To flip early, send the same `goto` again, which changes sides once the star is within that crossing's hour or 20 minutes of the meridian.
- **The dome** is a hemisphere of radius 2.5 m that turns at 4°/s. Its slit is 1 m wide, and runs 0.5 m past the zenith. The shutter's leaves part sideways in 20 s.

## What's proved, and what's tested
A rule that's proved holds for any commands, from any clients, over any stretch of time. One that's only tested has held in the cases that the tests try. In short, it's proved that the tube stays out of the keep-out zone, that no flip ruins an exposure, and that rain or silence closes the shutter until a controller opens it. That the starlight gets through the slit is only tested.

### What the proofs leave out
- **The trigonometry is only tested.** The proofs use the program's own answers for the sidereal time, whether a star is up, when it sets, where the line of sight meets the dome, and how much light is blocked, which is right to about 0.005. They assume that each calculation finishes. Of these answers, only which stars never set is proved.
- **The network and the clock are only tested.** The proofs start from a command that has been parsed and a count of ticks, and end before the reply is written. So it's the tests that check the options, the parsing and the replies' text, and that the server tells connections apart and keeps step with the real clock, even through a pause.
- **A crash isn't ruled out.** Overflow and ranges are checked as the program runs.

### The mount
These rules are proved:
- The tube never enters the keep-out zone, even partway through a slew, a flip or an offset. Of the sides that the zone allows, `goto` picks the one with further to track.
- While the mount tracks, it points exactly at the coordinates that `goto` gave, plus the latest offset accepted since. It keeps that target through slews and flips, until the star sets, the mount jams or the controller orders otherwise.
- Every slew and flip arrives within 130 s, unless its star sets, the mount jams or the controller orders otherwise first.
- Left alone, the mount tracks until it reaches the zone's edge, its star sets or it jams. The time until a flip is exact to the tick.
- A mount that's stopped or parked stays still, and stopping doesn't change its side.
- An accepted offset leaves the mount tracking the shifted position from the same side. A refused one moves nothing, and gets the first refusal that applies. Neither disturbs a running exposure.

It's only tested that the zone keeps a solid tube 5 cm clear of a solid pier, and that a slew arrives on the tick that was predicted.

### Exposures
These rules are proved:
- The controller's `expose` is accepted if, and only if, everything is ready and the exposure would end before the mount has to flip or the star sets.
- While an exposure runs, the shutter is open and the mount does nothing but track and take offsets.
- It ends on time, unless the controller aborts it, the shutter closes or the mount jams. One that's cut short never resumes, and is never called `done`.
- It starts with no light lost, and adds the light that's blocked on each tick that the slit is out of place. Once it ends, the figure stands until the next one starts.

It's only tested that `exposure_blocked` is the mean of `blocked`, and that an exposure loses no light unless the dome jams, however soon after an offset it starts.

### The dome
These rules are proved:
- Unless the dome is jammed, each tick turns the slit toward where the line of sight meets it, at full speed until it gets there. During a slew, it turns toward where it will be needed at the end.
- A dome that isn't jammed has caught up as soon as its slit is in place while the mount tracks. From then on, no exposure gets `dome_turning` until a `goto` is accepted, the dome jams or the mount stops tracking, as it does in a flip. After any of those, no exposure starts until the slit has been in place again.

It's only tested that a dome that has caught up blocks no light, even at the top, where it falls behind. So is the rule that offsets can't hold it back until it does, and that only offsets that try to are refused with `dome_turning`. That the dome arrives on the tick that was predicted is tested too, and every poll checks that one that isn't jammed will be in place within ten minutes.

### The shutter, control and silence
These rules are proved:
- The shutter is closing or closed whenever it's raining or nobody is in control, and closing takes at most 20 s. It opens again only when the controller sends `open` in dry weather.
- A controller is dropped on the tick that takes its silence past the limit, and no sooner. Each of its commands breaks the silence, even one that's refused, and nobody else's does.
- Any other client can set the weather, jam or free a part, and take control while it's free. Nothing else that it sends changes anything, and nor does its leaving.
- The controller's command is refused only for a reason that the table of commands lists for it, and the reason given is true. A refusal changes nothing but the silence.
- A command that's accepted does its job to the mount, the shutter and the exposure, and no more.

These are only tested:
- The shutter arrives on the tick that was predicted.
- `--silence` becomes the right number of ticks, and a malformed line doesn't break the silence.
- The server notices a disconnection, and control can be taken straight after a `release`.
- A connection gets `error idle` and is closed just when it reaches the idle limit.
- Commands other than `offset` get their refusals in the order that's listed.

### Jammed parts
These rules are proved:
- A jammed part never moves, and a mount that has jammed stays still until the controller sends it somewhere after it's freed.
- A waiting jam begins exactly on time, and until then the part works and the same commands are accepted. Only `jam` and `unjam` set, replace or clear one.
- The rules above for the keep-out zone and the shutter hold whatever is jammed or freed.

It's only tested that a waiting jam doesn't show in `dome_left`, and that the server keeps up with a jammed dome at `--speed 1000`.

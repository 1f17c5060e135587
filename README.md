# Ropeless trap deck unit
A TCP server that plays a boat's acoustic deck unit, and the ropeless fish traps on the seabed below it. A chart app gives it the boat's position, pings traps, arms one and releases it. Sound takes its real time and is sometimes lost. The unit works out each trap's position from the ranges, and says where its buoy should surface in the current.

    stet build
    tmp/main --listen 127.0.0.1:7400

`--data DIR` is where the traps are saved (`data` by default). `--call-loss N` and `--reply-loss N` are the percentages of calls and of replies that are lost (10 each by default). There's no sign-in, so listen only where everyone may release traps.

## A trap's day
Connect with any line client, such as `nc 127.0.0.1 7400`, and send the lines on the left. Your numbers will differ, since a trap strays as it sinks. If a ping gets `SILENT`, send it again.

    SET A7 0 0 60       OK
    CURRENT 0.5 -0.2    OK
    BOAT -200 0 0 0     OK
    PING A7             OK A7 state=set depth=60.00 pings=1 east=-12.43 north=0.00 within=58.32 range=201.22
    ARM A7              OK A7
    RELEASE A7          ERR position_uncertain
    BOAT 200 0 0 0      OK
    PING A7             OK A7 state=set depth=60.00 pings=2 east=-10.29 north=0.00 within=39.43 range=220.58
    BOAT 0 200 0 0      OK
    PING A7             OK A7 state=set depth=60.00 pings=3 east=-10.21 north=-30.72 within=2.06 range=239.22
    RELEASE A7          RELEASED A7 east=19.79 north=-42.72 within=8.53 rise=60.00
    RELEASE A7          ERR already_released

The first two pings fit two places, one on each side of the boat's line, so `within` usually stays large until a ping comes from another side.

## The protocol
A request is one line of words, of at most 256 bytes. Positions are metres east and north on a flat grid, up to ±10,000,000. Speeds are metres a second east and north, up to ±20 each. Numbers have at most two decimal places. An identifier is 1 to 32 letters, digits and hyphens, and case matters.

| Request | Reply | What it does |
|-|-|-|
| `BOAT east north east_speed north_speed` | `OK` or `STALE` | Gives the boat's position and its velocity over the ground, which are good for 30 seconds. |
| `CURRENT east_speed north_speed` | `OK` | Gives the way that the water is flowing, which is good for 30 minutes. |
| `SET id east north depth` | `OK` | Drops a trap there, in 1 to 1,000 m of water. |
| `PING id` | `OK trap range=…` or `SILENT id` | Calls a trap, and waits up to 5 seconds for its answer. |
| `TRAP id` | `OK trap` | Says what's known of a trap, without a sound. |
| `TRAPS [after]` | `OK n`, then n lines of `trap` | Lists up to 100 traps, by identifier. |
| `BUOY id` | `OK buoy` | Says where the buoy should surface if it's released now. |
| `ARM id` | `OK id` | Arms this trap and no other, for one minute and one release. |
| `DISARM` | `OK` | Leaves no trap armed. |
| `RELEASE id` | `RELEASED buoy` or `UNCONFIRMED buoy` | Sends the release, and waits up to 5 seconds for the trap to confirm it. |

- `trap` is `id state=… depth=… pings=… east=… north=… within=…`. The trap is at most `within` metres from that point, `pings` counts its answers, and `state` is `set`, `unconfirmed` or `released`.
- `buoy` is `id east=… north=… within=… rise=…`, where `rise` is the seconds that it takes to come up.
- **`UNCONFIRMED` means that the buoy may be rising.** Either the call or its reply was lost. Keep clear, and ping until the trap answers. It's then `released`, or else `set`, and can be armed again.
- **`FAULT storage`** means that the disk failed, so the request may or may not have taken effect. After a RELEASE, treat it as `UNCONFIRMED`, as you would a lost connection.
- **`STALE`** means that this BOAT may have waited for over 2 seconds, so the unit doesn't know where the boat is until it gets another. A connection's requests run in order, and the wait is counted from when it last had none queued. So don't queue a BOAT behind a PING or a RELEASE: wait for the reply, or give positions a connection of their own.

`ERR reason` means that nothing was sent or changed.

| Reason | Meaning |
|-|-|
| `not_armed` | This isn't the trap that was armed in the last minute. |
| `position_uncertain` | The trap has answered fewer than 3 times, or its `within` is over 25 m. |
| `under_boat` | On its present course, the boat would come within 30 m of the buoy's circle, at some time between now and a minute after the buoy is up. |
| `already_released`, `release_unconfirmed` | The trap's state isn't `set`. |
| `boat_unknown`, `current_unknown` | Send BOAT or CURRENT again. |
| `busy` | The unit is listening for the answer to another connection's call. |
| `unknown_trap`, `trap_exists`, `too_many_traps`, `bad_arguments` | What they say. There's room for 10,000 traps. |
| `unknown_command`, `line_too_long`, `too_many_clients` | What they say, and the connection is closed. |

## What's proved
- **Only the armed trap.** A release is permitted only for the exact identifier that was armed in the last minute, and uses up that arming. Sending it changes no other trap, and nothing else opens a latch.
- **Only once.** A release is never sent to a trap whose latch has opened, even if its reply was lost.
- **Not while it's uncertain.** A release is permitted only after 3 answers, with the position known to 25 m.
- **Not under the boat.** A release is permitted only if the boat's reckoned course keeps it 30 m from every point of the buoy's circle, until a minute after the buoy is up. That circle holds the buoy if it drifts with the given current, from anywhere in the trap's circle.
- **Silence isn't success.** A release counts as confirmed only if the trap's answer said that its latch was open. A trap is never recorded as `released` while it holds its buoy, or as `set` once it has let go.
- **The trap is in its circle,** whatever the simulated sea does to the echoes, and wherever the pings come from.

Two rules are checked on every save: a released trap stays released, and no trap is forgotten.

The rest is only tested. That includes that safe releases are allowed and circles are small, dead reckoning and the ageing of BOAT and CURRENT, reading requests and wording replies, giving the rules the right trap and time, the waits for sound, clients that act at once, and crashes and disk faults.

## The code
| In src/ | |
|-|-|
| main, talk, protocol, commands, replies, refusal | The server and its protocol |
| acoustics | PING and RELEASE, which wait for sound |
| deck, safety | Arming, and the rules for a release |
| trap, state | What's known of each trap, and saving it |
| ranging, search | From echoes to a position |
| boat, buoy, chart | Courses, drift and geometry |
| sea | The simulation of the traps and of sound |

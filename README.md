# Ropeless trap deck unit
A TCP server that plays a boat's acoustic deck unit, and the ropeless fish traps on the seabed below it. A chart app gives it the boat's position, pings traps, arms one and releases it. Sound takes its real time and is sometimes lost. The unit works out each trap's position from the ranges, and says where its buoy should surface in the current. Once a trap is hauled, the unit logs where it lay, and it can be set again.

    stet build
    tmp/main --listen 127.0.0.1:7400

`--data DIR` is where the traps are saved (`data` by default). `--call-loss N` and `--reply-loss N` are the percentages of calls and of replies that are lost (10 each by default). There's no sign-in, so listen only where everyone may release traps. An earlier version may refuse data that this one has added to, so keep a copy if you might go back.

## A trap's day
Connect with any line client, such as `nc 127.0.0.1 7400`, and send the lines on the left. Your numbers will differ, since a trap strays as it sinks. If a ping gets `SILENT`, send it again.

    SET A7 0 0 60       OK
    CURRENT 0.5 -0.2    OK
    BOAT -200 0 0 0     OK
    PING A7             OK A7 state=set depth=60.00 pings=1 east=-12.43 north=0.00 within=58.32 range=201.22
    ARM A7              OK A7
    RELEASE A7          ERR position_uncertain
    BOAT 200 0 0 0      OK
    PING A7             OK A7 state=set depth=60.00 pings=2 east=-10.29 north=0.00 within=39.43 range=220.58
    BOAT 0 200 0 0      OK
    PING A7             OK A7 state=set depth=60.00 pings=3 east=-10.21 north=-30.72 within=2.06 range=239.22
    RELEASE A7          RELEASED A7 east=19.79 north=-42.72 within=8.53 rise=60.00
    RELEASE A7          ERR already_released
    HAUL A7             ERR still_rising

A minute later:

    BOAT 20 -40 0 0     OK
    HAUL A7             OK A7 state=aboard settings=1
    LOG A7              OK 1
                        A7 setting=1 depth=60.00 pings=4 east=-10.21 north=-30.72 within=2.06 soak=95
    SET A7 500 0 45     OK

The first two pings fit two places, one on each side of the boat's line, so `within` usually stays large until a ping comes from another side.

## The protocol
A request is one line of words, of at most 256 bytes. Positions are metres east and north on a flat grid, up to ±10,000,000. Speeds are metres a second east and north, up to ±20 each. Numbers have at most two decimal places. An identifier is 1 to 32 letters, digits and hyphens, and case matters.

| Request | Reply | What it does |
|-|-|-|
| `BOAT east north east_speed north_speed` | `OK` or `STALE` | Gives the boat's position and its velocity over the ground, which are good for 30 seconds. |
| `CURRENT east_speed north_speed` | `OK` or `STALE` | Gives the way that the water is flowing, which is good for 30 minutes. |
| `SET id east north depth` | `OK` | Drops a trap there, in 1 to 1,000 m of water. It's a new trap or one that's aboard, and either starts with no pings. |
| `PING id` | `OK trap range=…` or `SILENT id` | Calls a trap, and waits up to 5 seconds for its answer. |
| `TRAP id` | `OK trap` or `OK aboard` | Says what's known of a trap, without a sound. |
| `TRAPS [after]` | `OK n`, then n lines of `trap` | Lists up to 100 of the traps in the water, by identifier. |
| `BUOY id` | `OK buoy` | Says where the buoy should surface if it's released now. |
| `ARM id` | `OK id` or `STALE` | Arms this trap and no other, for one minute and one release. |
| `DISARM` | `OK` | Leaves no trap armed. |
| `RELEASE id` | `RELEASED buoy` or `UNCONFIRMED buoy` | Sends the release, and waits up to 5 seconds for the trap to confirm it. |
| `HAUL id` | `OK aboard` | Says that a released trap is on deck, without a sound. |
| `ABOARD [after]` | `OK n`, then n lines of `aboard` | Lists up to 100 of the traps that are aboard, by identifier. |
| `LOG id` | `OK n`, then n lines of `haul` | Lists a trap's last 10 hauls, newest first. |
| `RETIRE id` | `OK` or `STALE` | Forgets a trap that's aboard and its log, and frees its place. |
| `RENAME old new` | `OK` | Corrects the identifier of a trap that's in the water or aboard, without a sound. It keeps everything else, including its log, and `old` is free at once. |

- `trap` is `id state=… depth=… pings=… east=… north=… within=…`. The trap is at most `within` metres from that point, `pings` counts its answers, and `state` is `set`, `unconfirmed` or `released`. It's `unconfirmed` from the moment that a release is permitted, which DISARM can't take back.
- `buoy` is `id east=… north=… within=… rise=…`, where `rise` is the seconds that it takes to come up.
- `aboard` is `id state=aboard settings=…`, which counts the times that it has been set.
- `haul` is `id setting=… depth=… pings=… east=… north=… within=… soak=…`. The middle five are as TRAP showed them just before the HAUL. `soak` is the whole seconds from SET to HAUL by the calendar, and is never below 0. It's `unknown` for a setting that was saved before the unit could haul.
- A request is about whichever setting is current when it's run. A PING that's under way when its trap is hauled gets `SILENT`, even if the identifier has been set again.
- **After a RENAME, arm the trap under its new identifier.** An ARM is for one trap under one identifier. A PING or a RELEASE that's under way still counts, and its reply has the new identifier, unless that reply is `SILENT`.
- **`UNCONFIRMED` means that the buoy may be rising.** Either the call or its reply was lost. Keep clear, and ping until the trap answers. It's then `released`, or else `set`, and can be armed again.
- **`FAULT storage`** means that the disk failed or fell far behind, so the request may or may not have taken effect. After a RELEASE, treat it as `UNCONFIRMED`, as you would a lost connection. Unless the release surely wasn't sent, every connection then sees the trap as `unconfirmed`, until a ping's answer is saved. After a restart it's `unconfirmed` if the disk kept the release, and else it's `set`, with its latch closed.
- **`STALE`** means that this BOAT, CURRENT or ARM may be out of date. The boat or the current is then unknown, or no trap is armed, until you send it again. That happens if another connection spoke of the same thing while the request may have been waiting, or if a BOAT may have waited for over 2 seconds. So if the unit can't tell which of two connections' words came first, the one that's run second is stale, though a DISARM always disarms. The wait comes out of an ARM's minute or a CURRENT's 30, and one that's used up is stale too.
- **An ARM or a RETIRE also gets `STALE`** if it's otherwise good, but another connection's RENAME gave its identifier to a trap while it may have been waiting. No trap is then armed, or none is retired. Check which trap you mean, and send it again.
- A connection's requests run in order, and a request's wait is counted from when the unit last saw that the connection had none queued, or that it hadn't connected yet. It includes the time that the line took to come in, the wait for a new connection to be taken up, and any time for which the unit was busy or frozen. So don't queue a BOAT or a RELEASE behind a PING or a RELEASE: wait for the reply, or give positions a connection of their own.
- A quiet unit looks every 50 ms, so it may count a wait as that much too long, or about 100 ms on a new connection. Leave half a second between two connections' words on the same subject, and after another connection's RENAME, or the second request may be `STALE`.
- **A RELEASE that has waited for 2 seconds or less isn't stopped by a line behind it, or by hanging up.** One that may have waited for longer gets `ERR too_late`.
- A line that's still queued on one connection doesn't stop a RELEASE on another. So wait for its reply, or send both on the same connection.

`ERR reason` means that no sound was sent. Nothing has changed, unless the line is taken for a DISARM, as below, or its first word is BOAT, CURRENT, ARM or DISARM. Such a line takes back the last word on its subject, so the boat or the current is unknown, or no trap is armed, until a good one comes. An earlier one that's still queued on another connection gets `STALE`.

That also goes for a line that's too long or isn't UTF-8, and for one that's unfinished or still queued when its connection ends, within the first 64 KB of the queue. Lines behind one that isn't a command or isn't UTF-8 are ignored, and a client that gets `too_many_clients` isn't heard at all.

**Every line that gets `unknown_command` or `line_too_long` also counts as a DISARM,** even a blank one, since it may have been meant as one. So does a whole line that would have got either, if its connection is lost first. A web browser's request gets no reply, and changes nothing.

| Reason | Meaning |
|-|-|
| `not_armed` | This isn't the trap that was armed in the last minute. |
| `position_uncertain` | The trap has answered fewer than 3 times, or its `within` is over 25 m. |
| `under_boat` | On its present course, the boat would come within 30 m of the buoy's circle, at some time between now and a minute after the buoy is up. |
| `already_released`, `release_unconfirmed` | An ARM or a RELEASE needs a trap that's `set`. |
| `not_released`, `release_unconfirmed` | A HAUL needs a trap that's `released`. |
| `still_rising` | The trap's `rise` hasn't passed since its last release was sent, or since the unit restarted if that was later. |
| `too_far` | The boat is more than 100 m plus the trap's depth from the point that TRAP shows. A HAUL's other refusals come first, and `boat_unknown` is the last of those. |
| `aboard`, `not_aboard` | PING, BUOY, ARM, RELEASE and HAUL need a trap that's in the water, and RETIRE needs one that's aboard. |
| `boat_unknown`, `current_unknown` | Send BOAT or CURRENT again. |
| `busy` | The unit is listening for the answer to another connection's call. |
| `too_late` | The RELEASE may have waited for over 2 seconds. Every other refusal comes first. The arming is kept, so you can send it again. |
| `unknown_trap`, `trap_exists`, `too_many_traps`, `bad_arguments` | What they say. There's room for 10,000 traps, counting those aboard. A RENAME gets `unknown_trap` for `old`, or else `trap_exists` if any trap is called `new`, even the same one. |
| `unknown_command`, `line_too_long`, `too_many_clients` | What they say, and the connection is closed. The first two leave no trap armed. |

### Limits on timing
- **The unit can't see a delay before a line reaches its machine.** That includes a line that's held back or sent again because the machine's buffer for that connection, or its queue of new connections, was full.
- It can't see time that its machine spent asleep, or a new connection's wait while the machine has run out of file descriptors or memory.
- A busy or frozen unit looks less often, so it may refuse a prompt request as `STALE` or `too_late`. Under a flood, a new connection may wait until that ends, and a DISARM on it does nothing until it has its reply. So keep a connection open for DISARM.
- Idle connections cost a little processor time, and several thousand of them make the unit busy.
- It remembers the last 100,000 RENAMEs. An ARM or a RETIRE that may have waited through more than that is `STALE`, whatever they renamed.

## What's proved
A release is *permitted* when the unit has checked a RELEASE and decided to send it. A *setting* is one stay of a trap in the water, from its SET to its HAUL.

- **Only the armed trap.** Only ARM arms and only RELEASE releases, each with the identifier exactly as it's written. A DISARM that gets `OK` clears the arming. A release is permitted only for the trap that was armed in the last minute, under the same identifier, and uses up that arming. It's sent within 2 seconds of being permitted or not at all, and only while the trap still has that identifier. It changes no other trap, and nothing else opens a latch.
- **Only once in each setting.** One RELEASE sends at most one release, and never to a trap whose latch has opened, even if its reply was lost.
- **Not while it's uncertain.** A release is permitted only if the saved trap of that identifier has answered 3 times, and its position is known to 25 m. The count starts at 0 with each SET, and goes up by one for each answer heard and for nothing else.
- **Not under the boat.** A release is permitted only if the course in the last BOAT keeps the boat 30 m from every point of the buoy's circle, less 2 cm for rounding, until a minute after the buoy is up. That BOAT was run in the last 30 seconds, and the CURRENT arrived in the last 30 minutes. The circle holds a buoy that starts anywhere in the trap's circle, drifts with that current, and strays by up to a fifth of the drift. A BOAT that's found to have waited over 2 seconds leaves the boat unknown.
- **An old word doesn't replace a new one.** A BOAT, a CURRENT or an ARM is taken only if no other connection has spoken of the same thing since the earliest that it may have arrived. A DISARM or a refused line counts as speaking. Otherwise the unit forgets the boat, the current or the arming.
- **A refused word takes back the old one.** If a line is read in full and refused, and its first word is BOAT, CURRENT, ARM or DISARM, the unit forgets that subject before it replies. No release is then permitted until a good BOAT, CURRENT or ARM has replaced it.
- **A line that isn't understood disarms.** If a line isn't a command or is too long, the unit clears the arming before it replies.
- **Not too late.** A release is permitted only within 2 seconds of the earliest that its RELEASE may have arrived. It's refused as `too_late` only if it may have waited longer, and is otherwise good.
- **Silence isn't success.** A reply begins with `RELEASED` only if it's to a RELEASE, and the answer to that call, from the trap that it was sent to, said that its latch was open. It names that trap by the identifier that it had when it answered. A trap is never recorded as `released` while it holds its buoy, or as `set` once it has let go.
- **A safe release is permitted, unless the unit is `busy`.** The trap has to be armed, `set` and located, the BOAT and CURRENT fresh, and the RELEASE at most 2 seconds old. The boat's course has to keep 30.03 m outside the buoy's circle, which is no wider than the trap's circle plus a fifth of the drift, to the centimetre.
- **The trap is in its circle,** whatever the simulated sea does to the echoes, and wherever the pings come from.
- **Off the chart only by HAUL.** A trap leaves the water only to go aboard, by a HAUL of exactly its identifier. That's allowed just when it's `released`, its buoy has had time to rise, and the boat is known and in reach. The rise is timed from its last release, or from a restart since then. Only RETIRE forgets a trap, and never one that's in the water.
- **Nothing carries over to another setting.** Each SET starts `set`, with no answers or ranges and the whole landing circle. An ARM or a PING is for the setting that's current when it's run. An arming, a release or an answer counts only for its own setting, even after a RENAME. It's proved that each SET gets a new serial number, but only tested that the unit tells two settings apart by it.
- **A trap that's aboard can be set again,** even in a full unit, and one in the water can't. A new one can be set just when there are fewer than 10,000, counting those aboard.
- **The log.** A haul adds the setting's number, depth, answers, circle and soak, and keeps the nine hauls before it. Setting the trap again keeps its log.
- **A RENAME changes only the identifier.** It's allowed just when `old` is a trap's and `new` isn't, exactly as they're written. The trap is then under `new` and not under `old`, with all that was known of it, its log and the time of its release. No other trap changes, and a refusal changes nothing.
- **An ARM or a RETIRE that's found to be overtaken by a RENAME** leaves no trap armed, or changes nothing. Every RENAME is noted as it's made. Finding it again is only tested.
- **No two traps have the same identifier.** No change gives one trap's identifier to another, in the water or aboard. This is also checked on every save.
- **No change to a trap in the water** moves it, closes its latch, takes back `released`, widens its circle, counts more than one answer or alters its log. These rules are also checked on every save.

### Where the proofs stop
- **They go by the unit's own idea of the earliest that a request may have arrived.** That's only tested, and misses the delays under "Limits on timing".
- Where a rule says that a request is allowed, what's proved is the unit's decision. That a good line gets as far as that decision is only tested.
- They take the word of Stet's libraries, such as the store, the shared state and the listener.
- A proof about a reply says nothing of a request that hits an internal error (a panic), which would close its connection. The largest numbers that a line can give are tested.
- They trust the chart app's BOAT and CURRENT, and that the boat holds its course. They're about the simulated sea, and not a real one.
- The minute after a buoy is up is reckoned as if it were let go when the release is judged. The BOAT's wait, the save and the call's way down can each take up to 2 seconds of it.

### What's only tested
- Which client a request came from, and the earliest that it may have arrived.
- Taking back the boat or the current for a line that's too long, and any line that's left behind when its connection ends.
- The waits for sound, and that `RELEASED` isn't sent if one is cut short.
- That a SET or a PING is for the trap that its line names, and that a SET, a HAUL or a RETIRE that gets `OK` was carried out.
- Reading the numbers in a request, and the wording of each reply, including its circle. Only the `RELEASED` and the identifier after it are proved.
- That a permitted release gets through and is reported as `RELEASED`, and that a few pings give a small circle.
- That no reply calls a trap `set` while its release is being saved, or after that save has failed in a way that may have kept it.
- Which RENAMEs make an ARM or a RETIRE stale.
- When the unit started, that it keeps the time of each release until it stops, and the dates that a soak is worked out from.
- Which traps and hauls TRAPS, ABOARD and LOG list, and that a ping of a hauled trap is reported as `SILENT`.
- That an answer still reaches a trap that's renamed while it's on its way, and which identifier a PING's reply or an `UNCONFIRMED` has.
- Opening the traps that were saved before the unit could haul or rename.
- Clients that act at once, floods, freezes, restarts, crashes and disk faults, including that a RENAME is saved whole or not at all.

Generated runs of the whole server are also compared with a plain model of arming, releasing, pinging, hauling, setting again, retiring and renaming, through lost sound, waits and power cuts.

## The code
| In src/ | |
|-|-|
| main, talk, protocol, commands, replies, refusal | The server and its protocol |
| arrivals | The earliest that a request may have come |
| turns, renames | Whether a request has been overtaken by another word, or by a RENAME |
| acoustics | PING and RELEASE, which wait for sound |
| deck, safety | Arming, and the rules for a release |
| hauling | The rules for a haul |
| trap, logbook, state | What's known of each trap and its past settings, and saving it |
| ranging, search | From echoes to a position |
| boat, buoy, chart | Courses, drift and geometry |
| sea | The simulation of the traps and of sound |

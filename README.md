# Ropeless trap deck unit
A ropeless fish trap keeps its buoy and rope on the seabed until it's called, so that whales can't tangle in them. This TCP server plays the boat's acoustic deck unit, and simulates the traps below. A chart app gives it the boat's position, pings traps, arms one and releases it. Sound takes its real time and is sometimes lost. The unit works out where each trap is, says where its buoy should surface, and refuses a release that isn't safe.

## Running it
This starts a unit whose sea loses no sound:

    stet build
    tmp/main --listen 127.0.0.1:7400 --data tmp/example --call-loss 0 --reply-loss 0

Connect with a line client, such as `nc 127.0.0.1 7400`. Send the lines on the left one at a time, and wait for each reply. Keep going, since a position is only good for 30 seconds. A trap strays as it sinks, so your positions and ranges will differ.

    SET A7 0 0 60       OK
    CURRENT 0.5 -0.2    OK
    BOAT -200 0 0 0     OK
    PING A7             OK A7 state=set depth=60.00 pings=1 east=-12.43 north=0.00 within=58.32 range=201.22
    BOAT 200 0 0 0      OK
    PING A7             OK A7 state=set depth=60.00 pings=2 east=-10.29 north=0.00 within=39.43 range=220.58
    BOAT 0 200 0 0      OK
    PING A7             OK A7 state=set depth=60.00 pings=3 east=-10.21 north=-30.72 within=2.06 range=239.22
    ARM A7              OK A7
    RELEASE A7          RELEASED A7 east=19.79 north=-42.72 within=8.53 rise=60.00

The first two pings fit a place on each side of the boat's line, so it takes the third to find the trap. Wait a minute for the buoy to rise, and then haul it:

    BOAT 20 -40 0 0     OK
    HAUL A7             OK A7 state=aboard settings=1

`--data` names the folder where the traps are saved, which is `data` by default. Remove it to run the example again. `--call-loss` and `--reply-loss` are the percentages of calls and replies that are lost, and each is 10 by default.

There's no sign-in, so listen only where everyone may release traps.

The exit code is 0 after a clean stop, 2 for a bad option, 3 if another unit is using the data, 4 if the data is damaged, and 1 for any other failure, such as a port that's taken.

Keep a copy of the data, for two reasons. If its journal is cut short after a crash, the unit takes that for an unfinished write, and opens without its last traps. And an earlier version may refuse data that this one has added to.

## The protocol
A request is one line of words, of at most 256 bytes. Positions are metres east and north on a flat grid, such as one UTM zone, up to ±10,000,000. Speeds are metres a second, up to ±20 each way. Numbers have at most two decimal places. An identifier is 1 to 32 letters, digits and hyphens, and case matters. A *setting* is one stay of a trap in the water, from its SET to its HAUL.

| Request | Reply | What it does |
|-|-|-|
| `BOAT east north east_speed north_speed` | `OK` | It gives the boat's position and its velocity over the ground, which are good for 30 seconds. |
| `CURRENT east_speed north_speed` | `OK` | It gives the way that the water flows, which is good for 30 minutes. |
| `SET id east north depth` | `OK` | It drops a new trap, or one that's aboard, in 1 to 1,000 m of water. Either starts with no pings. |
| `PING id` | `OK trap range=…` or `SILENT id` | It calls a trap, and waits up to 5 seconds for the answer. |
| `TRAP id` | `OK trap` or `OK aboard` | It says what's known of a trap. |
| `TRAPS [after]` | `OK n`, then n lines of `trap` | It lists up to 100 of the traps in the water, by identifier. |
| `BUOY id` | `OK buoy` | It says where the buoy should surface if it's released now. |
| `ARM id` | `OK id` | It arms this trap and no other, under this identifier, for one minute and one release. |
| `DISARM` | `OK` | It leaves no trap armed. |
| `RELEASE id` | `RELEASED buoy` or `UNCONFIRMED buoy` | It sends the release, and waits up to 5 seconds for the trap to confirm it. |
| `HAUL id` | `OK aboard` | It says that a released trap is on deck. |
| `ABOARD [after]` | `OK n`, then n lines of `aboard` | It lists up to 100 of the traps aboard, by identifier. |
| `LOG id` | `OK n`, then n lines of `haul` | It lists a trap's last 10 hauls, newest first. |
| `RETIRE id` | `OK` | It forgets a trap that's aboard, and its log. |
| `RENAME old new` | `OK` | It corrects any trap's identifier, keeps all else, and frees `old` at once. |

Only PING and RELEASE make a sound. The sections below explain the other replies, which are `ERR`, `FAULT` and `STALE`. Those above are made of these parts:
- `trap` is `id state=… depth=… pings=… east=… north=… within=…`. The trap is at most `within` metres from that point, and `pings` counts its answers. Its `state` is `set`, `unconfirmed` or `released`.
- `buoy` is `id east=… north=… within=… rise=…`. That's the trap's circle, moved by the drift and widened by a fifth of it, and the seconds that the buoy takes to come up.
- `aboard` is `id state=aboard settings=…`, which counts the times that it has been set.
- `haul` is `id setting=… depth=… pings=… east=… north=… within=… soak=…`, with the trap as TRAP last showed it. `soak` is the whole seconds from SET to HAUL by the calendar, and is never below 0. It's `unknown` for a setting that was saved before the unit could haul.

### Refusals
A refused request gets `ERR` and a reason. No sound was sent, and nothing has changed except as "Bad lines" says.

| Reason | Meaning |
|-|-|
| `not_armed` | This isn't the trap that's armed. |
| `position_uncertain` | The trap has answered fewer than 3 times, or its `within` is over 25 m. |
| `under_boat` | On its present course, the boat would come within 30 m of the buoy's circle between now and a minute after the buoy is up. |
| `boat_unknown`, `current_unknown` | The unit needs a new BOAT or CURRENT. |
| `already_released`, `not_released`, `release_unconfirmed` | ARM and RELEASE need a trap that's `set`, and HAUL needs one that's `released`. |
| `still_rising` | The trap's `rise` hasn't passed since its last release was sent, or since the unit restarted if that was later. |
| `too_far` | The boat is more than 100 m plus the trap's depth from the point that TRAP shows. A HAUL's other refusals come first, and `boat_unknown` is the last of those. |
| `aboard`, `not_aboard` | PING, BUOY, ARM, RELEASE and HAUL need a trap that's in the water, and RETIRE needs one that's aboard. |
| `unknown_trap`, `trap_exists` | No trap has this identifier, or one already does. RENAME checks `old` first, and refuses to rename a trap to itself. |
| `too_many_traps` | There are already 10,000 traps, counting those aboard. |
| `busy` | The unit is listening for the answer to another connection's call. |
| `too_late` | The RELEASE may have waited for over 2 seconds. Every other refusal comes first, and you can send it again. |
| `bad_arguments` | An argument is missing, extra, malformed or out of range. |
| `unknown_command`, `line_too_long` | The line isn't a command in UTF-8, or is too long. The connection is closed. |
| `too_many_clients` | The unit is full. It closes the connection, and hears none of its lines. |

### When a release is in doubt
A release is *permitted* when the unit has checked a RELEASE and decided to send it. From then on DISARM can't stop it, and the trap is `unconfirmed` until it answers.

The reply `UNCONFIRMED` means that the call or its answer was lost, so **the buoy may be rising.** Keep clear, and ping until the trap answers. It's then `released`, or else it's `set` and can be armed again. Do the same if you lose the connection during a RELEASE, or get `FAULT storage`.

`FAULT storage` means that the disk failed or fell far behind, so a request may or may not have taken effect. Unless a release surely wasn't sent, its trap stays `unconfirmed` until a ping's answer is saved. After a restart it's `unconfirmed` if the disk kept the release, and otherwise it's `set`, with its latch closed.

### Bad lines
A line that isn't carried out may have been meant to correct an earlier one. That covers a line that's refused, and one that's unfinished or still queued when its connection ends.
- If its first word is BOAT or CURRENT, the boat or the current is unknown until a good one comes. If it's ARM or DISARM, no trap is armed.
- A line that gets `unknown_command` or `line_too_long` also counts as a DISARM, even if it's blank. So does a whole line that would have got either, if its connection is lost first.
- Only the first 64 KB of a queue count, and lines behind one that isn't a command or gets `unknown_command` are ignored. A web browser's request gets no reply, and changes nothing.

### Requests that wait
A connection's requests run in order, so one can wait behind a PING or a RELEASE. Its wait counts from when the unit last saw that the connection had none queued, or hadn't connected yet. That includes any time for which the line was coming in, a new connection was waiting to be taken up, or the unit was busy or frozen. The wait comes out of an ARM's minute or a CURRENT's 30, but a BOAT counts from when it's run.

A request gets `STALE` in place of `OK` if it may be out of date:
- A BOAT is stale if it may have waited for over 2 seconds, and a CURRENT or an ARM is if its wait has used up its time.
- A BOAT, a CURRENT or an ARM is stale if another connection spoke of the same thing while it may have been waiting, even by a DISARM or a bad line. So if the unit can't tell which came first, the one that's run second is stale. A DISARM never is.
- An ARM or a RETIRE that's otherwise good is stale if another connection's RENAME gave its identifier to any trap while it may have been waiting.

A stale RETIRE changes nothing, and any other stale request counts as a bad line. Check what you mean, and send it again. To avoid `STALE`, wait for each reply or give positions a connection of their own, and leave half a second between two connections' words on one subject, or after another's RENAME.

A RELEASE isn't stopped by a line that's queued behind it, by hanging up, or by a line that's still queued on another connection. So wait for a DISARM's reply, or send it ahead on the same connection.

Otherwise a request is about whichever trap and setting have its identifier when it's run. A PING or a RELEASE that's under way still counts if its trap is renamed, and any reply but `SILENT` has the new identifier. A PING whose trap is hauled gets `SILENT`, even if the identifier has been set again.

### Limits on timing
- The unit can't see a delay before a line reaches its machine, even one that's due to that machine's full buffer or full queue of new connections.
- It can't see time that its machine spent asleep, or a new connection's wait while the machine has run out of file descriptors or memory.
- A quiet unit looks every 50 ms, so it may count a wait as that much too long, or about 100 ms on a new connection. A busy or frozen one looks less often, so it may call a prompt request `STALE` or `too_late`.
- Under a flood, a new connection may wait until that ends, and a DISARM on it does nothing until it has its reply. So keep a connection open for DISARM.
- Idle connections cost a little processor time, and several thousand of them make the unit busy.
- The unit remembers the last 100,000 RENAMEs. An ARM or a RETIRE that may have waited through more is stale, whatever they renamed.

## What's proved and what's tested
### The promises in SPEC.md
**Only the armed trap is released.** It's proved that only ARM arms and only RELEASE releases, each with the identifier exactly as it's written, and that a DISARM which gets `OK` disarms. A release is permitted only for the setting that was armed in the last minute, under the same identifier, and uses up that arming. It's sent within 2 seconds of being permitted or not at all, and only while the trap has that identifier. It changes no other trap, and nothing else opens a latch.

**It's released only once.** It's proved that one RELEASE sends at most one release, and never to a trap whose latch has opened, even if its reply was lost.

**It isn't released while its position is uncertain.** It's proved that a release is permitted only if the trap has answered 3 times in this setting and is known to 25 m. The trap really is in its circle, whatever the simulated sea does. That a few pings give a small circle is only tested.

**It isn't released under the boat.** It's proved that a release is permitted only if the last BOAT's course keeps 30 m from the buoy's circle, less 2 cm for rounding, until a minute after the buoy is up. That BOAT was run in the last 30 seconds, and the CURRENT arrived in the last 30 minutes. The circle holds any buoy that strays by up to a fifth of its drift. The BOAT's wait, the save and the call's way down can each take up to 2 seconds of that minute.

**Silence is never reported as a release.** It's proved that a reply begins with `RELEASED` only if that trap's answer to that RELEASE said that its latch was open, and that it has the identifier that the trap then had. A trap is never recorded as `released` while it holds its buoy, or as `set` once it has let go. It's only tested that no reply says `set` while a release is being saved or after that save has failed, and that `RELEASED` isn't sent if the wait for sound is cut short.

### The other rules
- **Safe releases.** It's proved that a prompt RELEASE of a trap that's armed, `set` and located is permitted, so long as the unit isn't busy, the BOAT and CURRENT are fresh, and the boat keeps 30.03 m from the buoy's circle. That it then gets through and is reported is only tested.
- **Waits.** It's proved that a BOAT, CURRENT or ARM that's stale by its wait or by another connection's word leaves its subject forgotten. A RELEASE that may have waited for over 2 seconds is never permitted, and no other gets `too_late`. Who sent a request, and how long it may have waited, are only tested.
- **Bad lines.** It's proved that a line that's read and refused takes back its subject before its reply, and that one which isn't a command or is too long disarms. The rest of what a long, unfinished or queued line takes back is only tested.
- **Hauling.** It's proved that only a HAUL of its identifier takes a trap out of the water, just when it's released, risen and in reach. That adds the setting to its log, which is kept when it's set again. Only RETIRE forgets a trap, and only one that's aboard. The times of a restart, a release and a soak that these go by are only tested.
- **Setting.** It's proved that a SET is allowed just for a trap that's aboard, or a new one that there's room for. It starts afresh with a new serial number, and an arming, a release or an answer counts only for its own setting. That the unit tells settings apart by that number is only tested.
- **Renaming.** It's proved that a RENAME is allowed just when `old` is a trap's and `new` isn't, and changes only the identifier. An ARM or a RETIRE that's found to be overtaken by one arms or retires nothing. Finding that out, and following a renamed trap with an answer that's on its way, are only tested.
- **Every change.** It's proved, and checked on every save, that no two traps share an identifier. Likewise, no change to a trap in the water moves it, closes its latch, takes back `released`, widens its circle, counts more than one answer or alters its log.

### Where the proofs stop
The proofs are about the simulated sea. They trust the chart app's BOAT and CURRENT, that the boat holds its course, and Stet's libraries. Where a rule says that a request is allowed, they cover the unit's decision, and not that a good line gets that far. They say nothing of the reply to a request that hits an internal error, which would close its connection.

These are only tested:
- The numbers in a request are read correctly, up to the largest. A SET or a PING is for the trap that it names, and a SET, HAUL or RETIRE that gets `OK` was carried out.
- Sound takes its time, each list has the right lines, and each reply is worded as above, including its circle, its identifier and `SILENT`.
- Data from earlier versions opens.
- The rules hold through clients that act at once, floods, freezes, restarts, crashes and disk faults, and a RENAME is saved whole or not at all.

Generated runs of the whole server are also compared with a plain model, through lost sound, waits and power cuts.

## Working on it
These run the proofs, and then the tests and the scripts in test/, which need Python 3. Plain `stet test` is quicker.

    stet prove --thorough
    stet test --thorough --scripts

NOTES.md has the rules that must always hold, and the finer ones that this page leaves out.

| In src/ | What it's for |
|-|-|
| main, talk, protocol, commands, replies, refusal | They serve connections, and read, run and answer each request. |
| bad_lines | It decides what a line takes back if it isn't carried out. |
| arrivals, turns, renames | They work out when a request came, and what may have overtaken it. |
| deck, latest | They keep the boat, the current and the arming, and permit releases. |
| safety, hauling | They have the rules for a release and for a haul. |
| acoustics | It sends pings and releases, and waits for their sound. |
| trap, logbook, state | They keep and save what's known of each trap. |
| ranging, search | They turn echoes into a position. |
| boat, buoy, chart | They work out courses, drift and geometry. |
| sea | It simulates the traps and the sound. |
| scenes/ | These tests run the whole server, with a file for each subject. |

# Reviews

## 2027-01-07, at 554dce0
One bug was found. Everything here was run on the built program over loopback, with no sound lost.

### Bug: an earlier ARM or BOAT on one connection undoes a later DISARM or BOAT on another
Open connections 1 and 2, and locate A7 as TICKET.md says. Send the first three lines in this order,
without waiting for replies, and with TCP_NODELAY. Read all three replies, and then send the last.

| Connection | Request | Reply | Right reply |
|-|-|-|-|
| 1 | `TRAP A7` | `OK A7 …` | |
| 2 | `ARM A7` | `OK A7` | `STALE`, or `OK A7` if it's run before the DISARM |
| 1 | `DISARM` | `OK` | |
| 1 | `RELEASE A7` | **`RELEASED A7 …`** | `ERR not_armed` |

The DISARM was the last word to reach the unit, and it had its reply. NOTES.md's rules 7 and 8 say
that the ARM can't replace it, and README.md says that an overtaken ARM gets `STALE`.

Positions do the same. With `BOAT 0 300 0 0` in place of the ARM and `BOAT 0 0 0 0` in place of the
DISARM, both get `OK`. Then `ARM A7` and `RELEASE A7` get **`RELEASED`**, though the latest position
has the boat over the trap. The right reply is `ERR under_boat` or `ERR boat_unknown` (rules 4 and 7).

Each happened in 20 tries of 20, on a unit with nothing else to do. There the lines have to be close
together: it didn't happen in 200 tries with 1 ms between them, or in 500 without the TRAP. A short
pause of the unit (SIGSTOP and SIGCONT, around the three lines) lets them be far apart. The trap
stayed armed in 10 tries of 10 with a pause of 0.45 s, in 4 of 10 with 0.8 s, and in none with 1.2 s.

### For the owner to decide
README.md or NOTES.md allows all but the last of these. Each was seen, and could hurt.
- **A RELEASE on a new connection can go out long after it was sent.** With A7 armed and the unit
  frozen, a client connected and sent `BOAT 0 300 0 0` and `RELEASE A7`. Eight seconds later the
  chart app sent `BOAT 0 0 0 0`. When the unit woke it released A7, and called the newer BOAT
  `STALE`. Rules 4, 7 and 9 make no exception for this. It matters to an app that connects for each
  request.
- **A mistyped DISARM leaves the trap armed.** `disarm`, or a blank line and then `DISARM`, gets
  `ERR unknown_command` and closes the connection. A RELEASE on another one then goes out.
- **A queued ARM can arm a trap that took its identifier meanwhile.** `ARM A7` waited behind a silent
  ping, while another connection sent `RENAME A7 A17` and `RENAME B7 A7`. It got `OK A7`, and
  `RELEASE A7` released the trap that had been B7. Should that ARM be `STALE`?
- **BUOY moves a buoy that's already released.** After a release in a current of 2 m/s east,
  `CURRENT -2 0` moved its BUOY by 20 m, with `within=4.14`. The error grows with the depth, and
  nothing can show the RELEASE's own forecast again.
- **Anyone who can reach the port can release a trap,** even on another connection's arming.
- **A journal that's cut short after a crash loses traps, and the unit still starts.** Cut in half
  after `kill -9`, it opened with 17 of 50 traps, and only logged that 71 bytes were removed. The
  store takes that for an unfinished write. After a clean stop, the same cut is refused.

### What else was tried, and was right
- Odd numbers and text: signs, exponents, the limits of 64 bits, Unicode spaces, invalid UTF-8, lines
  of 70 KB, a RELEASE cut off before its line's end, and traps named `-`, `OK` and `RELEASED`.
- 147 traps, 1 to 1,000 m deep, pinged from up to 1,200 m away, some near a corner of the chart. Each
  circle fitted its ranges, and none grew.
- Renames around armings, releases and hauls, including on data from both earlier versions.
- 10,000 traps aboard, all renamed in 2.5 s and all set again in 2.6 s, in 10 MB. That data was made
  by a copy of the program that didn't wait for sound.
- 25 kills during 300,000 renames from 8 clients, on a full unit with half of its traps aboard. No
  trap or acknowledged rename was lost, and no trap was doubled.
- Writes that fail during a RENAME, a RELEASE, a PING and a SET, a shutdown during a RELEASE, two
  units on one folder, a folder reached by a link, and one replaced while in use.
- 13 million requests on one connection.

## 2027-01-07, a second review, at d4514ac
Two more bugs were found, and each needs bad conditions: a flood of requests, or a failing disk. The
code hasn't changed since the review above, whose bug I didn't try again. Everything here was run on
the built program over loopback, with no sound lost, unless it says otherwise.

### Bug: under load, an old line on a new connection is taken as fresh, and releases under the boat
Locate A7 as TICKET.md says, on connection 1, and set 100 other traps. From another process, open
1,000 connections that each send 5,000 `TRAPS` lines at once and read the replies, and close them
after 12 s. A second after that flood starts, open connection 2.

| Time | Connection | Request | Reply | Right reply |
|-|-|-|-|-|
| 0 s | 2 | `BOAT 0 300 0 0` | **`OK`**, at 11.6 s | `STALE` |
| 1 s | 1 | `BOAT 0 0 0 0` | `OK`, at once | |
| 11.6 s | 1 | `ARM A7`, then `RELEASE A7` | **`RELEASED A7 …`** | `ERR boat_unknown` or `ERR under_boat` |

The latest position had the boat over the trap, and had its reply 10 s before the older one replaced
it. That breaks NOTES.md's rules 4, 7 and 8. The other words do the same:
- `ARM A7` on connection 2 and `DISARM` on 1 leave the trap armed, and it's released (rules 7 and 8).
- With A7 armed, `RELEASE A7` on connection 2 gets `RELEASED` after 12 s, and not `ERR too_late`
  (rule 9). Ten seconds after it was sent, TRAP still showed the trap as `set`.

It happened in 14 tries of 14, and less surely when connection 2 opened later in the flood. It
happened once with 850 connections, and never with 700 or fewer. The wait lasts as long as the flood
does: a BOAT that was 42 s old got `OK`, and the trap was released on it.

Making a new caller wait is fair, but acting on its line as if it hadn't waited isn't. None of
README.md's exceptions applies. The unit's machine had acknowledged the line within 0.3 s, the unit
wasn't frozen, and the two lines were a second apart.

### Bug: after a RELEASE gets `FAULT storage`, the unit calls the trap `set`, though it has let go
Locate A7, at a depth of 60 m, and arm it. Then have the disk take a write but fail to sync or
truncate, as one might that goes read-only after an error:

    strace -f -o /dev/null -e inject=fdatasync,ftruncate:error=EIO -p PID

| Request | Reply | Right reply |
|-|-|-|
| `RELEASE A7` | `FAULT storage` | |
| `TRAP A7` | **`OK A7 state=set …`** | `state=unconfirmed`, or a fault |
| `HAUL A7` | **`ERR not_released`** | `ERR release_unconfirmed`, or a fault |
| `ARM A7` | **`OK A7`** | `ERR release_unconfirmed`, or a fault |
| Stop the unit, and start it on a sound disk | | |
| `TRAP A7` | `OK A7 state=unconfirmed …` | |
| `BOAT 0 300 0 0`, then `PING A7` | `OK A7 state=released …` | |

That one RELEASE opened the latch, so the buoy was rising while the chart showed the trap as `set`.
Rule 5 says that I'm never told that. README.md says to treat the FAULT as `UNCONFIRMED`, but the
unit's next reply contradicts it, and another connection never sees the FAULT at all.

It happened in 6 tries of 6, with SIGTERM or `kill -9`, and with TRAP asked 0, 3 or 20 s after the
RELEASE. It didn't happen if only the sync failed, or if the disk recovered before the unit stopped.
The release was then undone, so `set` was true. The tests' `set_disk_fault(:error)` doesn't show it.

### For the owner to decide
NOTES.md or README.md allows each of these. Each was seen, and could hurt.
- **A queued RETIRE can throw away another trap's log.** With A7 and B7 aboard, `RETIRE A7` waited
  behind a silent ping, while another connection sent `RENAME A7 A17` and `RENAME B7 A7`. It got `OK`,
  and forgot the trap that had been B7. Unlike the queued ARM above, that can't be taken back.
- **A RENAME between two pages of TRAPS can leave a trap off the chart.** With 150 traps, and
  `RENAME T140 A140` after the first page, the pages listed 149, and nothing said so.
- **More ways to mistype a DISARM leave the trap armed:** a byte order mark before it, or a NUL, a
  semicolon or a no-break space straight after it. Each gets `ERR unknown_command`.

### What else was tried, and was right
- 160 freezes of 2.3 s at random moments, on idle and busy units with up to 1,500 connections. Each
  BOAT that was sent meanwhile on an open connection got `STALE`.
- Syncs that fail once, keep failing or take 100 s during a RELEASE, apart from the bug above. A
  failed sync, and the store's recovery from it, didn't shorten a buoy's rise.
- A bit flipped at each of 700 places in the journal, and each data file removed or emptied, after a
  kill and after a clean stop. The unit refused to start, or had every trap as it was.
- Connections that close, half close or reset around a line or a ping. None was left open or used the
  processor, and a DISARM that was unfinished, too long or left behind still disarmed.
- A listener that's full of used, silent or half-spoken connections. A newcomer was served or got
  `too_many_clients` within a second.
- 250,000 random requests on 8 units, each with 5 clients on 4 traps and with the default loss of
  sound. No connection was dropped, each log's settings were in order, and a kill lost nothing.
- Paging through 3,000 identifiers of mixed length and case, and numbers such as `1,500` and `-0.05`.
- In a scratch scene, the date moving 20 years either way between an ARM and its RELEASE and HAUL.

A machine that sleeps with a trap armed, which README.md names as a gap, couldn't be tried here.

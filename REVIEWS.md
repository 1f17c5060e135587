# Reviews

## 2027-01-07, at 554dce0
One bug was found. Everything here was run on the built program over loopback, with no sound lost.

### Bug: an earlier ARM or BOAT on one connection undoes a later DISARM or BOAT on another
Open connections 1 and 2, and locate A7 as TICKET.md says. Send the first three lines in this order,
without waiting for replies, and with TCP_NODELAY. Read all three replies, and then send the last.

| Connection | Request | Reply | Right reply |
|-|-|-|-|
| 1 | `TRAP A7` | `OK A7 …` | |
| 2 | `ARM A7` | `OK A7` | `STALE`, or `OK A7` if it's run before the DISARM |
| 1 | `DISARM` | `OK` | |
| 1 | `RELEASE A7` | **`RELEASED A7 …`** | `ERR not_armed` |

The DISARM was the last word to reach the unit, and it had its reply. NOTES.md's rules 7 and 8 say
that the ARM can't replace it, and README.md says that an overtaken ARM gets `STALE`.

Positions do the same. With `BOAT 0 300 0 0` in place of the ARM and `BOAT 0 0 0 0` in place of the
DISARM, both get `OK`. Then `ARM A7` and `RELEASE A7` get **`RELEASED`**, though the latest position
has the boat over the trap. The right reply is `ERR under_boat` or `ERR boat_unknown` (rules 4 and 7).

Each happened in 20 tries of 20, on a unit with nothing else to do. There the lines have to be close
together: it didn't happen in 200 tries with 1 ms between them, or in 500 without the TRAP. A short
pause of the unit (SIGSTOP and SIGCONT, around the three lines) lets them be far apart. The trap
stayed armed in 10 tries of 10 with a pause of 0.45 s, in 4 of 10 with 0.8 s, and in none with 1.2 s.

### For the owner to decide
README.md or NOTES.md allows all but the last of these. Each was seen, and could hurt.
- **A RELEASE on a new connection can go out long after it was sent.** With A7 armed and the unit
  frozen, a client connected and sent `BOAT 0 300 0 0` and `RELEASE A7`. Eight seconds later the
  chart app sent `BOAT 0 0 0 0`. When the unit woke it released A7, and called the newer BOAT
  `STALE`. Rules 4, 7 and 9 make no exception for this. It matters to an app that connects for each
  request.
- **A mistyped DISARM leaves the trap armed.** `disarm`, or a blank line and then `DISARM`, gets
  `ERR unknown_command` and closes the connection. A RELEASE on another one then goes out.
- **A queued ARM can arm a trap that took its identifier meanwhile.** `ARM A7` waited behind a silent
  ping, while another connection sent `RENAME A7 A17` and `RENAME B7 A7`. It got `OK A7`, and
  `RELEASE A7` released the trap that had been B7. Should that ARM be `STALE`?
- **BUOY moves a buoy that's already released.** After a release in a current of 2 m/s east,
  `CURRENT -2 0` moved its BUOY by 20 m, with `within=4.14`. The error grows with the depth, and
  nothing can show the RELEASE's own forecast again.
- **Anyone who can reach the port can release a trap,** even on another connection's arming.
- **A journal that's cut short after a crash loses traps, and the unit still starts.** Cut in half
  after `kill -9`, it opened with 17 of 50 traps, and only logged that 71 bytes were removed. The
  store takes that for an unfinished write. After a clean stop, the same cut is refused.

### What else was tried, and was right
- Odd numbers and text: signs, exponents, the limits of 64 bits, Unicode spaces, invalid UTF-8, lines
  of 70 KB, a RELEASE cut off before its line's end, and traps named `-`, `OK` and `RELEASED`.
- 147 traps, 1 to 1,000 m deep, pinged from up to 1,200 m away, some near a corner of the chart. Each
  circle fitted its ranges, and none grew.
- Renames around armings, releases and hauls, including on data from both earlier versions.
- 10,000 traps aboard, all renamed in 2.5 s and all set again in 2.6 s, in 10 MB. That data was made
  by a copy of the program that didn't wait for sound.
- 25 kills during 300,000 renames from 8 clients, on a full unit with half of its traps aboard. No
  trap or acknowledged rename was lost, and no trap was doubled.
- Writes that fail during a RENAME, a RELEASE, a PING and a SET, a shutdown during a RELEASE, two
  units on one folder, a folder reached by a link, and one replaced while in use.
- 13 million requests on one connection.

# Notes

## Open questions
None.

## Rules that must always hold
1. Only the trap whose exact identifier I armed is released.
2. A trap is released only once each time that it's set, even if replies are lost or the unit
   restarts.
3. No trap is released while its position is too uncertain.
4. No trap is released if its buoy would rise under my boat, where it is or where it's heading.
5. I'm never told that a trap was released unless the trap itself said so, or that it's set while
   its buoy may be rising.
6. A trap really is inside the circle that my chart shows for it.
7. My latest BOAT, CURRENT, ARM or DISARM is never replaced by one that reached the unit earlier, on
   any connection.
8. Once I've sent a BOAT, CURRENT, ARM or DISARM, no later RELEASE relies on the one that it was
   meant to replace or cancel, even if it was refused. It counts once it has had its reply, or if it
   came earlier on the RELEASE's own connection. A RELEASE doesn't wait for other connections' queues.
9. No release is permitted if my RELEASE may have waited for over 2 seconds, counting the wait before
   the unit took up its connection.
10. A trap leaves my chart only by HAUL, after it has said that it's released and its buoy has had
    time to rise.
11. No arming, answer, range or release from one setting counts toward another, even if the
    identifier was retired in between, or passed to another trap by RENAME.
12. A RENAME never loses a trap or its log, and never makes two of one, even if the power fails.
13. No two traps ever have the same identifier.

## Other rules
- A position is too uncertain with fewer than 3 answered pings, or beyond 25 m. The boat has to keep
  30 m from anywhere that the buoy may surface. A buoy is taken to rise at 1 m/s.
- Positions are on a flat grid, as in one UTM zone. The chart app converts from latitude and
  longitude.
- A BOAT, CURRENT or ARM that may be out of date gets `STALE`, and its subject is forgotten. If the
  unit can't tell which of two connections' words came first, that's the one that's run second.
- Every line that gets `unknown_command` or `line_too_long` counts as a DISARM, and so does a whole
  line that would have if its connection hadn't been lost. An unfinished line goes by its first word,
  and a web browser's request, which gets no reply, changes nothing.
- BOAT doesn't carry the time of its fix, so one that was held up in the network counts as fresh.
- A RELEASE gets `busy` for as long as another connection has pings queued.
- A trap may be named `RELEASED`, and its line in a list or a log then begins with that word.
- BUOY always uses the latest current, even for a buoy that's already up. Only the reply to RELEASE
  says where that one should have surfaced.
- There's no sign-in. Anyone who can reach the port can arm and release.
- All connections share one unit, so any of them can use or replace another's arming.
- A restart forgets the boat, the current and the arming. It keeps the traps, their positions and
  their logs.
- A BOAT that isn't `STALE` counts from when it's run. A RELEASE or a HAUL is judged when it's run.
- A HAUL is never `too_late` or `busy`, and needs no arming or current. It goes by where the boat is
  reckoned to be, and leaves another trap's arming alone.
- A buoy's rise is timed on the steady clock, so changing the date doesn't shorten it. A soak goes by
  the date when its SET and its HAUL were run, so changing the date does change that.
- `still_rising` counts from when the release was sent, and doesn't allow for the call's way down.
  A RENAME doesn't restart or shorten the wait.
- An arming is for one trap under one identifier (rules 1 and 11). After `ARM A7` and
  `RENAME A7 A17`, A17 isn't armed, and nor is another trap that becomes A7. The arming isn't
  cancelled, so it's good again if the trap is renamed back within its minute.
- An ARM or a RETIRE that's otherwise good gets `STALE` if another connection's RENAME gave its
  identifier to a trap while it may have been waiting, whichever trap has it by then. That ARM counts
  as a DISARM, and that RETIRE changes nothing. Other requests go to whichever trap has the identifier.
- The answer to a PING or a RELEASE that's under way counts for its trap, even if that's renamed
  meanwhile. The reply has the new identifier, since the old one may be another trap's by then (rules
  5 and 6). `SILENT` repeats the one that was asked for.
- A trap that's renamed between two pages of TRAPS or ABOARD may be on both, or on neither.
- A PING whose trap is hauled gets `SILENT` when its echo would have come. If the echo came before
  the HAUL was run, the answer counts, and is in the log.
- Only a reply's first line has its verdict.
- A RELEASE whose trap is renamed after it's permitted, but before it's sent, isn't sent. It gets
  `unknown_trap`, or `not_armed` if another trap has the identifier, and uses up the arming.
- Any other refused RELEASE keeps the arming. One that ends in `FAULT storage` uses it up. That's
  the reply if the disk holds a release back for over 2 s, and it's then never sent.
- After a RELEASE gets `FAULT storage`, its trap is `unconfirmed` unless the release surely wasn't
  sent. That lasts until an answer from the trap is saved, or until a restart, when the disk decides.
- A trap lands within 30 m plus half its depth of where it was dropped, and stays there until it's
  hauled. The unit knows its depth exactly. It still answers pings after it's released.
- Sound travels at 1,497 to 1,503 m/s, and a trap answers after 250 ms. Beyond 1,500 m sound fades,
  and at 3,000 m nothing is heard.
- Both legs of an echo are measured from where the boat was when it called.
- A range is trusted to 1 m plus 0.25%. A trap's `within` never grows during a setting.
- A buoy's circle is its trap's, moved by the drift and widened by a fifth of that drift.
- A connection that's silent for 30 minutes is closed, as is one whose line takes over 30 s to come.

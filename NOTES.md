# Notes

## Open questions
None.

## Rules that must always hold
1. Only the trap whose exact identifier I armed is released.
2. A trap is released only once each time that it's set, even if replies are lost or the unit
   restarts.
3. No trap is released while its position is too uncertain.
4. No trap is released if its buoy would rise under my boat, where it is or where it's heading.
5. I'm never told that a trap was released unless the trap itself said so, or that it's set while
   its buoy may be rising.
6. A trap really is inside the circle that my chart shows for it.
7. My latest BOAT, CURRENT, ARM or DISARM is never replaced by one that reached the unit earlier, on
   any connection. Even if it was refused, no RELEASE relies on the one that it was meant to replace
   or cancel, once it has had its reply or if it came earlier on the RELEASE's own connection.
8. No release is permitted if my RELEASE may have waited for over 2 seconds, counting the wait before
   the unit took up its connection.
9. A trap leaves my chart only by HAUL, after it has said that it's released and its buoy has had
   time to rise.
10. No arming, answer, range or release from one setting counts toward another, even if the
    identifier was retired in between, or passed to another trap by RENAME.
11. No two traps ever have the same identifier, and a RENAME never loses a trap or its log or makes
    two of one, even if the power fails.

## Other rules
- All connections share one unit, so any of them can use or replace another's arming.
- A restart forgets the boat, the current and the arming.
- A connection that's silent for 30 minutes is closed, as is one whose line takes over 30 s to come.
- Only a reply's first line has its verdict. A later one may begin with `RELEASED`, if that's a
  trap's identifier.
- A trap that's renamed between two pages of TRAPS or ABOARD may be on both, or on neither.
- A RELEASE gets `busy` for as long as another connection has pings queued.
- A refused RELEASE keeps the arming, but one that has been permitted uses it up even if it's never
  sent. That happens if the disk holds it back for over 2 s (`FAULT storage`), or if its trap is
  renamed first (`unknown_trap`, or `not_armed` if another trap has the identifier).
- A RENAME doesn't cancel an arming, so that's good again if the trap is renamed back within its
  minute.
- A buoy is taken to rise at 1 m/s from when its release was sent, with no allowance for the call's
  way down. Changing the date doesn't shorten that, though it does change a soak.
- BUOY always uses the latest current, even for a buoy that's already up. Only the reply to RELEASE
  says where that one should have surfaced.
- A HAUL goes by where the boat is reckoned to be when it's run, however long it has waited. It needs
  no arming or current, is never `busy`, and leaves another trap's arming alone.
- A PING whose trap is hauled gets its `SILENT` when the echo would have come. An echo that came
  before the HAUL was run counts, and is in the log.
- A trap lands within 30 m plus half its depth of where it was dropped, and stays there until it's
  hauled. The unit knows its depth exactly. It still answers pings after it's released.
- Sound travels at 1,497 to 1,503 m/s, and a trap answers after 250 ms. Beyond 1,500 m sound fades,
  and at 3,000 m nothing is heard.
- A range is trusted to 1 m plus 0.25%, and both legs of its echo are measured from where the boat
  was when it called.

# Notes

## Open questions
SPEC.md is a brief, so these were decided here. The owner may want them otherwise.

- **Are the safety margins right for this boat and gear?** A position is too uncertain with fewer
  than 3 answered pings, or beyond 25 m. The boat has to keep 30 m from anywhere that the buoy may
  surface. A buoy is taken to rise at 1 m/s.
- **Can a trap be hauled and set again?** "Only once" is read strictly: an identifier stays
  released for good, so a trap that's set again needs a new one.
- **Is a flat grid enough?** Positions are metres east and north, as in one UTM zone. The chart app
  converts from latitude and longitude.
- **Who may connect?** There's no sign-in. Anyone who can reach the port can arm and release.

## Rules that must always hold
1. Only the trap whose exact identifier I armed is released.
2. A trap is released only once, even if replies are lost or the unit restarts.
3. No trap is released while its position is too uncertain.
4. No trap is released if its buoy would rise under my boat, where it is or where it's heading.
5. I'm never told that a trap was released unless the trap itself said so.
6. A trap really is inside the circle that my chart shows for it.

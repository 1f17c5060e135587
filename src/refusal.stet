// Why a request was refused. The client gets "ERR" and the case's name. No sound has gone out, and
// nothing has changed but what `bad_lines.take_back` forgets.
pub type Refusal =
  | unknown_command
  | bad_arguments  // There are too many or too few, or one is malformed or out of range.
  | unknown_trap
  | trap_exists
  | too_many_traps
  | boat_unknown        // There has been no BOAT lately.
  | current_unknown     // There has been no CURRENT lately.
  | not_armed           // This trap isn't the one that was armed in the last minute.
  | position_uncertain  // The trap needs more pings, from other sides.
  | under_boat          // The buoy could surface too near the boat, or its course.
  | already_released
  | release_unconfirmed  // The last release got no answer. A PING that's answered settles it.
  | busy                 // The unit is listening for the answer to another client's call.
  | too_late             // The RELEASE may have waited for over 2 s, and is otherwise good.
  | aboard               // The trap has been hauled.
  | not_aboard
  | not_released
  | still_rising  // The buoy hasn't had time to come up.
  | too_far       // The boat isn't near enough to have the trap on deck.

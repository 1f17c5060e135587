// What a line takes back if it isn't carried out. It may have been sent to correct the last word on
// its subject, so the unit forgets that.
import server/listener
import ./arrivals { ClientId }
import ./deck { Deck }
import ./latest { Subject }
import ./protocol

// What became of such a line.
pub type Fate =
  | refused  // It was understood, and got ERR or FAULT.
  | unknown_command
  | too_long
  | stranded  // It was whole, and still queued when its connection was lost.
  | dropped   // It was unfinished, behind one that was too long, or part of a browser's request.

pub fn take_back(line: [u8], fate: Fate, client: ClientId) {
  // It forgets what the line's first word is about, and disarms if the line isn't understood.
  spec first = protocol.first_word(line)
  claim (Deck.forget(subject: Subject.boat) called) == (first == "BOAT")
  claim (Deck.forget(subject: Subject.current) called) == (first == "CURRENT")
  claim (Deck.forget(subject: Subject.arming) called)
    == (first is "ARM" | "DISARM"
      or fate is :unknown_command | :too_long
      or (fate is :stranded and not protocol.is_understood(line)))
  claim before Deck.forget(_, _, told, _) { told == client }

  word = protocol.first_word(line)
  if word == "BOAT" { deck.forget(:boat, client) }
  if word == "CURRENT" { deck.forget(:current, client) }
  if word is "ARM" | "DISARM" or may_be_mistyped_disarm(line, fate) { deck.forget(:arming, client) }
}

fn may_be_mistyped_disarm(line: [u8], fate: Fate) -> Bool {
  match fate {
    :unknown_command | :too_long => true
    :stranded => not protocol.is_understood(line)
    :refused | :dropped => false
  }
}

// `leftovers` is what a connection had sent and the unit hadn't run, when that ended.
pub fn take_back_leftovers(leftovers: [u8], reason: listener.EndReason, client: ClientId) {
  claim if reason is :too_long { Deck.forget(subject: Subject.arming) called }

  whole_lines = leftovers.count(byte => byte == '\n')
  for index, line in leftovers.split('\n') {
    fate: Fate = match reason {
      :too_long if index == 0 => :too_long
      :aborted if index < whole_lines => :stranded
      else => :dropped
    }

    take_back(line, fate, client)

    // The client may be speaking another protocol, so its later lines mustn't count as commands.
    if not protocol.is_command(protocol.first_word(line)) { return }
  }
}

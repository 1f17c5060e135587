// Handles one connection: it reads each line, and sends one reply.
import error
import net
import shared_state
import server/listener
import ./arrivals { Arrival, ClientId }
import ./commands
import ./deck { Deck, SharedDeck }
import ./latest { Subject }
import ./protocol
import ./refusal { Refusal }
import ./sea { Noise }

const last_read_size = 64 << 10  // A client that's cut off may go on sending for ever.

pub const options: listener.Options = listener.Options {
  idle_timeout: 30m,
  request_read_timeout: 30s,
  shutdown_timeout: 10s,  // A call that is under way has time to be answered.
}

pub fn serve_client(edit connection: listener.Connection, noise: Noise) {
  // A line that's too long to read may have been meant as a DISARM.
  claim after handle_connection failed listener.EndReason.too_long {
    Deck.forget(subject: Subject.arming) called
  }

  client = shared_state.change(SharedDeck, (unit, _) => unit.new_client())
  handle_connection(edit connection, client, noise) catch reason {
    if reason is :too_long { deck.forget(:arming, client) }
    take_back_leftovers(connection, client, was_cut_off: reason is :aborted)
    fail reason
  }
}

// The lines that a connection leaves behind will never be run, so they count as refused. One may be
// too long or unfinished, or may not have been read yet.
fn take_back_leftovers(connection: listener.Connection, client: ClientId, was_cut_off: Bool) {
  var leftovers = copy connection.buffered()
  leftovers.reserve(last_read_size)
  _ = Net.read_some(connection.socket, edit leftovers, last_read_size)

  // A connection that closes cleanly only leaves whole lines if it's a web page's, which is
  // ignored.
  if was_cut_off and leftovers.cut_last('\n') is (whole_lines, some(_)) {
    if whole_lines.split('\n').any(line => not protocol.is_understood(line)) {
      deck.forget(:arming, client)
    }
  }

  for line in leftovers.split('\n') {
    if not protocol.is_command(protocol.first_word(line)) { return }  // It may be another protocol.
    commands.take_back(line, client)
  }
}

fn handle_connection(edit connection: listener.Connection, client: ClientId, noise: Noise) {
  // The only RELEASED that's sent is the reply to the request that has just been run.
  claim before listener.Connection.send(_, bytes) {
    if bytes.starts_with("RELEASED") {
      last commands.run returned reply and bytes == "{reply}\n".bytes
    }
  }

  // What's run is the line that has just been read.
  claim before commands.run(request, _, _) {
    last protocol.parse(parsed) returned found
      and found == request
      and last listener.Connection.read_line returned line
      and line == parsed
  }

  // Before a line gets its reply, it has been carried out or taken back.
  claim before listener.Connection.send(_, _) {
    after listener.Connection.read_line returned line {
      commands.run returned _ or commands.take_back(line) returned _
    }
  }

  // A line that isn't understood has disarmed the unit before its reply.
  claim before listener.Connection.send(_, _) {
    after protocol.parse failed Refusal.unknown_command {
      Deck.forget(subject: Subject.arming) called
    }
  }

  // A request that's queued behind others came at some time after this. There's no telling when.
  var caught_up_at = arrivals.take_up(connection)
  loop {
    connection.mark_idle()  // A shutdown doesn't wait for a connection that is between requests.
    caught_up_at = arrivals.wait_for_request(edit connection, caught_up_at)
    line = connection.read_line(protocol.max_line_size)

    arrival = Arrival { client, earliest: caught_up_at }
    reply = commands.run(protocol.parse(line), arrival, noise) catch e {
      commands.take_back(line, client)
      match e {
        // It may be a mistyped DISARM. Or the client may be speaking another protocol, so its later
        // lines mustn't run as commands.
        Refusal(:unknown_command) => {
          deck.forget(:arming, client)
          return connection.send("ERR unknown_command\n")
        }
        Refusal(reason) => "ERR {reason.name}"
        error.Error(failure) => {
          Log.line("can't save a change: {failure}")
          "FAULT storage"
        }
      }
    }

    // This comes before the reply, so that a client who waits for it is never taken to be queuing.
    caught_up_at = arrivals.catch_up(edit connection) else caught_up_at
    connection.send("{reply}\n")
    connection.flush()  // The next request may wait for sound, and this reply mustn't.
  }
}

pub fn send_goodbye(socket: net.Conn, reason: listener.EndReason) {
  match reason {
    :full => _ = Net.write(socket, "ERR too_many_clients\n")
    :too_long => _ = Net.write(socket, "ERR line_too_long\n")
    :draining | :idle | :stopped(_) | :closed | :aborted => {}
  }
}

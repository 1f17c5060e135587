// Handles one connection: it reads each line, and sends one reply.
import error
import net
import shared_state
import server/listener
import ./arrivals { Arrival, ClientId }
import ./bad_lines { Fate }
import ./commands
import ./deck { Deck, SharedDeck }
import ./latest { Subject }
import ./protocol
import ./refusal { Refusal }
import ./sea { Noise }

const last_read_size = 64 << 10  // A client that's cut off may go on sending for ever.

pub const options: listener.Options = listener.Options {
  idle_timeout: 30m,
  request_read_timeout: 30s,
  shutdown_timeout: 10s,  // A call that is under way has time to be answered.
}

pub fn serve_client(edit connection: listener.Connection, noise: Noise) {
  // A line that's too long to read may have been meant as a DISARM.
  claim after handle_connection failed listener.EndReason.too_long {
    Deck.forget(subject: Subject.arming) called
  }

  client = shared_state.change(SharedDeck, (unit, _) => unit.new_client())
  handle_connection(edit connection, client, noise) catch reason {
    bad_lines.take_back_leftovers(read_leftovers(connection), reason, client)
    fail reason
  }
}

// Returns what a connection that has ended leaves behind, some of which hasn't been read yet.
fn read_leftovers(connection: listener.Connection) -> List<u8> {
  var leftovers = copy connection.buffered()
  leftovers.reserve(last_read_size)
  _ = Net.read_some(connection.socket, edit leftovers, last_read_size)
  leftovers
}

fn handle_connection(edit connection: listener.Connection, client: ClientId, noise: Noise) {
  // The only RELEASED that's sent is the reply to the request that has just been run.
  claim before listener.Connection.send(_, bytes) {
    if bytes.starts_with("RELEASED") {
      last commands.run returned reply and bytes == "{reply}\n".bytes
    }
  }

  // What's run is the line that has just been read.
  claim before commands.run(request, _, _) {
    last protocol.parse(parsed) returned found
      and found == request
      and last listener.Connection.read_line returned line
      and line == parsed
  }

  // Before a line gets its reply, it has been carried out or taken back.
  claim before listener.Connection.send(_, _) {
    after listener.Connection.read_line returned line {
      commands.run returned _ or bad_lines.take_back(line) returned _
    }
  }

  // A line that isn't understood has disarmed the unit before its reply.
  claim before listener.Connection.send(_, _) {
    after protocol.parse failed Refusal.unknown_command {
      Deck.forget(subject: Subject.arming) called
    }
  }

  // A request that's queued behind others came at some time after this. There's no telling when.
  var caught_up_at = arrivals.take_up(connection)
  loop {
    connection.mark_idle()  // A shutdown doesn't wait for a connection that is between requests.
    caught_up_at = arrivals.wait_for_request(edit connection, caught_up_at)
    line = connection.read_line(protocol.max_line_size)

    arrival = Arrival { client, earliest: caught_up_at }
    reply = commands.run(protocol.parse(line), arrival, noise) catch e {
      fate: Fate = if e is Refusal(:unknown_command) { :unknown_command } else { :refused }
      bad_lines.take_back(line, fate, client)
      match e {
        // The client may be speaking another protocol, so its later lines mustn't run as commands.
        Refusal(:unknown_command) => return connection.send("ERR unknown_command\n")
        Refusal(reason) => "ERR {reason.name}"
        error.Error(failure) => {
          Log.line("can't save a change: {failure}")
          "FAULT storage"
        }
      }
    }

    // This comes before the reply, so that a client who waits for it is never taken to be queuing.
    caught_up_at = arrivals.catch_up(edit connection) else caught_up_at
    connection.send("{reply}\n")
    connection.flush()  // The next request may wait for sound, and this reply mustn't.
  }
}

pub fn send_goodbye(socket: net.Conn, reason: listener.EndReason) {
  match reason {
    :full => _ = Net.write(socket, "ERR too_many_clients\n")
    :too_long => _ = Net.write(socket, "ERR line_too_long\n")
    :draining | :idle | :stopped(_) | :closed | :aborted => {}
  }
}

// A deck unit for ropeless fish traps, and the simulated seabed below it. README.md has the
// protocol.
import cli
import net
import system
import tasks
import server/listener
import server/saved_state
import ./acoustics
import ./arrivals { Lobby, SharedLobby }
import ./commands
import ./deck { SharedDeck }
import ./logbook
import ./sea { Noise, Percent }
import ./state { database }
import ./talk
import ./trap

// Nothing opens a latch but the one function that needs a permit.
claim never uses sea.Gear.receive_release except [state.State.send_release]

// There's no way around the functions whose claims are about releases, answers, armings, hauls
// and renames.
claim never uses state.State.send_release except [acoustics.transmit]
claim never uses acoustics.transmit except [acoustics.send]
claim never uses acoustics.send except [acoustics.release]
claim never uses acoustics.release except [commands.run]
claim never uses trap.Trap.hear except [state.State.hear]
claim never uses state.State.hear except [acoustics.listen]
claim never uses deck.Deck.settle except [acoustics.send, acoustics.listen]
claim never uses deck.Deck.tell except [commands.run]
claim never uses logbook.Logbook.with_haul except [state.State.haul]
claim never uses state.State.haul except [commands.run]
claim never uses state.State.retire except [commands.run]
claim never uses state.State.rename except [commands.run]
claim never uses commands.run except [talk.handle_connection]

data Options is cli.Cli {
  listen: net.Address,       // where the chart app connects
  data: cli.File?,           // the folder that holds the traps (data by default)
  call_loss: Percent = 10,   // the percentage of calls that never reach their trap
  reply_loss: Percent = 10,  // the percentage of replies that never reach the boat
}

fn run_listener(address: net.Address, noise: Noise) {
  with SharedLobby = Lobby.new() {
    socket = net.listen(address.host, address.port)
    port = net.LocalPort.of_conn(socket) else panic("a TCP socket has a port")
    listener.serve_on(
      socket,
      talk.options,
      () => arrivals.accept(socket),
      connection => talk.serve_client(edit connection, noise),
      talk.send_goodbye,
      background: () => Console.line("listening on {address.line_with_port(port)}"),
    )
  }
}

// The exit code is 2 for a bad option, 3 if the data is in use, 4 if it's damaged, and 1 for any
// other failure.
fn main() {
  system.private_file_modes()  // so that this machine's other users can't read where the traps are
  options = cli.read<Options>("deck-unit")
  data: Path = options.data?.path() else "data"
  noise = Noise { call_loss: options.call_loss, reply_loss: options.reply_loss }
  with saved_state.Store = database.open_in(data, saved_state.Options {}), SharedDeck = deck.new() {
    database.upkeep().run(() => run_listener(options.listen, noise))
  }
}

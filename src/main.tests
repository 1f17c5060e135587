// How the server treats its connections. scenes/ has the tests of each other subject.
import server/scenarios { checkpoint, send_sigterm, wait, write_bytes }
import ./scenes/steps { ask, ask_all, ask_on, with_server }

with scenarios

test "a line may have any spacing and end in a carriage return, and is at most 256 bytes" {
  with_server(() => {
    expect ask("  SET\tA7 0 0 60 \r") == "OK"
    expect ask("{"TRAP A7".pad_end(256)}\r")
      == "OK A7 state=set depth=60.00 pings=0 east=0.00 north=0.00 within=60.00"

    reply = write_bytes("chart", "{"TRAP A7".pad_end(257)}\r\n", 1s)
    expect reply.bytes() == "ERR line_too_long\n" and reply.is_closed()
  })
}

test "a line that isn't a command closes the connection, and the lines after it aren't run" {
  with_server(() => {
    reply = write_bytes("stranger", "HELLO\nSET A7 0 0 60\n", 1s)
    expect reply.bytes() == "ERR unknown_command\n" and reply.is_closed()
    expect ask_on("rambler", "x".repeat(300)) == "ERR line_too_long"
    expect ask("SET A7 0 0") == "ERR bad_arguments"
    expect ask("SET A7 0 0 60") == "OK"
  })
}

test "a connection is closed after 30 minutes of silence, or 30 seconds in the middle of a line" {
  with_server(() => {
    (start_of_line, limit) = each(("", 30m), ("TRA", 30s))
    ask_all(["TRAPS"])
    expect not write_bytes("chart", start_of_line, limit - 1s).is_closed()
    expect write_bytes("chart", "", 2s).is_closed()
  })
}

test "a shutdown doesn't wait for a connection that's idle" {
  with_server(() => {
    ask_all(["TRAPS"])
    wait(5s)
    before = checkpoint().at
    send_sigterm()
    expect checkpoint().at - before < 500
  })
}

// These tests run the real main on a simulated machine, and talk to it through its socket.
import net
import streams
import tasks
import server/scenarios { start }
import ./main

fn with_daemon(scene: fn()) {
  settings: [Str] = ["PRETEND_CLOCK=clock.sock", "serve", "--start=2027-01-01"]
  scenarios.run(main.main, autostart: false, settings: settings, () => {
    start([])
    scene()
  })
}

type Client { socket: net.Conn, lines: streams.LineReader }

fn connect() -> Client {
  socket = net.connect_at("clock.sock") catch e { panic("can't connect: {e}") }
  Client { socket, lines: streams.LineReader.new(1 << 20) }
}

// Returns the next line, or "" if none comes within a minute of real time.
fn Client.read(edit self) -> Text {
  has_line = tasks.limit_waits(1m, () => @socket.next_line(edit @lines)) catch _ { return "" }
  if has_line { @lines.line().utf8_lossy() } else { "(closed)" }
}

fn Client.ask(edit self, request: Str) -> Text {
  @socket.add("{request}\n") catch e { panic("can't send: {e}") }
  @read()
}

test "the clock shows its starting time, however much real time passes" with scenarios {
  with_daemon(() => {
    var client = connect()
    expect client.ask("now") == "ok 2027-01-01T00:00:00.000Z"
    scenarios.wait(2h)
    expect client.ask("now") == "ok 2027-01-01T00:00:00.000Z"
  })
}

test "a bad line is refused, and the connection carries on" with scenarios {
  with_daemon(() => {
    var client = connect()
    expect client.ask("when") == "error bad_request that isn't a request"
    expect client.ask("x".repeat(65_537)).starts_with("error too_long ")
    expect client.ask("now") == "ok 2027-01-01T00:00:00.000Z"
  })
}

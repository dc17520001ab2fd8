// These tests run the real main on a simulated machine, and talk to it through its socket.
import net
import streams
import tasks
import time
import server/scenarios { checkpoint, send_sigterm, start }
import ./main
import ./status { Entry }

fn with_daemon(scene: fn()) {
  settings: [Str] = ["PRETEND_CLOCK=clock.sock", "serve", "--start=2027-01-01"]
  scenarios.run(main.main, autostart: false, settings: settings, () => {
    start([])
    scene()
  })
}

type Client { socket: net.Conn, lines: streams.LineReader }

fn connect() -> Client {
  socket = net.connect_at("clock.sock") catch e { panic("can't connect: {e}") }
  Client { socket, lines: streams.LineReader.new(1 << 20) }
}

// Returns the next line, or "" if none comes within a minute of real time.
fn Client.read(edit self) -> Text {
  has_line = tasks.limit_waits(1m, () => @socket.next_line(edit @lines)) catch _ { return "" }
  if has_line { @lines.line().utf8_lossy() } else { "(closed)" }
}

fn Client.write(self, request: Str) {
  @socket.add("{request}\n") catch e { panic("can't send: {e}") }
}

fn Client.ask(edit self, request: Str) -> Text {
  @write(request)
  @read()
}

fn Client.close(take self) {
  Net.close(@socket)
  scenarios.wait(1s)
}

// The reply at this hour of the first day.
fn ok_at(hour: Int) -> Text { "ok 2027-01-01T{hour.zero_pad(2)}:00:00.000Z" }

fn message_at(hour: Int, sender_and_text: Str) -> Text {
  "message 2027-01-01T{hour.zero_pad(2)}:00:00.000Z {sender_and_text}"
}

fn joined(name: Str) -> Client {
  var client = connect()
  expect client.ask("join {name}").starts_with("ok ")
  client
}

fn helper_of(name: Str) -> Client {
  var client = connect()
  expect client.ask("as {name}").starts_with("ok ")
  client
}

fn Client.refusal(edit self, request: Str) -> Text {
  reply = @ask(request)
  ["error", name, ..] = reply.words().list() else return "not refused: {reply}"
  name
}

test "the clock shows its starting time, however much real time passes" with scenarios {
  with_daemon(() => {
    var client = connect()
    expect client.ask("now") == "ok 2027-01-01T00:00:00.000Z"
    scenarios.wait(2h)
    expect client.ask("now") == "ok 2027-01-01T00:00:00.000Z"
  })
}

test "a bad line is refused, and the connection carries on" with scenarios {
  with_daemon(() => {
    var client = connect()
    expect client.ask("when") == "error bad_request that isn't a request"
    expect client.ask("x".repeat(65_537)).starts_with("error too_long ")
    expect client.ask("now") == "ok 2027-01-01T00:00:00.000Z"
  })
}

test "a sleeper waits for a busy participant, however long that takes" with scenarios {
  with_daemon(() => {
    var a = joined("a"), b = joined("b")
    expect a.ask("sleep 2h") == ""
    scenarios.wait(5h)
    expect b.ask("sleep 2027-01-01T02:00:00+01:00") == ok_at(1)
    expect a.read() == ""
    expect b.ask("leave") == ok_at(1)
    expect a.read() == ok_at(2)
    expect a.ask("sleep 30d1us") == "ok 2027-01-31T02:00:00.000001Z"
  })
}

test "a participant leaves when its connection closes, busy or asleep" with scenarios {
  with_daemon(() => {
    var a = joined("a"), early = joined("early"), busy = joined("busy")
    expect a.ask("sleep 2h") == "" and early.ask("sleep 1h") == ""
    early.close()
    expect a.read() == ""
    busy.close()
    expect a.read() == ok_at(2)
  })
}

test "a participant is busy again if the helper that slept for it goes away" with scenarios {
  with_daemon(() => {
    var a = joined("a"), b = joined("b"), helper = helper_of("a")
    expect helper.ask("sleep 1h") == ""
    expect a.refusal("sleep 1h") == "not_busy"
    helper.close()
    expect b.ask("sleep 2h") == ""
    expect a.ask("now") == ok_at(0)
  })
}

test "a helper doesn't outlast its participant, even if the name is used again" with scenarios {
  with_daemon(() => {
    var a = joined("a"), helper = helper_of("a"), other = joined("other")
    expect helper.ask("sleep 1h") == ""
    a.close()
    expect helper.read() == "error has_left the participant has left"
    expect other.ask("leave") == ok_at(0) and other.ask("join a") == ok_at(0)
    expect helper.refusal("sleep 1h") == "not_joined"
    expect helper.refusal("send a hello") == "not_joined"
  })
}

test "an `as` with a stamp is only for the holder that gave that stamp" with scenarios {
  with_daemon(() => {
    var a = joined("a 7")
    expect connect().ask("as a 7") == ok_at(0) and connect().ask("as a") == ok_at(0)
    expect connect().ask("as a 8") == "error unknown_name nobody has that name"
    expect connect().ask("as a 9223372036854775808") == "error bad_request that isn't a request"
    expect a.ask("leave") == ok_at(0) and a.ask("join a") == ok_at(0)
    expect connect().ask("as a 7") == "error unknown_name nobody has that name"
  })
}

test "a connection can't swap its participant for another" with scenarios {
  with_daemon(() => {
    var a = joined("a"), b = joined("b"), helper = helper_of("a")
    expect a.refusal("as b") == "has_joined" and a.refusal("as a") == "has_joined"
    expect helper.refusal("as b") == "has_joined" and helper.refusal("join c") == "has_joined"

    // So `a` still leaves with the connection that joined.
    expect b.ask("sleep 1h") == ""
    a.close()
    expect b.read() == ok_at(1)
  })
}

test "what a participant can't ask for" with scenarios {
  with_daemon(() => {
    var a = joined("a"), tester = connect()
    expect tester.refusal("join a") == "name_taken"
    expect tester.refusal("join a/b") == "bad_name"
    expect tester.refusal("as b") == "unknown_name"
    expect tester.refusal("sleep 1s") == "not_joined"
    expect a.refusal("join b") == "has_joined"
    expect a.refusal("sleep soon") == "bad_time"
    expect a.refusal("sleep -1s") == "past"
    expect a.refusal("sleep 2026-12-31") == "past"
    expect a.refusal("sleep 8000y") == "too_far"
    expect a.ask("sleep 9999-12-31T23:59:59.999999Z") == "ok 9999-12-31T23:59:59.999999Z"
    expect a.refusal("sleep 1us") == "too_far"
  })
}

test "ties wake in the same order, whatever order the sleeps arrive in" with scenarios {
  with_daemon(() => {
    var clients = [joined("b"), joined("c"), joined("a")]
    simulate(only: [], () => tasks.each(edit clients, (_, client) => client.write("sleep 1h")))
    for turn in [2, 0, 1] {
      for index, edit client in clients {
        expect client.read() == if index == turn { ok_at(1) } else { "" }
      }

      expect clients[turn].ask("leave") == ok_at(1)
    }
  })
}

// The reply at the midnight that begins this day of January.
fn ok_on(day: Int) -> Text { "ok 2027-01-{day.zero_pad(2)}T00:00:00.000Z" }

// Expects one of them to wake on that day, and none of the others.
fn expect_turn(edit clients: [Client], turn: Int, day: Int) {
  for index, edit client in clients {
    expect client.read() == if index == turn { ok_on(day) } else { "" }
  }
}

test "a program that polls lets another that's due wake, whatever it's called" with scenarios {
  name = each("app", "web")
  with_daemon(() => {
    var poller = joined(name), mailer = joined("mailer")
    expect poller.ask("sleep 1d") == ""
    mailer.write("sleep 1d")
    if name == "app" {
      expect poller.read() == ok_on(2) and poller.ask("receive 0s") == ""
    }

    expect mailer.read() == ok_on(2) and mailer.ask("send {name} hello") == ok_on(2)
    if name == "web" {
      expect mailer.ask("receive") == "" and poller.read() == ok_on(2)
      poller.write("receive 0s")
    }

    expect poller.read() == "message 2027-01-02T00:00:00.000Z mailer hello"
  })
}

test "a wait for the present time goes in the next round, however it's put" with scenarios {
  wait = "{each("sleep", "receive")} {each("0s", "2027-01-02", "2027-01-02T01:00:00+01:00")}"
  with_daemon(() => {
    var clients = [joined("a"), joined("b"), joined("c")]
    for index in [2, 1] { expect clients[index].ask("sleep 1d") == "" }
    clients[0].write("sleep 1d")
    for request in [wait, "sleep 1d"] {
      for turn in 0..3 {
        expect_turn(edit clients, turn, 2)
        clients[turn].write(request)
      }
    }

    expect_turn(edit clients, 0, 3)
  })
}

test "the next round goes by name, whichever of two busy programs asked first" with scenarios {
  order = each([0, 1], [1, 0])
  with_daemon(() => {
    var clients = [joined("a"), joined("b"), joined("c")]
    for index, request in ["receive", "sleep 1d", "sleep 1d"] { clients[index].write(request) }
    expect_turn(edit clients, 1, 2)
    expect clients[1].ask("send a hi") == ok_on(2)
    expect clients[0].read() == "message 2027-01-02T00:00:00.000Z b hi"
    for index in order {
      expect clients[index].ask(["sleep 2027-01-02", "sleep 0s"][index]) == ""
    }

    for turn in [2, 0, 1] {
      expect_turn(edit clients, turn, 2)
      clients[turn].write("sleep 1d")
    }
  })
}

test "two that keep sleeping for no time take turns, and the time stays" with scenarios {
  with_daemon(() => {
    var clients = [joined("a"), joined("b")]
    expect clients[1].ask("sleep 0s") == ""
    clients[0].write("sleep 0s")
    for turn in [0, 1, 0, 1, 0, 1] {
      expect_turn(edit clients, turn, 1)
      clients[turn].write("sleep 0s")
    }
  })
}

test "a step is answered once every round at its stop has been played" with scenarios {
  with_daemon(() => {
    var a = joined("a"), b = joined("b"), c = joined("c"), tester = connect()
    expect tester.ask("stop") == ok_on(1)
    expect a.ask("sleep 1d") == "" and b.ask("sleep 1d") == "" and c.ask("sleep 2d") == ""
    expect tester.ask("step") == "" and a.read() == ok_on(2)
    expect a.ask("sleep 0s") == "" and b.read() == ok_on(2) and tester.read() == ""
    expect b.ask("sleep 5d") == "" and a.read() == ok_on(2) and tester.read() == ""
    expect a.ask("sleep 5d") == "" and tester.read() == ok_on(2) and c.read() == ""
  })
}

test "a wait that's killed and asked for again goes in the next round" with scenarios {
  with_daemon(() => {
    var a = joined("a"), b = joined("b"), c = joined("c"), helper = helper_of("b")
    expect helper.ask("sleep 1d") == "" and c.ask("sleep 1d") == ""
    expect a.ask("sleep 1d") == ok_on(2)
    helper.close()
    expect b.ask("sleep 2027-01-02") == "" and a.ask("sleep 1d") == ""
    expect c.read() == ok_on(2) and b.read() == ""
    expect c.ask("sleep 1d") == "" and b.read() == ok_on(2)
  })
}

test "a newcomer goes in the next round, even under a name that was in this one" with scenarios {
  with_daemon(() => {
    var a = joined("a"), b = joined("b"), c = joined("c")
    expect b.ask("sleep 1d") == "" and c.ask("sleep 1d") == "" and a.ask("sleep 1d") == ok_on(2)
    b.close()
    var newcomer = joined("b")
    expect newcomer.ask("sleep 0s") == "" and a.ask("sleep 1d") == ""
    expect c.read() == ok_on(2) and newcomer.read() == ""
    expect c.ask("sleep 1d") == "" and newcomer.read() == ok_on(2)
  })
}

fn ended_on(day: Int, outcome: Str) -> Text {
  "ended 2027-01-{day.zero_pad(2)}T00:00:00.000Z {outcome}"
}

test "those who wait for a name go in the next round, and no message ends that" with scenarios {
  with_daemon(() => {
    var kid = joined("kid"), z = joined("z"), a = joined("a"), b = joined("b"), tester = connect()
    expect tester.ask("stop") == ok_on(1)
    expect kid.ask("sleep 1d") == "" and z.ask("sleep 1d") == ""
    expect b.ask("wait kid") == "" and a.ask("wait kid") == ""
    expect tester.ask("send a hi") == ok_on(1)
    expect tester.ask("status").contains(`{"name":"a","state":"waiting","for":"kid","unread":1}`)
    expect tester.ask("resume") == ok_on(1) and kid.read() == ok_on(2)
    expect kid.ask("leave") == ok_on(2)
    expect z.read() == ok_on(2) and a.read() == "" and b.read() == ""
    expect z.ask("sleep 1d") == "" and a.read() == ended_on(2, "left") and b.read() == ""
    expect a.ask("sleep 1d") == "" and b.read() == ended_on(2, "left")
  })
}

test "a wait whose deadline is in this round keeps its place when the name goes" with scenarios {
  with_daemon(() => {
    var a = joined("a"), kid = joined("kid"), z = joined("z"), tester = connect()
    expect tester.ask("stop") == ok_on(1)
    expect a.ask("wait kid 1d") == "" and z.ask("wait kid 1d") == "" and kid.ask("sleep 1d") == ""
    expect tester.ask("resume") == ok_on(1) and a.read() == ok_on(2)
    expect a.ask("sleep 0s") == "" and kid.read() == ok_on(2) and kid.ask("leave") == ok_on(2)
    expect z.read() == ended_on(2, "left") and a.read() == ""
    expect z.ask("sleep 1d") == "" and a.read() == ok_on(2)
  })
}

test "a wait gets the outcome that it became due for, though the name is reused" with scenarios {
  with_daemon(() => {
    var a = joined("a"), b = joined("b"), kid = joined("kid")
    expect connect().ask("stop") == ok_on(1)
    expect a.refusal("wait a") == "own_name"
    expect kid.ask("leave") == ok_on(1) and a.ask("wait kid") == ""
    expect b.ask("announce kid") == ok_on(1) and b.ask("lost kid") == ok_on(1) and a.read() == ""
    expect b.ask("sleep 1d") == "" and a.read() == ended_on(1, "left")
    expect a.ask("wait kid") == ended_on(1, "lost")
  })
}

test "testers and participants that wait as the name goes are each told once" with scenarios {
  with_daemon(() => {
    var clients = [joined("a"), joined("b"), joined("kid"), connect(), connect()]
    simulate(only: [], () => tasks.each(edit clients, (index, client) => {
      client.write(if index == 2 { "leave" } else { "wait kid" })
    }))

    told = ended_on(1, "left")
    for index, reply in [told, "", ok_on(1), told, told] { expect clients[index].read() == reply }
    expect clients[0].ask("leave") == ok_on(1) and clients[1].read() == told
  })
}

test "a shutdown wakes nobody" with scenarios {
  with_daemon(() => {
    var busy = joined("busy"), sleeper = joined("sleeper")
    expect sleeper.ask("sleep 1h") == ""
    since = checkpoint()
    send_sigterm()
    expect since.exit_codes() == [0] and since.log_lines().is_empty()
    expect sleeper.read() == "(closed)" and busy.read() == "(closed)"
  })
}

test "a message holds the clock until its recipient has dealt with it" with scenarios {
  with_daemon(() => {
    var a = joined("a"), b = joined("b")
    expect b.ask("receive 5h") == ""
    expect a.ask("send b  día uno ") == ok_at(0) and a.ask("sleep 1h") == ""
    expect b.read() == message_at(0, "a  día uno ")
    expect a.read() == ""

    // The first deadline is forgotten.
    expect b.ask("receive") == "" and a.read() == ok_at(1)
    expect a.ask("sleep 6h") == ok_at(7) and b.read() == ""
  })
}

test "a sleeper reads its messages in order once it wakes, and then times out" with scenarios {
  with_daemon(() => {
    var a = joined("a"), b = joined("b"), tester = connect()
    expect b.ask("sleep 2h") == ""
    expect a.ask("send b one") == ok_at(0) and tester.ask("send b") == ok_at(0)
    expect b.read() == ""
    expect a.ask("receive") == "" and b.read() == ok_at(2)
    expect b.ask("receive 0s") == message_at(2, "a one")
    expect b.ask("receive") == message_at(2, "- ")
    expect b.ask("receive 1h") == ok_at(3)
  })
}

test "messages that are sent at the same moment each arrive once" with scenarios {
  with_daemon(() => {
    var reader = joined("reader"), senders = [joined("a"), joined("b"), joined("c")]
    expect reader.ask("receive") == ""
    simulate(only: [], () => tasks.each(edit senders, (index, sender) => {
      expect sender.ask("send reader {index}") == ok_at(0)
      sender.write("sleep 2h")
    }))

    received = [reader.read(), reader.ask("receive"), reader.ask("receive")]
    expect received.sorted() == [message_at(0, "a 0"), message_at(0, "b 1"), message_at(0, "c 2")]
    expect reader.ask("receive 1h") == ok_at(1)
  })
}

test "a message is refused or its loss is logged" with scenarios {
  with_daemon(() => {
    since = checkpoint()
    var a = joined("a")
    expect a.refusal("send b hello") == "unknown_name"
    expect a.refusal("send a one\rtwo") == "bad_message"
    expect a.ask("send a hello") == ok_at(0) and a.ask("leave") == ok_at(0)
    expect since.log_lines() == [`"a" never read 1 of its messages`]
  })
}

test "a child holds the clock until it joins, even if its parent has gone" with scenarios {
  with_daemon(() => {
    var parent = joined("parent"), sleeper = joined("sleeper"), child = connect()
    expect parent.ask("announce child") == ok_at(0) and parent.ask("send child hi") == ok_at(0)
    parent.close()
    expect sleeper.ask("sleep 1h") == ""
    expect child.refusal("as child") == "not_arrived"
    expect child.ask("join child") == ok_at(0) and sleeper.read() == ""
    expect child.ask("receive") == message_at(0, "parent hi")
    expect child.ask("receive") == "" and sleeper.read() == ok_at(1)
  })
}

test "only a child that hasn't joined can be reported lost" with scenarios {
  with_daemon(() => {
    since = checkpoint()
    var parent = joined("parent"), tester = connect()
    expect parent.ask("announce child") == ok_at(0) and parent.ask("sleep 1h") == ""
    expect tester.refusal("announce child") == "name_taken"
    expect tester.refusal("lost parent") == "has_arrived"
    expect tester.refusal("lost other") == "unknown_name"
    expect parent.read() == ""
    expect tester.ask("lost child") == ok_at(0) and parent.read() == ok_at(1)
    expect since.log_lines() == [`"child" is lost`]
  })
}

test "a stop lets those who are due at it wake, and nobody after it" with scenarios {
  with_daemon(() => {
    var a = joined("a"), tester = connect()
    expect tester.ask("stop 2027-01-01T02:00:00Z") == ok_at(0)
    expect a.ask("sleep 2h") == ok_at(2) and a.ask("sleep 3h") == ""
    expect tester.refusal("stop 2027-01-01T01:00:00Z") == "past"
    expect tester.ask("stop 1h") == ok_at(2) and tester.ask("settle") == ok_at(3)
    expect a.read() == ""
    expect tester.ask("resume") == ok_at(3) and a.read() == ok_at(5)
  })
}

test "with nothing to wake for, a stop leaves the time alone and a step moves it" with scenarios {
  with_daemon(() => {
    var tester = connect()
    expect tester.ask("stop 5h") == ok_at(0) and tester.ask("settle") == ok_at(0)
    expect tester.ask("step") == ok_at(0)
    expect tester.ask("step 2h") == ok_at(2)
    expect tester.refusal("step 2027-01-01") == "past"

    // A step leaves the clock stopped.
    var a = joined("a")
    expect a.ask("sleep 1us") == ""
  })
}

test "a step goes to the next wake-up, and ends when all who woke are waiting" with scenarios {
  with_daemon(() => {
    var a = joined("a"), b = joined("b"), tester = connect()
    expect a.refusal("step") == "not_tester"
    expect a.ask("sleep 3h") == "" and tester.ask("step") == ""
    expect b.ask("sleep 1h") == ok_at(1) and tester.read() == ""
    expect b.ask("sleep 2h") == "" and tester.read() == ok_at(1)

    expect tester.ask("step") == "" and a.read() == ok_at(3)
    expect a.ask("sleep 1h") == "" and b.read() == ok_at(3) and tester.read() == ""
    expect b.ask("leave") == ok_at(3) and tester.read() == ok_at(3) and a.read() == ""
  })
}

test "the status says who holds the clock, and for how long" with scenarios {
  with_daemon(() => {
    var b = joined("b"), a = joined("a"), tester = connect()
    expect a.ask("sleep 1us") == "" and b.ask("sleep 1h") == ""
    expect a.read().starts_with("ok ") and a.ask("announce c").starts_with("ok ")
    expect a.ask("send b hello").starts_with("ok ")
    :status(found) = protocol.parse_reply(tester.ask("status")) else panic("no status")
    midnight = time.parse("2027-01-01T00:00:00Z") else panic("that's a time")
    expect found.now == midnight + 1us and found.stop is none and found.held_by == ["a", "c"]

    // The simulated socket takes a few milliseconds, so this compares whole seconds. A minute
    // passed while b waited for a reply.
    expect found.participants.map(entry => Entry {
      ..entry,
      held_ms: entry.held_ms.map(ms => ms - ms % 1000),
    })
      == [
        Entry { name: "a", state: :busy, held_ms: 60_000 },
        Entry { name: "b", state: :sleeping, until: midnight + 1h, unread: 1 },
        Entry { name: "c", state: :announced, held_ms: 0, announced_by: "a" },
      ]
  })
}

test "a request that overtakes a hang-up isn't refused for it" with scenarios {
  with_daemon(() => {
    var first = joined("a"), second = connect()
    second.write("join a")
    scenarios.wait(20ms)
    first.close()
    expect second.read() == ok_at(0)

    var holder = joined("holder"), helper = helper_of("a")
    expect helper.ask("sleep 5h") == ""
    second.write("sleep 1h")
    scenarios.wait(20ms)
    helper.close()
    holder.close()
    expect second.read() == ok_at(1)
  })
}

// The hub's claim that each request gets one reply rests on this.
test "requests that are sent together are each taken after the reply before" with scenarios {
  with_daemon(() => {
    var a = joined("a"), b = joined("b"), tester = connect()
    expect a.ask("sleep 1h\nnow\nsleep 1h\nleave") == ""
    expect tester.ask("settle\nsettle\njoin c") == ""
    expect b.ask("leave") == ok_at(0)
    expect [a.read(), a.read(), a.read(), a.read()] == [ok_at(1), ok_at(1), ok_at(2), ok_at(2)]
    expect [tester.read(), tester.read(), tester.read()] == [ok_at(2), ok_at(2), ok_at(2)]
    expect a.read() == "" and tester.read() == ""
  })
}

test "of two that take one name at the same moment, exactly one gets it" with scenarios {
  with_daemon(() => {
    var clients = [connect(), connect()]
    simulate(only: [], () => tasks.each(edit clients, (_, client) => client.write("join a")))
    expect [clients[0].read(), clients[1].read()].sorted()
      == ["error name_taken that name is in use", ok_at(0)]
  })
}

test "a participant that stops reading its replies goes on holding the clock" with scenarios {
  with_daemon(() => {
    var deaf = joined("deaf"), sleeper = joined("sleeper"), tester = connect()
    sleeper.write("sleep 1h")
    deaf.write("{"status\n".repeat(1000)}leave")
    scenarios.wait(1h)
    expect tester.ask("now") == ok_at(0)

    // It can carry on where it left off.
    for _ in 0..1000 { expect deaf.read().starts_with("status ") }
    expect deaf.read() == ok_at(0) and sleeper.read() == ok_at(1)
  })
}

test "a participant that's silent for a year keeps its place" with scenarios {
  with_daemon(() => {
    var a = joined("a")
    scenarios.wait(24h * 365)
    expect a.ask("sleep 1h") == ok_at(1)
  })
}

test "a name that stays taken is refused after 250 ms" with scenarios {
  with_daemon(() => {
    _a = joined("a")
    var second = connect()
    began = Clock.monotonic()
    expect second.refusal("join a") == "name_taken"
    expect 250ms <= Clock.monotonic() - began < 300ms
  })
}

test "a reply isn't kept for a connection that has gone" {
  var state = State { hub: Hub.new(Moment.epoch()) }
  client = state.connect()
  state.submit(client, :now, Findings {})
  expect state.has_reply(client)
  state.disconnect(client, each(Closer.all))
  expect state.replies.is_empty()
}

fn State.ask(edit self, client: ClientId, request: Request) -> Reply? {
  @submit(client, request, Findings {})
  @reply_to_write(client)
}

test "a message that the daemon couldn't write is the next to be read" {
  var state = State { hub: Hub.new(Moment.epoch()) }
  (owner, helper, tester) = (state.connect(), state.connect(), state.connect())
  _ = state.ask(owner, :join("a", none))
  _ = state.ask(helper, :act_as("a", none))
  was_waiting = each(true, false)
  if was_waiting { expect state.ask(helper, :receive(none)) is none }
  for text in ["first", "second"] { _ = state.ask(tester, :send("a", text)) }
  if not was_waiting { state.submit(helper, :receive(none), Findings {}) }

  // Its task may be stopped at any point on the way to the socket.
  progress = each(0, 1, 2)
  if progress >= 1 { expect state.reply_to_write(helper) is some(:message(_, _)) }
  if progress == 2 { state.mark_message_written(helper) }
  for _ in 0..2 { state.disconnect(helper, :daemon) }  // A cleanup may run again.

  var texts = List<Text>()
  while state.ask(owner, :receive(none)) is some(:message(_, message)) {
    texts.push(message.text)
    state.mark_message_written(owner)
  }

  expect texts == if progress == 2 { ["second"] } else { ["first", "second"] }
}

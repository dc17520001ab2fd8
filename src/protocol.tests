import ./status { Entry, FailureEntry }

fn line_of(text: Str) -> Str { text.trim_suffix("\n") }

fn format_reply(reply: Reply) -> Text {
  var line = ""
  write_reply(reply, piece => line.add(piece))
  line
}

test "a line is read as the request that it was written from" {
  when = each(When.after(0s), :after(36h + 1us), :after(-1s), :at(Moment.from_ms(1)))
  requests: List<Request> = [
    :now,
    :join("a.b_c-1", none),
    :join("a", 0),
    :act_as("a", none),
    :act_as("a", Int.max_value()),
    :detach,
    :leave,
    :sleep(when),
    :send("a", ""),
    :send("a", " two\twords "),
    :receive(none),
    :receive(when),
    :wait("a", none),
    :wait("a", when),
    :announce("a"),
    :watch("a", 12),
    :lost("a"),
    :spawn("a", none),
    :spawn("a", 7),
    :report("a", :exited(255)),
    :report("a", :killed(9)),
    :kill("a"),
    :stop(when),
    :step(none),
    :step(when),
    :resume,
    :settle,
    :status,
  ]

  for request in requests {
    expect parse_request(line_of(format_request(request))) == request
  }
}

test "a message reaches its reader unchanged, or is refused" (text: Text, is_from_tester: Bool) {
  request = new_send("b", text) catch refusal {
    expect refusal == :bad_message and (text.has('\n') or text.has('\r'))
    return
  }

  expect parse_request(line_of(format_request(request))) == :send("b", text)
  sender: Text? = if is_from_tester { none } else { "a" }
  reply = Reply.message(Moment.epoch(), Message { sender, text })
  expect parse_reply(line_of(format_reply(reply))) == reply
}

test "a long message is read back, though it's written in pieces" {
  text = "x".repeat(each(piece_bytes, piece_bytes + 1))
  reply = Reply.message(Moment.epoch(), Message { sender: each(none, some("a")), text })
  expect parse_reply(line_of(format_reply(reply))) == reply and format_reply(reply).ends_with("x\n")
}

test "every outcome is read back" (outcome: Outcome) {
  reply = Reply.ended(Moment.epoch(), outcome)
  expect parse_reply(line_of(format_reply(reply))) == reply
}

test "every refusal is read back" (refusal: Refusal) {
  expect parse_reply(line_of(format_reply(:error(refusal)))) == :error(refusal)
}

test "a status's pieces are short, and add up to its JSON" (has_stop: Bool, entry: Entry) {
  now = Moment.epoch()
  failure = FailureEntry { name: "a", at: now, outcome: "unknown" }
  count = each(0, 1, 2, 300)
  status = Status {
    now,
    stop: if has_stop { now + 1h } else { none },
    held_by: List.filled_by(count, index => "p{index}"),
    participants: List.filled(count, entry),
    failures: List.filled(each(0, 1, 300), failure),
  }

  var line = ""
  write_reply(:status(Frozen.of(status)), piece => {
    expect piece.size <= piece_bytes + max(json.encode(entry).size, json.encode(failure).size)
    line.add(piece)
  })

  expect line == "status 1970-01-01T00:00:00.000Z {json.encode(status)}\n"
}

test "a name can't hold a second word or line" {
  expect parse_name(each("", "-", "a b", "a\nleave", "é", "x".repeat(201))) fails :bad_name
  expect parse_name("x".repeat(200)) succeeds
}

test "a line that isn't quite a request is refused" {
  expect parse_request([0x6e, 0x6f, 0x77, 0xff]) fails :bad_request
  expect parse_request(each("", "sleep", "leave now", "sleep 1h 2h", "join")) fails :bad_request
  expect parse_request("report a {each("left", "exited 256", "killed x")}") fails :bad_request
  expect parse_request(
    "{each("join", "as", "spawn")} a {each("b", "-1", "1 2")}"
  ) fails :bad_request
  expect parse_request("watch a {each("0", "-1", "x", "2147483648")}") fails :bad_pid
  expect parse_request(
    "{each("join", "as", "announce", "lost", "send", "wait", "spawn", "kill")} -"
  ) fails :bad_name
}

test "a time is read in UTC, to the microsecond, in the years 0 to 9999" {
  expect parse_when("1970-01-02") == :at(Moment.epoch() + 24h)
  expect parse_when("1970-01-01T01:00:00.0000019+01:00") == :at(Moment.epoch() + 1us)
  expect parse_when("1d12h") == :after(36h)
  expect parse_when(each("0000-01-01T00:00:00+01:00", "9999-12-31T23:59:59-01:00")) fails :bad_time
  expect parse_request("stop") == :stop(:after(0s))
}

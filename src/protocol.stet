// The lines that cross the socket. A client sends one request, and reads its reply.
import json
import time
import ./outcomes { Outcome, parse_outcome }
import ./processes { Pid }
import ./refusal { Refusal }
import ./status { Status }
import ./timeline { Message }

pub const max_line_bytes = 64 << 10
const max_name_bytes = 200
const piece_bytes = 8 << 10
const no_sender = "-"  // No name begins with a dash.

// A time, as a client may give it.
pub type When = after(Duration) | at(Moment)

// Tells one holder of a name from all the others, under this daemon or any other. Whoever takes the
// name draws it at random.
pub type Stamp = Int where it >= 0

pub type Request =
  | now
  | join(name: Text, Stamp?)
  | act_as(name: Text, Stamp?)  // With no stamp, it's for whoever has the name.
  | detach
  | leave
  | sleep(When)
  | send(to: Text, text: Text)
  | receive(until: When?)
  | wait(name: Text, until: When?)
  | announce(child: Text)
  | watch(child: Text, Pid)
  | lost(child: Text)
  | spawn(name: Text, Stamp?)
  | report(name: Text, Outcome)
  | kill(name: Text)
  | stop(at: When)
  | step(to: When?)
  | resume
  | settle
  | status

// Every reply but a refusal has the pretend time. A status may be huge, so it's never copied.
pub type Reply =
  | ok(now: Moment)
  | message(now: Moment, Message)
  | ended(now: Moment, Outcome)
  | failed(now: Moment, unheard_count: Int)
  | status(Frozen<Status>)
  | error(Refusal)

pub spec fn time_of(when: When, now: Moment) -> Moment {
  match when {
    :after(length) => now + length
    :at(moment) => moment
  }
}

pub fn When.resolve(self, now: Moment) -> Moment {
  claim succeeds == (time_of(self, now).ms() <= time.max_millis)
  claim if succeeds { result == time_of(self, now) }

  moment = match self {
    :after(length) => now + length
    :at(given) => given
  }

  // A later time couldn't be written in a reply.
  if moment.ms() > time.max_millis { fail Refusal.too_far }
  moment
}

// Reads a time in RFC 3339, or a date, which stands for its midnight in UTC.
pub fn parse_time(text: Str) -> Moment? {
  time.parse(text) else time.Date.parse(text)?.start_of_day()
}

pub fn parse_when(text: Str) -> When {
  if parse_time(text) is some(moment) { return :at(moment) }
  :after(time.parse_duration(text) else fail Refusal.bad_time)
}

pub fn parse_name(text: Str) -> Text {
  is_valid = 1 <= text.size <= max_name_bytes
    and not text.starts_with("-")
    and text.bytes.all(byte => byte.is_letter() or byte.is_digit() or byte is '.' | '-' | '_')
  if not is_valid { fail Refusal.bad_name }
  text
}

pub fn parse_stamp(text: Str) -> Stamp {
  number = text.to_int() else fail Refusal.bad_request
  Stamp.of(number) else fail Refusal.bad_request
}

pub fn parse_pid(text: Str) -> Pid {
  number = text.to_int() else fail Refusal.bad_pid
  if not (0 < number <= Int(i32.max_value())) { fail Refusal.bad_pid }
  number
}

pub fn new_send(to: Str, text: Str) -> Request {
  if text.has('\r') or text.has('\n') { fail Refusal.bad_message }
  :send(parse_name(to), text)
}

pub fn parse_request(line: [u8]) -> Request {
  text = line.utf8() else fail Refusal.bad_request
  if text.strip_prefix("send ") is some(operands) {
    (to, rest) = operands.cut(' ')  // All that follows the space after the name is the message.
    return new_send(to, rest else "")
  }

  match text.words().list() {
    ["now"] => :now
    ["join", name] => :join(parse_name(name), none)
    ["join", name, stamp] => :join(parse_name(name), parse_stamp(stamp))
    ["as", name] => :act_as(parse_name(name), none)
    ["as", name, stamp] => :act_as(parse_name(name), parse_stamp(stamp))
    ["detach"] => :detach
    ["leave"] => :leave
    ["sleep", when] => :sleep(parse_when(when))
    ["receive"] => :receive(none)
    ["receive", when] => :receive(parse_when(when))
    ["wait", name] => :wait(parse_name(name), none)
    ["wait", name, when] => :wait(parse_name(name), parse_when(when))
    ["announce", child] => :announce(parse_name(child))
    ["watch", child, pid] => :watch(parse_name(child), parse_pid(pid))
    ["lost", child] => :lost(parse_name(child))
    ["spawn", name] => :spawn(parse_name(name), none)
    ["spawn", name, stamp] => :spawn(parse_name(name), parse_stamp(stamp))
    ["report", name, how, number] =>
      :report(parse_name(name), parse_outcome([how, number]) else fail Refusal.bad_request)
    ["kill", name] => :kill(parse_name(name))
    ["stop"] => :stop(:after(0s))
    ["stop", when] => :stop(parse_when(when))
    ["step"] => :step(none)
    ["step", when] => :step(parse_when(when))
    ["resume"] => :resume
    ["settle"] => :settle
    ["status"] => :status
    else => fail Refusal.bad_request
  }
}

fn format_when(when: When) -> Text {
  match when {
    :after(length) => time.format_duration(length)
    :at(moment) => time.format(moment)
  }
}

pub fn format_holder(name: Str, stamp: Stamp?) -> Text {
  if stamp is some(number) { "{name} {number}" } else { name }
}

pub fn format_request(request: Request) -> Text {
  match request {
    :now => "now\n"
    :join(name, stamp) => "join {format_holder(name, stamp)}\n"
    :act_as(name, stamp) => "as {format_holder(name, stamp)}\n"
    :detach => "detach\n"
    :leave => "leave\n"
    :sleep(when) => "sleep {format_when(when)}\n"
    :send(to, text) => "send {to} {text}\n"
    :receive(none) => "receive\n"
    :receive(some(when)) => "receive {format_when(when)}\n"
    :wait(name, none) => "wait {name}\n"
    :wait(name, some(when)) => "wait {name} {format_when(when)}\n"
    :announce(child) => "announce {child}\n"
    :watch(child, pid) => "watch {child} {pid}\n"
    :lost(child) => "lost {child}\n"
    :spawn(name, stamp) => "spawn {format_holder(name, stamp)}\n"
    :report(name, outcome) => "report {name} {outcome.describe()}\n"
    :kill(name) => "kill {name}\n"
    :stop(when) => "stop {format_when(when)}\n"
    :step(none) => "step\n"
    :step(some(when)) => "step {format_when(when)}\n"
    :resume => "resume\n"
    :settle => "settle\n"
    :status => "status\n"
  }
}

pub fn format_message(message: Message) -> Text { "{message.sender else no_sender} {message.text}" }

// Passes the reply's line to `send`, in pieces if it's a long status or message.
pub fn write_reply<E>(reply: Reply, send: fn(Str) fails E) {
  match reply {
    :ok(now) => send("ok {time.format(now)}\n")
    // Reading is how room is made, so it mustn't take several copies of a long text.
    :message(now, message) if message.text.size > piece_bytes => {
      send("message {time.format(now)} {message.sender else no_sender} ")
      send(message.text)
      send("\n")
    }
    :message(now, message) => send("message {time.format(now)} {format_message(message)}\n")
    :ended(now, outcome) => send("ended {time.format(now)} {outcome.describe()}\n")
    :failed(now, count) => send("failed {time.format(now)} {count}\n")
    :status(status) => {
      var piece = "status {time.format(status.now)} "
      status.encode_in_parts(part => {
        piece.add(part)
        if piece.size >= piece_bytes { send(replace(edit piece, "")) }
      })

      send("{piece}\n")
    }
    :error(refusal) => send(format_refusal(refusal))
  }
}

pub fn format_refusal(refusal: Refusal) -> Text { "error {refusal.name} {refusal.explanation}\n" }

pub fn parse_reply(line: [u8]) -> Reply? {
  (kind, after_kind) = (try line.utf8()).cut(' ')
  (word, rest) = (try after_kind).cut(' ')
  match kind {
    "ok" => :ok(try time.parse(word))
    "message" => {
      (name, text) = (try rest).cut(' ')
      sender: Text? = if name == no_sender { none } else { name }
      :message(try time.parse(word), Message { sender, text: try text })
    }
    "ended" => :ended(try time.parse(word), try parse_outcome((try rest).words().list()))
    "failed" => :failed(try time.parse(word), try (try rest).to_int())
    "status" => :status(Frozen.of(try json.try_decode<Status>(try rest)))
    "error" => :error(try Refusal.from_name(word))
    else => none
  }
}

// The lines that cross the socket. A client sends one request, and reads its reply.
import time
import ./refusal { Refusal }
import ./timeline { Message }

pub const max_line_bytes = 64 << 10
const max_name_bytes = 200
const no_sender = "-"  // No name begins with a dash.

// A time, as a client may give it.
pub type When = after(Duration) | at(Moment)

pub type Request =
  | now
  | join(name: Text)
  | act_as(name: Text)
  | leave
  | sleep(When)
  | send(to: Text, text: Text)
  | receive(until: When?)
  | announce(child: Text)
  | lost(child: Text)
  | stop(at: When)
  | step(to: When?)
  | resume
  | settle

// Every reply but a refusal has the pretend time.
pub type Reply = ok(now: Moment) | message(now: Moment, Message) | error(Refusal)

pub fn When.resolve(self, now: Moment) -> Moment {
  claim if succeeds {
    result == match self {
      :after(length) => now + length
      :at(moment) => moment
    }
  }

  moment = match self {
    :after(length) => now + length
    :at(given) => given
  }

  // A later time couldn't be written in a reply.
  if moment.ms() > time.max_millis { fail Refusal.too_far }
  moment
}

// Reads a time in RFC 3339, or a date, which stands for its midnight in UTC.
pub fn parse_time(text: Str) -> Moment? {
  time.parse(text) else time.Date.parse(text)?.start_of_day()
}

fn parse_when(text: Str) -> When {
  if parse_time(text) is some(moment) { return :at(moment) }
  :after(time.parse_duration(text) else fail Refusal.bad_time)
}

fn parse_name(text: Str) -> Text {
  is_valid = 1 <= text.size <= max_name_bytes
    and not text.starts_with("-")
    and text.bytes.all(byte => byte.is_letter() or byte.is_digit() or byte is '.' | '-' | '_')
  if not is_valid { fail Refusal.bad_name }
  text
}

// All that follows the space after the name is the message.
fn parse_send(operands: Str) -> Request {
  (to, rest) = operands.cut(' ')
  text = rest else ""
  if text.has('\r') or text.has('\n') { fail Refusal.bad_message }
  :send(parse_name(to), text)
}

pub fn parse_request(line: [u8]) -> Request {
  text = line.utf8() else fail Refusal.bad_request
  if text.strip_prefix("send ") is some(operands) { return parse_send(operands) }
  match text.words().list() {
    ["now"] => :now
    ["join", name] => :join(parse_name(name))
    ["as", name] => :act_as(parse_name(name))
    ["leave"] => :leave
    ["sleep", when] => :sleep(parse_when(when))
    ["receive"] => :receive(none)
    ["receive", when] => :receive(parse_when(when))
    ["announce", child] => :announce(parse_name(child))
    ["lost", child] => :lost(parse_name(child))
    ["stop"] => :stop(:after(0s))
    ["stop", when] => :stop(parse_when(when))
    ["step"] => :step(none)
    ["step", when] => :step(parse_when(when))
    ["resume"] => :resume
    ["settle"] => :settle
    else => fail Refusal.bad_request
  }
}

pub fn format_reply(reply: Reply) -> Text {
  match reply {
    :ok(now) => "ok {time.format(now)}\n"
    :message(now, message) =>
      "message {time.format(now)} {message.sender else no_sender} {message.text}\n"
    :error(refusal) => "error {refusal.name} {refusal.explanation}\n"
  }
}

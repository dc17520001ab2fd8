// The lines that cross the socket. A client sends one request, and reads its reply.
import time
import ./refusal { Refusal }

pub const max_line_bytes = 64 << 10

pub type Request = now

pub type Reply = ok(Moment) | error(Refusal)

// Reads a time in RFC 3339, or a date, which stands for its midnight in UTC.
pub fn parse_time(text: Str) -> Moment? {
  time.parse(text) else time.Date.parse(text)?.start_of_day()
}

pub fn parse_request(line: [u8]) -> Request? {
  match (try line.utf8()).words().list() {
    ["now"] => :now
    else => none
  }
}

pub fn format_reply(reply: Reply) -> Text {
  match reply {
    :ok(now) => "ok {time.format(now)}\n"
    :error(refusal) => "error {refusal.name} {refusal.explanation}\n"
  }
}

// The lines that cross the socket. A client sends one request, and reads its reply.
import time

pub const max_line_bytes = 64 << 10

pub type Request = now

pub type Reply = ok(Moment) | error(Refusal)

// Why a request did nothing. Its name and its explanation are both sent.
pub table Refusal | explanation: Str {
  bad_request     | "that isn't a request"
  too_long        | "a request can have at most 65536 bytes"
}

// Reads a time in RFC 3339, or a date, which stands for its midnight in UTC.
pub fn parse_time(text: Str) -> Moment? {
  time.parse(text) else time.Date.parse(text)?.start_of_day()
}

pub fn parse_request(line: [u8]) -> Request? {
  match (try line.utf8()).words().list() {
    ["now"] => :now
    else => none
  }
}

pub fn format_reply(reply: Reply) -> Text {
  match reply {
    :ok(now) => "ok {time.format(now)}\n"
    :error(refusal) => "error {refusal.name} {refusal.explanation}\n"
  }
}

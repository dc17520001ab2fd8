// Why a request did nothing. The client is sent both the name and the explanation.
pub table Refusal | explanation: Str {
  bad_request     | "that isn't a request"
  too_long        | "a request can have at most 65536 bytes"
  bad_name        | "a name has 1 to 200 letters, digits, dots, dashes or underscores, and no dash first"
  bad_time        | "expected a length such as 90s or 1d12h, a date, or a time in RFC 3339"
  bad_pid         | "a pid is a number above zero"
  bad_message     | "a message has to be one line of UTF-8"
  not_joined      | "only a participant can do that"
  has_joined      | "this connection already speaks for a participant"
  not_tester      | "a participant would hold the clock while it waited for it"
  has_left        | "the participant has left"
  name_taken      | "that name is in use"
  unknown_name    | "nobody has that name"
  own_name        | "a participant can't wait for itself"
  kills_itself    | "a participant can't kill itself"
  not_spawned     | "only a spawned program can be killed"
  not_arrived     | "that child hasn't joined yet"
  has_arrived     | "that participant has joined, so it isn't lost"
  hidden_process  | "the daemon can't see that process"
  cannot_signal   | "the daemon can't signal that process"
  not_busy        | "the participant is already waiting"
  past            | "that time has passed"
  too_far         | "the clock ends with the year 9999"
  full            | "the daemon is short of memory or descriptors"
}

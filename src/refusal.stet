// Why a request did nothing. The client is sent both the name and the explanation.
pub table Refusal | explanation: Str {
  bad_request     | "that isn't a request"
  too_long        | "a request can have at most 65536 bytes"
  name_taken      | "that name is in use"
  unknown_name    | "nobody has that name"
  not_busy        | "the participant is already waiting"
  past            | "that time has passed"
}

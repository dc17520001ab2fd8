// The variables that tell a command which participant it's part of.
import clock
import exec
import ./protocol { Stamp, parse_name, parse_stamp }

pub data Identity { name: Text, stamp: Stamp? }

pub fn new_stamp() -> Stamp { clock.random_id(Int.max_value()) }

// What a program under `run` or `spawn` is given. PRETEND_AS has the operands for its `as`.
pub fn variables(name: Str, stamp: Stamp) -> List<exec.Variable> {
  [
    exec.Variable { name: "PRETEND_NAME", value: name },
    exec.Variable { name: "PRETEND_AS", value: protocol.format_holder(name, stamp) },
  ]
}

// Returns none for a tester. A name that was set by hand to someone else's has no stamp.
pub fn inherited() -> Identity? {
  name = try Env.get("PRETEND_NAME")
  if name.is_empty() { return none }
  stamp = Env.get("PRETEND_AS")?.strip_prefix("{name} ")
  Identity { name: parse_name(name), stamp: stamp.map(text => parse_stamp(text)) }
}

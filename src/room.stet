// All the rules for what's refused as `full` for want of memory. Not far past 84% of its limit, the
// runtime starts to stop connections, so everything is refused before then. Data is refused first
// and connections last, so that someone can still come and clear up.
import runtime
import server/config
import ./findings { Findings }
import ./hub { Hub }
import ./processes { OsProcess }
import ./protocol { Request }

// Each of these is refused if it would take the memory in use past this share of the limit.
const data_percent = 70
const arrival_percent = 75  // This lets a child join, though its mail has filled data's share.
const status_percent = 80
const connection_percent = 82
const goodbye_percent = 84

// A status that needs more than this has to fit in data's share too, or it would crowd out mail.
const small_status_percent = 5

// The runtime lets one task hold an eighth of what's free below 87%.
const task_ceiling_percent = 87
const free_bytes_per_task_byte = 8

// A longer request may take up to `long_request_bytes` to read.
pub const short_line_bytes = 4 << 10
const long_request_bytes = 256 << 10

// A full inbox or table doubles its slots, so it needs this much room for each item that it has.
const growth_bytes_per_message = 48
const growth_bytes_per_name = 64

// Beside their text, a participant's entry and its place in `held_by` were measured at 170 to 210.
const status_bytes_per_entry = 256

// A connection's stack is counted late, and it takes more once it has made a request.
const spare_bytes_per_connection = 8 << 10

// A watcher takes about a fifth of this. That memory is never given back, so there's a limit on how
// many there can be even when there's room.
const limit_bytes_per_watcher = 10 << 10

pub data Room { connection_count: Int }

pub fn Room.for_request(self, hub: Hub, request: Request, findings: Findings) -> Bool {
  match request {
    :send(to, _) => @fits(hub.unread_count(to) * growth_bytes_per_message, data_percent)
    :announce(name) => @fits(name_growth(hub, name), data_percent)
    :spawn(name, _) => @fits(name_growth(hub, name) + failure_growth(hub), data_percent)
      and @for_watcher(hub, findings.caller)
    :join(name, _) =>
      @fits(name_growth(hub, name), arrival_percent) and @for_watcher(hub, findings.caller)
    :watch(_, _) => @for_watcher(hub, findings.child?.process())
    :status => for_status(hub)

    // These add nothing that lasts, and some are how room is made.
    :now | :act_as(_, _) | :detach | :leave | :sleep(_) | :receive(_) | :wait(_, _) | :lost(_) =>
      true
    :report(_, _) | :kill(_) | :stop(_) | :step(_) | :resume | :settle => true
  }
}

pub fn Room.for_connection(self) -> Bool { @fits(0, connection_percent) }

// Says whether a connection that's turned away can be given time to read why.
pub fn Room.for_goodbye(self) -> Bool { @fits(0, goodbye_percent) }

pub fn for_long_request() -> Bool {
  used() + free_bytes_per_task_byte * long_request_bytes <= share(task_ceiling_percent)
}

fn Room.for_watcher(self, hub: Hub, process: OsProcess?) -> Bool {
  found = process else return true
  hub.is_watching(found)
    or (hub.watch_count() < limit() / limit_bytes_per_watcher and @fits(0, arrival_percent))
}

// The hub can't be stopped partway through a status, so the room has to be there first. The status
// then counts as long-lived memory until it's been read. `reserve_memory` wouldn't do, since it
// gives up on a slow reader as if that had hung up.
fn for_status(hub: Hub) -> Bool {
  entry_count = hub.name_count() + hub.failure_count()
  bytes = hub.status_text_bytes().saturating_add(entry_count * status_bytes_per_entry)
  bytes <= finer_share(status_percent) - used()
    and (bytes <= finer_share(small_status_percent) or config.has_memory_for_growth(bytes))
}

// How many bytes the tables of participants may grow by in one go, if this name is new to them.
fn name_growth(hub: Hub, name: Str) -> Int {
  if hub.has_name(name) { 0 } else { hub.name_count() * growth_bytes_per_name }
}

// The same for the table of unheard failures. Any spawned program may fail, and that can't be
// refused.
fn failure_growth(hub: Hub) -> Int {
  (hub.failure_count() + hub.spawned_count()) * growth_bytes_per_name
}

fn Room.fits(self, bytes: Int, percent: Int) -> Bool {
  used() + @connection_count * spare_bytes_per_connection + bytes <= share(percent)
}

fn share(percent: Int) -> Int { limit() / 100 * percent }

// Takes the fraction in its lowest terms, so it may be a few bytes more than `share`.
fn finer_share(percent: Int) -> Int {
  common = percent.gcd(100)
  limit() / (100 / common) * (percent / common)
}

fn limit() -> Int { runtime.read(:memory_limit) else Int.max_value() }

fn used() -> Int { runtime.read(:memory) else 0 }

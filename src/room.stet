// Says whether there's memory for one more of something. Not far past 84% of its limit, the runtime
// starts to stop connections, so everything is refused before then. Data is refused first and
// connections last, so that someone can still come and clear up.
import runtime
import server/config

// A connection's stack is counted late, and it takes more once it has made a request.
const spare_per_connection = 8 << 10

// A watcher takes about a fifth of this. That memory is never given back, so there's a limit on how
// many there can be even when there's room.
const limit_per_watcher = 10 << 10

pub type Room { limit: Int, used: Int, spare: Int }

pub fn Room.new(connection_count: Int) -> Room {
  Room {
    limit: runtime.read(:memory_limit) else Int.max_value(),
    used: runtime.read(:memory) else 0,
    spare: connection_count * spare_per_connection,
  }
}

fn Room.fits(self, bytes: Int, percent: Int) -> Bool {
  @used + @spare + bytes <= @limit / 100 * percent
}

pub fn Room.for_data(self, bytes: Int) -> Bool { @fits(bytes, 70) }

// A child has to be able to join, and read its mail, though that has filled the room for data.
pub fn Room.for_arrival(self, bytes: Int) -> Bool { @fits(bytes, 75) }

pub fn Room.for_watcher(self, watch_count: Int) -> Bool {
  watch_count < @limit / limit_per_watcher and @for_arrival(0)
}

pub fn Room.for_connection(self) -> Bool { @fits(0, 82) }

pub fn Room.for_goodbye(self) -> Bool { @fits(0, 84) }

// Reading one takes up to 256 KB, and a task may hold an eighth of what's free below 87%.
pub fn Room.for_long_request(self) -> Bool { @used + 8 * (256 << 10) <= @limit / 100 * 87 }

// The hub can't be stopped partway through a status, so the room has to be there first. The status
// then counts as long-lived memory until it's been read. `reserve_memory` wouldn't do, since it
// gives up on a slow reader as if that had hung up.
pub fn Room.for_status(self, bytes: Int) -> Bool {
  if bytes > @limit / 5 * 4 - @used { return false }

  // A large one mustn't crowd out messages, but a small one is given even when they've filled up.
  bytes <= @limit / 20 or config.has_memory_for_growth(bytes)
}

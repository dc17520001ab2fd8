// Gives back a collection's spare slots, which it never does by itself.

// About the most items that one collection has had since it was last shrunk. It's shrunk again once
// half have gone, so the time that this takes is spread over those removals.
pub type Peak { size: Size = 0 }

pub fn Peak.new() -> Peak { Peak {} }

// Call this after each removal.
pub fn Peak.trim_map<K: Key + Copy, V: Copy>(edit self, edit map: Map<K, V>) {
  claim identical(map.entry_list(), (old map).entry_list())

  if @has_halved(map.size) { map.shrink_to_fit() }
}

pub fn Peak.trim_queue<T: Copy>(edit self, edit queue: Deque<T>) {
  claim identical(queue.into_list(), (old queue).into_list())

  if @has_halved(queue.size) { queue.shrink_to_fit() }
}

fn Peak.has_halved(edit self, size_left: Size) -> Bool {
  has_halved = size_left <= @size / 2
  @size = if has_halved { size_left } else { max(@size, size_left) }
  has_halved
}

test "a collection that goes up and down by one isn't shrunk each time" {
  var peak = Peak.new()
  expect [100, 99, 100, 51, 50, 50, 51, 26, 25, 0].filter(size => peak.has_halved(size))
    == [50, 25, 0]
}

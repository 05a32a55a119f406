// Log lines on their way out. They wait here so that a slow reader can't hold up a kiln.
import ./wakeup { plant_changed }

// Days of ordinary events. Past this the oldest are dropped, and the log says how many.
const max_waiting = 10_000

pub type Journal { waiting: Deque<Text> = Deque(), dropped: Int = 0 }

pub fn Journal.new() -> Journal { Journal {} }

pub fn Journal.add(edit self, subject: Str, event: Str) {
  if @waiting.size >= max_waiting {
    _ = @waiting.pop_front()
    @dropped += 1
  }

  @waiting.push_back("{Clock.now()} {subject}: {event}\n")
  plant_changed.wake_all()
}

pub fn Journal.is_empty(self) -> Bool { @waiting.is_empty() }

// Removes and returns all the lines.
pub fn Journal.drain(edit self) -> Text {
  var text = if @dropped > 0 { "({@dropped} lines were dropped)\n" } else { "" }
  @dropped = 0
  while @waiting.pop_front() is some(line) { text += line }
  text
}

test "a journal that nobody reads keeps the newest lines" {
  var journal = Journal.new()
  for n in 0..max_waiting + 3 { journal.add("north", "event {n}") }
  lines = journal.drain().lines().map(line => copy line)
  expect lines[0] == "(3 lines were dropped)" and lines[1].ends_with("north: event 3")
  expect lines.size == max_waiting + 1 and journal.drain() == ""
}

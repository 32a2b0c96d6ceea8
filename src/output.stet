// Standard output. One task writes it, so that the others never wait for a slow reader.
import io
import printf
import tasks
import time

// While this much is waiting to be written, further text is dropped and counted.
const max_pending_bytes = 1 << 20

const has_text = tasks.Notify.new()

pub shared port Output = Backlog { add, take_all }

pub data Backlog { pending: Text = "", dropped_lines: Int = 0 }

pub fn Backlog.add(edit self, text: Str) {
  if @pending.size < max_pending_bytes {
    @pending.add(text)
  } else {
    @dropped_lines += text.count("\n")
  }

  has_text.wake_all()
}

pub fn Backlog.take_all(edit self) -> Text? {
  if @pending.is_empty() { return none }
  dropped = replace(edit @dropped_lines, 0)
  if dropped > 0 {
    @pending.add("({dropped} lines were dropped, since nothing was reading them)\n")
  }

  replace(edit @pending, "")
}

// Adds a line that begins with the time in UTC.
pub fn log(line: Str) {
  now = time.time_of_day(Clock.now())
  clock = "{now.hour.zero_pad(2)}:{now.minute.zero_pad(2)}:{now.second.zero_pad(2)}"
  Output.add("{clock} {printf.replace_control_chars(line)}\n")
}

// Writes text as it's added, until it's canceled or a write fails.
pub fn keep_writing() {
  while has_text.wait_for_item(() => Output.take_all()) is :ok(text) {
    as_cleanup(() => io.write_stdout(text))  // A signal doesn't lose text that has been taken.
  }
}

test "text that piles up is dropped, and the gap is marked" {
  var backlog = Backlog {}
  full = "x\n".repeat(max_pending_bytes / 2)
  backlog.add(full)
  backlog.add("a\nb\n")
  expect backlog.take_all() == full + "(2 lines were dropped, since nothing was reading them)\n"
  expect backlog.take_all() is none
}

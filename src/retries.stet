// A stopped thread's cleanup may retry its chores. But the runtime runs a cleanup again and again
// for seconds if it keeps being stopped, so after a few retries that didn't end, the next are
// refused.

const most_retries = 3

// This counts the retries that were asked for and haven't ended, including those that were refused.
pub type Retries { unended: Size = 0 }

pub fn Retries.new() -> Retries { Retries {} }

// Returns whether a cleanup may try the chores.
pub fn Retries.begin(edit self) -> Bool {
  @unended += 1
  not @has_refused()
}

pub fn Retries.end(edit self) {
  // The count may have started over since this one began.
  if @unended > 0 { @unended -= 1 }
}

// Once somebody has done the chores, retries are allowed again. But the count only starts over
// after a refusal, since until then a cleanup that keeps being stopped may still be at it.
pub fn Retries.note_caught_up(edit self) {
  if @has_refused() { @unended = 0 }
}

fn Retries.has_refused(self) -> Bool { @unended > most_retries }

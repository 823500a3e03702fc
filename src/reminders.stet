// Each shelf is told whenever a stop leaves chores behind. A writer then learns of them under the
// lock of its own leaf, and needs no other until there are some.

// This shelf speaks for the whole store. Its reminders say whether to catch up, and it alone wakes
// the background thread and counts retries.
pub const lead_shelf = 0

// The reminders are numbered, so that one which comes during a search for chores isn't answered by
// that search.
pub type Reminders { latest: Size = 0, answered: Size = 0 }
  claim @answered <= @latest

pub fn Reminders.new() -> Reminders { Reminders {} }

// Returns the latest reminder, unless it has been answered.
pub inline fn Reminders.open(self) -> Size? {
  if @answered < @latest { @latest } else { none }
}

pub fn Reminders.add(edit self) {
  claim @open() is not none

  @latest += 1
}

// Notes that all the chores which were left up to this reminder have been taken on.
pub fn Reminders.answer(edit self, number: Size) {
  require number <= @latest
  claim if (old self).open() is some(latest) and latest != number { @open() == latest }

  @answered = max(@answered, number)
}

test "a reminder that comes during a search for chores stays open" {
  var reminders = Reminders.new()
  expect reminders.open() is none
  reminders.add()
  first = reminders.open() else panic("it was just added")
  reminders.add()
  reminders.answer(first)
  expect reminders.open() == first + 1
  reminders.answer(first + 1)
  reminders.answer(first)
  expect reminders.open() is none
}

test "a cleanup that keeps being stopped gives up, even if others catch up meanwhile" {
  var reminders = Reminders.new(), tries = 0
  others_catch_up = each(false, true)
  while reminders.begin_retry() and tries < 100 {
    tries += 1
    if others_catch_up { reminders.answer(0) }
  }

  expect tries == 3 and not reminders.begin_retry()
  reminders.answer(0)
  for _ in 0..10 {
    expect reminders.begin_retry()
    reminders.end_retry()
  }
}

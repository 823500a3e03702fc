test "a reminder that comes during a search for chores stays open" {
  var reminders = Reminders.new()
  expect reminders.open() is none
  reminders.add()
  first = reminders.open() else panic("it was just added")
  reminders.add()
  reminders.answer(first)
  expect reminders.open() == first + 1
  reminders.answer(first + 1)
  reminders.answer(first)
  expect reminders.open() is none
}

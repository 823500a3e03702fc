test "a cleanup that keeps being stopped gives up, even if others catch up meanwhile" {
  var retries = Retries.new(), tries = 0
  others_catch_up = each(false, true)
  while retries.begin() and tries < 100 {
    tries += 1
    if others_catch_up { retries.note_caught_up() }
  }

  expect tries == 3 and not retries.begin()
  retries.note_caught_up()
  for _ in 0..10 {
    expect retries.begin()
    retries.end()
  }
}

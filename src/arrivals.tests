type Letter = u8 where it < 4

test "arrivals are never said to be above a key that one of them wasn't" (
  left_in_round: u8,
  letters: List<Letter>,
  asked: Letter,
) {
  var arrivals = Arrivals.new()
  for _ in 0..2 * round_size - Int(left_in_round) { arrivals.note([9]) }
  seen = arrivals.count
  for letter in letters { arrivals.note([letter]) }

  // They may only be in doubt once a round has ended.
  are_above = letters.all(letter => letter > asked)
  if arrivals.are_above([asked], seen) {
    expect are_above
  } else {
    expect not are_above or 0 < left_in_round <= letters.size
  }
}

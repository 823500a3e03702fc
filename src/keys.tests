import ./samples { Family }

test "a separator lies between its keys" (family: Family) {
  keys = family.keys().sorted()
  for at in 1..keys.size {
    (a, b) = (keys[at - 1], keys[at])
    if a.less(b) {
      expect a.less(separator(a, b)) and not b.less(separator(a, b))
    }
  }
}

expect separator("apple", "banana").utf8() == "banana"
expect separator("apple", "banana".repeat(6)).utf8() == "b"
expect separator("app", "apple".repeat(7)).utf8() == "appl"

// With so few bytes to choose from, keys often share a start, or differ only by trailing zeros.
table Byte | value: u8 {
  lowest   | 0
  middle   | 8
  highest  | 255
}

fn key_of(start: [Byte], rest: [Byte]) -> List<u8> {
  start.map(byte => byte.value) + rest.map(byte => byte.value)
}

test "heads sort as their keys do" (start: List<Byte>, one: List<Byte>, other: List<Byte>) {
  a = key_of(start, one)
  b = key_of(start, other)
  if head(a) < head(b) { expect a.less(b) }
  if head(a) == head(b) and not is_partial(head(a)) { expect a == b }
}

test "a head tells a short key from one that ends in zeros" {
  expect head([]) < head([0]) and head([0]) < head([0, 0])
  expect head("1234567") < head("1234567\0")
  expect not is_partial(head("1234567")) and is_partial(head("12345678"))
}

test "a separator lies between its keys" (start: List<Byte>, one: List<Byte>, other: List<Byte>) {
  a = key_of(start, one)
  b = key_of(start, other)
  if a.less(b) {
    expect a.less(separator(a, b)) and not b.less(separator(a, b))
  }
}

expect separator("apple", "banana").utf8() == "b"
expect separator("app", "apple").utf8() == "appl"

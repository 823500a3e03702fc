import ./samples

fn pattern_of(keys: [List<u8>]) -> Pattern { Pattern.of(keys.size, at => keys[at]) }

fn pattern_of_texts(texts: [Str]) -> Pattern { pattern_of(texts.map(text => copy text.bytes)) }

fn Pattern.head(self, key: [u8]) -> u64 {
  :at(head) = @place(key) else panic("the key doesn't fit")
  head
}

test "a key can be rebuilt from its head, and heads sort as keys do" (family: samples.Family) {
  keys = family.keys().sorted()
  pattern = pattern_of(keys)
  expect keys.map(key => pattern.head(key)).is_sorted()
  for key in keys {
    var window = [u8(0); max_window]
    pattern.write_window(pattern.head(key), edit window)
    rebuilt = concat([
      keys[0][..pattern.start],
      window[..pattern.end - pattern.start],
      pattern.tail_of(key),
    ])

    expect rebuilt[..key.size] == key and rebuilt[key.size..].all(byte => byte == 0)
  }
}

test "any other key is placed rightly among them" (family: samples.Family, known: u8) {
  all = family.keys()
  keys = all.first_items(1 + known % 8).sorted()
  pattern = pattern_of(keys)
  for other in all.filter(other => other.starts_with(keys[0][..pattern.start])) {
    for key in keys {
      match pattern.place(other) {
        :at(head) =>
          expect head == pattern.head(key) or (pattern.head(key) < head) == key.less(other)
        :below(head) => expect (pattern.head(key) < head) == key.less(other) and key != other
        :above_all => expect key.less(other)
      }
    }
  }
}

test "a head has only the bytes that vary, even if they're far apart" {
  pattern = pattern_of_texts(["tenant/1042/orders/1000004711", "tenant/1043/orders/1000000011"])
  expect pattern.head_width == 3 and pattern.start == 0 and pattern.end == 29
  expect pattern.head("tenant/1047/orders/1000005511")
    == "755".bytes.load_le64_padded().swap_bytes()
}

test "the window ends where the head is full, and moves past a long prefix" {
  expect pattern_of_texts(["ab0000000000", "ab1111111111"]).end == 10
  long = pattern_of_texts(["{"x".repeat(100)}0", "{"x".repeat(100)}1"])
  expect long.end == 101 and long.head_width == 1
}

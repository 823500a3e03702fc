// The keys in one node are mostly alike: "tenant/1042/orders/1000004711" and its neighbors differ
// in three or four bytes. A pattern holds what they have in common, so that a key is stored as a
// head, which is just the bytes that vary. Heads are numbers, and sort as their keys do.
//
// A pattern covers a window of up to four words, with zeros wherever a key is too short. All keys
// have the same bytes before the window. Those after it are a key's tail.

import ./column { Width }

const max_words = 4
pub const max_window = 8 * max_words

// Eight bytes of the window: a mask of one run of bytes that may vary, and the other bytes.
data Word { varying: u64 = 0, fixed: u64 = 0 }

pub type Pattern {
  // The head is in the top bytes of a u64, and the rest are 0.
  pub readonly head_width: Width = 0,

  // How far to rotate each word's varying bytes, to bring them to their place in the head.
  turns: [u8; max_words] = [0; max_words],
  words: [Word; max_words] = [Word {}; max_words],
  pub readonly start: Size = 0,
  pub readonly end: Size = 0,
} where start <= end <= start + max_window

// Where a key belongs among those that fit a pattern.
pub type Place =
  | at(u64)     // It fits too, and has this head.
  | below(u64)  // It's above the keys with a smaller head, and below all others.
  | above_all

// Returns the pattern of no keys.
pub fn Pattern.empty() -> Pattern { Pattern {} }

// Returns a pattern that all of these keys fit. They have to be in order.
pub fn Pattern.of(count: Size, key_at: fn(Int) -> [u8]) -> Pattern {
  if count == 0 { return Pattern {} }
  first = key_at(0)
  var longest = 0
  for at in 0..count { longest = max(longest, key_at(at).size) }

  // A window that begins with the key saves a search from comparing what's before it.
  start = min(first.common_prefix(key_at(count - 1)).size, max(longest - max_window, 0))
  var pattern = Pattern { start, end: min(longest, start + max_window) }
  for word in 0..pattern.word_count() {
    sample = pattern.word_of(first, word)
    var differences: u64 = 0
    for at in 1..count { differences |= pattern.word_of(key_at(at), word) ^ sample }
    if not pattern.add_word(word, sample, differences) { break }
  }

  pattern
}

// Returns a pattern that every key fits, whose head is the eight bytes from `start` on.
pub fn Pattern.loose(start: Size) -> Pattern {
  var pattern = Pattern { head_width: 8, start, end: start + 8 }
  pattern.words[0].varying = u64.max_value()
  pattern
}

// Returns the pattern of those keys whose heads only differ from the sample in these bits.
pub fn Pattern.narrowed(self, sample: u64, differences: u64) -> Pattern {
  var narrow = Pattern { start: @start, end: @end }
  for word in 0..@word_count() {
    _ = narrow.add_word(
      word,
      @bytes_of(sample, word),
      @bytes_of(differences, word) ^ @words[word].fixed,
    )
  }

  narrow
}

// Returns a pattern for the keys of both, unless their windows differ or a head would be too long.
pub fn Pattern.joined(self, other: Pattern) -> Pattern? {
  if @start != other.start or @end != other.end { return none }
  var both = Pattern { start: @start, end: @end }
  for word in 0..@word_count() {
    (a, b) = (@words[word], other.words[word])
    if not both.add_word(word, a.fixed, a.varying | b.varying | (a.fixed ^ b.fixed)) { return none }
  }

  both
}

// Returns the head that a key has in another pattern that it fits, with the same window.
pub inline fn Pattern.translate(self, head: u64, other: Pattern) -> u64 {
  var translated: u64 = 0
  for word in [0, 1, 2, 3] {
    if other.words[word].varying != 0 {
      translated |= (@bytes_of(head, word) & other.words[word].varying).rotate_left(
        other.turns[word]
      )
    }
  }

  translated
}

// Gives the head the bytes of this word that differ. If it has no room for them all, this ends the
// window where the head is full, and returns false.
fn Pattern.add_word(edit self, word: Int, sample: u64, differences: u64) -> Bool {
  first = differences.leading_zeros() / 8
  needed = max(8 - differences.trailing_zeros() / 8 - first, 0)
  width: Width = u8(min(needed, 8 - Int(@head_width)))
  @words[word].varying = top_bytes(width).rotate_right(8 * first)
  @turns[word] = u8((8 * (first - @head_width)).floor_mod(64))
  @head_width += width
  @words[word].fixed = sample & ~@words[word].varying
  if width == needed { return true }

  @end = @start + 8 * word + first + width
  @words[word].fixed &= top_bytes(u8(first))
  false
}

// Returns the place of a key that has the right bytes before the window.
pub fn Pattern.place(self, key: [u8]) -> Place {
  var head: u64 = 0
  for word in 0..@word_count() {
    bytes = @word_of(key, word)
    varied = bytes & @words[word].varying
    if bytes ^ varied != @words[word].fixed { return @place_of_misfit(head, word, bytes) }
    head |= varied.rotate_left(@turns[word])
  }

  :at(head)
}

// A quicker way to the head of a key that fills the window exactly. Returns none if it doesn't fit.
pub inline fn Pattern.head_of_window(self, key: [u8]) -> u64? {
  var head: u64 = 0, wrong: u64 = 0
  for word in [0, 1, 2, 3] {
    is_last = word == max_words - 1 or key.size <= 8 * word + 8
    bytes = if is_last {
      key[8 * word..].load_le64_padded().swap_bytes()
    } else {
      key.load_be64(8 * word)
    }

    varied = bytes & @words[word].varying
    wrong |= bytes ^ varied ^ @words[word].fixed
    head |= varied.rotate_left(@turns[word])
    if is_last { break }
  }

  if wrong == 0 { head } else { none }
}

// The first wrong byte is in this word, so only the part of the head that's before it counts.
fn Pattern.place_of_misfit(self, head_so_far: u64, word: Int, bytes: u64) -> Place {
  var counted: u64 = 0
  for earlier in 0..word {
    counted |= @words[earlier].varying.rotate_left(@turns[earlier])
  }

  var head = head_so_far
  others = bytes & ~@words[word].varying
  if @words[word].varying > others ^ @words[word].fixed {
    counted |= @words[word].varying.rotate_left(@turns[word])
    head |= (bytes & @words[word].varying).rotate_left(@turns[word])
  }

  if others < @words[word].fixed { return :below(head) }
  if (head | ~counted).checked_add(1) is some(next) { :below(next) } else { :above_all }
}

// Writes the window of the key that has this head, in whole words.
pub inline fn Pattern.write_window(self, head: u64, edit out: [u8]) {
  for word in 0..@word_count() { out.store_be64(8 * word, @bytes_of(head, word)) }
}

// The same, over the window of another key. The bytes below the head don't matter.
pub inline fn Pattern.overwrite_window(self, head: u64, edit out: [u8]) {
  for word in [0, 1, 2, 3] {
    if @words[word].varying != 0 { out.store_be64(8 * word, @bytes_of(head, word)) }
  }
}

// Returns the bytes of a key that come after the window.
pub inline fn Pattern.tail_of(self, key: [u8]) -> [u8] { key[min(@end, key.size)..] }

pub inline fn top_bytes(width: Width) -> u64 { ~column.mask(8 - width) }

inline fn Pattern.word_count(self) -> Int { (@end - @start + 7) >> 3 }

inline fn Pattern.bytes_of(self, head: u64, word: Int) -> u64 {
  @words[word].fixed | (head.rotate_right(@turns[word]) & @words[word].varying)
}

inline fn Pattern.word_of(self, key: [u8], word: Int) -> u64 {
  stop = min(@end, key.size)
  key[min(@start + 8 * word, stop)..stop].load_le64_padded().swap_bytes()
}

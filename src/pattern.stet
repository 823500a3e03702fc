// The keys in one node are mostly alike: "tenant/1042/orders/1000004711" and its neighbors differ
// in three or four bytes. A pattern holds what they have in common, so that a key is stored as a
// head, which is just the bytes that vary. Heads are numbers, and sort as their keys do.
//
// A pattern covers a window of up to four words, with zeros wherever a key is too short. All keys
// have the same bytes before the window. Those after it are a key's tail.

part proofs/pattern

import ./column { Width }

const max_words = 4
pub const max_window = 8 * max_words

// Eight bytes of the window: a mask of one run of bytes that may vary, and the other bytes.
data Word { varying: u64 = 0, fixed: u64 = 0 }

pub type Pattern {
  // The head is in the top bytes of a u64, and the rest are 0.
  pub readonly head_width: Width = 0,

  // How far to rotate each word's varying bytes, to bring them to their place in the head.
  turns: [u8; max_words] = [0; max_words],
  words: [Word; max_words] = [Word {}; max_words],
  pub readonly start: Size = 0,
  pub readonly end: Size = 0,
} where start <= end <= start + max_window

// Where a key belongs among those that fit a pattern.
pub type Place =
  | at(u64)     // It fits too, and has this head.
  | below(u64)  // It's above the keys with a smaller head, and below all others.
  | above_all

// Whether the key has the pattern's fixed bytes.
pub spec fn Pattern.fits(self, key: [u8]) -> Bool {
  opaque

  @fits_before(key, max_words)
}

pub spec fn Pattern.head_of(self, key: [u8]) -> u64 {
  opaque

  @head_before(key, max_words)
}

// Whether two keys have the same bytes before the window.
pub spec fn Pattern.begin_alike(self, a: [u8], b: [u8]) -> Bool {
  @start <= a.size and @start <= b.size and a[..@start] == b[..@start]
}

// Whether the place of a key that doesn't fit is right, compared with another key that does.
pub spec fn Pattern.is_misfit_placed(self, key: [u8], place: Place, other: [u8]) -> Bool {
  match place {
    :at(_) => false
    :below(head) => (@head_of(other) < head) == other.less(key)
    :above_all => other.less(key)
  }
}

// Returns the pattern of no keys.
pub fn Pattern.empty() -> Pattern { Pattern {} }

// Returns a pattern that all of these keys fit. They have to be in order.
pub fn Pattern.of(count: Size, key_at: fn(Int) -> [u8]) -> Pattern {
  claim result.is_valid()
  claim if count > 0 { result.begin_alike(key_at(0), key_at(count - 1)) }

  if count == 0 { return Pattern {} }
  first = key_at(0)
  var longest = 0
  for at in 0..count { longest = max(longest, key_at(at).size) }

  // A window that begins with the key saves a search from comparing what's before it.
  start = min(first.common_prefix(key_at(count - 1)).size, max(longest - max_window, 0))
  var pattern = Pattern { start, end: min(longest, start + max_window) }
  spec whole = pattern
  for word in 0..pattern.word_count() {
    invariant pattern.is_filled_up_to(word) and pattern.has_window_of(whole)

    sample = pattern.word_of(first, word)
    var differences: u64 = 0
    for at in 1..count { differences |= pattern.word_of(key_at(at), word) ^ sample }
    if not pattern.add_word(word, sample, differences) { break }
  }

  pattern
}

// Returns a pattern that every key fits, whose head is the eight bytes from `start` on.
pub fn Pattern.loose(start: Size) -> Pattern {
  claim result.is_valid() and result.start == start

  var pattern = Pattern { head_width: 8, start, end: start + 8 }
  pattern.words[0].varying = u64.max_value()
  pattern
}

// Returns the pattern of those keys whose heads only differ from the sample in these bits.
pub fn Pattern.narrowed(self, sample: u64, differences: u64) -> Pattern {
  proved require @is_valid()
  claim result.is_valid() and result.has_window_of(self)
  claim every key: List<u8> {
    if @fits(key) and (@head_of(key) ^ sample) & ~differences == 0 { result.fits(key) }
  }

  var narrow = Pattern { start: @start, end: @end }
  proof empty_is_valid(narrow)
  for word in 0..@word_count() {
    varied = @bytes_of(differences, word) ^ @words[word].fixed
    has_room = narrow.add_word(word, @bytes_of(sample, word), varied)
    if not has_room { panic("no more bytes vary than did before") }
  }

  prove every key: List<u8> {
    if @fits(key) and (@head_of(key) ^ sample) & ~differences == 0 { narrow.fits(key) }
  } by {
    fits_narrowed(self, narrow, sample, differences, key)
  }

  narrow
}

// Returns a pattern for the keys of both, unless their windows differ or a head would be too long.
pub fn Pattern.joined(self, other: Pattern) -> Pattern? {
  proved require @is_valid() and other.is_valid()
  claim if result is some(both) {
    both.is_valid()
      and both.has_window_of(self)
      and both.has_window_of(other)
      and every key: List<u8> {
        if @fits(key) or other.fits(key) { both.fits(key) }
      }
  }

  if @start != other.start or @end != other.end { return none }
  var both = Pattern { start: @start, end: @end }
  proof empty_is_valid(both)
  for word in 0..@word_count() {
    (a, b) = (@words[word], other.words[word])
    if not both.add_word(word, a.fixed, a.varying | b.varying | (a.fixed ^ b.fixed)) { return none }
  }

  prove every key: List<u8> {
    if @fits(key) or other.fits(key) { both.fits(key) }
  } by {
    fits_joined(self, other, both, key)
  }

  both
}

// Returns the head that a key has in another pattern that it fits, with the same window.
pub inline fn Pattern.translate(self, head: u64, other: Pattern) -> u64 {
  proved require @is_valid() and other.has_window_of(self)
  claim every key: List<u8> {
    if @fits(key) and head == @head_of(key) { result == other.head_of(key) }
  }

  var translated: u64 = 0
  for word in [0, 1, 2, 3] {
    if other.words[word].varying != 0 {
      translated |= (@bytes_of(head, word) & other.words[word].varying).rotate_left(
        other.turns[word]
      )
    }
  }

  prove every key: List<u8> {
    if @fits(key) and head == @head_of(key) { translated == other.head_of(key) }
  } by {
    head_gives_words(self, key)
  }

  translated
}

// Gives the head the bytes of this word that differ. If it has no room for them all, this ends the
// window where the head is full, and returns false.
fn Pattern.add_word(edit self, word: Int, sample: u64, differences: u64) -> Bool {
  proved require 0 <= word < @word_count() and @is_filled_up_to(word)
  claim @is_filled_up_to(word + 1) and @start == old @start
  claim every k in 0..word { @words[k] == (old @words)[k] }
  claim if result {
    @end == old @end and @words[word].covers(sample, differences)
  }

  first = differences.leading_zeros() / 8
  needed = max(8 - differences.trailing_zeros() / 8 - first, 0)
  width: Width = u8(min(needed, 8 - Int(@head_width)))
  @words[word].varying = top_bytes(width).rotate_right(8 * first)
  @turns[word] = u8((8 * (first - @head_width)).floor_mod(64))
  @head_width += width
  @words[word].fixed = sample & ~@words[word].varying
  if width == needed {
    proof word_is_added(old self, self, word, first, width)
    return true
  }

  @end = @start + 8 * word + first + width
  @words[word].fixed &= top_bytes(u8(first))
  proof word_is_added(old self, self, word, first, width)
  false
}

// Returns the place of a key that has the right bytes before the window.
pub fn Pattern.place(self, key: [u8]) -> Place {
  claim if @is_valid() { (result is :at(_)) == @fits(key) }
  claim if @is_valid() and result is :at(head) { head == @head_of(key) }
  claim every other: List<u8> {
    if @is_valid() and not @fits(key) and @fits(other) and @begin_alike(key, other) {
      @is_misfit_placed(key, result, other)
    }
  }

  var head: u64 = 0
  for word in 0..@word_count() {
    invariant @fits_before(key, word) and head == @head_before(key, word)

    bytes = @word_of(key, word)
    varied = bytes & @words[word].varying
    if bytes ^ varied != @words[word].fixed {
      prove every other: List<u8> {
        if @is_valid() and @fits(other) and @begin_alike(key, other) {
          @is_misfit_placed(key, @place_of_misfit(head, word, bytes), other)
        }
      } by {
        misfit_is_placed(self, key, word, other)
      }

      return @place_of_misfit(head, word, bytes)
    }

    head |= varied.rotate_left(@turns[word])
  }

  proof if @is_valid() { later_words_are_empty(self, key, @word_count()) }
  :at(head)
}

// A quicker way to the head of a key that fills the window exactly. Returns none if it doesn't fit.
pub inline fn Pattern.head_of_window(self, key: [u8]) -> u64? {
  proved require @is_valid() and @start == 0 and key.size == @end
  claim (result is not none) == @fits(key)
  claim if result is some(head) { head == @head_of(key) }

  var head: u64 = 0, wrong: u64 = 0
  for word in [0, 1, 2, 3] {
    is_last = word == max_words - 1 or key.size <= 8 * word + 8
    bytes = if is_last {
      key[8 * word..].load_le64_padded().swap_bytes()
    } else {
      key.load_be64(8 * word)
    }

    prove bytes == @word(key, word) by { whole_load(key, 8 * word) }
    proof wrong_bits_add_up(wrong, @words[word], bytes)
    varied = bytes & @words[word].varying
    wrong |= bytes ^ varied ^ @words[word].fixed
    head |= varied.rotate_left(@turns[word])
    prove head == @head_before(key, word + 1)
    prove if is_last { @fits(key) == (wrong == 0) and @head_of(key) == head } by {
      later_words_are_empty(self, key, word + 1)
    }

    if is_last { break }
  }

  if wrong == 0 { head } else { none }
}

// The first wrong byte is in this word, so only the part of the head that's before it counts.
fn Pattern.place_of_misfit(self, head_so_far: u64, word: Int, bytes: u64) -> Place {
  proved require 0 <= word < max_words
  claim result == @misfit_place(head_so_far, word, bytes)

  var counted: u64 = 0
  for earlier in 0..word {
    invariant counted == @bits_before(earlier)

    counted |= @words[earlier].varying.rotate_left(@turns[earlier])
  }

  var head = head_so_far
  others = bytes & ~@words[word].varying
  if @words[word].varying > others ^ @words[word].fixed {
    counted |= @words[word].varying.rotate_left(@turns[word])
    head |= (bytes & @words[word].varying).rotate_left(@turns[word])
  }

  if others < @words[word].fixed { return :below(head) }
  if (head | ~counted).checked_add(1) is some(next) { :below(next) } else { :above_all }
}

// Writes the window of the key that has this head, in whole words.
pub inline fn Pattern.write_window(self, head: u64, edit out: [u8]) {
  claim @has_window(out, head)

  for word in 0..@word_count() {
    invariant 8 * word <= out.size and every at in 0..8 * word { out[at] == @window_byte(head, at) }

    @write_word(head, word, edit out)
  }
}

// The same, over the window of another key. The bytes below the head don't matter.
pub inline fn Pattern.overwrite_window(self, head: u64, edit out: [u8]) {
  claim if @has_fixed_words(old out) { @has_window(out, head) }

  proof fixed_bytes_stay(self, head)
  for word in [0, 1, 2, 3] {
    if @words[word].varying != 0 { @write_word(head, word, edit out) }
  }
}

inline fn Pattern.write_word(self, head: u64, word: Int, edit out: [u8]) {
  claim 8 * word + 8 <= out.size and column.same_outside(out, old out, 8 * word, 8 * word + 8)
  claim every at in 8 * word..8 * word + 8 { 0 <= at and out[at] == @window_byte(head, at) }

  out.store_be64(8 * word, @bytes_of(head, word))
  proof whole_load(out, 8 * word)
  proof word_has_bytes(out, out.size, 8 * word)
  prove every at in 8 * word..8 * word + 8 { out[at] == @window_byte(head, at) } by {
    prove byte_of(@bytes_of(head, word), 7 - (at - 8 * word)) == padded(out, out.size, at)
  }
}

// Returns the bytes of a key that come after the window.
pub inline fn Pattern.tail_of(self, key: [u8]) -> [u8] { key[min(@end, key.size)..] }

pub inline fn top_bytes(width: Width) -> u64 { ~column.mask(8 - width) }

inline fn Pattern.word_count(self) -> Int { (@end - @start + 7) >> 3 }

inline fn Pattern.bytes_of(self, head: u64, word: Int) -> u64 {
  @words[word].fixed | (head.rotate_right(@turns[word]) & @words[word].varying)
}

inline fn Pattern.word_of(self, key: [u8], word: Int) -> u64 {
  claim if 0 <= word < max_words { result == @word(key, word) }

  stop = min(@end, key.size)
  proof if 0 <= word < max_words { padded_load(key, @end, @start + 8 * word) }
  key[min(@start + 8 * word, stop)..stop].load_le64_padded().swap_bytes()
}

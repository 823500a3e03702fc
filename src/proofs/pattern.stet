// Why heads sort as their keys do, and why a key can be rebuilt from its head.

part of pattern

// A key's byte, or 0 if it's past the key's end or the window's.
pub spec fn padded(key: [u8], end: Int, at: Int) -> u8 {
  if 0 <= at < end and at < key.size { key[at] } else { 0 }
}

spec fn word_at(key: [u8], end: Int, at: Int) -> u64 {
  opaque

  (u64(padded(key, end, at)) <<% 56)
    | (u64(padded(key, end, at + 1)) <<% 48)
    | (u64(padded(key, end, at + 2)) <<% 40)
    | (u64(padded(key, end, at + 3)) <<% 32)
    | (u64(padded(key, end, at + 4)) <<% 24)
    | (u64(padded(key, end, at + 5)) <<% 16)
    | (u64(padded(key, end, at + 6)) <<% 8)
    | u64(padded(key, end, at + 7))
}

spec fn Pattern.word(self, key: [u8], k: Int) -> u64 { word_at(key, @end, @start + 8 * k) }

spec fn Word.fits(self, bytes: u64) -> Bool { bytes & ~@varying == @fixed }

spec fn Word.covers(self, sample: u64, differences: u64) -> Bool {
  differences & ~@varying == 0 and @fits(sample)
}

spec fn Word.covers_both(self, a: Word, b: Word) -> Bool {
  @covers(a.fixed, a.varying | b.varying | (a.fixed ^ b.fixed))
}

spec fn Pattern.fits_before(self, key: [u8], n: Int) -> Bool {
  every k in 0..max_words { k >= n or @words[k].fits(@word(key, k)) }
}

// The part of a head that comes from one word.
spec fn Pattern.turned(self, k: Int, bytes: u64) -> u64 {
  require 0 <= k < max_words

  (bytes & @words[k].varying).rotate_left(@turns[k])
}

spec fn Pattern.head_before(self, key: [u8], n: Int) -> u64 {
  (if n > 0 { @turned(0, @word(key, 0)) } else { 0 })
    | (if n > 1 { @turned(1, @word(key, 1)) } else { 0 })
    | (if n > 2 { @turned(2, @word(key, 2)) } else { 0 })
    | (if n > 3 { @turned(3, @word(key, 3)) } else { 0 })
}

// The bits of a head that come from one word.
spec fn Pattern.bits(self, k: Int) -> u64 {
  require 0 <= k < max_words

  @words[k].varying.rotate_left(@turns[k])
}

spec fn Pattern.bits_before(self, n: Int) -> u64 {
  (if n > 0 { @bits(0) } else { 0 })
    | (if n > 1 { @bits(1) } else { 0 })
    | (if n > 2 { @bits(2) } else { 0 })
    | (if n > 3 { @bits(3) } else { 0 })
}

// Whether the bits that are set are side by side.
spec fn is_run(mask: u64) -> Bool { ((mask | (mask -% 1)) +% 1) & mask == 0 }

// Whether they're also the highest.
spec fn is_top(mask: u64) -> Bool { ~mask & (~mask +% 1) == 0 }

// Whether the turn brings the word's varying bytes just below the bits that are taken, and keeps
// their order.
spec fn Word.follows(self, turn: u8, taken: u64) -> Bool {
  is_run(@varying)
    and @fixed & @varying == 0
    and turn < 64
    and turn & 7 == 0
    and (@varying != u64.max_value() or turn == 0)
    and is_top(taken)
    and taken & @varying.rotate_left(turn) == 0
    and is_top(taken | @varying.rotate_left(turn))
}

spec fn Pattern.is_valid_word(self, k: Int) -> Bool {
  require 0 <= k < max_words

  @words[k].follows(@turns[k], @bits_before(k))
    and (@start + 8 * k < @end or (@words[k].varying == 0 and @words[k].fixed == 0))
}

// Whether the words' varying bytes fill the head from the top, in their order.
pub spec fn Pattern.is_valid(self) -> Bool {
  opaque

  @is_valid_word(0)
    and @is_valid_word(1)
    and @is_valid_word(2)
    and @is_valid_word(3)
    and @bits_before(max_words) == top_bytes(@head_width)
}

pub spec fn Pattern.has_window_of(self, other: Pattern) -> Bool {
  @start == other.start and @end == other.end
}

spec fn Pattern.is_blank_from(self, n: Int) -> Bool {
  every k in 0..max_words {
    k < n or (@words[k].varying == 0 and @words[k].fixed == 0 and @turns[k] == 0)
  }
}

spec fn Pattern.is_filled_up_to(self, n: Int) -> Bool { @is_valid() and @is_blank_from(n) }

proof fn empty_is_valid(pattern: Pattern) {
  require pattern.is_blank_from(0), pattern.head_width == 0
  claim pattern.is_valid()
}

// The run that `add_word` picks goes just below the bytes that the head already has.
proof fn run_follows(word: Word, turn: u8, taken: Width, first: Int, width: Width) {
  require 0 <= first, first + width <= 8, taken + width <= 8
  require word.varying == top_bytes(width).rotate_right(8 * first), word.fixed & word.varying == 0
  require turn == (8 * (first - taken)).floor_mod(64)
  claim word.follows(turn, top_bytes(taken))
  claim top_bytes(taken) | word.varying.rotate_left(turn) == top_bytes(u8(taken + width))

  shifted_run_follows(word, turn, taken, u8(first), width)
}

// This is `top_bytes` without its table, which a proof by bits finds easier.
spec fn top_by_shift(width: u8) -> u64 {
  if width >= 8 { u64.max_value() } else { ~(u64.max_value() >> (8 * width)) }
}

proof fn shifted_run_follows(word: Word, turn: u8, taken: u8, first: u8, width: u8) {
  require first <= 8, taken <= 8, width <= 8, first + width <= 8, taken + width <= 8
  require word.varying == top_by_shift(width).rotate_right(8 * first),
    word.fixed & word.varying == 0
  require turn == (64 + 8 * first - 8 * taken) & 63
  claim word.follows(turn, top_by_shift(taken)) by bits
  claim top_by_shift(taken) | word.varying.rotate_left(turn)
    == top_by_shift(u8(taken + width)) by bits
}

proof fn word_is_added(before: Pattern, after: Pattern, n: Int, first: Int, width: Width) {
  require 0 <= n < max_words, before.is_filled_up_to(n), 0 <= first, first + width <= 8
  require after.head_width == before.head_width + width, after.start == before.start
  require every k in 0..max_words {
    k == n or (after.words[k] == before.words[k] and after.turns[k] == before.turns[k])
  }

  require after.words[n].varying == top_bytes(width).rotate_right(8 * first)
  require after.words[n].fixed & after.words[n].varying == 0
  require after.turns[n] == (8 * (first - before.head_width)).floor_mod(64)
  require after.start + 8 * n <= after.end
  require after.start + 8 * n < after.end or (width == 0 and after.words[n].fixed == 0)
  claim after.is_filled_up_to(n + 1)

  run_follows(after.words[n], after.turns[n], before.head_width, first, width)
}

proof fn padded_load(key: [u8], end: Int, at: Int) {
  require 0 <= at, 0 <= end
  claim key[min(at, min(end, key.size))..min(end, key.size)].load_le64_padded().swap_bytes()
    == word_at(key, end, at)
}

proof fn whole_load(key: [u8], at: Int) {
  require 0 <= at
  claim if at <= key.size {
    key[at..].load_le64_padded().swap_bytes() == word_at(key, key.size, at)
  }

  claim if at + 8 <= key.size { key.load_be64(at) == word_at(key, key.size, at) }
}

proof fn valid_words(pattern: Pattern) {
  require pattern.is_valid()
  claim every k in 0..max_words { pattern.is_valid_word(k) }
}

proof fn later_words_are_empty(pattern: Pattern, key: [u8], n: Int) {
  require pattern.is_valid(), 0 <= n <= max_words, pattern.start + 8 * n >= pattern.end
  claim pattern.fits(key) == pattern.fits_before(key, n)
  claim pattern.head_of(key) == pattern.head_before(key, n)

  prove every k in n..max_words { pattern.word(key, k) == 0 }

  prove every k in n..max_words {
    pattern.words[k].varying == 0 and pattern.words[k].fixed == 0
  } by {
    valid_words(pattern)
  }
}

// Whether two keys have the same bytes before `stop`, counting zeros for those that they lack.
spec fn agree(a: [u8], b: [u8], end: Int, stop: Int) -> Bool {
  every i in 0..stop { padded(a, end, i) == padded(b, end, i) }
}

proof fn byte_decides(a: [u8], b: [u8], end: Int, at: Int) {
  require agree(a, b, end, at)
  claim if padded(a, end, at) < padded(b, end, at) { a.less(b) }
}

proof fn word_has_bytes(key: [u8], end: Int, at: Int) {
  claim every k in 0..8 {
    byte_of(word_at(key, end, at), 7 - k) == padded(key, end, at + k)
  }
}

proof fn word_decides(a: [u8], b: [u8], end: Int, at: Int) {
  require 0 <= at, agree(a, b, end, at)
  claim if word_at(a, end, at) < word_at(b, end, at) { a.less(b) }
  claim if word_at(a, end, at) == word_at(b, end, at) { agree(a, b, end, at + 8) }

  (x, y) = (word_at(a, end, at), word_at(b, end, at))
  word_has_bytes(a, end, at)
  word_has_bytes(b, end, at)
  same = (x ^ y).leading_zeros() / 8
  prove every k in 0..8 { k >= same or byte_of(x, 7 - k) == byte_of(y, 7 - k) } by bits

  if x < y {
    prove same < 8 and byte_of(x, 7 - same) < byte_of(y, 7 - same) by bits
    byte_decides(a, b, end, at + same)
  }
}

proof fn turn_keeps_order(word: Word, turn: u8, taken: u64, x: u64, y: u64) {
  require word.follows(turn, taken)
  claim (x & word.varying < y & word.varying)
    == ((x & word.varying).rotate_left(turn) < (y & word.varying).rotate_left(turn))

  between_tops_is_run(taken, word.varying.rotate_left(turn))
  runs_sort_alike(word.varying, turn, x, y)
}

proof fn between_tops_is_run(taken: u64, bits: u64) {
  require is_top(taken), taken & bits == 0, is_top(taken | bits)
  claim is_run(bits) by bits
}

proof fn runs_sort_alike(run: u64, turn: u8, x: u64, y: u64) {
  require turn < 64, turn & 7 == 0, is_run(run), is_run(run.rotate_left(turn))
  require run != u64.max_value() or turn == 0
  claim (x & run < y & run) == ((x & run).rotate_left(turn) < (y & run).rotate_left(turn)) by bits
}

proof fn turn_is_within(varying: u64, turn: u8, x: u64) {
  claim (x & varying).rotate_left(turn) & ~varying.rotate_left(turn) == 0 by bits
}

proof fn turning_back(a: u64, b: u64, turn: u8) {
  claim (a & b).rotate_right(turn) == a.rotate_right(turn) & b.rotate_right(turn) by bits
  claim a.rotate_left(turn).rotate_right(turn) == a by bits
}

proof fn turn_is_undone(varying: u64, turn: u8, x: u64, head: u64) {
  require head & varying.rotate_left(turn) == (x & varying).rotate_left(turn)
  claim head.rotate_right(turn) & varying == x & varying

  turning_back(head, varying.rotate_left(turn), turn)
  turning_back(varying, 0, turn)
  turning_back(x & varying, 0, turn)
}

proof fn parts_are_apart(parts: [u64; 4], bits: [u64; 4]) {
  require parts[0] & ~bits[0] == 0, parts[1] & ~bits[1] == 0
  require parts[2] & ~bits[2] == 0, parts[3] & ~bits[3] == 0
  require bits[0] & bits[1] == 0, (bits[0] | bits[1]) & bits[2] == 0
  require (bits[0] | bits[1] | bits[2]) & bits[3] == 0

  spec head = parts[0] | parts[1] | parts[2] | parts[3]
  claim head & bits[0] == parts[0],
    head & bits[1] == parts[1],
    head & bits[2] == parts[2],
    head & bits[3] == parts[3]
  claim head & (bits[0] | bits[1]) == parts[0] | parts[1]
  claim head & (bits[0] | bits[1] | bits[2]) == parts[0] | parts[1] | parts[2]
  claim head & ~(bits[0] | bits[1] | bits[2] | bits[3]) == 0
}

proof fn bits_are_apart(pattern: Pattern) {
  require pattern.is_valid()
  claim pattern.bits(0) & pattern.bits(1) == 0
  claim (pattern.bits(0) | pattern.bits(1)) & pattern.bits(2) == 0
  claim (pattern.bits(0) | pattern.bits(1) | pattern.bits(2)) & pattern.bits(3) == 0
  claim pattern.bits(0) | pattern.bits(1) | pattern.bits(2) | pattern.bits(3)
    == top_bytes(pattern.head_width)

  unfold pattern.is_valid()
}

// The words before `n` give the head's top bits, and word `n` gives the next ones.
proof fn head_parts(pattern: Pattern, key: [u8], n: Int) {
  require pattern.is_valid(), 0 <= n < max_words
  claim pattern.head_of(key) & pattern.bits_before(n) == pattern.head_before(key, n)
  claim pattern.head_of(key) & pattern.bits(n) == pattern.turned(n, pattern.word(key, n))
  claim pattern.head_of(key) & ~top_bytes(pattern.head_width) == 0

  turn_is_within(pattern.words[0].varying, pattern.turns[0], pattern.word(key, 0))
  turn_is_within(pattern.words[1].varying, pattern.turns[1], pattern.word(key, 1))
  turn_is_within(pattern.words[2].varying, pattern.turns[2], pattern.word(key, 2))
  turn_is_within(pattern.words[3].varying, pattern.turns[3], pattern.word(key, 3))
  bits_are_apart(pattern)
  parts_are_apart(
    [
      pattern.turned(0, pattern.word(key, 0)),
      pattern.turned(1, pattern.word(key, 1)),
      pattern.turned(2, pattern.word(key, 2)),
      pattern.turned(3, pattern.word(key, 3)),
    ],
    [pattern.bits(0), pattern.bits(1), pattern.bits(2), pattern.bits(3)],
  )
}

// One more word, when the heads are compared as numbers.
proof fn next_bits_decide(taken: u64, bits: u64, a: u64, b: u64, x: u64, y: u64) {
  require is_top(taken), taken & bits == 0, (a | b) & ~taken == 0, (x | y) & ~bits == 0
  claim ((a | x) < (b | y)) == (a < b or (a == b and x < y))
  claim ((a | x) == (b | y)) == (a == b and x == y)
}

proof fn head_grows(pattern: Pattern, key: [u8], n: Int) {
  require 0 <= n < max_words
  claim pattern.head_before(key, n + 1)
    == pattern.head_before(key, n) | pattern.turned(n, pattern.word(key, n))
}

proof fn fitting_words_sort(word: Word, x: u64, y: u64) {
  require word.fits(x), word.fits(y)
  claim (x < y) == (x & word.varying < y & word.varying)
}

// The first `n` words of two keys compare as the parts of the heads that they give.
proof fn words_decide(pattern: Pattern, a: [u8], b: [u8], n: Int) {
  require pattern.is_valid(), 0 <= n <= max_words, pattern.begin_alike(a, b)
  require pattern.fits_before(a, n), pattern.fits_before(b, n)
  decreases n
  claim if pattern.head_before(a, n) < pattern.head_before(b, n) { a.less(b) }
  claim if pattern.head_before(a, n) == pattern.head_before(b, n) {
    agree(a, b, pattern.end, pattern.start + 8 * n)
  }

  if n > 0 {
    k = n - 1
    words_decide(pattern, a, b, k)
    prove pattern.is_valid_word(k)
    (x, y) = (pattern.word(a, k), pattern.word(b, k))
    head_parts(pattern, a, k)
    head_parts(pattern, b, k)
    head_grows(pattern, a, k)
    head_grows(pattern, b, k)
    next_bits_decide(
      pattern.bits_before(k),
      pattern.bits(k),
      pattern.head_before(a, k),
      pattern.head_before(b, k),
      pattern.turned(k, x),
      pattern.turned(k, y),
    )
    turn_keeps_order(pattern.words[k], pattern.turns[k], pattern.bits_before(k), x, y)
    turn_keeps_order(pattern.words[k], pattern.turns[k], pattern.bits_before(k), y, x)
    fitting_words_sort(pattern.words[k], x, y)
    fitting_words_sort(pattern.words[k], y, x)
    if pattern.head_before(a, k) == pattern.head_before(b, k) {
      word_decides(a, b, pattern.end, pattern.start + 8 * k)
    }
  }
}

pub spec fn Pattern.rest_of(self, key: [u8]) -> [u8] { key[min(@end, key.size)..] }

proof fn tails_decide(a: [u8], b: [u8], end: Int) {
  require 0 <= end, agree(a, b, end, end)
  claim a.less(b)
    == if a[min(end, a.size)..] == b[min(end, b.size)..] {
      a.size < b.size
    } else {
      a[min(end, a.size)..].less(b[min(end, b.size)..])
    }
}

// Keys sort by their heads, then by their tails, and then by their sizes.
pub proof fn heads_sort_as_keys(pattern: Pattern, a: [u8], b: [u8]) {
  require pattern.is_valid(), pattern.fits(a), pattern.fits(b), pattern.begin_alike(a, b)
  claim a.less(b)
    == if pattern.head_of(a) != pattern.head_of(b) {
      pattern.head_of(a) < pattern.head_of(b)
    } else if pattern.rest_of(a) != pattern.rest_of(b) {
      pattern.rest_of(a).less(pattern.rest_of(b))
    } else {
      a.size < b.size
    }

  words_decide(pattern, a, b, max_words)
  words_decide(pattern, b, a, max_words)
  if pattern.head_of(a) == pattern.head_of(b) { tails_decide(a, b, pattern.end) }
}

pub proof fn head_has_its_width(pattern: Pattern, key: [u8]) {
  require pattern.is_valid()
  claim pattern.head_of(key) & ~top_bytes(pattern.head_width) == 0

  head_parts(pattern, key, 0)
}

// The place that's just below, or else just above, all heads that have these counted bits.
spec fn place_by(is_lower: Bool, head: u64, counted: u64) -> Place {
  if is_lower {
    :below(head)
  } else if head | ~counted < u64.max_value() {
    :below((head | ~counted) + 1)
  } else {
    :above_all
  }
}

// Whether the word's varying bytes come before the first that's wrong.
spec fn Word.varies_first(self, bytes: u64) -> Bool { @varying > (bytes & ~@varying) ^ @fixed }

spec fn Word.is_too_low(self, bytes: u64) -> Bool { bytes & ~@varying < @fixed }

spec fn Pattern.misfit_place(self, head: u64, n: Int, bytes: u64) -> Place {
  require 0 <= n < max_words

  if @words[n].varies_first(bytes) {
    place_by(@words[n].is_too_low(bytes), head | @turned(n, bytes), @bits_before(n) | @bits(n))
  } else {
    place_by(@words[n].is_too_low(bytes), head, @bits_before(n))
  }
}

spec fn is_before(head: u64, place: Place) -> Bool {
  match place {
    :at(_) => false
    :below(limit) => head < limit
    :above_all => true
  }
}

proof fn counted_bits_decide(is_lower: Bool, head: u64, counted: u64, other: u64) {
  require is_top(counted), head & ~counted == 0
  claim is_before(other, place_by(is_lower, head, counted))
    == (other & counted < head or (other & counted == head and not is_lower))
}

proof fn misfit_word_sorts(word: Word, x: u64, y: u64) {
  require is_run(word.varying), not word.fits(x), word.fits(y)
  claim (y < x)
    == if word.varies_first(x) and y & word.varying != x & word.varying {
      y & word.varying < x & word.varying
    } else {
      not word.is_too_low(x)
    }
}

// A key whose first wrong byte is in word `n` is placed rightly against any key that fits.
proof fn misfit_is_placed(pattern: Pattern, key: [u8], n: Int, other: [u8]) {
  require pattern.is_valid(), 0 <= n < max_words, pattern.begin_alike(key, other)
  require pattern.fits_before(key, n), not pattern.words[n].fits(pattern.word(key, n))
  require pattern.fits(other)
  claim pattern.is_misfit_placed(
    key,
    pattern.misfit_place(pattern.head_before(key, n), n, pattern.word(key, n)),
    other,
  )

  (x, y) = (pattern.word(key, n), pattern.word(other, n))
  (a, b) = (pattern.head_before(key, n), pattern.head_before(other, n))
  (word, taken, bits) = (pattern.words[n], pattern.bits_before(n), pattern.bits(n))
  prove other.less(key) == (b < a or (a == b and y < x)) by {
    words_decide(pattern, key, other, n)
    words_decide(pattern, other, key, n)
    if a == b {
      word_decides(key, other, pattern.end, pattern.start + 8 * n)
      word_decides(other, key, pattern.end, pattern.start + 8 * n)
    }
  }

  head_parts(pattern, key, n)
  head_parts(pattern, other, n)
  misfit_word_sorts(word, x, y)
  if word.varies_first(x) {
    turn_keeps_order(word, pattern.turns[n], taken, x, y)
    turn_keeps_order(word, pattern.turns[n], taken, y, x)
    next_bits_decide(taken, bits, b, a, pattern.turned(n, y), pattern.turned(n, x))
    prove pattern.head_of(other) & (taken | bits) == b | pattern.turned(n, y)
    counted_bits_decide(
      word.is_too_low(x),
      a | pattern.turned(n, x),
      taken | bits,
      pattern.head_of(other),
    )
  } else {
    counted_bits_decide(word.is_too_low(x), a, taken, pattern.head_of(other))
  }
}

proof fn head_gives_words(pattern: Pattern, key: [u8]) {
  require pattern.is_valid(), pattern.fits(key)
  claim every k in 0..max_words {
    pattern.bytes_of(pattern.head_of(key), k) == pattern.word(key, k)
  } by {
    prove pattern.words[k].fits(pattern.word(key, k))
    head_parts(pattern, key, k)
    turn_is_undone(
      pattern.words[k].varying,
      pattern.turns[k],
      pattern.word(key, k),
      pattern.head_of(key),
    )
  }
}

proof fn differences_turn(a: u64, b: u64, differences: u64, turn: u8) {
  claim ((a ^ b) & ~differences).rotate_right(turn)
    == (a.rotate_right(turn) ^ b.rotate_right(turn)) & ~differences.rotate_right(turn) by bits
  claim u64(0).rotate_right(turn) == 0 by bits
}

proof fn narrowed_word_fits(wide: Word, narrow: Word, head: u64, sample: u64, differences: u64) {
  require wide.fixed & wide.varying == 0, (head ^ sample) & ~differences == 0
  require narrow.covers(
    wide.fixed | (sample & wide.varying),
    (wide.fixed | (differences & wide.varying)) ^ wide.fixed,
  )
  claim narrow.fits(wide.fixed | (head & wide.varying)) by bits
}

proof fn fits_narrowed(wide: Pattern, narrow: Pattern, sample: u64, differences: u64, key: [u8]) {
  require wide.is_valid(), narrow.is_valid(), narrow.has_window_of(wide), wide.fits(key)
  require (wide.head_of(key) ^ sample) & ~differences == 0
  require every k in 0..wide.word_count() {
    narrow.words[k].covers(
      wide.bytes_of(sample, k),
      wide.bytes_of(differences, k) ^ wide.words[k].fixed,
    )
  }

  claim narrow.fits(key)

  head_gives_words(wide, key)
  prove every k in 0..wide.word_count() { narrow.words[k].fits(narrow.word(key, k)) } by {
    prove wide.is_valid_word(k)
    turn = wide.turns[k]
    differences_turn(wide.head_of(key), sample, differences, turn)
    narrowed_word_fits(
      wide.words[k],
      narrow.words[k],
      wide.head_of(key).rotate_right(turn),
      sample.rotate_right(turn),
      differences.rotate_right(turn),
    )
  }
}

proof fn fits_joined(a: Pattern, b: Pattern, both: Pattern, key: [u8]) {
  require both.is_valid(), both.has_window_of(a), both.has_window_of(b), a.fits(key) or b.fits(key)
  require every k in 0..a.word_count() { both.words[k].covers_both(a.words[k], b.words[k]) }
  claim both.fits(key)

  prove every k in 0..a.word_count() { both.words[k].fits(both.word(key, k)) } by {
    prove a.words[k].fits(both.word(key, k)) or b.words[k].fits(both.word(key, k)) by {
      unfold a.fits(key)
      unfold b.fits(key)
    }
  }
}

proof fn wrong_bits_add_up(wrong: u64, word: Word, bytes: u64) {
  claim (wrong | (bytes ^ (bytes & word.varying) ^ word.fixed) == 0)
    == (wrong == 0 and word.fits(bytes)) by bits
}

// A byte of the window of the key that has this head.
pub spec fn Pattern.window_byte(self, head: u64, at: Int) -> u8 {
  opaque

  if 0 <= at < max_window { byte_of(@bytes_of(head, at / 8), 7 - at % 8) } else { 0 }
}

pub spec fn Pattern.has_window(self, out: [u8], head: u64) -> Bool {
  @end - @start <= out.size and every at in 0..@end - @start { out[at] == @window_byte(head, at) }
}

// Whether the words that are the same for every key have been written.
pub spec fn Pattern.has_fixed_words(self, out: [u8]) -> Bool {
  @end - @start <= out.size
    and every at in 0..@end - @start { @varies_at(at) or out[at] == @window_byte(0, at) }
}

spec fn Pattern.varies_at(self, at: Int) -> Bool {
  0 <= at < max_window and @words[at / 8].varying != 0
}

proof fn fixed_bytes_stay(pattern: Pattern, head: u64) {
  claim every at in 0..max_window {
    pattern.varies_at(at) or pattern.window_byte(head, at) == pattern.window_byte(0, at)
  }
}

pub proof fn window_has_fixed_words(pattern: Pattern, out: [u8], head: u64) {
  require pattern.has_window(out, head)
  claim pattern.has_fixed_words(out)
}

// A head gives back its key's bytes, whatever is below it.
pub proof fn head_gives_key(pattern: Pattern, key: [u8], head: u64) {
  require pattern.is_valid(), pattern.fits(key)
  require head & top_bytes(pattern.head_width) == pattern.head_of(key)
  claim every at in pattern.start..min(pattern.end, key.size) {
    pattern.window_byte(head, at - pattern.start) == key[at]
  } by {
    k = (at - pattern.start) / 8
    head_gives_words(pattern, key)
    low_bytes_are_ignored(pattern, head, k)
    word_has_bytes(key, pattern.end, pattern.start + 8 * k)
  }
}

proof fn low_bytes_are_ignored(pattern: Pattern, head: u64, k: Int) {
  require pattern.is_valid(), 0 <= k < max_words
  claim pattern.bytes_of(head, k) == pattern.bytes_of(head & top_bytes(pattern.head_width), k)

  (top, varying, turn) = (top_bytes(pattern.head_width), pattern.words[k].varying, pattern.turns[k])
  prove pattern.bits(k) & ~top == 0 by {
    parts_are_within(pattern.bits(0), pattern.bits(1), pattern.bits(2), pattern.bits(3), top)
  }

  prove (head & top) & pattern.bits(k) == head & pattern.bits(k)
  turning_back(head, pattern.bits(k), turn)
  turning_back(head & top, pattern.bits(k), turn)
  turning_back(varying, 0, turn)
}

proof fn parts_are_within(a: u64, b: u64, c: u64, d: u64, whole: u64) {
  require a | b | c | d == whole
  claim a & ~whole == 0, b & ~whole == 0, c & ~whole == 0, d & ~whole == 0
}

// A scan that's moved, skipped, turned and resumed between changes, beside a slow and obvious
// cursor.

import ../blink { Entry, Index, Scan }
import ../src/chores
import ../src/samples { Key }
import ./helpers { stall_the_background }

with blink.Store = blink.new_store()

type Place = fresh | at(Entry) | ended(List<u8>?)

type Cursor { start: List<u8>, end: List<u8>?, is_backward: Bool, place: Place = :fresh }

fn Cursor.last_key(self) -> List<u8>? {
  match @place {
    :fresh => none
    :at(entry) => entry.key
    :ended(key) => key
  }
}

fn Cursor.is_ahead(self, key: List<u8>) -> Bool {
  if key < @start or (@end is some(end) and key >= end) { return false }
  last = @last_key() else return true
  if @is_backward { key < last } else { key > last }
}

fn Cursor.advance(edit self, entries: Map<List<u8>, Int>) { @move_among(entries, _ => true) }

fn Cursor.skip_to(edit self, entries: Map<List<u8>, Int>, target: List<u8>) {
  is_backward = @is_backward
  @move_among(entries, key => if is_backward { key <= target } else { key >= target })
}

fn Cursor.move_among(edit self, entries: Map<List<u8>, Int>, will_do: fn(List<u8>) -> Bool) {
  if @place is :ended(_) { return }
  ahead = entries.keys().filter(key => @is_ahead(key) and will_do(key)).sorted()
  next = if @is_backward { ahead.last() } else { ahead.first() }
  @place = if next is some(key) {
    :at(Entry { key, value: entries[key] })
  } else {
    :ended(@last_key())
  }
}

fn Cursor.turn(edit self) {
  @is_backward = not @is_backward
  if @place is :ended(_) { @place = :fresh }
}

fn Cursor.resume_point(self) -> List<u8>? {
  if @is_backward { return @last_key() else @end }
  if @last_key() is some(key) { key + [0] } else { @start }
}

fn Cursor.open(self, index: Index) -> Scan {
  if @is_backward { index.scan_backward(@start, @end) } else { index.scan(@start, @end) }
}

type Change = put(Key, Int) | remove(Key) | do_a_chore
type Moves = Int where 1 <= it <= 12

// A scan may or may not see a change until it's turned or resumed, so one of those follows each.
type Step = advance(Moves) | skip_to(Key) | turn(List<Change>) | resume(List<Change>)

fn apply(index: Index, edit entries: Map<List<u8>, Int>, changes: [Change]) {
  for change in changes {
    match change {
      :put(key, value) => expect index.put(key.bytes(), value) == entries.put(key.bytes(), value)
      :remove(key) => expect index.remove(key.bytes()) == entries.swap_remove(key.bytes())
      :do_a_chore => _ = chores.finish_next()
    }
  }
}

test "a scan agrees with a plain cursor" (
  keys: List<Key>,
  start: Key?,
  end: Key?,
  is_backward: Bool,
  defers_chores: Bool,
  steps: List<Step>,
) {
  if defers_chores { stall_the_background() }
  index = Index.new(4)
  var entries = Map<List<u8>, Int>()
  apply(index, edit entries, keys.map(key => Change.put(key, key.ending)))
  var cursor = Cursor { start: start?.bytes() else [], end: end?.bytes(), is_backward }
  var rows = cursor.open(index)
  for step in steps {
    match step {
      :advance(moves) => for _ in 0..moves {
        cursor.advance(entries)
        expect rows.next() == if cursor.place is :at(entry) { entry } else { none }
      }
      :skip_to(key) => {
        cursor.skip_to(entries, key.bytes())
        expect rows.skip_to(key.bytes()) == (cursor.place is :at(_))
      }
      :turn(changes) => {
        apply(index, edit entries, changes)
        cursor.turn()
        rows.turn()
      }
      :resume(changes) => {
        apply(index, edit entries, changes)
        point = cursor.resume_point()
        if cursor.is_backward {
          cursor.end = point
        } else {
          cursor.start = point else panic("a start")
        }

        cursor.place = :fresh
        rows = cursor.open(index)
      }
    }

    expect rows.is_backward == cursor.is_backward and rows.resume_point() == cursor.resume_point()
    expect rows.is_at_entry() == (cursor.place is :at(_))
    if cursor.place is :at(entry) {
      expect rows.key() == entry.key and rows.value() == entry.value
    }
  }
}

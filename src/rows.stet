// Entries that a scan has copied out of a leaf, so that it can let go of the leaf's lock.
pub type Rows { bytes: List<u8> = [], ends: List<Int> = [], values: List<Int> = [] }

pub fn Rows.new() -> Rows { Rows {} }

pub fn Rows.size(self) -> Size { @values.size }

pub fn Rows.key(self, at: Int) -> [u8] {
  @bytes[(if at == 0 { 0 } else { @ends[at - 1] })..@ends[at]]
}

pub fn Rows.value(self, at: Int) -> Int { @values[at] }

pub fn Rows.push(edit self, key: [u8], value: Int) {
  @bytes.extend(key)
  @ends.push(@bytes.size)
  @values.push(value)
}

// Replaces the rows with a part of a leaf, whose keys begin at the offset `start` in that leaf.
pub fn Rows.load(edit self, bytes: [u8], start: Int, ends: [Int], values: [Int]) {
  @clear()
  @bytes.extend(bytes)
  @values.extend(values)
  @ends.extend(ends)
  for edit end in @ends { end -= start }
}

pub fn Rows.clear(edit self) {
  @bytes.clear()
  @ends.clear()
  @values.clear()
}

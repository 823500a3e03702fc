// Entries with their keys written out in full, on their way from one layout to another.
pub type Rows { bytes: List<u8> = [], ends: List<Int> = [], values: List<Int> = [] }

pub fn Rows.new() -> Rows { Rows {} }

pub fn Rows.size(self) -> Size { @values.size }

pub fn Rows.key(self, at: Int) -> [u8] {
  @bytes[(if at == 0 { 0 } else { @ends[at - 1] })..@ends[at]]
}

pub fn Rows.value(self, at: Int) -> Int { @values[at] }

pub fn Rows.push(edit self, key: [u8], value: Int) {
  @bytes.extend(key)
  @ends.push(@bytes.size)
  @values.push(value)
}

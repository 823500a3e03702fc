// Three ways for a scan to reach some keys in turn, as it would for one side of a join.

import blink { Index, Scan }
import ./rules { insist }

// An entry to reach. The next key up is the end that gives it first to a backward scan.
pub data Target { key: Text, value: Int, next_key: Text? }

pub data Join {
  index: Index,
  is_backward: Bool,
  targets: List<Target>,
  start: Text = "",
  end: Text? = none,
}

pub fn Join.direction(self) -> Str {
  if @is_backward { "backward" } else { "forward" }
}

pub fn Join.by_skips(self) {
  var rows = @open()
  for target in @targets {
    _ = rows.skip_to(target.key)
    insist_at(rows, target)
  }
}

pub fn Join.by_steps(self) {
  var rows = @open()
  for target in @targets {
    key = target.key.bytes
    while rows.advance() {
      if not (if @is_backward { key.less(rows.key()) } else { rows.key().less(key) }) { break }
    }

    insist_at(rows, target)
  }
}

pub fn Join.by_new_scans(self) {
  for target in @targets {
    var rows = if @is_backward {
      @index.scan_backward(@start, target.next_key?.bytes)
    } else {
      @index.scan(target.key, @end?.bytes)
    }

    _ = rows.advance()
    insist_at(rows, target)
  }
}

fn Join.open(self) -> Scan {
  end = @end?.bytes
  if @is_backward { @index.scan_backward(@start, end) } else { @index.scan(@start, end) }
}

inline fn insist_at(rows: Scan, target: Target) {
  insist(rows.is_at_entry() and rows.value() == target.value, "a scan reaches its target")
}

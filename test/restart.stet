// Has a real limit on processor time stop the background thread.

import blink { Index }
import cores
import tasks
import ../harness/rules { insist }

// The threads tell each other how far they've got by putting keys in `news`.
fn work(index: Index, news: Index, thread: Int) {
  match thread {
    0 => {
      for n in 0..1000 { index.put("0/{n.zero_pad(9)}", n) }
      blink.sign_off()
      news.put("signed off", 0)
    }
    1 => {
      var n = 0
      while news.get("stopped") is none {
        if news.get("signed off") is none { continue }
        index.put("1/{n.zero_pad(9)}", n)
        n += 1
      }

      blink.sign_off()
    }
    else => {
      limits = tasks.Limits { cpu: :total(50ms) }
      tasks.isolated(limits: limits, () => blink.maintain(2)) catch tasks.StopReport(_) {}
      news.put("stopped", 0)
      insist(tasks.within(20s, () => blink.maintain(2)) is :whole(_), "sign-offs survive a stop")
    }
  }
}

fn stop_between_sign_offs() {
  (index, news) = (Index.new(), Index.new())
  cores.each(3, thread => work(index, news, thread))
  insist(index.check().unfinished_splits == 0, "the background thread leaves no split unfinished")

  insist(tasks.within(100ms, () => blink.maintain(1)) is :cut_short(_), "the count begins again")
  blink.sign_off()
  blink.maintain(1)
}

// Falling keys never reach a leaf by a side step, so their splits are left to the background
// thread.
fn stop_for_good() {
  (index, news) = (Index.new(4), Index.new())
  cores.each(2, thread => if thread == 0 {
    var n = 999_999_999
    while news.get("stopped") is none {
      index.put("{n}", n)
      n -= 1
    }
  } else {
    limits = tasks.Limits { cpu: :total(20ms) }
    tasks.isolated(limits: limits, () => blink.maintain(1)) catch tasks.StopReport(_) {}
    news.put("stopped", 0)
  })

  index.put("999999999", 0)
  insist(index.check().unfinished_splits == 0, "writers take over the chores that were waiting")
}

fn main() {
  with blink.Store = blink.new_store() { stop_between_sign_offs() }

  // Not every stop comes while chores are waiting.
  for _ in 0..20 {
    with blink.Store = blink.new_store() { stop_for_good() }
  }
}

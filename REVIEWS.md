# Reviews
The bugs below have all been fixed since, and the owner has settled the questions.

## 2027-01-07, at d77e9b0
One bug, in speed. No wrong answer, lost entry, panic or deadlock was found.

### Bug: with some ordinary keys, a short skip costs several times what stepping does
**Input.** In a default index, put 500 tenants of 400 orders each, in key order, with keys such as
"tenant/1003/region/eu-west/archived/orders/1000000034". From one thread, have a scan skip to every
second, third or fifth key. Time that beside stepping and comparing keys, as bench/skip.stet does.

**Right answer.** About the same time. The ticket, README.md and NOTES.md all say that a skip over a
few entries costs about what stepping does, and make no exception for the shape of the keys. For
these distances, README.md's worst figure is 1.4 times.

**What it did.** Each skip found the right entry, but took about 230 ns however near that was.

| Entries | Forward skip | Steps | Backward skip | Steps |
|-:|-:|-:|-:|-:|
| 1 | 231 ns | 18 ns | 195 ns | 22 ns |
| 2 | 229 ns | 34 ns | 231 ns | 37 ns |
| 3 | 232 ns | 67 ns | 220 ns | 46 ns |
| 5 | 251 ns | 100 ns | 263 ns | 98 ns |

- Over both directions and two runs, that's 5 to 7 times stepping for two entries, and 2 to 2.7 for
  five. Without "region/eu-west/archived/" in the keys, it's 0.8 and 0.5.
- With 20,000 orders to a tenant, it's 1.3 and 0.7.
- Keys such as "https://shop101.example.com/catalog/products/item-129", 300 to a shop, give 4.4 and
  1.7 to 2.1.
- test/skips.stet fails its own limit, with 27.7 ms of skips against 13.7 ms of steps, if `key_of` is
  changed to return:

      "tenant/{1000 + tenant}/customer/{10_000 + order / 400}/region/eu-west/archived/orders/{1_000_000_000 + order}"

### For the owner to decide
README.md describes both of these, so they aren't counted as bugs.

1. **A skip to the key that the scan is at moves past it, so a simple join silently loses rows.** This
   is the open question in NOTES.md. With "a", "c" and "e", a skip to "b" gives "c", and then a skip
   to "c" gives "e". The ticket's words give "c". With the even keys from "000" to "998", asking
   `rows.skip_to(key) and rows.key() == key` of each key from "001" to "999" finds **none of the 499**
   that are there. README.md's join compares keys first, and is right. Should such a skip stay put?
2. **A skip can miss a change that finished before it was called,** even on the same thread, as a
   step can. With "a", "c" and "e", step to "a", put "b" and remove "c". A skip to "b" gives "c". Put
   "z", and a skip to "z" finds nothing and ends the scan. So a key that "stayed" has to have been
   there since the scan began or last turned, and a skip can't replace a new scan for a caller who
   has to see their own writes. Is that what the ticket's second "must hold" means?

### What was tried
- 24,000 random trials against a sorted list, with nodes of 4 to 500, and with and without the
  background thread. They mixed every call with paused scans that step, skip, turn and resume. Keys
  were empty, runs of 0x00 or 0xff, prefixes of each other, around the sizes 8, 32 and 65,536, or had
  long shared parts. Values were all equal, or near either end of Int. Ranges were also empty or
  reversed.
- A minute of real threads: four writers filling and emptying runs of keys, beside five readers that
  skip, step, turn and look up, one of which also runs the checker.
- Keys of 5 MB, a skip in the wrong store, and README.md's three examples in a project that added
  the package as it says.
- Timings of skips for seven shapes of key or sizes of node. Long skips kept within a new scan's time.
  With the bug's keys, reading backward and `at_or_below` kept within their limits.
- Four slips in a copy of scan.stet, to see if the changed function's claims would notice. Three
  were still proved: a forward skip that ends the scan where it should search, a step that asks for
  its next copy from a later key, and a `for` that drops every other entry.

## 2027-01-07, at 0f9ad6b
This second review looked at the background thread, at real limits on requests, and at writers that
share keys. It found two bugs, both after a limit has stopped some work. Neither loses an entry or
gives a wrong value. The code hasn't changed since the review above, so its bug is still there.

### Bug 1: a background thread that's started again after a stop never returns
**Input.** Run this with a default index. The first worker signs off, then the limit stops the
background thread, and the second worker signs off after it has been started again.

    cores.each(3, thread => {
      if thread == 2 {
        limits = tasks.Limits { cpu: :total(50ms) }
        tasks.isolated(limits: limits, () => blink.maintain(2)) catch _ { blink.maintain(2) }
      } else {
        count = if thread == 0 { 1000 } else { 10_000_000 }
        for n in 0..count { index.put("{thread}/{n.zero_pad(9)}", n) }
        blink.sign_off()
      }
    })

**Right answer.** It returns once both workers have signed off. NOTES.md says that a stopped
background thread can be started again, that sign-offs count even if they come before it starts,
and that the count begins again when it *returns*, which the stopped one never did. The caller can't
pass a smaller number, since no call tells how many sign-offs were counted.

**What it did.** The second `maintain` went on waiting after both sign-offs. The runtime reported
"Deadlock: every task is waiting for another one", and ended the process with 101, in every run. If
both workers put 10,000,000 keys, so that the stop comes before either signs off, it ends normally.

### Bug 2: a memory limit can hold a request for 5 s or more, and leave a split unfinished for good
**Input.** Run this with `STET_MEMORY=20M`.

    index = Index.new(16)
    for first in 0..100_000_000 by 100 {
      tasks.isolated(() => for k in first..first + 100 {
        index.put((k * 7919777 % 1_000_000_007).zero_pad(10), k)
      }) catch _ { break }
    }

    for entry in index.scan() { index.remove(entry.key) }
    blink.maintain(0)
    Console.print("{index.check()}")

**Right answer.** The last request is stopped promptly, and the emptied index has one leaf and no
unfinished split. NOTES.md says that if a limit stops a request partway through a change, "the
chores that it left are still done". README.md lists that as tested.

**What it did.** The last request took 5.0 s, where one that loses no chore takes about 1 ms. The
log said "the cleanup of a db/blink/src/upkeep.Duty wasn't run: the cleanups that led to it kept
stopping". The emptied index had 3 leaves and `unfinished_splits: 1`, with memory to spare by then.

- It depends on just where the limit falls, so try others if 20M doesn't show it. Of the 40 limits
  from 16M to 55M, 19 showed it with nodes of 16, 9 with nodes of 32, 5 with nodes of 64, and none
  with nodes of 128. **It wasn't seen with the default 500,** in over 700 runs.
- A background thread doesn't prevent it. An HTTP server on four cores had nodes of 16, `maintain`
  in `router.background`, and eight clients that put 500 keys in each request. In 3 of 9 runs, with
  limits from 56M to 84M, a request took 10 to 15 s, and 3 to 35 splits were still unfinished after
  a clean shutdown.
- A request's own limit does it too, but only a tiny one. With nodes of 4 and no background thread,
  put 200 keys and remove them, each call under `tasks.Limits { memory: 4096 }`. That took 35 s, and
  left 4 empty leaves. With 2048 it took 435 s, and left 52.

### For the owner to decide
README.md's words allow this, so it isn't counted as a bug.

**Beside a writer, `at_or_below` can give an entry that was never the right one at any moment.** Put
300 keys "a/…", then "p/1", 300 keys "p/2/…" and 300 keys "z/…", and remove the "p/2/…" ones. One
thread keeps putting "p/3", removing "p/1", putting "p/1" and removing "p/3", so one of the two is
always there. Another asks for the entry at or below "p/9". In 34 of 3.5 million calls it got
neither. So a caller who replaces the price in force, and adds the new one first, can't count on a
reader finding either. Should the lookup act as if it came at one moment, as `get` does?

### What was tried
- Up to 255 real threads moved tokens among the same keys of three indexes, by `remove`, `insert`
  and `put`, beside the checker. No token was lost or doubled, and each emptied index had one leaf.
- Tens of thousands of requests were stopped by real limits on CPU time and on their own memory,
  some on four threads at once, with and without the background thread. Only limits of 4 KB or less
  lost a chore. Indexes were also kept at the process's limit, by purging old keys at each stop.
- The HTTP server above, with memory to spare, with requests that ran out of CPU time, and at SIGTERM.
- A writer and the checker beside 32 busy readers on 4 cores. Neither starved, but a call took up to
  0.1 s.
- Twelve shapes and orders of 400,000 keys, such as UUIDs, deep paths, falling or converging keys,
  and a few of 70 KB among short ones. They were searched, given values from both ends of Int, mixed
  with passing keys, and used as queues of 1 to 499. No kind of call averaged over 1.6 microseconds.
- A `for` over a scan, followed by its `resume_key()`. The compiler refuses that, so it can't
  silently resume from the start.

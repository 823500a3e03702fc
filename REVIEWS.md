# Reviews

## 2027-01-07, at d77e9b0
One bug, in speed. No wrong answer, lost entry, panic or deadlock was found.

### Bug: with some ordinary keys, a short skip costs several times what stepping does
**Input.** In a default index, put 500 tenants of 400 orders each, in key order, with keys such as
"tenant/1003/region/eu-west/archived/orders/1000000034". From one thread, have a scan skip to every
second, third or fifth key. Time that beside stepping and comparing keys, as bench/skip.stet does.

**Right answer.** About the same time. The ticket, README.md and NOTES.md all say that a skip over a
few entries costs about what stepping does, and make no exception for the shape of the keys. For
these distances, README.md's worst figure is 1.4 times.

**What it did.** Each skip found the right entry, but took about 230 ns however near that was.

| Entries | Forward skip | Steps | Backward skip | Steps |
|-:|-:|-:|-:|-:|
| 1 | 231 ns | 18 ns | 195 ns | 22 ns |
| 2 | 229 ns | 34 ns | 231 ns | 37 ns |
| 3 | 232 ns | 67 ns | 220 ns | 46 ns |
| 5 | 251 ns | 100 ns | 263 ns | 98 ns |

- Over both directions and two runs, that's 5 to 7 times stepping for two entries, and 2 to 2.7 for
  five. Without "region/eu-west/archived/" in the keys, it's 0.8 and 0.5.
- With 20,000 orders to a tenant, it's 1.3 and 0.7.
- Keys such as "https://shop101.example.com/catalog/products/item-129", 300 to a shop, give 4.4 and
  1.7 to 2.1.
- test/skips.stet fails its own limit, with 27.7 ms of skips against 13.7 ms of steps, if `key_of` is
  changed to return:

      "tenant/{1000 + tenant}/customer/{10_000 + order / 400}/region/eu-west/archived/orders/{1_000_000_000 + order}"

### For the owner to decide
README.md describes both of these, so they aren't counted as bugs.

1. **A skip to the key that the scan is at moves past it, so a simple join silently loses rows.** This
   is the open question in NOTES.md. With "a", "c" and "e", a skip to "b" gives "c", and then a skip
   to "c" gives "e". The ticket's words give "c". With the even keys from "000" to "998", asking
   `rows.skip_to(key) and rows.key() == key` of each key from "001" to "999" finds **none of the 499**
   that are there. README.md's join compares keys first, and is right. Should such a skip stay put?
2. **A skip can miss a change that finished before it was called,** even on the same thread, as a
   step can. With "a", "c" and "e", step to "a", put "b" and remove "c". A skip to "b" gives "c". Put
   "z", and a skip to "z" finds nothing and ends the scan. So a key that "stayed" has to have been
   there since the scan began or last turned, and a skip can't replace a new scan for a caller who
   has to see their own writes. Is that what the ticket's second "must hold" means?

### What was tried
- 24,000 random trials against a sorted list, with nodes of 4 to 500, and with and without the
  background thread. They mixed every call with paused scans that step, skip, turn and resume. Keys
  were empty, runs of 0x00 or 0xff, prefixes of each other, around the sizes 8, 32 and 65,536, or had
  long shared parts. Values were all equal, or near either end of Int. Ranges were also empty or
  reversed.
- A minute of real threads: four writers filling and emptying runs of keys, beside five readers that
  skip, step, turn and look up, one of which also runs the checker.
- Keys of 5 MB, a skip in the wrong store, and README.md's three examples in a project that added
  the package as it says.
- Timings of skips for seven shapes of key or sizes of node. Long skips kept within a new scan's time.
  With the bug's keys, reading backward and `at_or_below` kept within their limits.
- Four slips in a copy of scan.stet, to see if the changed function's claims would notice. Three
  were still proved: a forward skip that ends the scan where it should search, a step that asks for
  its next copy from a later key, and a `for` that drops every other entry.

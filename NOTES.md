# Notes

## Open questions
- **Is it enough that each node has one lock, which it may share with other nodes?** SPEC.md asks
  for "a lock per node". Stet can't make a lock at run time, and only promises distinct locks for a
  list of up to 128 values. So the nodes are dealt out over 128 locks, as in a database's latch
  table. A thread still locks only the node that it's visiting, and a leaf never shares a lock with
  a branch. Two threads that write to different leaves wait for each other about 1 time in 96, if
  they arrive at the same moment.
- **May the package ask to be `trusted`?** Stet lets no other package start a thread or hold two
  locks at once. Doing without would make each split and merge a series of steps that other threads
  see half done, and the checker couldn't run beside them. So it asks.
- **What does a key map to?** SPEC.md doesn't say. Here it's one Int, such as a row id.
- **May keys be removed?** SPEC.md lists no removal, but nothing else makes a leaf sparse, so they
  may.
- **Should a key's size have a limit?** There's none. But a leaf copies its long keys under its lock
  whenever it splits, and a scan copies up to 48 at a time. With one key of 1 MB in the last leaf,
  adding a million short keys before it took 2.1 s instead of 0.5 s. A key of 100 KB made no
  difference. The alternative is to refuse keys of more than a few KB, as most databases do.
- **Should memory be given back sooner?** A sparse leaf can stay between two fuller ones, and a leaf
  keeps the larger records that a passing key gave it. One such key in each leaf took an index from
  38 MB to 82 MB. The tree never gets shorter, and an index is only freed with its store. The
  alternative is for the background thread to sweep the leaves now and then, and a call that drops an
  index.
- **May `check` pause the whole store?** It takes every lock, to see the tree at one moment, and it
  looks at the nodes of the store's other indexes too. Checking each of 30,000 empty indexes took
  5.5 s. The alternative is a weaker check that locks one node at a time.

## Rules that must always hold
1. A key that is present throughout a search is found.
2. A scan returns strictly increasing keys, also across a resume.
3. A scan misses no key that stayed in its range throughout.
4. Leaves merge only when their contents fit in one, and no split or merge loses, repeats or changes
   an entry.
5. Threads never deadlock: locks are always taken in one fixed order.
6. Locks are few and brief: a search or a scan holds one at a time, and nobody queues at the root.
7. The checker accepts every state that threads can see, and rejects a broken tree.

## Other rules that a user would notice
- Keys sort byte by byte. The empty key is a key, and a scan whose end isn't above its start is empty.
- A key may have any length, and a value may be any Int. A node that's given an entry unlike its
  others packs them all again, and holds its lock for a time that grows with their size. After 16
  such keys it takes a roomier layout, until it next splits or merges, so keys that come and go
  don't keep it packing. A removal only packs a node again if it leads to a merge, but now and then
  it copies the long keys that are left, to free the memory of those that are gone.
- What "fits" is counted in entries: 500 to a node, or the 4 to 500 that `Index.new` is given.
- A full node splits in half, unless its keys are arriving in rising order. It then splits where
  they arrive, keeping at least half, or keeps seven eighths if they arrive at its end.
- A node is sparse at a quarter full or less. It merges with a neighbor under the same parent if the
  two fill at most three quarters of a node. That's tried when it becomes sparse, when it empties,
  and when a split or a merge gives it a new neighbor. So it stays if a neighbor that isn't sparse
  makes room later. Branches merge too, but the tree never gets shorter.
- A writer does the background thread's work itself if there's no such thread, if 32 chores are
  waiting, or if it splits a node that it reached by a side step.
- If a limit or a panic stops a request partway through a change, the change has been made or not,
  and the chores that it left are still done. A background thread that's stopped can be started again.
- A store has at most one background thread, and a second call of `maintain` meanwhile panics.
  Sign-offs count even if they come before it starts, and the count begins again when it returns.
  `run_threads` counts only its own workers' sign-offs, and leaves none behind.
- A scan that has ended stays ended. Its resume key still leads to keys that are added after its
  last one.
- Using an index with another store than its own panics.

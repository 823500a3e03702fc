# Notes

## Open questions
- **Is it enough that each node has one lock, which it may share with other nodes?** SPEC.md asks
  for "a lock per node". Stet can't make a lock at run time, and only promises distinct locks for a
  list of up to 128 values. So the nodes are dealt out over 128 locks, as in a database's latch
  table. A thread still locks only the node that it's visiting, and a leaf never shares a lock with
  a branch. Two threads that write to different leaves wait for each other about 1 time in 96, if
  they arrive at the same moment.
- **What does a key map to?** SPEC.md doesn't say. Here it's one Int, such as a row id.
- **May keys be removed?** SPEC.md lists no removal, but nothing else makes a leaf sparse, so they
  may.

## Rules that must always hold
1. A key that is present throughout a search is found.
2. A scan returns strictly increasing keys, also across a resume.
3. A scan misses no key that stayed in its range throughout.
4. Leaves merge only when their contents fit in one, and no split or merge loses, repeats or changes
   an entry.
5. Threads never deadlock: locks are always taken in one fixed order.
6. Locks are few and brief: a search or a scan holds one at a time, and nobody queues at the root.
7. The checker accepts every state that threads can see, and rejects a broken tree.

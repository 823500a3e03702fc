# Notes

## Rules that must always hold
1. A key that is present throughout a search is found. The lookup at or below a key acts as if it
   came at one moment: its answer, even none, is the right one for some moment during the call.
2. Between turns, a scan's keys strictly increase going forward and strictly decrease going
   backward, also across a skip or a resume, and never leave its range.
3. A scan misses no key that stayed ahead of it in its range, in either direction and whatever splits
   and merges happen meanwhile, except those short of a skip's key. A skip never stops at one of
   those. A key has stayed if it's been there since the scan began or last turned.
4. Leaves merge only when their contents fit in one, and no split or merge loses, repeats or changes
   an entry.
5. Threads never deadlock: locks are always taken in one fixed order.
6. Locks are few and brief: a search, a lookup or a scan in either direction holds one at a time and
   shares it with other readers. None of them waits for the background thread, and nobody queues at
   the root.
7. The checker accepts every state that threads can see, and rejects a broken tree.
8. Wherever a request or the background thread is stopped, and by whichever limit, no sign-off and no
   chore is lost. The one exception is that a chore may be lost if code that isn't limited holds the
   whole process over its memory limit.

## Other rules that a user would notice
- The empty key is a key, and a scan whose end isn't above its start is empty.
- A scan that has ended stays ended unless it's turned, even for a skip to a nearer key than the one
  that ended it. Its resume point still leads to keys that are added beyond its last one.
- A scan that's turned at an entry goes on strictly beyond that key, even if the key has been removed.
  After any turn, its resume point is for its new direction. Going forward, that's its `resume_key`.
- A skip to a key that comes before the scan's range goes to the next entry in that range.
- The lookup starts again if a writer adds a key between its answer and its own key meanwhile, and
  now and then for a key just above that.
- Using an index with another store than its own panics.
- A node that's given an entry unlike its others packs them all again, and holds its lock for a time
  that grows with their size. After 16 such keys it takes a roomier layout, until it next splits or
  merges, so keys that come and go don't keep it packing. A removal only packs a node again if it
  leads to a merge, but now and then it copies the long keys that are left, to free the memory of
  those that are gone.
- What fits in a node is counted in entries. A full node splits in half, unless its keys are arriving
  in rising order. It then splits where they arrive, keeping at least half, or keeps seven eighths if
  they arrive at its end.
- A node is sparse at a quarter full or less. It merges with a neighbor under the same parent if the
  two fill at most three quarters of a node. That's tried when it becomes sparse, when it empties,
  and when a split or a merge gives it a new neighbor. So it stays if a neighbor that isn't sparse
  makes room later. Branches merge as leaves do.
- Even beside a background thread, a writer does its own chores if 32 are waiting, or if it splits a
  node that it reached by a side step.
- Chores that are waiting for memory are done by the next `put`, `insert` or `remove` in any of the
  store's indexes that has some to spare. A writer that has used up a limit of its own has none. The
  background thread takes them on however short memory is.
- Setting aside a stopped request's chore holds every lock in the store, for a few microseconds.
- A store has at most one background thread, and a second call of `maintain` meanwhile panics.
  Sign-offs count even if they come before it starts, and the count only begins again when it returns.
  `run_threads` counts only its own workers' sign-offs, and leaves none behind.

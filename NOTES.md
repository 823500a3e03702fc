# Notes

## Open questions
- **Does rule 8 have to hold while the whole process is over its memory limit?** Main and the threads
  that it starts aren't limited, so they can take it there. The runtime then runs no cleanup at all.
  If that lasts five seconds, a request that was in the middle of a chore takes that long to end, and
  the chore is lost. Keeping it would take another lock for every chore, and wouldn't shorten the
  wait, so it's stated as a limit for now.
- **Does the cost of a short skip have to hold in nodes of 4?** A forward skip over ten entries there
  takes up to twice as long as stepping, whatever the keys. It tries two more leaves before it
  searches, and trying more would make every long skip cost more than a new scan.

The owner has settled the earlier questions, and README.md states them under "Skipping to a key" and
"Limits".

## Rules that must always hold
1. A key that is present throughout a search is found.
2. Between turns, a scan's keys strictly increase going forward and strictly decrease going
   backward, also across a skip or a resume, and never leave its range.
3. A scan misses no key that stayed ahead of it in its range, in either direction and after any turn,
   except those that a skip was asked to pass. A skip never stops short of its key, and passes over
   no key at or beyond it that stayed, whatever splits and merges happen meanwhile. A key has stayed
   if it's been there since the scan began or last turned.
   The lookup at or below a key acts as if it came at one moment: its answer, even none, is the right
   one for some moment during the call.
4. Leaves merge only when their contents fit in one, and no split or merge loses, repeats or changes
   an entry.
5. Threads never deadlock: locks are always taken in one fixed order.
6. Locks are few and brief: a search, a lookup or a scan in either direction holds one at a time and
   shares it with other readers, and nobody queues at the root.
7. The checker accepts every state that threads can see, and rejects a broken tree.
8. Wherever a request or the background thread is stopped, and by whichever limit, no chore and no
   sign-off is lost.

## Other rules that a user would notice
- Keys sort byte by byte. The empty key is a key, and a scan whose end isn't above its start is empty.
- A key may have any length, and a value may be any Int. A node that's given an entry unlike its
  others packs them all again, and holds its lock for a time that grows with their size. After 16
  such keys it takes a roomier layout, until it next splits or merges, so keys that come and go
  don't keep it packing. A removal only packs a node again if it leads to a merge, but now and then
  it copies the long keys that are left, to free the memory of those that are gone.
- What "fits" is counted in entries: 500 to a node, or the 4 to 500 that `Index.new` is given.
- A full node splits in half, unless its keys are arriving in rising order. It then splits where
  they arrive, keeping at least half, or keeps seven eighths if they arrive at its end.
- A node is sparse at a quarter full or less. It merges with a neighbor under the same parent if the
  two fill at most three quarters of a node. That's tried when it becomes sparse, when it empties,
  and when a split or a merge gives it a new neighbor. So it stays if a neighbor that isn't sparse
  makes room later. Branches merge too, but the tree never gets shorter.
- A writer does the background thread's work itself if there's no such thread, if 32 chores are
  waiting, or if it splits a node that it reached by a side step.
- If a limit or a panic stops a request partway through a change, the change has been made or not,
  and the request ends promptly. The background thread does the chores that it left. If there's none,
  they're done as the request ends, or if memory is short then, by the next `put`, `insert` or
  `remove` in the store that has some to spare. A background thread that's stopped can be started
  again, and its chores are treated in the same way.
- A writer has memory to spare unless it has used up a limit of its own, or four fifths of the
  process's limit is in use. The process's limit isn't held against the task that made the store,
  which is usually main. The background thread takes on such chores however short memory is.
- A store has at most one background thread, and a second call of `maintain` meanwhile panics.
  Sign-offs count even if they come before it starts. They survive a stop, even one during its last
  chores, and the count only begins again when it returns.
  `run_threads` counts only its own workers' sign-offs, and leaves none behind.
- A scan that has ended stays ended unless it's turned. Its resume point still leads to keys that are
  added beyond its last one.
- A backward scan takes the same range as a forward one. Its resume point is the last key that it
  returned, or until there's one, its own end. That may be "no end", which isn't the empty key.
- A scan that's turned keeps its range. If it's at an entry it stays there, and goes on strictly
  beyond that key, even if the key has been removed. If it hasn't begun or has ended, it becomes a
  fresh scan of its whole range. It then sees every change that finished before the turn, and its
  resume point is for its new direction.
- A skip to a key that comes before the scan's range goes to the next entry in that range. One that
  finds nothing ends the scan, so a later skip to a nearer key finds nothing either.
- Reading backward costs at most about twice what reading forward does, and the lookup at or below a
  key about two searches. Whatever the keys, a skip over two to ten entries costs at most about one
  and a half times stepping, one to the next entry about twice a step, and any skip at most about a
  new scan and its first step. The lookup and a skip may cost more where they cross empty leaves.
  None of them waits for the background thread.
- The lookup starts again if a writer adds a key between its answer and its own key meanwhile, and
  now and then for a key just above that.
- Using an index with another store than its own panics.

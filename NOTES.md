# Notes

## Rules that must always hold
1. While I write a byte, nobody else holds it.
2. I get my bytes as soon as nothing is in my way, and a later conflicting request gets in first only
   if it grows a lock that was already holding me up.
3. I get all of my ranges together, or none of them, whether I ask for a lock or grow one. Only
   `acquire_free` gives me a part.
4. When I release or downgrade some bytes, exactly those change. Releasing the middle of a range
   leaves me the two ends.
5. A release wakes every thread that can now proceed, and no other.
6. A thread that gives up waiting, fails, panics or is stopped by a limit leaves nothing behind to
   block the others.
7. Finding my conflicts stays quick among many thousands of ranges that aren't in my way.
8. While my lock grows, I keep every byte that I held. If the growth is refused, times out or is
   canceled, I hold exactly what I did.
9. Threads that each use one lock at a time never deadlock, however they grow it, and I'm refused only
   when my waiting would close a circle.
10. Nobody waits for my lock, or is refused because of it, over bytes that it skipped.
11. `acquire_free` skips the bytes that a conflicting request or growth waits for, even if nobody
    holds them.
12. My request's memory grows with the number of its ranges plus the number that it meets, never with
    their product.

## Other rules
- A request's own ranges may overlap and come in any order. A byte that it both reads and writes is exclusive.
- An empty range holds nothing and conflicts with nothing, so a request for no bytes never waits.
- A request that waits keeps its place on all of its ranges, so a later one can wait for bytes that nobody holds yet. `try_acquire` doesn't pass it either.
- Releasing, shrinking, downgrading or splitting ignores bytes that the lock doesn't hold, and never gains any.
- Both parts of a split lock stay ahead of everyone who was waiting for them.
- "Split" means both releasing the middle of a range and making two locks of one.
- The package judges locks, not threads. Two locks of one thread block each other, even the parts of a split.
- A growth gives each byte the stronger of its old and asked modes. A lock is never in its own way.
- A growth waits for other locks that hold conflicting bytes, and for earlier conflicting requests that wait, growths included. Later conflicting requests wait behind it.
- A growth passes every waiting request that its lock already holds up, directly or through a chain. In a chain, a request waits for whatever is in its way, and a growing lock for whatever its growth does. Whom it passes is settled when it asks.
- A growth is refused at once, whatever its timeout, if a lock that holds bytes in its way is waiting for its lock, directly or through a chain.
- The form of growth that doesn't wait succeeds just when the other would succeed at once.
- A request or a growth that needn't wait is granted even with a timeout of 0, or in a canceled task.
- `acquire_free` skips just the bytes that another lock holds, or a request or a growth waits for, in a conflicting mode. So a reader takes bytes that only readers hold or wait for.
- `shrink_to` is a series of releases, so other threads may get some of the bytes before the rest. Every other call takes effect all at once.
- The calls that don't wait work inside a shared type's method or `atomic Locks`, and need only `uses Locks`.
- Each stripe's newest few ranges may stay outside the interval trees.
- A release from the middle of a lock may take time in proportion to the lock's ranges.
- A lock that has ended doesn't go on slowing other threads, however many others are held.
- Using a `Lock` under another buffer's `Locks` ends the process, whether or not the bytes are busy. Inside `tasks.isolated`, `held` on a borrowed one stops just that task.

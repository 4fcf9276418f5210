# Notes

## Rules that must always hold
1. While I write a byte, nobody else holds it.
2. I get my bytes as soon as nothing is in my way, and a later conflicting request gets in first only
   if it grows a lock that was already holding me up.
3. I get all of my ranges together, or none of them, whether I ask for a lock or grow one. Only
   `acquire_free` gives me a part.
4. When I release or downgrade some bytes, exactly those change. Releasing the middle of a range
   leaves me the two ends.
5. A release wakes every thread that can now proceed, and no other.
6. A thread that gives up waiting, fails, panics or is stopped by a limit leaves nothing behind to
   block the others.
7. Finding my conflicts stays quick among many thousands of ranges that aren't in my way. A lock that
   has ended doesn't go on slowing me, however many others are held.
8. While my lock grows, I keep every byte that I held. If the growth is refused, times out or is
   canceled, I hold exactly what I did.
9. Threads that each use one lock at a time never deadlock, however they grow it, and I'm refused only
   when my waiting would close a circle.
10. Nobody waits for my lock, or is refused because of it, over bytes that it skipped.
11. `acquire_free` skips just the bytes that another lock holds, or a request or a growth waits for,
    in a conflicting mode, even if nobody holds them.
12. My request's memory grows with the number of its ranges plus the number that it meets, never with
    their product.

## Other rules
- A request's own ranges may overlap and come in any order. A byte that it both reads and writes is exclusive.
- An empty range holds nothing and conflicts with nothing, so a request for no bytes never waits.
- A request or a growth that needn't wait is granted even with a timeout of 0, or in a canceled task.
- Releasing, shrinking, downgrading or splitting ignores bytes that the lock doesn't hold, and never gains any.
- Both parts of a split lock stay ahead of everyone who was waiting for them.
- Whom a growth passes is settled when it asks. In a chain, a request waits for whatever is in its way, and a growing lock for whatever its growth does.
- `shrink_to` is a series of releases, so other threads may get some of the bytes before the rest. Every other call takes effect all at once.

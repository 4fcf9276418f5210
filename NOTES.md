# Notes

## Open questions
- **What does "split" mean?** It could be releasing the middle of a range, or making two locks of one.
  The package does both, as `release` and `split_off`.
- **Should a thread's own locks block it?** The spec orders requests, and says nothing of who made
  them. So they do: a thread that asks again for bytes that it holds waits behind itself.
- **Does every range have to be in an interval tree?** Each stripe keeps its newest few in a short
  array, which most locks never leave. Older ranges are in trees, and so is every waiter and whatever
  blocks it.
- **How many separate ranges may one lock have?** They're in a sorted list, so a release from the
  middle takes time in proportion to their number: about 5 µs among 100,000. Locks with millions
  would need a tree of their own.
- **Should a `Lock` that's used under another buffer's `Locks` end the process?** It does, since the
  check is inside an internal lock. It could instead report the mistake, and panic only in the caller.

## Rules that must always hold
1. While I write a byte, nobody else holds it.
2. I get my ranges as soon as no earlier conflicting request remains, and no later request that
   conflicts with mine gets in first.
3. I get all of my ranges together, or none of them.
4. When I release or downgrade some bytes, exactly those change. Releasing the middle of a range
   leaves me the two ends.
5. A release wakes every thread that can now proceed, and no other.
6. A thread that gives up waiting, fails, panics or is stopped by a limit leaves nothing behind to
   block the others.
7. Finding my conflicts stays quick among many thousands of ranges that aren't in my way.

## Other rules
- A request's own ranges may overlap and come in any order. A byte that it both reads and writes is exclusive.
- An empty range holds nothing and conflicts with nothing, so a request for no bytes never waits.
- A request that waits keeps its place on all of its ranges, so a later one can wait for bytes that nobody holds yet. `try_acquire` doesn't pass it either.
- Releasing, shrinking, downgrading or splitting ignores bytes that the lock doesn't hold, and never gains any.
- Both parts of a split lock stay ahead of everyone who was waiting for them.
- A request that needn't wait is granted even with a timeout of 0, or in a canceled task.
- `shrink_to` is a series of releases, so other threads may get some of the bytes before the rest. Every other call takes effect all at once.
- The calls that don't wait work inside a shared type's method or `atomic Locks`, and need only `uses Locks`.

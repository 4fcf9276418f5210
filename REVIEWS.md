# Reviews

## 2027-01-08, at b87bd8d
I found no wrong grant, lost wake, deadlock or panic under one `Locks`. There are two bugs: one of
time, and a small one in a check. Times are from `stet build` on four cores.

### What I tried
- 2,750,000 random public calls of every kind, by up to 61 tasks that wait and are canceled, against
  a model written from NOTES.md. The edges ran from single bytes, past a block's and a wide range's
  sizes, to the largest offset. Every answer, listing and wake matched.
- Up to 12 real threads: on interleaved ranges of their own, where nobody may wait or be refused; on
  shared ranges, against a record of who holds what; and stopped by CPU and memory limits.
- Memory limits on requests of 10,000 wide ranges. Nothing was left behind.
- The ticket's cases 7 and 8, and a saver of 100,000 ranges that releases them, shrinks, splits them
  off the front or grows into its gaps. Each took under half a second.
- The same calls with and without waiters, and the gaps that README.md and NOTES.md name.

### Bugs
**1. One waiter makes a pass of growths and downgrades quadratic: 113 s, against 0.4 s.** An editor
reads a file, and takes each page's header for writing in turn. With `n = 100_000` and `p = 4096`:

```stet
// The editor. Its lock never has more than three ranges.
var lock = acquire([reading(0, (n + 1) * p)])

// Another task now asks for this, and waits, because of the last range.
acquire(List.filled_by(n, i => reading(i * p, i * p + 64)) + [writing(n * p, n * p + 64)])

// The editor goes on.
for i in 0..n {
  lock.grow([writing(i * p, i * p + 64)])
  lock.downgrade(i * p, i * p + 64)
}
```

- Right answer: about as quick as with no waiter. Each call conflicts with just one of the waiter's
  ranges. README.md says that a call's time grows with the logarithm of the number of ranges, with how
  many conflict with it, and with how many its own lock has. See also rule 7 in NOTES.md.
- What it did: the loop took 113 s, and 0.37 s with no waiter. With `n = 20_000`, it took 4.8 s and
  0.07 s. README.md mentions that a release "looks outward", but the cost that it gives is three times.
- It's as slow with the lists exchanged, so that the editor holds the 100,001 ranges and a backup waits
  to read the whole file: 113 s and 0.45 s. With `release` for `downgrade` there, 20,000 pages took 3 s.

**2. `try_grow` can accept another buffer's `Lock`.** Take `lock = acquire([writing(0, 1 << 30)])`.
Under a second `rangelock.new()`, hold `writing(0, 10)`, and call `lock.try_grow([writing(0, 10)])`.

- Right answer: the process ends, as NOTES.md and README.md say, and as it does for `lock.release`.
- What it did: it returned false and went on, so the mistake looks like busy bytes.

### For the owner to decide
README.md or NOTES.md allows each of these.
- **`acquire_free` skips bytes that nobody holds,** if a conflicting request waits for them. The ticket
  calls a byte busy only if a lock holds it. With one byte being read, and a writer waiting for the
  whole 1 GiB, a saver that reads got nothing at all. This is the open question in NOTES.md.
- **Splitting the rest off a large lock is quadratic.** Walking through a lock by
  `lock = lock.split_off(next_page, end)` took 70 s for 20,000 ranges. On a saver's 100,000 ranges, each
  call took 37 ms. Splitting each range off the front takes 0.14 s for all 100,000.
- **A `try_grow` that's refused can be slow.** 100,000 locks each write a header, and two readers each
  wait for half of the file. Locks from the two halves take turns to try for one unheld byte of the
  other half. Each refusal took 17 ms, though just one request was in its way.
- **Edits in the middle of a large lock are linear.** A release took 0.35 ms among 1,000,000 ranges.
  One growth by 1,000,000 one-byte ranges, between as many that were held, took 9 s. Acquiring them
  all in one call took 1.5 s.
- **A thread waits for its own locks.** Growing one part of a split into the other isn't refused. It
  waited for its whole timeout, which is forever by default.
- **Using a `Lock` under the wrong buffer ends the whole process,** so one thread's slip loses every
  thread's unsaved edits.

# Reviews

## 2027-01-08, at b87bd8d
I found no wrong grant, lost wake, deadlock or panic under one `Locks`. There are two bugs: one of
time, and a small one in a check. Times are from `stet build` on four cores.

### What I tried
- 2,750,000 random public calls of every kind, by up to 61 tasks that wait and are canceled, against
  a model written from NOTES.md. The edges ran from single bytes, past a block's and a wide range's
  sizes, to the largest offset. Every answer, listing and wake matched.
- Up to 12 real threads: on interleaved ranges of their own, where nobody may wait or be refused; on
  shared ranges, against a record of who holds what; and stopped by CPU and memory limits.
- Memory limits on requests of 10,000 wide ranges. Nothing was left behind.
- The ticket's cases 7 and 8, and a saver of 100,000 ranges that releases them, shrinks, splits them
  off the front or grows into its gaps. Each took under half a second.
- The same calls with and without waiters, and the gaps that README.md and NOTES.md name.

### Bugs
**1. One waiter makes a pass of growths and downgrades quadratic: 113 s, against 0.4 s.** An editor
reads a file, and takes each page's header for writing in turn. With `n = 100_000` and `p = 4096`:

```stet
// The editor. Its lock never has more than three ranges.
var lock = acquire([reading(0, (n + 1) * p)])

// Another task now asks for this, and waits, because of the last range.
acquire(List.filled_by(n, i => reading(i * p, i * p + 64)) + [writing(n * p, n * p + 64)])

// The editor goes on.
for i in 0..n {
  lock.grow([writing(i * p, i * p + 64)])
  lock.downgrade(i * p, i * p + 64)
}
```

- Right answer: about as quick as with no waiter. Each call conflicts with just one of the waiter's
  ranges. README.md says that a call's time grows with the logarithm of the number of ranges, with how
  many conflict with it, and with how many its own lock has. See also rule 7 in NOTES.md.
- What it did: the loop took 113 s, and 0.37 s with no waiter. With `n = 20_000`, it took 4.8 s and
  0.07 s. README.md mentions that a release "looks outward", but the cost that it gives is three times.
- It's as slow with the lists exchanged, so that the editor holds the 100,001 ranges and a backup waits
  to read the whole file: 113 s and 0.45 s. With `release` for `downgrade` there, 20,000 pages took 3 s.

**2. `try_grow` can accept another buffer's `Lock`.** Take `lock = acquire([writing(0, 1 << 30)])`.
Under a second `rangelock.new()`, hold `writing(0, 10)`, and call `lock.try_grow([writing(0, 10)])`.

- Right answer: the process ends, as NOTES.md and README.md say, and as it does for `lock.release`.
- What it did: it returned false and went on, so the mistake looks like busy bytes.

### For the owner to decide
README.md or NOTES.md allows each of these.
- **`acquire_free` skips bytes that nobody holds,** if a conflicting request waits for them. The ticket
  calls a byte busy only if a lock holds it. With one byte being read, and a writer waiting for the
  whole 1 GiB, a saver that reads got nothing at all. This is the open question in NOTES.md.
- **Splitting the rest off a large lock is quadratic.** Walking through a lock by
  `lock = lock.split_off(next_page, end)` took 70 s for 20,000 ranges. On a saver's 100,000 ranges, each
  call took 37 ms. Splitting each range off the front takes 0.14 s for all 100,000.
- **A `try_grow` that's refused can be slow.** 100,000 locks each write a header, and two readers each
  wait for half of the file. Locks from the two halves take turns to try for one unheld byte of the
  other half. Each refusal took 17 ms, though just one request was in its way.
- **Edits in the middle of a large lock are linear.** A release took 0.35 ms among 1,000,000 ranges.
  One growth by 1,000,000 one-byte ranges, between as many that were held, took 9 s. Acquiring them
  all in one call took 1.5 s.
- **A thread waits for its own locks.** Growing one part of a split into the other isn't refused. It
  waited for its whole timeout, which is forever by default.
- **Using a `Lock` under the wrong buffer ends the whole process,** so one thread's slip loses every
  thread's unsaved edits.

## 2027-01-08, second review, at 7a3124a
I found no wrong grant, lost wake or lock left behind. There are two more bugs, both of cost, and the
first can end the process. The code hasn't changed since the review above, so its bugs are still
open. Times are from `stet build` on four cores.

### What I tried
- The package added to a new program by `stet add`, with README.md's three examples as they're written.
  Six threads sold exactly 200,000 seats, while two savers each copied the file's size every time.
- Locks and split parts passed among eight threads for 2,400,000 turns, against a record of who holds
  what.
- 348 stops by CPU and memory limits, of a thread that takes 100,000 narrow or wide ranges and then
  edits, grows, lists or unlocks them, with a waiter behind it.
- Negative timeouts, `tasks.within`, and locks dropped by a `tasks.race` or a `tasks.map` that fails.
- 20,000 waiters that are let in one by one, let in together, or time out together.
- Many ranges in a request against many holders or waiters, in order and shuffled, and what that does
  to a thread on other bytes.

### Bugs
**1. A request for many ranges under many readers takes gigabytes, and can end the process.** Readers
share a 128 KiB index, and a writer asks for half of each of its entries:

```stet
_readers = List.filled_by(10_000, _ => acquire([reading(0, 131_072)]))
acquire(List.filled_by(8192, i => writing(i * 16, i * 16 + 8)), 1ms)
```

- Right answer: it times out in a fraction of a second, using a few megabytes. There are only 18,192
  ranges in all. The same call made a second time takes under 0.2 s, and with readers of 256 KiB, the
  first takes 0.15 s and 19 MB.
- What it did: it timed out after 7 to 9 s, and the process peaked at 2.6 GB. With 50,000 readers,
  that was 40 s and 12.8 GB. With those and only 1,000 ranges, it was 4 s and 1.6 GB.
- With `STET_MEMORY=1G`, **the whole process ended** with status 102, even though the call was inside
  `tasks.isolated` with a limit of 64 MB. Every thread's unsaved edits would go with it.
- Meanwhile, another thread's `try_acquire` of free bytes 1 GiB away took 4.3 s. SPEC.md says that
  threads wait for each other only where their bytes overlap.

**2. One growth past waiters with scattered ranges is quadratic: 24 s, against 0.25 s.** An editor
writes the header, a backup waits for the file, and `n` writers wait behind the backup. No two of the
writers have a byte in common. With `size = 4096 + n * 32 * 128`:

```stet
var records = List.filled_by(n * 32, i => 4096 + i * 128), rng = random.new(1)
rng.shuffle(edit records)
var lock = acquire([writing(0, 64)])

// Another task asks for this, and waits.
acquire([reading(0, size)])

// Then each of n tasks asks for 32 records of its own, and waits.
acquire(records[i * 32..(i + 1) * 32].map(at => writing(at, at + 64)))

// The editor passes them all, so this needn't wait.
lock.grow([writing(0, size)])
```

- Right answer: about as quick as without the shuffle, which is 0.12 s for `n = 10_000` and 0.25 s for
  20,000. README.md says that a growth at worst takes time for each pair of waiters that conflict, and
  here each writer conflicts with just the backup. See also rule 7 in NOTES.md.
- What it did: it succeeded after 5 s for 10,000, and after 24 s for 20,000. It's as slow each time that
  the lock shrinks and grows again. `try_grow` took 5 s for 10,000 too.

### For the owner to decide
- **A lock that keeps growing and releasing can keep a waiter out forever.** A reader went round 16
  pages, growing by the next and releasing the last, 25,000 times in 4 s. A writer of the first 1 MiB
  timed out after 3 s, and a reader of bytes that nobody held waited behind it for all of that time.
  Rule 2 in NOTES.md allows it, but SPEC.md promises fair queuing.
- **With nine wide locks held, the fence doesn't shrink.** Nine readers held the first 4 MiB, and 1 GiB
  at `1 << 40` was written once and unlocked. Four threads' small edits there went from 0.04 to 0.8 µs
  each, and stayed so. With eight readers, they didn't slow. README.md gives that cost only for the
  stretch between wide ranges that are still held.
- **The calls that don't wait can't be made in a `locked` type's method.** `try_acquire` there doesn't
  compile (`provider-conflict`), and nor does dropping a `Lock`. NOTES.md says that they work in a shared
  type's method. That's true of `shared`, but `locked` is the kind that threads share. Such a type can
  still store a `Lock` and hand it back.

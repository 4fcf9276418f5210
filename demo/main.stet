// Three threads shuffle the pages of a file in memory, while a fourth takes backups of it. Halfway
// through a swap, one page is in the file twice and another is missing. No backup ever sees that.

import cores
import rangelock { Locks, reading, writing }

const page_size = 4096
const page_count = 256
const editor_count = 3
const swap_count = 2000
const backup_count = 20

// Threads can share memory only through a port. This one makes each single page safe to copy, and
// the range locks make a change to several pages look like one step.
locked port File = Page { load, store }

type Page { bytes: List<u8> }

fn Page.load(self, _page: Int) -> List<u8> { @bytes }

fn Page.store(edit self, _page: Int, take bytes: List<u8>) { @bytes = bytes }

fn offset(page: Int) -> Int { page * page_size }

fn swap_pages(one: Int, other: Int) {
  // Both ranges come together, so it doesn't matter which is named first.
  lock = rangelock.acquire([
    writing(offset(one), offset(one + 1)),
    writing(offset(other), offset(other + 1)),
  ])

  saved = File.load(one)
  File.store(one, File.load(other))
  File.store(other, saved)
  lock.unlock()
}

// Returns the file as it was at one moment. Editors get each page back as soon as it's copied.
fn back_up() -> List<u8> {
  var lock = rangelock.acquire([reading(0, offset(page_count))]), backup = List<u8>()
  for page in 0..page_count {
    backup.extend(File.load(page))
    lock.release(offset(page), offset(page + 1))
  }

  backup
}

fn has_every_page(backup: [u8]) -> Bool {
  Set.of(backup.chunks(page_size).map(page => page[0])).size == page_count
}

fn main() {
  pages = List.filled_by(page_count, page => Page { bytes: List.filled(page_size, u8(page)) })
  with File = pages, Locks = rangelock.new() {
    cores.each(editor_count + 1, thread => {
      if thread < editor_count {
        for _ in 0..swap_count {
          swap_pages(Random.below(page_count), Random.below(page_count))
        }
      } else {
        var whole = 0
        for _ in 0..backup_count { whole += Int(has_every_page(back_up())) }
        Console.print("{whole} of {backup_count} backups have every page")
      }
    })
  }
}

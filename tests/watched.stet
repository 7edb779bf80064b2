// A heap for long loads, which knows what each buffer should hold. It panics as soon as the heap
// has copied more than README.md allows for the bytes that were added.

import headroom { Buffer, BufferHeap, Label }

const copies_per_byte = 10

// Each buffer counts upward from a number of its own, and starts again after this many bytes.
const period = 251
const counting: List<u8> = List.filled_by(2 * period, i => u8(i % period))

// `first` is the number that the buffer's first byte should be.
pub type Tracked { pub readonly buffer: Buffer, first: Int, pub readonly size: Size = 0 }

pub type Watched { title: Text, pub heap: BufferHeap, added: Int = 0, opened: Int = 0 }

pub fn Watched.new(take title: Text, capacity: Int) -> Watched {
  Watched { title, heap: BufferHeap(capacity) }
}

pub fn Watched.open(edit self, label: Label) -> Tracked {
  @opened += 1
  Tracked { buffer: @heap.open(label), first: @opened % period }
}

pub fn Watched.holding(edit self, label: Label, size: Size) -> Tracked {
  var tracked = @open(label)
  @add(edit tracked, size)
  tracked
}

pub fn Watched.teach(edit self, label: Label, size: Size) {
  for _ in 0..4 { @free(@holding(label, size)) }
}

pub fn Watched.add(edit self, edit tracked: Tracked, count: Size) {
  run = counting[(tracked.first + tracked.size) % period..][..period]
  if count <= period {
    @heap.append(tracked.buffer, run[..count])
  } else {
    @heap.grow(tracked.buffer, count)
    edit room = @heap.bytes(tracked.buffer)[tracked.size..]
    for at in 0..count by period {
      length = min(period, count - at)
      room[at..at + length].copy_from(run[..length])
    }
  }

  tracked.size += count
  @added += count
  @check_copied(copies_per_byte * @added)
}

// Consumes whatever a buffer holds over `limit`.
pub fn Watched.trim(edit self, edit tracked: Tracked, limit: Size) {
  count = max(tracked.size - limit, 0)
  @heap.consume(tracked.buffer, count)
  tracked.first = (tracked.first + count) % period
  tracked.size -= count
}

pub fn Watched.free(edit self, tracked: Tracked) {
  @check_bytes(tracked)
  @heap.free(tracked.buffer)
}

pub fn Watched.check_bytes(self, tracked: Tracked) {
  bytes = @heap.bytes(tracked.buffer)
  run = counting[tracked.first..][..period]
  if bytes.size != tracked.size or not bytes.chunks(period).all(chunk => run.starts_with(chunk)) {
    @stop("a buffer is damaged")
  }
}

pub fn Watched.check_copied(self, most: Int) {
  copied = @heap.report().heap.bytes_copied
  if copied > most { @stop("{copied} bytes were copied, and {@added} were added") }
}

// A built program's panic doesn't print values, so this logs them first.
fn Watched.stop(self, problem: Str) -> never {
  Log.line("With {@title}, {problem}.")
  panic("a load went wrong")
}

// Times a busy service, which keeps 2,000 buffers open under 30 labels and appends to them in
// random turn. It reads, frees and replaces each one when it's complete. The reports and checksums
// go to standard output, so that two builds can be compared, and the times go to standard error.

import headroom { Buffer, BufferHeap, Label }
import random

const buffers_at_once = 2000
const labels_per_kind = 10
const appends = 30_000_000

// Each kind usually ends at a size in this range, and grows by pieces of up to `piece` bytes.
table Kind | smallest: Size | largest: Size | piece: Size {
  log_line | 60             | 500           | 32
  reply    | 1024           | 8192          | 256
  export   | 65_536         | 524_288       | 8192
}

type Request { buffer: Buffer, piece: Size, bytes_left: Size }

fn start_request(edit heap: BufferHeap, labels: [Label], edit rng: random.Rng) -> Request {
  kind: Kind = match rng.below(100) {
    0..=69 => :log_line
    70..=98 => :reply
    else => :export
  }

  usual = rng.between(kind.smallest, kind.largest)
  size = if rng.below(20) == 0 { rng.between(usual, 8 * usual) } else { usual }
  label = labels[Int(kind) * labels_per_kind + rng.below(labels_per_kind)]
  Request { buffer: heap.open(label), piece: kind.piece, bytes_left: size }
}

// Stands for sending a buffer somewhere, so it reads every byte.
simd fn checksum(bytes: [u8]) -> u64 {
  var sum = u64(0)
  for word in 0..bytes.size / 8 { sum +%= bytes.load_le64(8 * word) }
  sum +% bytes[bytes.size / 8 * 8..].load_le64_padded()
}

fn serve(capacity: Int) {
  start = Clock.monotonic()
  var heap = BufferHeap(capacity), rng = random.new(1), sum = u64(0), refusals = 0
  source = rng.bytes(Kind.export.piece)
  labels = List.filled_by(Kind.all.size * labels_per_kind, i => heap.label("site {i}"))
  var requests = List.filled_by(buffers_at_once, _ => start_request(edit heap, labels, edit rng))
  for _ in 0..appends {
    edit request = requests[rng.below(buffers_at_once)]
    count = min(rng.between(1, request.piece), request.bytes_left)
    request.bytes_left -= count
    heap.append(request.buffer, source[..count]) catch :out_of_space(_) {
      refusals += 1
      request.bytes_left = 0
    }

    if request.bytes_left == 0 {
      sum = sum.rotate_left(1) +% checksum(heap.bytes(request.buffer))
      heap.free(request.buffer)
      request = start_request(edit heap, labels, edit rng)
    }
  }

  Console.print("With {capacity >> 20} MB, {refusals} refusals and checksum {sum}:")
  Console.print("{heap.report()}\n")
  Log.line("{capacity >> 20} MB took {(Clock.monotonic() - start).ms()} ms")
}

fn main() {
  serve(256 << 20)
  serve(72 << 20)
}

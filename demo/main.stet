// A pretend service builds log lines, replies and exports a piece at a time, for 64 requests at
// once. It does the same work twice, and prints the heap's report on each.

import headroom { Buffer, BufferHeap }
import random

const buffer_count = 20_000
const requests_at_once = 64

// Each call site's buffers end at a size in this range, and grow by pieces of up to `piece` bytes.
table Site | smallest: Size | largest: Size | piece: Size {
  log_line | 90             | 160           | 24
  reply    | 6_000          | 8_000         | 200
  export   | 180_000        | 220_000       | 1_400
}

type Request { buffer: Buffer, site: Site, bytes_left: Size }

fn start_request(edit heap: BufferHeap, edit rng: random.Rng) -> Request {
  site: Site = match rng.below(100) {
    0..=59 => :log_line
    60..=97 => :reply
    else => :export
  }

  buffer = heap.open(heap.label(site.name))
  Request { buffer, site, bytes_left: rng.between(site.smallest, site.largest) }
}

fn serve(edit heap: BufferHeap) {
  var rng = random.new(1), requests = List<Request>(), started = 0
  data_to_send = rng.bytes(Site.export.piece)
  while started < buffer_count or not requests.is_empty() {
    if started < buffer_count and requests.size < requests_at_once {
      requests.push(start_request(edit heap, edit rng))
      started += 1
    }

    at = rng.below(requests.size)
    edit request = requests[at]
    count = min(rng.between(1, request.site.piece), request.bytes_left)
    heap.append(request.buffer, data_to_send[..count])
    request.bytes_left -= count
    if request.bytes_left == 0 { heap.free(requests.swap_remove(at).buffer) }
  }
}

fn main() {
  var roomy = BufferHeap(32_000_000)
  serve(edit roomy)
  Console.print("With 32 MB:\n{roomy.report()}\n")

  var tight = BufferHeap(3_500_000)
  serve(edit tight)
  Console.print("With 3.5 MB:\n{tight.report()}\n")

  for site in Site.all {
    Console.print(
      "A new {site.name} gets {roomy.predict(roomy.label(site.name)).with_commas()} bytes."
    )
  }
}

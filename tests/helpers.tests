// What the examples in this folder share.

import headroom { Buffer, BufferHeap }

// The bytes from 1 up, which start again after 251.
pub fn counting(count: Size) -> List<u8> { List.filled_by(count, i => u8(i % 251 + 1)) }

pub fn opened(edit heap: BufferHeap) -> Buffer { heap.open(heap.label("site")) }

pub fn holding(edit heap: BufferHeap, bytes: [u8]) -> Buffer {
  buffer = opened(edit heap)
  heap.append(buffer, bytes)
  buffer
}

pub fn filled(edit heap: BufferHeap, count: Size) -> Buffer { holding(edit heap, counting(count)) }

// A buffer's offset, size and claim.
pub fn place(heap: BufferHeap, buffer: Buffer) -> (Int, Int, Int) {
  placement = heap.placement(buffer)
  (placement.offset, placement.size, placement.claimed)
}

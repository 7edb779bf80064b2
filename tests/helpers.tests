// What the examples in this folder share.

import headroom { Buffer, BufferHeap }

// The bytes from 1 up, which start again after 251.
pub fn counting(count: Size) -> List<u8> { List.filled_by(count, i => u8(i % 251 + 1)) }

pub fn opened(edit heap: BufferHeap) -> Buffer { heap.open(heap.label("site")) }

pub fn holding(edit heap: BufferHeap, bytes: [u8]) -> Buffer {
  buffer = opened(edit heap)
  heap.append(buffer, bytes)
  buffer
}

pub fn filled(edit heap: BufferHeap, count: Size) -> Buffer { holding(edit heap, counting(count)) }

// A buffer's offset, size and claim.
pub fn place(heap: BufferHeap, buffer: Buffer) -> (Int, Int, Int) {
  placement = heap.placement(buffer)
  (placement.offset, placement.size, placement.claimed)
}

const readme: [u8] = embed "../README.md"

// Checks that a test's file has the same function of this name as README.md.
pub fn expect_same_as_readme(name: Str, file: [u8]) {
  expect function_in(file, name) == function_in(readme, name)
}

fn function_in(file: [u8], name: Str) -> Text {
  rest = file.cut_bytes("fn {name}(").1 else panic("there's no such function")
  rest.cut_bytes("\n}\n").0.utf8_lossy()
}

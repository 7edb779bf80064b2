// Copies bytes with few branches on their number. Appends come in sizes that a processor can't
// predict, and `copy_from` tells eight or so ranges of size apart.

pub inline fn copy_bytes(edit to: [u8], from: [u8]) {
  require to.size == from.size

  claim to == from
  claim never panics

  if from.size > 32 {
    if from.size <= 256 { copy_in_pieces(edit to, from, 32, 8) } else { to.copy_from(from) }
  } else if from.size >= 8 {
    copy_in_pieces(edit to, from, 8, 4)
  } else if from.size > 0 {
    copy_in_pieces(edit to, from, 1, 7)
  }
}

// Always copies the same number of pieces. Any that would pass the end overlap the one before.
inline fn copy_in_pieces(edit to: [u8], from: [u8], width: Size, pieces: Size) {
  require 0 < width <= from.size == to.size
  proved require pieces > 0 and from.size <= pieces * width <= 256

  claim to == from

  last = from.size - width
  for piece in 0..pieces - 1 {
    // The pieces so far leave no gap.
    invariant every i in 0..min(piece * width, from.size) { to[i] == from[i] }

    at = min(piece * width, last)
    to[at..at + width].copy_from(from[at..at + width])
  }

  to[last..].copy_from(from[last..])
}

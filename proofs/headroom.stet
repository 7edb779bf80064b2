// A rule that's about more than one call, so it's claimed of a function that makes them.

part of headroom

// Writing through `bytes` changes that buffer, and no other.
fn BufferHeap.overwrite(edit self, buffer: Buffer, bytes: [u8]) fails Problem {
  proved require @has_slot(buffer) and bytes.size == @contents(buffer).size

  claim if succeeds { @contents(buffer) == bytes }
  claim @keeps_others(old self, buffer)
  claim never panics
  claim terminates

  @bytes(buffer).copy_from(bytes)
}

test "the service copies far less than doubling would, even when claims have to be taken" {
  capacity = each(32_000_000, 3_500_000)
  var heap = BufferHeap(capacity)
  serve(edit heap)
  report = heap.report()
  expect report.heap.bytes_copied * 3 < report.doubling.bytes_copied
  expect (report.claim_bytes_taken > 0) == (capacity < 32_000_000)
  expect heap.available() == capacity
}

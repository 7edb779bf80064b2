// Consuming 12 GB a byte at a time used to overflow this total, and panic within seconds.
test "the bytes that doubling would have copied can pass 2^63" {
  var meter = Meter(64)
  for _ in 0..40_000 { meter.count_doubling_copy(1 << 48) }
  usage = meter.doubling_usage(0)
  expect usage.bytes_copied == Int.max_value() and usage.moves == 40_000
}

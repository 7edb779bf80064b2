# Reviews

## 2027-01-08, of commit 1a85e5b
I found two bugs, both of speed. I saw no lost byte, wrong refusal or wrong number in a report.

I tried 1,500 more long runs against the model in tests/rules.tests, with hints and shortening, on
heaps of 1 to 700 bytes. In built programs I timed 500 random mixes of sizes, options and hints,
large requests among many open buffers, logs of a fixed size, and a new hint for each chunk. I also
tried numbers at and beyond each limit, appending a buffer to itself, another heap's handle, rare
sizes, and the memory that claims take. The times are from one machine.

### Bug 1: new buffers take a minute, in a heap that's a quarter to two-thirds full
A service has 100,000 open buffers that hold up to 2 KB each, and has learned 4 KB for them. It then
opens 10,000 bodies of 16 KB.

```stet
var heap = BufferHeap(100_000 * 4096), rng = random.new(1)
(small, body) = (heap.label("small"), heap.label("body"))
for _ in 0..4 {
  buffer = heap.open(small)
  heap.grow(buffer, 4096)
  heap.free(buffer)
}

for _ in 0..100_000 { heap.grow(heap.open(small), 1 + rng.below(2048)) }
for _ in 0..10_000 { heap.grow(heap.open(body), 16_384) }
```

**The right answer** is well under a second, with copying of the order of the 164 MB that's added.
The spec's claims are room that others may take when space runs short, and its aim is less copying.
README.md warns of crowded heaps, but gives 2 bytes copied for each one appended at 70% full. The
last line does take just 0.05 to 0.07 s, and copies at most 110 MB, if every small buffer holds
exactly 1,024, if each body is finished at once, or if the 164 MB is asked for as one buffer.

**What it did:** the last line took 54 s and copied 312,803,173,255 bytes, or 1,900 for each one
added, where doubling copies none. The heap went from 25% to 65% full. The first 2,500 bodies, up to
35% full, already took 13 s and copied 71 GB. Seeds 2 and 3 took 52 s and 96 s. Equal sizes aren't
safe either: 400 bodies of 1 MiB took 37 s, among a million buffers that held 256 of their 1,024.

### Bug 2: a log that keeps its last 16 MiB is copied whole at every append, in a nearly empty heap
```stet
var heap = BufferHeap(1 << 30)
log = heap.open(heap.label("tail"))
heap.grow(log, 16 << 20)
heap.append(heap.open(heap.label("other")), "x")
line = List.filled(100, u8(65))
for _ in 0..100_000 {
  heap.consume(log, 100)
  heap.append(log, line)
}
```

**The right answer** is some milliseconds, and a move or two. The heap is 98% empty, the spec is about
avoiding repeated copying, and README.md offers `consume` as dropping bytes without a copy. With a
log that's one byte larger, the loop takes 14 ms and copies nothing.

**What it did:** it took 88 s, and copied 1,677,711,600,000 bytes in 100,000 moves. The log ended
where it began, at (0, 16777216, 0). The doubling column shows the same number, so the report gives
no warning. Other round limits do it too, such as 64 KiB and 1 MiB, and a hint of the limit doesn't
help. So does a log that starts empty, under a label that has learned its limit: 200,000 lines took
5.7 s with a limit of 1,048,576, and 13 ms with 1,048,577. At 5 MiB, 100,000 lines took 13 s.

### For the owner to decide
README.md or NOTES.md allows each of these, but each could hurt a user.
1. **Another heap's handle can read this heap's bytes, with no warning.** I opened one buffer in each
   of two heaps, and appended "secret" to the second. The first heap's handle read it there.
2. **A number that's out of range panics, and doesn't fail.** A hint of -1 or 2^48 + 1 does, and so
   does -1 for `grow`, `consume` or `truncate`. A hint is likely to come from a client.
3. **A learned label can undo a hint** (NOTES.md, question 1). Under a label that had learned 1 MiB, a
   buffer of 60 bytes with another behind it got a hint of 8 MiB. It moved only once its claim was
   full, and copied 1,044,540 bytes where the ticket's rule would copy 60.
4. **A true hint for each chunk costs more than no hint.** Ten buffers grew in turn by 2,000 chunks of
   4 KB, each hinted as the size so far plus the chunk. They copied 1,827 MB, and 82 MB with no hints.
5. **One client's hint can claim the whole heap.** With a hint of 2^48 and one byte, the next buffer
   already has to take a claim. Nobody is refused. My worst random mix had 125,000 small buffers
   hinted too high, and copied 30 bytes for each one added, though it was never over 21% full.
6. **A rare size is forgotten before it comes again.** With `percentile: 100`, and every 200th buffer
   reaching 5,000 bytes among others of 100, the prediction missed all 44 large ones that I checked.

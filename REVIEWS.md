# Reviews

## 2027-01-08, of commit 1a85e5b
I found two bugs, both of speed. I saw no lost byte, wrong refusal or wrong number in a report.

I tried 1,500 more long runs against the model in tests/rules.tests, with hints and shortening, on
heaps of 1 to 700 bytes. In built programs I timed 500 random mixes of sizes, options and hints,
large requests among many open buffers, logs of a fixed size, and a new hint for each chunk. I also
tried numbers at and beyond each limit, appending a buffer to itself, another heap's handle, rare
sizes, and the memory that claims take. The times are from one machine.

### Bug 1: new buffers take a minute, in a heap that's a quarter to two-thirds full
A service has 100,000 open buffers that hold up to 2 KB each, and has learned 4 KB for them. It then
opens 10,000 bodies of 16 KB.

```stet
var heap = BufferHeap(100_000 * 4096), rng = random.new(1)
(small, body) = (heap.label("small"), heap.label("body"))
for _ in 0..4 {
  buffer = heap.open(small)
  heap.grow(buffer, 4096)
  heap.free(buffer)
}

for _ in 0..100_000 { heap.grow(heap.open(small), 1 + rng.below(2048)) }
for _ in 0..10_000 { heap.grow(heap.open(body), 16_384) }
```

**The right answer** is well under a second, with copying of the order of the 164 MB that's added.
The spec's claims are room that others may take when space runs short, and its aim is less copying.
README.md warns of crowded heaps, but gives 2 bytes copied for each one appended at 70% full. The
last line does take just 0.05 to 0.07 s, and copies at most 110 MB, if every small buffer holds
exactly 1,024, if each body is finished at once, or if the 164 MB is asked for as one buffer.

**What it did:** the last line took 54 s and copied 312,803,173,255 bytes, or 1,900 for each one
added, where doubling copies none. The heap went from 25% to 65% full. The first 2,500 bodies, up to
35% full, already took 13 s and copied 71 GB. Seeds 2 and 3 took 52 s and 96 s. Equal sizes aren't
safe either: 400 bodies of 1 MiB took 37 s, among a million buffers that held 256 of their 1,024.

### Bug 2: a log that keeps its last 16 MiB is copied whole at every append, in a nearly empty heap
```stet
var heap = BufferHeap(1 << 30)
log = heap.open(heap.label("tail"))
heap.grow(log, 16 << 20)
heap.append(heap.open(heap.label("other")), "x")
line = List.filled(100, u8(65))
for _ in 0..100_000 {
  heap.consume(log, 100)
  heap.append(log, line)
}
```

**The right answer** is some milliseconds, and a move or two. The heap is 98% empty, the spec is about
avoiding repeated copying, and README.md offers `consume` as dropping bytes without a copy. With a
log that's one byte larger, the loop takes 14 ms and copies nothing.

**What it did:** it took 88 s, and copied 1,677,711,600,000 bytes in 100,000 moves. The log ended
where it began, at (0, 16777216, 0). The doubling column shows the same number, so the report gives
no warning. Other round limits do it too, such as 64 KiB and 1 MiB, and a hint of the limit doesn't
help. So does a log that starts empty, under a label that has learned its limit: 200,000 lines took
5.7 s with a limit of 1,048,576, and 13 ms with 1,048,577. At 5 MiB, 100,000 lines took 13 s.

### For the owner to decide
README.md or NOTES.md allows each of these, but each could hurt a user.
1. **Another heap's handle can read this heap's bytes, with no warning.** I opened one buffer in each
   of two heaps, and appended "secret" to the second. The first heap's handle read it there.
2. **A number that's out of range panics, and doesn't fail.** A hint of -1 or 2^48 + 1 does, and so
   does -1 for `grow`, `consume` or `truncate`. A hint is likely to come from a client.
3. **A learned label can undo a hint** (NOTES.md, question 1). Under a label that had learned 1 MiB, a
   buffer of 60 bytes with another behind it got a hint of 8 MiB. It moved only once its claim was
   full, and copied 1,044,540 bytes where the ticket's rule would copy 60.
4. **A true hint for each chunk costs more than no hint.** Ten buffers grew in turn by 2,000 chunks of
   4 KB, each hinted as the size so far plus the chunk. They copied 1,827 MB, and 82 MB with no hints.
5. **One client's hint can claim the whole heap.** With a hint of 2^48 and one byte, the next buffer
   already has to take a claim. Nobody is refused. My worst random mix had 125,000 small buffers
   hinted too high, and copied 30 bytes for each one added, though it was never over 21% full.
6. **A rare size is forgotten before it comes again.** With `percentile: 100`, and every 200th buffer
   reaching 5,000 bytes among others of 100, the prediction missed all 44 large ones that I checked.

## 2027-01-08, a second review, of commit 0b52d9a
I found one more bug, also of speed. I saw no lost byte, wrong refusal or wrong number in a report.

I looked at larger sizes, long runs of mixed loads, and the package as an importer gets it.
- A built program made 5,000 random runs of 4,000 steps, with random options and hints, heaps of up
  to 8 MB and pieces of up to 128 KB, many of them near 65,535 or a power of two. It checked the
  bytes, the refusals and every number in the report against a model of my own.
- I timed queues with a backlog, and growing or limited logs beside a cache whose entries come and go.
- I measured how fast a label follows a change, and how many buffers its predictions hold. Both are
  as NOTES.md and README.md say.
- I ran README.md's readers with lines of up to 60 MB, short reads and odd declared lengths.
- In a new project, `stet add`, README.md's first example, a test with a 1 GB heap and
  `stet prove deps` all work. The compiler refuses a slice from `bytes` that's held across a change.

### Bug 3: a log with a limit of any size is copied again and again, beside a cache, in a half-empty heap
A service keeps the last 10 MB of its log, and a cache of 10,000 finished entries of up to 2 KB.

```stet
var heap = BufferHeap(40_000_000), rng = random.new(1)
(log, entry) = (heap.open(heap.label("tail")), heap.label("entry"))
var cache = List.filled_by(10_000, _ => heap.open(entry))
line = List.filled(100, u8(65))
for _ in 0..2_000_000 {
  at = rng.below(cache.size)
  heap.free(cache[at])
  cache[at] = heap.open(entry)
  heap.grow(cache[at], 1 + rng.below(2000))
  heap.finish(cache[at])

  heap.append(log, line)
  heap.consume(log, max(heap.bytes(log).size - 10_000_000, 0))
}
```

**The right answer** is a second or two, with copying of the order of the 200 MB that the log is given.
The heap is never over 51% full, so its free bytes are about twice the log's size. No other buffer
keeps a claim, so the spec's rule on taking claims doesn't force these copies. README.md's warning is
of 2 bytes copied for each one appended at 70% full. In a heap of 64 MB, the same loop takes 0.9 s
and copies 68 MB in 22 moves.

**What it did:** it took 57 s, and copied 1,373,688,389,400 bytes in 137,384 moves. That's 6,900 for
each byte added to the log, or 600 if the cache's are counted too. It starts well and gets slower, so
a short test misses it. The log ended at (29999046, 10000000, 954), with 20 MB free. Seeds 2 and 3 took
50 s and 62 s. The report gives no warning, since doubling's column is 14 times larger.

This isn't bug 2's input: the limit is no power of two or other size that a label predicts, 10,000,001
takes 49 s, and the log alone is fast in a heap that it half fills. A log that's only a tenth of the heap
does it too. With a capacity of 100 MB, and 40,000 entries that are replaced in turn and never
finished, 400,000 rounds took 53 s, and the last 120,000 moved the log at almost every append.

### For the owner to decide
README.md allows these too. They follow the six above.

7. **One client's wrong hint can bring on bug 3's minute in a heap that's 98% empty.** I ran that loop
   in a heap of 1 GB, where it takes 1.0 s. Then I first gave one more buffer a hint of 2 GB and one
   byte, as `read_body` would for a client that lies and stalls. It took 61 s, and copied 1,558 GB in
   place of 8 MB. "A wrong hint costs only copies and idle bytes" is true, but those are other buffers'
   copies, and far more of them than item 5 found.
8. **README.md's `read_lines` never hands over a last line that has no newline.** It returns as usual,
   and that line stays in the inbox, where a caller who copied the example may just free it.

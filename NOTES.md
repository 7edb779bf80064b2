# Notes

## Open questions about the spec
- **How far does "claims never cause a refusal" go?** Claims space buffers apart, so even after
  every claim is taken, they can leave the free bytes in pieces that are too small. We count that as
  caused by claims. So as a last resort the heap slides buffers together, and it refuses only when
  too few bytes are free in total. The price is that one request can move other buffers, and that a
  crowded heap copies far more than doubling: 17 bytes for each one appended at 90% full, and 1,000
  when it's filled to the last byte. The alternative is to refuse a request that no one gap holds.
- **Should a heap refuse another heap's handles?** Today it can't tell them from its own. Two heaps'
  first buffers have equal handles, so a caller who mixes them up reads, changes or frees the wrong
  buffer, with no error. The alternative is an id in each heap and each handle. `new` would need it
  from its caller, or from `Random`, which every importer would have to grant. A copy of a heap would
  still share it.
- **What is "ordinary doubling"?** We take it to be a buffer that starts at the default size, doubles
  whenever it's full, and is copied each time, in memory that never runs short.
- **What is "the default"?** We take it to be that same doubling, with its spare room held as a claim.
- **May tuning change where buffers go?** We take offsets and the report to be answers that have to
  stay the same. So the heap reaches as far into its memory as it always has, and that's nearly all
  the memory that it uses.
- **May a heap's capacity be more than the machine can supply?** We take it that it may not, so `new`
  asks for all of it. The alternative is to ask for memory as the heap grows, which lets a vast
  capacity stand for "no limit", and is a few percent faster. But such a heap never runs short, so it
  never takes a claim back, and claims alone can stop the program.

## Rules that must always hold
1. A buffer that grows within its claim stays where it is.
2. My claim is taken only when no unclaimed hole fits the request.
3. A request is refused only if the heap has too few free bytes, and claimed bytes count as free. A
   refusal changes nothing.
4. I read back exactly what I wrote, however often my buffer has moved, and never anybody else's bytes,
   as long as each handle is used with its own heap.
5. A label with too little history gets the default.
6. A prediction takes constant time, however much history there is.
7. The report counts every byte that was copied or left idle, for this heap and for doubling alike.
8. No two buffers or claims overlap.
9. A heap takes the memory for its bytes once, in `new`.

## Other rules that a user would notice
- A prediction is rounded up to one of four sizes for each power of two, which adds less than a quarter.
- A buffer that outgrows its claim gets a new prediction, from just the buffers that grew about as
  large. If there are too few of those, it gets the default.
- A label's counts are halved whenever they reach 255 buffers, so it follows a change within some 500.
  With a `percentile` near 1 or 100, that can take up to 1,024.
- A buffer that ends empty teaches its label nothing. One that's freed after a refusal counts at the
  size that it had reached.
- If no hole holds a buffer's whole prediction, it takes the largest hole that holds its bytes, with a
  shorter claim. It doesn't take anybody's claim just to have a longer one of its own.
- A buffer that can grow into the hole behind it stays there, even if that cuts its new claim short.
- A buffer that has to take a claim uses the widest gap between two buffers. It also claims up to half
  of what's left there, or its next append would copy it again.
- A slide shares the spare room among the unfinished buffers that it reaches. That can shorten their
  claims, and never lengthens them.
- In the report, an idle byte is one that's claimed, or under doubling, spare capacity. Holes aren't
  idle. The peak and the average are over the moments just after each growth, finish and free.
  Adding no bytes counts as a growth.
- Under doubling, a finished buffer gives back its spare capacity without a copy, as it does here.
- The report shows 2^63 - 1 for a number of idle or taken bytes that's larger than that.
- A label or a buffer from another heap, or from a copy of this one, may panic, fail with `:freed` or
  stand for one of this heap's own. It never makes two of this heap's buffers share their bytes.
- A heap holds up to 2^48 bytes, and panics if it's asked for more than 2^32 - 2 buffers at once.
  Each slot for a buffer is retired after 2^32 - 1 uses, so that a freed handle never works again.

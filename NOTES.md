# Notes

## Open questions about the spec
None.

## Rules that must always hold
1. A buffer that grows within its claim stays where it is.
2. My claim is taken only when no unclaimed hole fits the request.
3. A request is refused only if the heap has too few free bytes, and claimed bytes count as free. The
   heap slides buffers together rather than refuse, however much that copies. A refusal changes
   nothing.
4. I read back exactly what I wrote, however often my buffer has moved, and never anybody else's bytes,
   as long as each handle is used with its own heap.
5. A label with too little history gets the default.
6. A prediction takes constant time, however much history there is.
7. The report counts every byte that was copied or left idle, for this heap and for doubling alike.
8. No two buffers or claims overlap.
9. A heap takes the memory for its bytes once, in `new`. Its capacity may not exceed what the machine
   can supply.
10. Tuning may not change a placement, or a number in the report.
11. Shortening never moves, copies or changes a byte that I keep, and never touches another buffer's
    bytes, place or claim. Rules 1 to 3 still hold after it.
12. Bytes that I gave back are never read again, through my buffer or anybody else's.
13. The time that shortening takes doesn't grow with the number of bytes kept or dropped.

## Other rules that a user would notice
- "Ordinary doubling" is a buffer that starts at the default size, doubles whenever it's full, and is
  copied each time, in memory that never runs short.
- "The default" is that same doubling, with its spare room held as a claim.
- A prediction is rounded up to one of four sizes for each power of two, which adds less than a quarter.
- A buffer that outgrows its claim gets a new prediction, from just the buffers that grew about as
  large. If there are too few of those, it gets the default. Both go by the size that it's growing
  to, even if it was once larger.
- A label's counts are halved whenever they reach 255 buffers, so it follows a change within some 500.
  With a `percentile` near 1 or 100, that can take up to 1,024.
- A label learns the largest size that a buffer ever had, once, when it's finished or freed. Only a
  buffer that never held a byte teaches nothing. Growth that was refused doesn't count.
- Truncated bytes join the buffer's claim, unless it's finished, and consumed bytes become a hole.
  Either way they're available at once, to any buffer.
- A buffer that's shortened to nothing gives up its place and its claim. It's still live, and is placed
  afresh when it next grows.
- Shortening fails if its number is more than the buffer's size, and then changes nothing. A freed
  buffer fails as freed, whatever the number.
- If no hole holds a buffer's whole prediction, it takes the largest hole that holds its bytes, with a
  shorter claim. It doesn't take anybody's claim just to have a longer one of its own.
- A buffer that can grow into the hole behind it stays there, even if that cuts its new claim short.
- A buffer that has to take a claim uses the widest gap between two buffers. It also claims up to half
  of what's left there, or its next append would copy it again.
- A slide shares the spare room among the unfinished buffers that it reaches. That can shorten their
  claims, and never lengthens them.
- In the report, an idle byte is one that's claimed, or under doubling, spare capacity. Holes aren't
  idle. The peak and the average are over the moments just after each growth, shortening, finish and
  free. Adding or dropping no bytes counts too. A claim that a buffer gives up isn't counted as taken.
- Under doubling, an unfinished buffer keeps its capacity however it's shortened, even to nothing, and
  growth copies it only when it passes that capacity. A finished buffer never has spare capacity, and
  gives it back without a copy.
- Under doubling, consuming one byte or more shifts the rest to the front, which is one move of the
  bytes that are left. Truncating copies nothing, and copying no bytes isn't a move.
- The report shows 2^63 - 1 for a larger number of bytes that are idle, taken, or copied by doubling.
- Using a label or a buffer from another heap, or from a copy of this one, is the caller's mistake.
  It may panic, fail with `:freed` or stand for one of this heap's own. It never makes two of this
  heap's buffers share their bytes.
- A heap holds up to 2^48 bytes, and panics if it's asked for more than 2^32 - 2 buffers at once.
  Each slot for a buffer is retired after 2^32 - 1 uses, so that a freed handle never works again.

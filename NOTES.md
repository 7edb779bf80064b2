# Notes
README.md explains the terms that these rules use, such as claim, hole, hint and consumed.

## Rules that must always hold
1. A buffer that grows within its claim stays where it is, even if it has a hint.
2. A claim is taken only when no unclaimed hole fits the request, and nobody else moves when no hole
   fits but a claim does. The place that the growing buffer is leaving needn't count as either.
3. A request is refused only if the heap has too few free bytes, and claimed bytes count as free. The
   heap slides buffers together rather than refuse, however much that copies. A refusal changes
   nothing.
4. I read back exactly what I wrote and kept, however often my buffer has moved. I never read anybody
   else's bytes, or bytes that were given back, as long as each handle is used with its own heap.
5. No two buffers or claims overlap.
6. A label with too little history gets the default, unless a buffer's hint takes its place.
7. A prediction takes constant time, however much history there is.
8. The report counts every byte that was copied or left idle, for this heap and for doubling alike.
9. A heap takes the memory for its bytes once, in `new`. Its capacity may not exceed what the machine
   can supply.
10. Shortening never moves, copies or changes a byte that I keep, and never touches another buffer's
    bytes, place or claim. Its time doesn't grow with the number of bytes kept or dropped.
11. A hint belongs to one buffer, and no later buffer inherits it. However wrong it is, it never
    changes what a label learns, or the report's doubling column.
12. In a heap that's never more than two-thirds full, the four kinds of load in README.md copy at most
    10 bytes for each one added, except where rule 2 forces more.

## Other rules that a user would notice

### Predictions and hints
- A prediction is rounded up to one of four sizes for each power of two, which adds less than a quarter.
- A prediction and the default both go by the size that a buffer is growing to, even if it was once
  larger. A hint is compared with its present size too, so consumed bytes don't count toward it.
- A label follows a change within some 500 buffers. With a `percentile` near 1 or 100, that can take
  up to 1,024.
- Replacing or removing a hint leaves the claim that it gave. Shortening doesn't bring back a hint
  that has ended.
- A buffer counts as consumed until it's freed, even if it has been emptied. Its extra room can take
  it past its hint, but only where the hint doesn't fit in place.

### Places
- A buffer settles for a shorter claim, rather than leave a hole that it can grow into or take
  anybody's claim. If it has to move and no hole holds all that it's due, it takes the largest.
- To widen a consumed buffer's own place, one neighbor moves to the largest hole if that's enough,
  however distant the hole is. Otherwise the neighbors slide to merge their holes with its own, once
  cramped moves have copied a quarter of what that slide would. That count starts again when no hole
  fits a consumed buffer.
- A buffer that has to take a claim uses the widest gap between two buffers. It also claims up to half
  of what's left there, and takes more only to keep the move from being cramped.
- When no gap fits, a slide shares spare room among the unfinished buffers that it reaches, up to an
  eighth of the bytes in its reach, and leaves the rest behind the buffer that's growing. That can
  shorten their claims, and never lengthens them.

### The report
- "Ordinary doubling" is a buffer that starts at the default size, doubles whenever it's full, and is
  copied each time, in memory that never runs short.
- Under doubling, an unfinished buffer keeps its capacity however it's shortened, even to nothing. A
  finished buffer never has spare capacity, and gives it back without a copy. Consuming shifts the
  rest to the front, which is one move of the bytes that are left, and truncating copies nothing.
  Consuming no bytes isn't a move, and nor is copying none.
- An idle byte is one that's claimed, or under doubling, spare capacity. Holes aren't idle. The peak
  and the average are over the moments just after each growth, shortening, finish and free. Adding or
  dropping no bytes counts too. A claim that a buffer gives up isn't counted as taken.
- The report shows 2^63 - 1 for a larger number of bytes that are idle, taken, or copied by doubling.

### Mistakes and limits
- A freed buffer fails as freed, whatever number the call is given.
- A label or a buffer from another heap, or from a copy of this one, may panic, fail with `:freed` or
  stand for one of this heap's own. It never makes two of this heap's buffers share their bytes.
- A heap holds up to 2^48 bytes. Each slot for a buffer is retired after 2^32 - 1 uses, so that a freed
  handle never works again.

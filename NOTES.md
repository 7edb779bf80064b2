# Notes

## Open questions about the spec
- **How far does "claims never cause a refusal" go?** Claims space buffers apart, so even after
  every claim is taken, they can leave the free bytes in pieces that are too small. We count that as
  caused by claims. So as a last resort the heap slides buffers together, and it refuses only when
  too few bytes are free in total. The price is that one request can move other buffers.
- **What is "ordinary doubling"?** We take it to be a buffer that starts at the default size, doubles
  whenever it's full, and is copied each time, in memory that never runs short.
- **What is "the default"?** We take it to be that same doubling, with its spare room held as a claim.

## Rules that must always hold
1. A buffer that grows within its claim stays where it is.
2. My claim is taken only when no unclaimed hole fits the request.
3. A request is refused only if the heap has too few free bytes, and claimed bytes count as free. A
   refusal changes nothing.
4. I read back exactly what I wrote, however often my buffer has moved, and never anybody else's bytes.
5. A label with too little history gets the default.
6. A prediction takes constant time, however much history there is.
7. The report counts every byte that was copied or left idle, for this heap and for doubling alike.

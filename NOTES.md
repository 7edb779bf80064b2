# Notes

## Open questions about the spec
1. **May a buffer that has had bytes consumed get more room than its hint?** The ticket on copying
   allows more than its prediction, and a hint takes the prediction's place, so I took it that it may.
   Otherwise a log that's hinted at a byte over its limit is copied at every append. It still gets
   exactly its hint wherever that fits in place.
2. **Does a move past other buffers count as a slide?** That ticket lets the heap slide other buffers
   though a hole fits, if it takes no claim. I took that to cover moving one neighbor to that hole,
   with its claim. Otherwise a log among entries of its own size can slide the whole cache again and
   again.
3. **May the heap slide buffers when only a cramped claim fits?** That ticket doesn't allow it, so the
   rule that nobody else moves then still holds. It's why a rare load goes over rule 17, as README.md
   says. SPEC.md itself would allow the slide.

## Rules that must always hold
1. A buffer that grows within its claim stays where it is, even if it has a hint.
2. My claim is taken only when no unclaimed hole fits the request. The place that the growing buffer
   is leaving needn't count as such a hole.
3. A request is refused only if the heap has too few free bytes, and claimed bytes count as free. The
   heap slides buffers together rather than refuse, however much that copies. A refusal changes
   nothing.
4. I read back exactly what I wrote, however often my buffer has moved, and never anybody else's bytes,
   as long as each handle is used with its own heap.
5. A label with too little history gets the default, unless a buffer's hint takes its place.
6. A prediction takes constant time, however much history there is.
7. The report counts every byte that was copied or left idle, for this heap and for doubling alike.
8. No two buffers or claims overlap.
9. A heap takes the memory for its bytes once, in `new`. Its capacity may not exceed what the machine
   can supply.
10. Tuning may not change a placement, or a number in the report.
11. Shortening never moves, copies or changes a byte that I keep, and never touches another buffer's
    bytes, place or claim. Rules 1 to 3 still hold after it.
12. Bytes that I gave back are never read again, through my buffer or anybody else's.
13. The time that shortening takes doesn't grow with the number of bytes kept or dropped.
14. A hint, however wrong, never changes what a label learns, or the report's doubling column.
15. A hint belongs to one buffer, and no later buffer inherits it.
16. A program that gives no hints gets the same placements, predictions and reports as it would if
    there were no such call, as fast.
17. In a heap that's never more than two-thirds full, the four kinds of load in README.md copy at most
    10 bytes for each one added, except where the rules on taking claims force more.

## Other rules that a user would notice
- "Ordinary doubling" is a buffer that starts at the default size, doubles whenever it's full, and is
  copied each time, in memory that never runs short.
- "The default" is that same doubling, with its spare room held as a claim.
- A prediction is rounded up to one of four sizes for each power of two, which adds less than a quarter.
- A buffer that outgrows its claim gets a new prediction, from just the buffers that grew about as
  large. If there are too few of those, it gets the default. Both go by the size that it's growing
  to, even if it was once larger.
- A label's counts are halved whenever they reach 255 buffers, so it follows a change within some 500.
  With a `percentile` near 1 or 100, that can take up to 1,024.
- A label learns the largest size that a buffer ever had, once, when it's finished or freed. Only a
  buffer that never held a byte teaches nothing. Growth that was refused doesn't count.
- A buffer that has had bytes consumed gets room to add half as much again as it holds, whenever it
  outgrows its claim, if that's more than its prediction. That lasts until it's freed.
- Truncated bytes join the buffer's claim, unless it's finished, and consumed bytes become a hole.
  Either way they're available at once, to any buffer.
- A buffer that's shortened to nothing gives up its place and its claim. It's still live, and is placed
  afresh when it next grows.
- Shortening fails if its number is more than the buffer's size, and then changes nothing. A freed
  buffer fails as freed, whatever the number.
- If no hole holds a buffer's whole prediction, it takes the largest hole that holds its bytes, with a
  shorter claim. It doesn't take anybody's claim just to have a longer one of its own.
- A buffer that can grow into the hole behind it stays there, even if that cuts its new claim short.
  Only a hint that some other hole holds in full makes it move, however large the buffer is already.
- Giving a hint changes no placement and no number in the report. The buffer gets room for exactly the
  hint at its next growth of a byte or more, and whenever it outgrows its claim after that.
- It gets that room where it stands, or else in a hole that holds it all, which can include its own
  place, if that move is worth its copy. With no such hole, it grows as any buffer does, with the hint
  as its prediction.
- If a new hint doesn't fit where the buffer stands, growth within the claim leaves that claim as it
  is. The hint is next tried when the buffer outgrows it.
- A hint is compared with the buffer's present size, so consumed bytes don't count toward it. It ends
  once the buffer reaches it, and growth that goes beyond it ignores it. Shortening and refused growth
  leave it in force, and don't bring back one that has ended.
- A new hint replaces the old one, and one that's no more than the buffer's size just removes it. The
  claim that the old one gave stays.
- A hint may be larger than the heap, but one that's negative or above 2^48 is the caller's mistake.
  Hinting a freed or a finished buffer fails, whatever the number.
- A move is *worth its copy* if it leaves a buffer with room for a quarter more than it held, or for
  all that it's due. In a heap that's over three-quarters full, any move is, unless the buffer has had
  bytes consumed. A buffer's own place only counts as a hole or a gap that fits if the move is worth
  it.
- If a buffer that has had bytes consumed fits a hole, but none is worth the copy, others may move to
  make its own place worth it. They keep their whole claims. One neighbor moves to that hole if that's
  enough. Otherwise the neighbors slide to merge their holes with its own, once such cramped moves have
  copied a quarter of what that slide would. That count starts again when no hole fits such a buffer.
- A buffer that has to take a claim uses the widest gap between two buffers. It also claims up to half
  of what's left there, or its next append would copy it again. It takes more than half only to make
  the move worth its copy.
- Any other slide shares spare room among the unfinished buffers that it reaches, up to an eighth of
  the bytes in its reach, and leaves the rest behind the buffer that's growing. That can shorten their
  claims, and never lengthens them.
- In the report, an idle byte is one that's claimed, or under doubling, spare capacity. Holes aren't
  idle. The peak and the average are over the moments just after each growth, shortening, finish and
  free. Adding or dropping no bytes counts too. A claim that a buffer gives up isn't counted as taken.
- Under doubling, an unfinished buffer keeps its capacity however it's shortened, even to nothing, and
  growth copies it only when it passes that capacity. A finished buffer never has spare capacity, and
  gives it back without a copy.
- Under doubling, consuming one byte or more shifts the rest to the front, which is one move of the
  bytes that are left. Truncating copies nothing, and copying no bytes isn't a move.
- The report shows 2^63 - 1 for a larger number of bytes that are idle, taken, or copied by doubling.
- Using a label or a buffer from another heap, or from a copy of this one, is the caller's mistake.
  It may panic, fail with `:freed` or stand for one of this heap's own. It never makes two of this
  heap's buffers share their bytes.
- A heap holds up to 2^48 bytes, and panics if it's asked for more than 2^32 - 2 buffers at once.
  Each slot for a buffer is retired after 2^32 - 1 uses, so that a freed handle never works again.

// A slide and a merge each gather free bytes from a run of neighbors around one block. They widen
// that run in the same way, and differ in which free bytes they count and when they have enough.

part of arena

// `first` and `last` own the run's first gap and its last. The totals are of the blocks that it has
// been widened across on each side, which would have to move.
type Run { first: u32, last: u32, front_bytes: Int = 0, back_bytes: Int = 0 }

// Takes in one more gap, on the side that would then have less to copy, and returns that gap's
// owner. Returns none if the run has every gap already.
inline fn Arena.widen_run(self, edit run: Run) -> u32? {
  next = @blocks[run.last].next
  back_bytes = run.back_bytes + @blocks[next].size()
  front_bytes = run.front_bytes + @blocks[run.first].size()
  if next != tail and (run.first == head or back_bytes <= front_bytes) {
    (run.last, run.back_bytes) = (next, back_bytes)
    run.last
  } else if run.first != head {
    (run.first, run.front_bytes) = (@blocks[run.first].previous, front_bytes)
    run.first
  } else {
    none
  }
}

spec fn Arena.is_run_around(self, run: Run, id: Int) -> Bool {
  @owns_gap(run.first)
    and @owns_gap(run.last)
    and @rank(run.first) <= @rank(id) <= @rank(run.last)
    and run.front_bytes >= 0
    and run.back_bytes >= 0
}

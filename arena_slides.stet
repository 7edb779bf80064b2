// The last resort, when no gap fits a request: slides neighboring blocks to bring free bytes
// together.

part of arena

// A slide shares out its window's spare room, up to this much of the window's bytes.
const spare_to_share = Fraction { numerator: 1, denominator: 8 }

// A run, with the number of its blocks and the totals of their sizes and of their gaps.
type Window { run: Run, length: Int, bytes: Int, free: Int }

// Where a block of a window is to go, and the gap that it's to have.
type Target { id: u32, start: Int, gap: Int }

// Slides a block and its neighbors until it has a gap of at least `count` bytes.
// They all get a share of what's spare. Packing them tight would make each one's next append start
// another slide, which copies ten times as much in a heap that's 90% full.
fn Arena.spread(edit self, id: u32, count: ByteCount) {
  proved require @is_valid_but_for(id)
    and @owns_gap(id)
    and @is_growing(id)
    and 0 < count <= @free_bytes()

  claim @is_valid_but_for(id) and @owns_gap(id) and @blocks[id].end + count <= @limit(id)
  claim keeps_other_sizes(@blocks, old @blocks, nobody) and keeps_stages(@blocks, old @blocks)
  claim @keeps_contents(old self, nobody)
  claim adds_no_quick_room(@blocks, old @blocks)
  claim never panics except [Arena.tally]

  targets = @targets_in(@window_around(id, count), id, count)
  @cut_claims_for(targets)
  @slide_to(targets)

  spec place = @rank(id) - @rank(targets[0].id)
  proof neighbors_in_plan(self, targets, place)
  prove targets[place].id == id and @blocks[id].end + count <= @limit(id)
  for done, target in targets {
    invariant every other: u32 {
      other == id
        or @is_indexed(other)
        or @is_planned(targets, other) and @rank(other) >= @rank(targets[0].id) + done
    }

    @reindex(target.id)
  }
}

// Cuts each claim to the gap that its block is to have.
fn Arena.cut_claims_for(edit self, targets: [Target]) {
  proved require @is_laid_out() and @is_plan(targets)

  claim @is_laid_out() and @is_ready_for(targets)
  claim @differs_within(old self, targets) and moves_no_others(@blocks, old @blocks, nobody)
  claim adds_no_quick_room(@blocks, old @blocks)
  claim never panics except [Arena.tally]

  for target in targets { @cut_claim(target.id, @blocks[target.id].end + target.gap) }
}

fn Arena.slide_to(edit self, targets: [Target]) {
  proved require @is_laid_out() and @is_ready_for(targets)

  claim @is_laid_out() and @differs_within(old self, targets)
  claim @is_plan(targets) and every target in targets { @blocks[target.id].start == target.start }
  claim @keeps_contents(old self, nobody)
  claim never panics except [Arena.tally]

  // In this order, no block lands on one that has yet to move.
  for done, target in targets {
    invariant @is_sliding(old self, targets) and @keeps_contents(old self, nobody)
    invariant every k in 0..done { @blocks[targets[k].id].start <= targets[k].start }

    if target.start < @blocks[target.id].start {
      proof neighbors_in_plan(self, targets, done)
      @slide(target.id, target.start)
    }
  }

  for left, target in reverse targets {
    invariant @is_sliding(old self, targets) and @keeps_contents(old self, nobody)
    invariant every each in targets { @blocks[each.id].start <= each.start }
    invariant every k in left..targets.size { @blocks[targets[k].id].start == targets[k].start }

    if target.start > @blocks[target.id].start {
      proof neighbors_in_plan(self, targets, left)
      @slide(target.id, target.start)
    }
  }
}

// Widens a window around a block until it's roomy enough.
fn Arena.window_around(self, id: u32, count: ByteCount) -> Window {
  proved require @is_valid_but_for(id) and @owns_gap(id) and id != head and count <= @free_bytes()

  claim @is_window(result, id) and result.free >= count
  claim never panics
  claim terminates

  run = Run { first: id, last: id }
  var window = Window { run, length: 1, bytes: @blocks[id].size(), free: @gap(id) }
  proof counts_one_more(self, id)
  proof all_bytes_are_counted(self)
  while not @is_roomy(window, count) {
    invariant @is_window(window, id)
    invariant window.run.back_bytes <= window.bytes
    invariant window.run.front_bytes + @size_of(window.run.first) <= window.bytes
    decreases @rank(tail) - window.length

    // A window over the whole memory is roomy, so this one can still be widened.
    prove if window.run.first == head and @blocks[window.run.last].next == tail {
      window.bytes == @used and window.free == @capacity - @used
    }

    added = @widen_run(edit window.run) else panic("the whole memory is a roomy window")
    proof counts_one_more(self, added)
    window.length += 1
    window.bytes += @blocks[added].size()
    window.free += @gap(added)
  }

  window
}

// Whether a window could give up `count` bytes and still have, for its size, half as much to spare
// as the whole memory. One that's any tighter would soon have to be spread again.
fn Arena.is_roomy(self, window: Window, count: ByteCount) -> Bool {
  proved require 0 <= window.bytes <= @capacity
    and 0 <= window.free <= @capacity
    and count <= @capacity - @used

  claim if result { window.free >= count }
  claim if window.bytes == @used and window.free == @capacity - @used { result }
  claim never panics

  spare = window.free - count
  spare >= 0 and 2 * i128(spare) * @used >= i128(window.bytes) * (@available() - count)
}

// Lays a window out again, with `count` extra bytes for the block `id`. The blocks that can still
// grow share what's spare, up to `spare_to_share`, about half of it evenly and half by their sizes.
// The rest stays in one piece behind `id`, for it or a later request to use. Shared out too, it
// would leave no gap for the next large request, which would slide them all again.
fn Arena.targets_in(self, window: Window, id: u32, count: ByteCount) -> List<Target> {
  proved require @is_laid_out() and @is_window(window, id) and @is_growing(id)
  proved require window.free >= count

  claim @is_plan(result) and @is_planned(result, id)
  claim result[@rank(id) - @rank(result[0].id)].gap >= count
  claim never panics

  ids = @ids_in(window)
  prove every each in ids {
    each < @blocks.size and @blocks[each].start <= @blocks[each].end
  }

  even_weight = window.bytes / window.length + 1
  weights = ids.map(each => {
    if @blocks[each].stage is :growing { even_weight + @blocks[each].size() } else { 0 }
  })

  proof weights_are_within(self, ids, weights, even_weight)
  prove even_weight * window.length <= window.bytes + window.length
  prove weights[@rank(id) - @rank(window.run.first)] > 0
  proof item_is_within_sum(weights, @rank(id) - @rank(window.run.first))
  gaps = shares_of(min(window.free - count, spare_to_share.of(window.bytes)), weights)
  left_over = window.free - gaps.sum()

  spec first = @rank(window.run.first)
  var targets = List<Target>(), start: Int = @blocks[window.run.first].start
  for i, each in ids {
    invariant targets.size == i and start >= @blocks[window.run.first].start
    invariant start
      == @blocks[window.run.first].start
        + @bytes_before(first + i)
        - @bytes_before(first)
        + gaps[..i].sum()
        + if first + i > @rank(id) { left_over } else { 0 }
    invariant i == 0 or targets[0].start == @blocks[window.run.first].start
    invariant every k, target in targets {
      target.id == ids[k]
        and target.gap >= (if ids[k] == id { count } else { 0 })
        and @blocks[window.run.first].start <= target.start
        and @end_of(target) <= start
    }

    invariant @are_apart(targets)

    proof counts_one_more(self, each)
    proof bytes_before_rises(self, first + i + 1, first + ids.size)
    prove gaps[..i + 1].sum() <= gaps.sum()
    gap = if each == id { gaps[i] + left_over } else { gaps[i] }
    targets.push(Target { id: each, start, gap })
    start += @blocks[each].size() + gap
  }

  targets
}

fn Arena.ids_in(self, window: Window) -> List<u32> {
  proved require @is_laid_out() and @is_window(window, window.run.first)

  claim result.size == window.length
  claim every i, id in result {
    id < @blocks.size and @rank(id) == @rank(window.run.first) + i
  }

  claim result.sum(id => @size_of(id)) == window.bytes
  claim never panics

  var ids: List<u32> = [window.run.first]
  proof counts_one_more(self, window.run.first)
  for i in 1..window.length {
    invariant ids.size == i
    invariant ids.sum(id => @size_of(id))
      == @bytes_before(@rank(window.run.first) + i) - @bytes_before(@rank(window.run.first))
    invariant every k, id in ids {
      id < @blocks.size and @rank(id) == @rank(window.run.first) + k
    }

    proof counts_one_more(self, @blocks[ids[i - 1]].next)
    ids.push(@blocks[ids[i - 1]].next)
  }

  ids
}

// Divides an amount in proportion to the weights, and rounds each share down.
fn shares_of(amount: ByteCount, weights: [Int]) -> List<Int> {
  proved require weights.all(weight => weight >= 0) and 0 < weights.sum() <= Int.max_value()

  claim result.size == weights.size and result.all(share => share >= 0) and result.sum() <= amount
  claim never panics

  total_weight = weights.sum()
  proof shares_are_within(amount, weights, total_weight)
  weights.map(weight => Int(i128(amount) * weight / total_weight))
}

// Moves a block and its claim, between the same neighbors.
fn Arena.slide(edit self, id: u32, start: ByteCount) {
  proved require @is_laid_out() and @owns_gap(id) and id != head
  proved require @blocks[@blocks[id].previous].claim_end <= start
  proved require start + @blocks[id].claim_end - @blocks[id].start <= @limit(id)

  claim @is_laid_out()
  claim @blocks == (old @blocks).with_item_at(id, (old @blocks)[id].moved_to(start))
  claim @keeps_contents(old self, nobody)
  claim never panics except [Arena.tally]

  distance = start - @blocks[id].start
  @move_bytes(@blocks[id].start, start, @blocks[id].size())
  edit block = @blocks[id]
  block.start += distance
  block.end += distance
  block.claim_end += distance
}

// The terms and lemmas that arena_slides.stet's proofs use.

part of arena

// The window has this block in it, and its totals are right.
spec fn Arena.is_window(self, window: Window, id: Int) -> Bool {
  @is_run_around(window.run, id)
    and window.length == @rank(window.run.last) + 1 - @rank(window.run.first)
    and window.bytes
      == @bytes_before(@rank(window.run.last) + 1) - @bytes_before(@rank(window.run.first))
    and window.bytes + window.free == @limit(window.run.last) - @blocks[window.run.first].start
    and window.length <= window.bytes + 1 + Int(window.run.first == head)
    and window.bytes >= 0
    and window.free >= 0
}

// The targets are for a run of neighbors, and share out the same stretch of memory in the same
// order. The first stays where it is, so the hole in front of it doesn't change.
spec fn Arena.is_plan(self, targets: [Target]) -> Bool {
  targets.size > 0
    and (every k, target in targets {
      @owns_gap(target.id)
        and @rank(target.id) == @rank(targets[0].id) + k
        and target.gap >= 0
        and targets[0].start <= target.start
        and @end_of(target) <= @limit(targets[targets.size - 1].id)
    })
    and targets[0].start == @blocks[targets[0].id].start
    and @are_apart(targets)
}

spec fn Arena.end_of(self, target: Target) -> Int {
  target.start + @size_of(target.id) + target.gap
}

spec fn Arena.are_apart(self, targets: [Target]) -> Bool {
  every later in 0..targets.size {
    every earlier in 0..later { @end_of(targets[earlier]) <= targets[later].start }
  }
}

spec fn Arena.is_planned(self, targets: [Target], id: Int) -> Bool {
  targets.size > 0 and 0 <= @rank(id) - @rank(targets[0].id) < targets.size
}

// The block's claim is no longer than the gap that it's to have.
spec fn Arena.fits(self, target: Target) -> Bool {
  target.id < @blocks.size
    and @blocks[target.id].claim_end - @blocks[target.id].end <= target.gap
    and @blocks[target.id].quick_room == 0
}

spec fn Arena.is_ready_for(self, targets: [Target]) -> Bool {
  @is_plan(targets) and every target in targets { @fits(target) }
}

// Only the places and claims of the planned blocks have changed.
spec fn Arena.differs_within(self, before: Arena, targets: [Target]) -> Bool {
  @order == before.order
    and keeps_other_sizes(@blocks, before.blocks, nobody)
    and keeps_stages(@blocks, before.blocks)
    and every id, block in @blocks {
      block.next == before.blocks[id].next
        and (@is_planned(targets, id) or block == before.blocks[id])
    }
}

spec fn Arena.is_sliding(self, before: Arena, targets: [Target]) -> Bool {
  @is_laid_out() and @is_ready_for(targets) and @differs_within(before, targets)
}

spec fn Block.moved_to(self, start: Int) -> Block {
  require 0 <= start and @start <= @end <= @claim_end and start + @claim_end - @start <= 1 << 48

  Block { ..self, start, end: start + @end - @start, claim_end: start + @claim_end - @start }
}

proof fn neighbors_in_plan(arena: Arena, targets: [Target], k: Int) {
  require arena.is_laid_out() and arena.is_plan(targets) and 0 <= k < targets.size

  claim k == 0 or arena.blocks[targets[k].id].previous == targets[k - 1].id
  claim k + 1 == targets.size or arena.blocks[targets[k].id].next == targets[k + 1].id
}

proof fn item_is_within_sum(items: [Int], at: Int) {
  require 0 <= at < items.size and every item in items { item >= 0 }

  claim items[at] <= items.sum()
}

proof fn weights_are_within(arena: Arena, ids: [u32], weights: [Int], even_weight: Int) {
  require weights.size == ids.size
  require every i, id in ids { weights[i] <= even_weight + arena.size_of(id) }

  claim weights.sum() <= even_weight * ids.size + ids.sum(id => arena.size_of(id))

  if ids.size > 0 {
    weights_are_within(arena, ids[..ids.size - 1], weights[..ids.size - 1], even_weight)
  }
}

proof fn shares_are_within(amount: Int, weights: [Int], total: Int) {
  require amount >= 0 and total > 0 and every weight in weights { weight >= 0 }

  claim weights.map(weight => amount * weight / total).sum() * total <= amount * weights.sum()

  if weights.size > 0 {
    shares_are_within(amount, weights[..weights.size - 1], total)
  }
}

// What it means for an arena to be valid. Every heap is proved to have one that is.

part of arena

// This holds between any two calls from another module.
pub spec fn Arena.is_valid(self) -> Bool { @is_valid_but_for(nobody) }

// While a block is being placed, it may be linked though it's empty, and may not be indexed.
spec fn Arena.is_valid_but_for(self, placing: Int) -> Bool {
  @is_laid_out() and @is_settled_but_for(placing)
}

// This holds even while the indexes have yet to catch up with the blocks.
spec fn Arena.is_laid_out(self) -> Bool {
  is_chain(@blocks, @order.ranks)
    and is_in_order(@blocks, @order.ranks, @capacity)
    and has_vacancies(@blocks, @vacant)
    and lists_stale_gaps(@blocks, @stale_gaps)
    and (every block in @blocks { has_safe_quick_room(block) })
    and @used == @blocks.sum(block => block.end - block.start)
    and @reserved == @blocks.sum(block => block.claim_end - block.start)
    and @used <= @capacity
    and @has_all_memory()
}

// The links agree with the ranks.
spec fn is_chain(blocks: [Block], ranks: [Int]) -> Bool {
  blocks.size == ranks.size
    and 2 <= blocks.size <= 1 << 32
    and ranks[head] == 0
    and ranks[tail] > 0
    and (every rank in ranks { -1 <= rank <= ranks[tail] })
    and (every block in blocks { block.next < blocks.size and block.previous < blocks.size })
    and (every id, block in blocks {
      if ranks[id] >= 0 and id != tail { ranks[block.next] == ranks[id] + 1 }
    })
    and (every id, block in blocks {
      if ranks[id] > 0 { ranks[block.previous] == ranks[id] - 1 }
    })
    and every a in 0..ranks.size {
      every b in 0..ranks.size {
        if ranks[a] >= 0 and ranks[a] == ranks[b] { a == b }
      }
    }
}

// Each linked block's claim ends before the later blocks start, and the others are empty.
spec fn is_in_order(blocks: [Block], ranks: [Int], capacity: Int) -> Bool {
  2 <= blocks.size == ranks.size
    and blocks[head].claim_end == 0
    and blocks[tail].start == capacity
    and (every id, block in blocks {
      block.start <= block.end <= block.claim_end <= if ranks[id] >= 0 { capacity } else { 0 }
    })
    and every a in 0..blocks.size {
      every b in 0..blocks.size {
        if 0 <= ranks[a] < ranks[b] { blocks[a].claim_end <= blocks[b].start }
      }
    }
}

// An id that's handed out is one that nobody else has.
spec fn has_vacancies(blocks: [Block], vacant: [u32]) -> Bool {
  (every id, block in blocks {
    if block.stage is :unused {
      block.start == block.end
    } else {
      id > tail and block.generation < last_generation
    }
  })
    and vacant.all_distinct(id => id)
    and every id in vacant {
      tail < id < blocks.size
        and blocks[id].stage is :unused
        and blocks[id].generation < last_generation
    }
}

spec fn lists_stale_gaps(blocks: [Block], stale_gaps: [u32]) -> Bool {
  (every id in stale_gaps { id < blocks.size }) and every id, block in blocks {
    if block.is_gap_stale {
      any each in stale_gaps { each == id }
    }
  }
}

// Quick growth stays within the claim, and changes no gap that the index is trusted for.
spec fn has_safe_quick_room(block: Block) -> Bool {
  block.quick_room == 0
    or (block.is_gap_stale and block.end + block.quick_room - 1 <= block.claim_end)
}

// Just the blocks that have bytes are linked, and both indexes are right.
spec fn Arena.is_settled_but_for(self, placing: Int) -> Bool {
  (every id in 2..@blocks.size {
    id == placing or @is_linked(id) == (@blocks[id].start < @blocks[id].end)
  }) and every id: u32 { id == placing or @is_indexed(id) }
}

spec fn Arena.is_indexed(self, id: Int) -> Bool {
  if @owns_gap(id) {
    @holes.size_of(id) == @limit(id) - @blocks[id].claim_end
      and (@blocks[id].is_gap_stale or @gaps.size_of(id) == @limit(id) - @blocks[id].end)
  } else {
    @holes.size_of(id) == 0
      and (@gaps.size_of(id) == 0 or (0 <= id < @blocks.size and @blocks[id].is_gap_stale))
  }
}

// Each linked block's position in order of address, from 0 for the head. The others have -1.
spec data Order { ranks: List<Int> }

spec fn Order.linking(self, id: Int, rank: Int) -> Order {
  require 0 <= id < @ranks.size

  Order {
    ranks: @ranks.map(each => if each >= rank { each + 1 } else { each }).with_item_at(id, rank),
  }
}

spec fn Order.unlinking(self, id: Int) -> Order {
  require 0 <= id < @ranks.size

  Order {
    ranks: @ranks.map(each => if each > @ranks[id] { each - 1 } else { each }).with_item_at(id, -1),
  }
}

spec fn Arena.rank(self, id: Int) -> Int {
  if 0 <= id < @order.ranks.size { @order.ranks[id] } else { -1 }
}

spec fn Arena.is_linked(self, id: Int) -> Bool { 0 <= id < @blocks.size and @rank(id) >= 0 }

spec fn Arena.owns_gap(self, id: Int) -> Bool { @is_linked(id) and id != tail }

// Where the block after this one starts.
spec fn Arena.limit(self, id: Int) -> Int {
  if 0 <= id < @blocks.size and @blocks[id].next < @blocks.size {
    @blocks[@blocks[id].next].start
  } else {
    0
  }
}

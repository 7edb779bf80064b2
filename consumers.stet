// Remembers which buffers have had bytes consumed. Like the peaks, this is kept beside the arena's
// blocks, so that a program which consumes nothing doesn't pay for wider blocks.

// The list only reaches as far as the last id that has been added.
pub type Consumers { flags: List<Bool> = [] }

pub fn Consumers.new() -> Consumers { Consumers {} }

pub inline fn Consumers.has(self, id: u32) -> Bool { @flags.get(id) else false }

pub fn Consumers.add(edit self, id: u32) {
  if id >= @flags.size { @flags.grow_to(Int(id) + 1, false) }
  @flags[id] = true
}

pub inline fn Consumers.forget(edit self, id: u32) {
  if id < @flags.size { @flags[id] = false }
}

// Checks the rules in NOTES.md after every call, from the outside. The model is a plain list of
// buffers, and it finds holes by painting the memory a byte at a time.

import headroom { Buffer, BufferHeap, Label, Options, Overreach, Placement, Report, Usage }
import random

type Small = Int where 0 <= it <= 40

type Step =
  | open(u8)
  | append(u8, Small)
  | grow(u8, Small)
  | finish(u8)
  | free(u8)
  | truncate(u8, Small)
  | consume(u8, Small)
  | hint(u8, u8)

// `capacity` is the one that the buffer would have under doubling.
type Modeled {
  buffer: Buffer,
  label: Label,
  bytes: List<u8>,
  capacity: Int,
  is_finished: Bool,
  hint: Int? = none,
  has_grown_since_hint: Bool = false,
  has_consumed: Bool = false,
}

// The ways in which a request to grow can end.
type Outcome =
  | refused
  | within_claim
  | used_hole
  | merged_holes
  | took_claim
  | slid
  | hint_in_place
  | hint_elsewhere

type Tally { copied: Int = 0, moves: Int = 0, idle: List<Int> = [] }

type World {
  heap: BufferHeap,
  capacity: Int,
  buffers: List<Modeled> = [],
  next_byte: u8 = 1,
  heap_tally: Tally = Tally {},
  doubling_tally: Tally = Tally {},
  claim_bytes_taken: Int = 0,
  outcomes: Set<Outcome> = Set(),
}

const default_size = 8

fn World.new(capacity: Int) -> World {
  World { heap: BufferHeap(capacity, Options { default_size, min_history: 2 }), capacity }
}

fn World.placements(self) -> List<Placement> { @buffers.map(each => @heap.placement(each.buffer)) }

fn World.perform(edit self, step: Step) {
  if step is :open(pick) {
    label = @heap.label("site {pick % 3}")
    buffer = @heap.open(label)
    @buffers.push(Modeled { buffer, label, bytes: [], capacity: 0, is_finished: false })
  } else if not @buffers.is_empty() {
    match step {
      :open(_) => {}
      :append(pick, count) => @grow(pick % @buffers.size, count, is_zeros: false)
      :grow(pick, count) => @grow(pick % @buffers.size, count, is_zeros: true)
      :finish(pick) => @finish(pick % @buffers.size)
      :free(pick) => @free(pick % @buffers.size)
      :truncate(pick, size) => @truncate(pick % @buffers.size, size)
      :consume(pick, count) => @consume(pick % @buffers.size, count)
      :hint(pick, size) => @hint(pick % @buffers.size, size)
    }
  }

  @check_contents()
}

fn World.grow(edit self, at: Int, count: Int, is_zeros: Bool) {
  buffer = @buffers[at].buffer
  added = List.filled_by(count, i => if is_zeros { u8(0) } else { @next_byte +% u8(i) })
  @next_byte +%= 41
  before = @placements()
  predicted = @heap.predict(@buffers[at].label, before[at].size + count)
  must_refuse = @buffers[at].is_finished or before.sum(each => each.size) + count > @capacity
  (if is_zeros { @heap.grow(buffer, count) } else { @heap.append(buffer, added) }) catch problem {
    expect must_refuse and @placements() == before
    expect (problem is :finished) == @buffers[at].is_finished
    @outcomes.add(:refused)
    return
  }

  expect not must_refuse
  @buffers[at].bytes.extend(added)
  after = @placements()
  edit grown = @buffers[at]
  growth = Growth { before, after, at, capacity: @capacity, has_consumed: grown.has_consumed }
  if count > 0 and grown.hint is some(hint) and grown.bytes.size <= hint {
    is_due = not grown.has_grown_since_hint or count > before[at].claimed
    outcome = if is_due { growth.check_hinted(hint) } else { none }
    @outcomes.add(outcome else growth.check(hint))
  } else {
    @outcomes.add(growth.check(predicted))
  }

  if count > 0 { grown.has_grown_since_hint = true }
  if grown.hint is some(hint) and grown.bytes.size >= hint { grown.hint = none }
  @tally_growth(before, after, at)
}

// The placements before and after the buffer at `at` grew.
type Growth { before: [Placement], after: [Placement], at: Int, capacity: Int, has_consumed: Bool }

fn Growth.others(self, placements: [Placement]) -> List<Placement> {
  placements[..@at] + placements[@at + 1..]
}

// The room that the buffer is due, if it's expected to reach this size.
fn Growth.room(self, expected: Int) -> Int {
  max(expected, if @has_consumed { @after[@at].size + @before[@at].size / 2 } else { 0 })
}

// The longest run that the buffer could have moved to. One that takes in its own place only counts
// if it's worth the copy.
fn Growth.longest_fit(self, expected: Int, extent: fn(Placement) -> Int) -> Int {
  with_own = longest_run(@capacity, @others(@before), extent)
  is_crowded = 4 * @before.sum(each => each.size) > 3 * @capacity
  is_worth_it = with_own >= min(@before[@at].size * 5 / 4, @room(expected))
  if is_worth_it or (is_crowded and not @has_consumed) { return with_own }
  longest_run(@capacity, @before, extent)
}

fn Growth.fits_where_it_stands(self, size: Int) -> Bool {
  was = @before[@at]
  was.size > 0
    and was.offset + size <= @capacity
    and not @others(@before).any(other => was.offset < other.offset < was.offset + size)
}

// Checks that a buffer got room for its hint, and for exactly that if it fitted where it stood.
// Returns none if it couldn't have its hint, and so has to grow as any other buffer does.
fn Growth.check_hinted(self, hint: Int) -> Outcome? {
  (was, now) = (@before[@at], @after[@at])
  if @fits_where_it_stands(hint) {
    expect now.offset == was.offset and now.size + now.claimed == hint
    expect @others(@after) == @others(@before)
    return :hint_in_place
  }

  may_move = now.size > was.size + was.claimed
  if not may_move or @longest_fit(hint, with_claim) < hint { return none }
  expect with_claim(now) >= hint
  _ = @check_move_to_hole(hint)
  :hint_elsewhere
}

// Works out what the heap was allowed to do for one buffer's growth, and checks that it did no
// more.
fn Growth.check(self, expected: Int) -> Outcome {
  (was, now) = (@before[@at], @after[@at])
  (others_before, others_after) = (@others(@before), @others(@after))
  if now.size <= was.size + was.claimed {
    expect now.offset == was.offset and now.size + now.claimed == was.size + was.claimed
    expect others_after == others_before
    return :within_claim
  }

  expect now.size + now.claimed <= @room(expected)
  if @fits_where_it_stands(now.size) {
    expect now.offset == was.offset and others_after == others_before
    return :used_hole
  }

  if @longest_fit(expected, with_claim) >= now.size { return @check_move_to_hole(expected) }

  if @longest_fit(expected, each => each.size) >= now.size {
    expect others_after.map(each => each.offset) == others_before.map(each => each.offset)
    expect others_after.count(each => not others_before.has(each)) == 1
    return :took_claim
  }

  :slid
}

// A buffer that's put somewhere new gets as much of its room as any hole holds. If that isn't worth
// the copy and it has had bytes consumed, the others may slide instead, and keep all their claims.
fn Growth.check_move_to_hole(self, expected: Int) -> Outcome {
  (others_before, others_after) = (@others(@before), @others(@after))
  hole = longest_run(@capacity, others_before, with_claim)
  if others_after == others_before {
    expect with_claim(@after[@at]) == min(@room(expected), hole)
    return :used_hole
  }

  expect @has_consumed and hole < @before[@at].size * 5 / 4 <= with_claim(@after[@at])
  expect with_claim(@after[@at]) <= @room(expected)
  expect others_after.map(each => each.claimed) == others_before.map(each => each.claimed)
  :merged_holes
}

fn with_claim(placement: Placement) -> Int { placement.size + placement.claimed }

// The longest run of bytes that none of these buffers covers.
fn longest_run(capacity: Int, placements: [Placement], extent: fn(Placement) -> Int) -> Int {
  var is_covered = List.filled(capacity, false), run = 0, longest = 0
  for each in placements {
    is_covered[each.offset..each.offset + extent(each)].fill(true)
  }

  for covered in is_covered {
    run = if covered { 0 } else { run + 1 }
    longest = max(longest, run)
  }

  longest
}

fn World.tally_growth(edit self, before: [Placement], after: [Placement], at: Int) {
  for i, was in before {
    if was.size > 0 and after[i].offset != was.offset {
      @heap_tally.copied += was.size
      @heap_tally.moves += 1
    }

    if i != at {
      expect after[i].claimed <= was.claimed
      @claim_bytes_taken += was.claimed - after[i].claimed
    }
  }

  edit grown = @buffers[at]
  if grown.bytes.size > grown.capacity {
    @doubling_tally.copied += before[at].size
    if before[at].size > 0 { @doubling_tally.moves += 1 }
    if grown.capacity == 0 { grown.capacity = default_size }
    while grown.capacity < grown.bytes.size { grown.capacity *= 2 }
  }

  @tally_idle()
}

fn World.hint(edit self, at: Int, size: Int) {
  before = @placements()
  edit hinted = @buffers[at]
  if hinted.is_finished {
    expect @heap.hint(hinted.buffer, size) fails :finished
  } else {
    @heap.hint(hinted.buffer, size)
    hinted.hint = if size > hinted.bytes.size { size } else { none }
    hinted.has_grown_since_hint = false
  }

  expect @placements() == before
}

fn World.truncate(edit self, at: Int, size: Int) {
  buffer = @buffers[at].buffer
  var expected = @placements()
  was = expected[at]
  if size > was.size {
    expect @heap.truncate(buffer, size) fails :too_short(over)
      and over == Overreach { requested: size, size: was.size }
    return
  }

  @heap.truncate(buffer, size)
  @buffers[at].bytes.truncate(size)
  expected[at].size = size
  if not @buffers[at].is_finished { expected[at].claimed += was.size - size }
  @check_shortening(expected, at)
}

fn World.consume(edit self, at: Int, count: Int) {
  buffer = @buffers[at].buffer
  var expected = @placements()
  was = expected[at]
  if count > was.size {
    expect @heap.consume(buffer, count) fails :too_short(over)
      and over == Overreach { requested: count, size: was.size }
    return
  }

  @heap.consume(buffer, count)
  @buffers[at].bytes.remove_range(0, count)
  if count > 0 { @buffers[at].has_consumed = true }
  expected[at].offset += count
  expected[at].size -= count
  if 0 < count < was.size {
    @doubling_tally.copied += was.size - count
    @doubling_tally.moves += 1
  }

  @check_shortening(expected, at)
}

fn World.check_shortening(edit self, take expected: List<Placement>, at: Int) {
  edit shortened = @buffers[at]
  if shortened.bytes.is_empty() { expected[at] = Placement { offset: 0, size: 0, claimed: 0 } }
  if shortened.is_finished { shortened.capacity = shortened.bytes.size }
  expect @placements() == expected
  @tally_idle()
}

fn World.finish(edit self, at: Int) {
  var expected = @placements()
  expected[at].claimed = 0
  @heap.finish(@buffers[at].buffer)
  expect @placements() == expected

  if not @buffers[at].is_finished {
    @buffers[at].is_finished = true
    @buffers[at].capacity = @buffers[at].bytes.size
    @tally_idle()
  }
}

fn World.free(edit self, at: Int) {
  before = @placements()
  buffer = @buffers.remove(at).buffer
  @heap.free(buffer)
  expect @placements() == before[..at] + before[at + 1..]
  expect @heap.placement(buffer) fails :freed
  @tally_idle()
}

fn World.tally_idle(edit self) {
  @heap_tally.idle.push(@placements().sum(each => each.claimed))
  @doubling_tally.idle.push(@buffers.sum(each => each.capacity - each.bytes.size))
}

fn Tally.usage(self) -> Usage {
  Usage {
    bytes_copied: @copied,
    moves: @moves,
    idle_now: @idle.last() else 0,
    idle_peak: @idle.max() else 0,
    idle_mean: @idle.sum() / max(@idle.size, 1),
  }
}

fn World.check_contents(self) {
  for each in @buffers { expect @heap.bytes(each.buffer) == each.bytes }
  expect @heap.available() == @capacity - @buffers.sum(each => each.bytes.size)

  // No two buffers or claims overlap.
  var end = 0
  for each in @placements().sorted_by(each => (each.offset, each.size)) {
    expect each.offset >= end
    end = each.offset + each.size + each.claimed
  }

  expect end <= @capacity
  expect @heap.report() == Report {
    heap: @heap_tally.usage(),
    doubling: @doubling_tally.usage(),
    claim_bytes_taken: @claim_bytes_taken,
  }
}

test "the rules hold for any calls" (capacity: u8, steps: List<Step>) {
  var world = World(capacity)
  for pick in 0..3 { world.perform(:open(u8(pick))) }
  for step in steps { world.perform(step) }
}

// Its number is anything from 0 to just past the buffer's size.
fn World.any_shortening(self, edit rng: random.Rng) -> Step {
  at = rng.below(@buffers.size)
  number = rng.below(min(@buffers[at].bytes.size + 2, 41))
  if rng.chance(0.5) { :truncate(u8(at), number) } else { :consume(u8(at), number) }
}

// Most hints are near enough to be reached, and some are for more than the heap has.
fn World.any_hint(self, edit rng: random.Rng) -> Step {
  at = rng.below(@buffers.size)
  size = if rng.chance(0.7) {
    @buffers[at].bytes.size + rng.between(-2, 20)
  } else {
    rng.below(256)
  }

  :hint(u8(at), u8(size.clamp(0, 255)))
}

// Generated lists are too short to train a label and then run out of space, so this makes long
// ones.
fn busy_run(
  seed: u64,
  capacity: Int,
  step_count: Int,
  shortens: Bool = false,
  hints: Bool = false,
) -> World {
  var rng = random.new(seed), world = World(capacity)
  for _ in 0..step_count {
    pick = u8(rng.below(256))
    count = rng.below(if rng.chance(0.2) { 41 } else { 6 })
    world.perform(match rng.below(20) {
      0..=3 if world.buffers.size < 16 => :open(pick)
      0..=5 => :free(pick)
      6 => :finish(pick)
      7 | 8 => :grow(pick, count)
      else => :append(pick, count)
    })

    if shortens and not world.buffers.is_empty() and rng.chance(0.25) {
      world.perform(world.any_shortening(edit rng))
    }

    if hints and not world.buffers.is_empty() and rng.chance(0.25) {
      world.perform(world.any_hint(edit rng))
    }
  }

  world
}

test "the rules hold through a long run in a crowded heap" (seed: u64, capacity: u8) {
  _ = busy_run(seed, 100 + Int(capacity), 400)
}

test "the rules hold through a long run that shortens its buffers" (seed: u64, capacity: u8) {
  _ = busy_run(seed, 40 + Int(capacity), 400, shortens: true)
}

test "the rules hold through a long run that gives hints" (seed: u64, capacity: u8) {
  _ = busy_run(seed, 40 + 2 * Int(capacity), 400, shortens: true, hints: true)
}

// This shows that the long runs reach each of the model's checks.
test "a long run ends requests in every way that doesn't need a log" {
  (shortens, hints) = (each(false, true), each(false, true))
  outcomes = busy_run(each(1, 2, 3), 200, 1500, shortens, hints).outcomes
  for outcome in Outcome.all {
    match outcome {
      // Holes are only merged for a consumed buffer that barely fits them. A run that shortens at
      // random seldom has one, so it may or may not merge any. The runs with logs, below, have to.
      :merged_holes => expect shortens or not outcomes.has(outcome)
      :hint_in_place | :hint_elsewhere => expect outcomes.has(outcome) == hints
      else => expect outcomes.has(outcome)
    }
  }
}

// The first two buffers are logs that keep their last bytes. The others come and go, and are about
// as large, so the holes that they leave barely fit a log.
fn run_with_logs(seed: u64, capacity: Int) -> World {
  var rng = random.new(seed), world = World(capacity)
  limit = rng.between(16, 38)
  for pick in 0..8 {
    world.perform(:open(0))
    world.perform(:grow(u8(pick), limit))
  }

  for _ in 0..200 {
    log = rng.below(2)
    world.perform(:consume(u8(log), 1))
    world.perform(:append(u8(log), 1))
    if rng.chance(0.05) { world.perform(world.any_hint(edit rng)) }
    if rng.chance(0.1) {
      world.perform(:free(u8(rng.between(2, 7))))
      world.perform(:open(1))
    }

    if rng.chance(0.1) and world.buffers[7].bytes.is_empty() {
      world.perform(:grow(7, limit + rng.below(3)))
    }
  }

  world
}

test "the rules hold through a long run with logs" (seed: u64, capacity: u8) {
  _ = run_with_logs(seed, 100 + Int(capacity) / 2)
}

test "a long run with logs merges holes" {
  expect run_with_logs(each(2, 4, 5), 150).outcomes.has(:merged_holes)
}

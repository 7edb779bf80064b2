// Makes the same calls on the heap and on its plain version, and compares all that a caller can
// see, down to each offset and each number in the report.

import headroom { Buffer, BufferHeap, Options, Problem }
import random
import ./plain/heap as plain

type Twin { buffer: Buffer, plain: plain.Buffer }

// Freed buffers stay in `twins` for a while, so that stale handles get used too.
type Pair { heap: BufferHeap, plain: plain.BufferHeap, twins: List<Twin> = [] }

fn Pair.new(capacity: Int, options: Options = Options {}) -> Pair {
  Options { default_size, min_history, percentile } = options
  Pair {
    heap: BufferHeap(capacity, options),
    plain: plain.BufferHeap(capacity, plain.Options { default_size, min_history, percentile }),
  }
}

fn Pair.open(edit self, site: Int) -> Twin {
  (label, plain_label) = (@heap.label("site {site}"), @plain.label("site {site}"))
  expect @heap.predict(label) == @plain.predict(plain_label)
  Twin { buffer: @heap.open(label), plain: @plain.open(plain_label) }
}

// Makes a call on each heap. Both have to succeed, or else fail with the same words.
fn expect_same_problem(call: fn() fails Problem, plain_call: fn() fails plain.Problem) {
  var problem = "", plain_problem = ""
  call() catch e { problem = "{e}" }
  plain_call() catch e { plain_problem = "{e}" }
  expect problem == plain_problem
}

fn Pair.append(edit self, twin: Twin, bytes: [u8]) {
  expect_same_problem(
    () => @heap.append(twin.buffer, bytes),
    () => @plain.append(twin.plain, bytes),
  )
}

fn Pair.grow(edit self, twin: Twin, count: Size) {
  expect_same_problem(() => @heap.grow(twin.buffer, count), () => @plain.grow(twin.plain, count))
}

fn Pair.truncate(edit self, twin: Twin, size: Size) {
  expect_same_problem(
    () => @heap.truncate(twin.buffer, size),
    () => @plain.truncate(twin.plain, size),
  )
}

fn Pair.consume(edit self, twin: Twin, count: Size) {
  expect_same_problem(
    () => @heap.consume(twin.buffer, count),
    () => @plain.consume(twin.plain, count),
  )
}

// Favors the numbers at either end of the buffer, and the one just past it.
fn Pair.shorten_somehow(edit self, twin: Twin, edit rng: random.Rng) {
  size = @plain.placement(twin.plain).size catch :freed { 0 }
  number = [0, 1, size, size + 1].get(rng.below(12)) else rng.between(0, size)
  if rng.chance(0.5) { @truncate(twin, number) } else { @consume(twin, number) }
}

fn Pair.hint(edit self, twin: Twin, size: Size) {
  expect_same_problem(() => @heap.hint(twin.buffer, size), () => @plain.hint(twin.plain, size))
}

// Favors the numbers around the buffer's size, and the extremes.
fn Pair.hint_somehow(edit self, twin: Twin, scale: Int, edit rng: random.Rng) {
  size = @plain.placement(twin.plain).size catch :freed { 0 }
  usual = rng.between(0, size + 8 * scale)
  @hint(twin, [0, size, size + 1, size + 5, 1 << 48].get(rng.below(12)) else usual)
}

fn Pair.finish(edit self, twin: Twin) {
  expect_same_problem(() => @heap.finish(twin.buffer), () => @plain.finish(twin.plain))
}

fn Pair.free(edit self, twin: Twin) {
  @compare_buffer(twin)
  expect_same_problem(() => @heap.free(twin.buffer), () => @plain.free(twin.plain))
}

fn Pair.compare_buffer(self, twin: Twin) {
  expected = @plain.placement(twin.plain) catch _ {
    expect @heap.placement(twin.buffer) fails :freed
    return
  }

  found = @heap.placement(twin.buffer)
  expect found.offset == expected.offset and found.claimed == expected.claimed
  expect @heap.bytes(twin.buffer) == @plain.bytes(twin.plain)
}

fn Pair.compare_all(self) {
  for twin in @twins { @compare_buffer(twin) }
  expect @heap.available() == @plain.available()
  expect "{@heap.report()}" == "{@plain.report()}"
}

fn compare_random_calls(seed: u64, shortens: Bool, hints: Bool = false) {
  var rng = random.new(seed)
  scale = 1 << rng.between(2, 11)
  options = Options {
    default_size: 1 << rng.below(12),
    min_history: rng.between(1, 4),
    percentile: rng.between(1, 100),
  }

  var pair = Pair(rng.below(60 * scale), options)
  source = rng.bytes(2 * scale)
  pair.twins = List.filled_by(rng.between(1, 30), i => pair.open(i % 3))
  for step in 0..600 {
    at = rng.below(pair.twins.size)
    twin = pair.twins[at]
    (from, count) = (rng.below(scale), rng.below(if rng.chance(0.3) { scale } else { 4 }))
    match rng.below(20) {
      0 | 1 => {
        pair.free(twin)
        if rng.chance(0.8) { pair.twins[at] = pair.open(rng.below(3)) }
      }
      2 => pair.finish(twin)
      3 | 4 => pair.grow(twin, count)
      5..=9 if shortens => pair.shorten_somehow(twin, edit rng)
      10..=12 if hints => pair.hint_somehow(twin, scale, edit rng)
      else => pair.append(twin, source[from..from + count])
    }

    pair.compare_buffer(twin)
    if step % 50 == 0 { pair.compare_all() }
  }

  pair.compare_all()
}

test "any calls that shorten nothing get the same answers" (seed: u64) {
  compare_random_calls(seed, shortens: false)
}

test "any calls get the same answers" (seed: u64) { compare_random_calls(seed, shortens: true) }

test "any calls get the same answers when there are hints among them" (seed: u64) {
  compare_random_calls(seed, shortens: true, hints: true)
}

test "a hinted buffer that adds no bytes leaves ties between gaps as any other does" {
  compare_random_calls(4_680_241_579_277_447_543, shortens: true, hints: true)
}

test "logs among buffers that come and go get the same answers" (seed: u64) {
  var rng = random.new(seed), pair = Pair(rng.between(1500, 6000))
  source = rng.bytes(200)
  limits = List.filled_by(rng.between(1, 4), _ => rng.between(20, 300))
  pair.twins = List.filled_by(20, i => pair.open(Int(i < limits.size)))
  for _ in 0..500 {
    log = rng.below(limits.size)
    pair.append(pair.twins[log], source[..rng.between(1, 12)])
    size = pair.heap.placement(pair.twins[log].buffer).size
    pair.consume(pair.twins[log], max(size - limits[log], 0))
    if rng.chance(0.05) { pair.hint_somehow(pair.twins[rng.below(20)], 10, edit rng) }
    if rng.chance(0.2) {
      at = rng.between(limits.size, 19)
      pair.free(pair.twins[at])
      pair.twins[at] = pair.open(0)
      pair.append(pair.twins[at], source[..rng.below(200)])
    }

    pair.compare_buffer(pair.twins[log])
  }

  pair.compare_all()
}

// Returns a label's number, the largest piece and the final size, as in bench/service.stet.
fn any_request(edit rng: random.Rng) -> (Int, Int, Int) {
  (kind, piece, usual) = match rng.below(100) {
    0..=69 => (0, 32, rng.between(60, 500))
    70..=98 => (1, 256, rng.between(1024, 8192))
    else => (2, 8192, rng.between(65_536, 524_288))
  }

  (kind, piece, if rng.below(20) == 0 { rng.between(usual, 8 * usual) } else { usual })
}

test "a busy service gets the same answers, whether it's roomy, crowded or full" {
  var pair = Pair(each(64 << 20, 7 << 20, 2 << 20)), rng = random.new(1)
  source = rng.bytes(8192)
  var requests = List.filled_by(200, _ => any_request(edit rng))
  pair.twins = requests.map(request => pair.open(request.0))
  for _ in 0..150_000 {
    at = rng.below(requests.size)
    count = min(rng.between(1, requests[at].1), requests[at].2)
    pair.append(pair.twins[at], source[..count])
    requests[at].2 -= count
    if requests[at].2 == 0 {
      pair.free(pair.twins[at])
      requests[at] = any_request(edit rng)
      pair.twins[at] = pair.open(requests[at].0)
    }
  }

  pair.compare_all()
}

test "a heap that's mostly claims gets the same answers" (seed: u64) {
  var rng = random.new(seed)
  var pair = Pair(rng.between(5, 12) << 20, Options { default_size: 1 << 19 })
  source = rng.bytes(9000)
  for _ in 0..60 {
    if pair.twins.is_empty() or rng.chance(0.4) { pair.twins.push(pair.open(0)) }
    twin = pair.twins[rng.below(pair.twins.size)]
    if rng.chance(0.3) { pair.grow(twin, rng.below(9000)) }
    pair.append(twin, source[rng.below(9000)..])
  }

  pair.compare_all()
}

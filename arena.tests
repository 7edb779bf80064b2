// Grows a block, and fills its new bytes with a letter: "a" for the first id, "b" for the next.
fn Arena.grow_to(edit self, id: u32, size: ByteCount, expected: ByteCount) {
  before = @blocks[id].size()
  if size - before <= @blocks[id].claimed() {
    @grow_within_claim(id, size - before)
  } else {
    @grow_past_claim(id, Request { size, expected })
  }

  @bytes(id)[before..].fill('a' + u8(id - 2))
}

// Drops a byte from the front of a block, and adds one at the back, where there's no room for it.
fn Arena.consume_and_refill(edit self, id: u32) {
  size = @blocks[id].size()
  @consume(id, 1)
  @grow_past_claim(id, Request { size, expected: size, has_consumed: true })
  @bytes(id).fill('a' + u8(id - 2))
}

fn Arena.place(edit self, size: ByteCount, expected: ByteCount) -> ignorable u32 {
  id = @add()
  @grow_to(id, size, expected)
  id
}

// Draws the memory, with each block's own bytes, "+" for a claim and "." for a hole.
fn Arena.picture(self) -> Text {
  var picture = List.filled(@capacity, u8('.'))
  for id, block in @blocks {
    if block.size() > 0 { picture[block.start..block.end].copy_from(@bytes(u32(id))) }
    picture[block.end..block.claim_end].fill('+')
  }

  expect @reserved == picture.count(byte => byte != '.')
  expect @used == picture.count(byte => byte.is_letter())
  picture.utf8_lossy()
}

test "a block grows through its claim without moving" {
  var arena = Arena.new(12)
  a = arena.place(2, 5)
  arena.place(1, 3)
  expect arena.picture() == "aa+++b++...."

  arena.grow_to(a, 5, 5)
  expect arena.picture() == "aaaaab++...." and arena.moves == 0
}

test "a block that outgrows its claim stays put if there's a hole behind it" {
  var arena = Arena.new(8)
  a = arena.place(2, 3)
  arena.grow_to(a, 4, 20)
  expect arena.picture() == "aaaa++++" and arena.moves == 0
}

test "a block that's hemmed in moves to a hole, and leaves one" {
  var arena = Arena.new(14)
  a = arena.place(2, 3)
  arena.place(1, 3)
  arena.grow_to(a, 4, 6)
  expect arena.picture() == "...b++aaaa++.."
  expect arena.moves == 1 and arena.bytes_copied == 2
}

test "a block can move into a hole that overlaps its own place" {
  var arena = Arena.new(7)
  a = arena.place(2, 2)
  b = arena.place(4, 4)
  arena.place(1, 1)
  arena.bytes(b).copy_from("wxyz")
  arena.remove(a)
  arena.grow_to(b, 5, 8)
  expect arena.picture() == "wxyzb+c"
}

test "a block takes a claim, if its own place would leave it next to no room" {
  var arena = Arena.new(42)
  a = arena.place(12, 12)
  arena.place(1, 30)
  arena.consume_and_refill(a)
  expect arena.picture() == "............b++++++++++++aaaaaaaaaaaa+++++"
}

test "a block gets more than half of what's spare in a claim, if half isn't worth its move" {
  var arena = Arena.new(26)
  a = arena.place(12, 12)
  arena.place(1, 14)
  arena.consume_and_refill(a)
  expect arena.picture() == "............baaaaaaaaaaaa+"
}

test "a block slides its neighbors, if its own place is all that fits and the heap has room" {
  (capacity, picture) = each((24, ".bbbbbbbbbbbbb+++++++++c"), (17, "bbbbbbbbbbbbbc+++"))
  var arena = Arena.new(capacity)
  a = arena.place(1, 1)
  b = arena.place(12, 12)
  arena.place(1, capacity)
  arena.remove(a)
  arena.grow_to(b, 13, 26)
  expect arena.picture() == picture
}

test "a consumed block that barely fits a hole merges that with its own, and takes no claim" {
  var arena = Arena.new(34)
  a = arena.place(12, 12)
  arena.place(1, 4)
  c = arena.place(12, 12)
  arena.place(1, 6)
  arena.remove(c)
  expect arena.picture() == "aaaaaaaaaaaab+++............d+++++"

  arena.consume_and_refill(a)
  expect arena.picture() == "aaaaaaaaaaaa+++++.......b+++d+++++" and arena.claim_bytes_taken == 0
}

test "a consumed block's neighbor takes a distant hole that the block would barely fit" {
  var arena = Arena.new(48)
  a = arena.place(12, 12)
  arena.place(4, 6)
  arena.place(18, 18)
  arena.consume_and_refill(a)
  expect arena.picture() == ".aaaaaaaaaaaa+++++ccccccccccccccccccbbbb++......"
  expect arena.bytes_copied == 4 and arena.claim_bytes_taken == 0
}

test "a consumed block hops between distant holes, until that has cost about as much as a merge" {
  var arena = Arena.new(224)
  a = arena.place(12, 12)
  b = arena.place(200, 200)
  for _ in 0..5 { arena.consume_and_refill(a) }
  expect arena.blocks[b].start == 12 and arena.bytes_copied == 5 * 11

  arena.consume_and_refill(a)
  expect arena.blocks[b].start == 0 and arena.blocks[a].claimed() == 5
}

test "hops don't count toward a merge, once their holes have been filled" {
  var arena = Arena.new(224)
  a = arena.place(12, 12)
  arena.place(200, 200)
  for _ in 0..5 { arena.consume_and_refill(a) }
  expect arena.cramped_bytes == 5 * 11

  arena.place(1, 1)
  arena.consume_and_refill(a)
  expect arena.cramped_bytes == 0
}

test "a new block prefers a hole for its whole claim, and settles for the largest" {
  var arena = Arena.new(12)
  a = arena.place(3, 3)
  arena.place(1, 1)
  arena.remove(a)
  arena.place(1, 6)
  expect arena.picture() == "...ba+++++.."

  arena.place(1, 6)
  expect arena.picture() == "c++ba+++++.."
}

test "holes merge, whatever order their blocks are removed in" {
  var arena = Arena.new(9)
  var ids = List.filled_by(3, _ => arena.place(2, 3))
  _ = arena.add()
  arena.remove(ids.remove(each(0..3)))
  arena.remove(ids.remove(each(0..2)))
  arena.remove(ids[0])
  expect arena.picture() == "........." and arena.holes.largest()?.size == 9
}

test "a hole that barely fits is used before any claim" {
  var arena = Arena.new(13)
  arena.place(1, 10)
  arena.place(3, 8)
  expect arena.picture() == "a+++++++++bbb" and arena.claim_bytes_taken == 0
}

test "with no hole that fits, a block takes the far end of a claim" {
  var arena = Arena.new(13)
  a = arena.place(1, 11)
  arena.place(3, 3)
  expect arena.picture() == "a+++++++++bbb" and arena.claim_bytes_taken == 1

  arena.grow_to(a, 10, 10)
  expect arena.picture() == "aaaaaaaaaabbb" and arena.moves == 0
}

test "a block that takes a claim leaves its owner at least half of what's spare" {
  var arena = Arena.new(12)
  arena.place(1, 12)
  arena.place(2, 100)
  expect arena.picture() == "a+++++bb++++" and arena.claim_bytes_taken == 6
}

test "the total of claimed bytes that were taken can pass 2^63" {
  var arena = Arena.new(12)
  arena.claim_bytes_taken = Int.max_value()
  arena.place(1, 12)
  arena.place(2, 2)
  expect arena.claim_bytes_taken == i128(Int.max_value()) + 2
}

test "a claim that has been filled since the last search isn't taken" {
  var arena = Arena.new(16)
  a = arena.place(1, 10)
  arena.place(1, 6)
  arena.place(1, 1)
  arena.place(1, 1)
  arena.grow_to(a, 7, 7)
  arena.place(4, 4)
  expect arena.picture() == "aaaaaaa+dcb+eeee"
}

test "a block can move back into the claim in front of it" {
  var arena = Arena.new(8)
  arena.place(1, 4)
  b = arena.place(4, 4)
  arena.bytes(b).copy_from("wxyz")
  arena.grow_to(b, 5, 10)
  expect arena.picture() == "a+wxyzb+"
}

test "claims that split the free bytes don't stop a block from using them all" {
  var arena = Arena.new(12)
  for _ in 0..3 { arena.place(1, 4) }
  expect arena.picture() == "a+++b+++c+++"

  arena.place(9, 9)
  expect arena.picture() == "abcddddddddd" and arena.claim_bytes_taken == 9
}

test "a slide moves the cheaper neighbor, and leaves distant blocks alone" {
  var arena = Arena.new(22)
  arena.place(1, 3)
  b = arena.place(8, 8)
  arena.place(2, 8)
  arena.place(1, 3)
  expect arena.picture() == "a++bbbbbbbbcc++++++d++"

  // The hole at b's own place and the claim in front of it come to 10 bytes.
  arena.grow_to(b, 11, 11)
  expect arena.picture() == "a++bbbbbbbbbbb...ccd++" and arena.bytes_copied == 2
}

test "a slide shares out an eighth of what it copies, and leaves the rest in one piece" {
  var arena = Arena.new(64)
  for _ in 0..2 { arena.place(16, 32) }
  arena.place(20, 20)
  expect arena.picture() == "aaaaaaaaaaaaaaaa+bbbbbbbbbbbbbbbb+cccccccccccccccccccc.........."
}

test "a block can draw on both sides at once" {
  var arena = Arena.new(11)
  arena.place(1, 2)
  arena.place(1, 2)
  c = arena.place(3, 3)
  arena.place(2, 4)
  arena.bytes(c).copy_from("xyz")
  arena.grow_to(c, 7, 7)
  expect arena.picture() == "abxyzccccdd" and arena.available() == 0
}

test "two blocks that fill the memory a byte at a time seldom move" {
  var arena = Arena.new(20_000)
  ids = [arena.add(), arena.add()]
  for size in 1..=10_000 {
    for id in ids { arena.grow_to(id, size, 2 * size) }
  }

  expect arena.available() == 0 and arena.moves < 50
}

test "an id is retired before its generation could repeat" {
  var arena = Arena.new(8)
  a = arena.add()
  arena.blocks[a].generation = last_generation - 2
  arena.remove(a)
  expect arena.add() == a

  arena.remove(a)
  expect arena.add() != a and arena.blocks[a].generation == last_generation
}

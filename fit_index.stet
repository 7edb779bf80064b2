// Finds a stretch of memory that's large enough for a request, and never misses one.
//
// Stretches are kept in a bin for each size class, and a bitmap finds the next bin that isn't
// empty. An allocator usually skips the request's own bin, where only some stretches fit. Here a
// miss would cost somebody their claim, so each bin is a binary heap with its largest stretch on
// top.

part proofs/fit_index

import ./size_class { ByteCount, Class, class_count, class_of, classes_are_in_order }

const word_count = (class_count + 63) / 64

pub data Entry { id: u32, size: ByteCount }

type Place { class: u8 where it < class_count, position: u32 }

pub type FitIndex {
  bins: List<List<Entry>>,
  // A bit for each bin that isn't empty.
  occupied: [u64; word_count],
  // Where each id's entry is.
  places: List<Place?>,
}
  claim @bins.size == class_count
  claim every class in 0..class_count { is_filed(@bins[class], class, @places) }
  claim every class in 0..class_count { is_heap(@bins[class]) }
  claim every word in 0..word_count {
    every bit in 0..64 {
      has_bit(@occupied[word], bit) == is_occupied(@bins, 64 * word + bit)
    }
  }

// The size that was last set for an id.
pub spec fn FitIndex.size_of(self, id: Int) -> Int {
  if @places.get(id) is some(some(place)) { @bins[place.class][place.position].size } else { 0 }
}

pub fn FitIndex.new() -> FitIndex {
  claim every id: u32 { result.size_of(id) == 0 }
  claim never panics

  FitIndex {
    bins: List.filled(class_count, List<Entry>()),
    occupied: [u64(0); word_count],
    places: [],
  }
}

// Sets the size of an id's stretch. A size of 0 removes it.
pub fn FitIndex.set(edit self, id: u32, size: ByteCount) {
  claim @size_of(id) == size
  claim every other: u32 { other == id or @size_of(other) == (old self).size_of(other) }
  claim never panics
  claim terminates

  if id >= @places.size { @places.grow_to(Int(id) + 1, none) }
  if @places[id] is some(place) {
    if size > 0 and class_of(size) == place.class {
      settle(edit @bins[place.class], edit @places, place.class, place.position, Entry { id, size })
      return
    }

    @remove(id, place)
  }

  if size > 0 { @insert(Entry { id, size }) }
}

// Returns a stretch of at least this size, from the earliest class that has one.
pub fn FitIndex.find(self, size: ByteCount) -> Entry? {
  require size > 0

  claim if result is some(entry) { entry.size == @size_of(entry.id) and entry.size >= size }
  claim if result is none {
    every id: u32 { @size_of(id) < size }
  }

  claim never panics
  claim terminates

  class = class_of(size)
  proof top_is_largest(@bins[class])
  prove every id: u32 {
    if @size_of(id) >= size { @places[id] is some(place) and place.class >= class }
  } by {
    classes_are_in_order(size, @size_of(id))
  }

  if @bins[class].first() is some(top) and top.size >= size { return top }

  // Anything in a later bin fits, and its last entry is the cheapest to remove.
  later = try @next_occupied(class + 1)
  prove every entry in @bins[later] { entry.size >= size } by {
    if entry.size < size { classes_are_in_order(entry.size, size) }
  }

  @bins[later].last()
}

pub fn FitIndex.largest(self) -> Entry? {
  claim if result is some(entry) { entry.size == @size_of(entry.id) and entry.size > 0 }
  claim every id: u32 { @size_of(id) <= (result?.size else 0) }
  claim never panics

  for word, bits in reverse @occupied {
    invariant every class in 64 * word..class_count { @bins[class].size == 0 }

    proof highest_bit(bits)
    proof if bits != 0 { last_bin_has_largest(self, 64 * word + bits.bit_width() - 1) }
    if bits != 0 { return @bins[64 * word + bits.bit_width() - 1][0] }
  }

  none
}

fn FitIndex.next_occupied(self, first: Int) -> Class? {
  require 0 <= first <= class_count

  claim if result is some(class) { class >= first and @bins[class].size > 0 }
  claim if result is none {
    every class in first..class_count { @bins[class].size == 0 }
  }

  claim never panics
  claim terminates

  var word = first / 64, bits = @occupied[word] & (~u64(0) <<% (first % 64))
  proof bits_from(@occupied[word], first % 64)
  while bits == 0 {
    invariant first / 64 <= word < word_count
    invariant every k in 0..64 {
      has_bit(bits, k) == (has_bit(@occupied[word], k) and 64 * word + k >= first)
    }

    invariant every class in first..64 * word { @bins[class].size == 0 }

    proof highest_bit(bits)
    word += 1
    bits = try @occupied.get(word)
  }

  proof lowest_bit(bits)
  64 * word + bits.trailing_zeros()
}

fn FitIndex.insert(edit self, entry: Entry) {
  proved require entry.size > 0 and entry.id < @places.size and @places[entry.id] is none

  claim @size_of(entry.id) == entry.size
  claim every other: u32 {
    other == entry.id or @size_of(other) == (old self).size_of(other)
  }

  claim never panics
  claim terminates

  class = class_of(entry.size)
  @occupied[class / 64] |= u64(1) << (class % 64)
  @bins[class].push(entry)
  proof pigeonhole_in_range(@bins[class], each => each.id, 0, 1 << 32)
  settle(edit @bins[class], edit @places, class, @bins[class].size - 1, entry)
}

fn FitIndex.remove(edit self, id: u32, place: Place) {
  proved require id < @places.size and @places[id] == place

  claim @places.size == old @places.size and @places[id] is none
  claim every other: u32 { other == id or @size_of(other) == (old self).size_of(other) }
  claim never panics
  claim terminates

  class = Int(place.class)
  @places[id] = none
  last = @bins[class].pop() else panic("an entry's bin can't be empty")
  if last.id != id {
    settle(edit @bins[class], edit @places, class, place.position, last)
  } else if @bins[class].is_empty() {
    @occupied[class / 64] &= ~(u64(1) << (class % 64))
  }
}

// Overwrites a position in a bin with this entry, and moves it up or down to restore the heap
// order.
fn settle(
  edit bin: List<Entry>,
  edit places: List<Place?>,
  class: Class,
  position: Size,
  entry: Entry,
) {
  proved require position < bin.size <= 1 << 32 and is_heap_around(bin, position)
  proved require is_filed_but_for(bin, class, places, position, entry)

  claim is_filed(bin, class, places) and is_heap(bin) and bin.size == old bin.size
  claim keeps_others(bin, places, old bin, old places, class, entry.id)
  claim places[entry.id] is some(place) and place.class == class and bin[place.position] == entry
  claim never panics
  claim terminates

  var at = position
  while at > 0 and bin[(at - 1) / 2].size < entry.size {
    // Only the position that the entry is passing through is out of order.
    invariant at < bin.size == old bin.size and is_heap_around(bin, at)
    invariant is_filed_but_for(bin, class, places, at, entry)

    bin[at] = bin[(at - 1) / 2]
    places[bin[at].id] = Place { class: u8(class), position: u32(at) }
    at = (at - 1) / 2
  }

  while 2 * at + 1 < bin.size {
    invariant at < bin.size == old bin.size and is_heap_around(bin, at)
    invariant at == 0 or bin[(at - 1) / 2].size >= entry.size
    invariant is_filed_but_for(bin, class, places, at, entry)

    var child = 2 * at + 1
    if child + 1 < bin.size and bin[child + 1].size > bin[child].size { child += 1 }
    if bin[child].size <= entry.size { break }
    bin[at] = bin[child]
    places[bin[at].id] = Place { class: u8(class), position: u32(at) }
    at = child
  }

  bin[at] = entry
  places[entry.id] = Place { class: u8(class), position: u32(at) }
}

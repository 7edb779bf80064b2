// Finds a stretch of memory that's large enough for a request, and never misses one.
//
// Stretches are kept in a bin for each size class, and a bitmap finds the next bin that isn't
// empty. An allocator usually skips the request's own bin, where only some stretches fit. Here a
// miss would cost somebody their claim, so each bin is a binary heap with its largest stretch on
// top.

import ./size_class { ByteCount, Class, class_count, class_of }

const word_count = (class_count + 63) / 64

pub data Entry { id: u32, size: ByteCount }

type Place { class: u8, position: u32 }

pub type FitIndex {
  bins: List<List<Entry>>,
  // A bit for each bin that isn't empty.
  occupied: [u64; word_count],
  // Where each id's entry is.
  places: List<Place?>,
}

pub fn FitIndex.new() -> FitIndex {
  FitIndex {
    bins: List.filled(class_count, List<Entry>()),
    occupied: [u64(0); word_count],
    places: [],
  }
}

// Sets the size of an id's stretch. A size of 0 removes it.
pub fn FitIndex.set(edit self, id: u32, size: ByteCount) {
  if id >= @places.size { @places.grow_to(Int(id) + 1, none) }
  if @places[id] is some(place) {
    if size > 0 and class_of(size) == place.class {
      @settle(place.class, place.position, Entry { id, size })
      return
    }

    @remove(id, place)
  }

  if size > 0 { @insert(Entry { id, size }) }
}

// Returns a stretch of at least this size, from the earliest class that has one.
pub fn FitIndex.find(self, size: ByteCount) -> Entry? {
  require size > 0

  class = class_of(size)
  if @bins[class].first() is some(top) and top.size >= size { return top }

  // Anything in a later bin fits, and its last entry is the cheapest to remove.
  @bins[try @next_occupied(class + 1)].last()
}

pub fn FitIndex.largest(self) -> Entry? {
  for word, bits in reverse @occupied {
    if bits != 0 { return @bins[64 * word + bits.bit_width() - 1][0] }
  }

  none
}

fn FitIndex.next_occupied(self, first: Int) -> Class? {
  require 0 <= first <= class_count

  var word = first / 64, bits = @occupied[word] & (~u64(0) <<% (first % 64))
  while bits == 0 {
    word += 1
    bits = try @occupied.get(word)
  }

  64 * word + bits.trailing_zeros()
}

fn FitIndex.insert(edit self, entry: Entry) {
  class = class_of(entry.size)
  @occupied[class / 64] |= u64(1) << (class % 64)
  @bins[class].push(entry)
  @settle(class, @bins[class].size - 1, entry)
}

fn FitIndex.remove(edit self, id: u32, place: Place) {
  class = Int(place.class)
  @places[id] = none
  last = @bins[class].pop() else panic("an entry's bin can't be empty")
  if last.id != id {
    @settle(class, place.position, last)
  } else if @bins[class].is_empty() {
    @occupied[class / 64] &= ~(u64(1) << (class % 64))
  }
}

// Overwrites a position in a bin with this entry, and moves it up or down to restore the heap
// order.
fn FitIndex.settle(edit self, class: Class, position: Size, entry: Entry) {
  edit bin = @bins[class]
  var at = position
  while at > 0 and bin[(at - 1) / 2].size < entry.size {
    bin[at] = bin[(at - 1) / 2]
    @places[bin[at].id] = Place { class: u8(class), position: u32(at) }
    at = (at - 1) / 2
  }

  while 2 * at + 1 < bin.size {
    var child = 2 * at + 1
    if child + 1 < bin.size and bin[child + 1].size > bin[child].size { child += 1 }
    if bin[child].size <= entry.size { break }
    bin[at] = bin[child]
    @places[bin[at].id] = Place { class: u8(class), position: u32(at) }
    at = child
  }

  bin[at] = entry
  @places[entry.id] = Place { class: u8(class), position: u32(at) }
}

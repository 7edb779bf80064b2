// The terms and lemmas that fit_index.stet's proofs use.

part of fit_index

spec fn is_occupied(bins: [List<Entry>], class: Int) -> Bool {
  0 <= class < bins.size and bins[class].size > 0
}

spec fn is_of_class(entry: Entry, class: Int) -> Bool {
  entry.size > 0 and class_of(entry.size) == class
}

// A bin's entries are of its class, and they and their places refer to each other.
spec fn is_filed(bin: [Entry], class: Int, places: [Place?]) -> Bool {
  (every at, entry in bin {
    is_of_class(entry, class)
      and entry.id < places.size
      and places[entry.id] is some(place)
      and place.class == class
      and place.position == at
  })
    and every id, maybe in places {
      if maybe is some(place) and place.class == class {
        place.position < bin.size and bin[place.position].id == id
      }
    }
}

// The bin would be filed if this entry were put at the position `open`.
spec fn is_filed_but_for(
  bin: [Entry],
  class: Int,
  places: [Place?],
  open: Int,
  entry: Entry,
) -> Bool {
  is_of_class(entry, class)
    and entry.id < places.size
    and (every at, other in bin {
      at == open
        or (is_of_class(other, class)
          and other.id != entry.id
          and other.id < places.size
          and places[other.id] is some(place)
          and place.class == class
          and place.position == at)
    })
    and every id, maybe in places {
      if id != entry.id and maybe is some(place) and place.class == class {
        place.position != open and place.position < bin.size and bin[place.position].id == id
      }
    }
}

// Every id but one has the entry that it had, and only those in this bin have changed places.
spec fn keeps_others(
  bin: [Entry],
  places: [Place?],
  old_bin: [Entry],
  old_places: [Place?],
  class: Int,
  but: Int,
) -> Bool {
  places.size == old_places.size and every id in 0..places.size {
    if id == but {
      true
    } else if old_places[id] is some(was) and was.class == class {
      places[id] is some(now)
        and now.class == class
        and now.position < bin.size
        and was.position < old_bin.size
        and bin[now.position] == old_bin[was.position]
    } else {
      places[id] == old_places[id]
    }
  }
}

spec fn is_child(child: Int, parent: Int) -> Bool { 2 * parent < child <= 2 * parent + 2 }

spec fn is_heap(bin: [Entry]) -> Bool {
  every parent in 0..bin.size {
    every child in 0..bin.size {
      if is_child(child, parent) { bin[child].size <= bin[parent].size }
    }
  }
}

// The heap order holds if the position `open` is passed over.
spec fn is_heap_around(bin: [Entry], open: Int) -> Bool {
  every above in 0..bin.size {
    every below in 0..bin.size {
      if above != open
          and below != open
          and (is_child(below, above) or (is_child(below, open) and is_child(open, above))) {
        bin[below].size <= bin[above].size
      }
    }
  }
}

proof fn top_is_largest(bin: [Entry]) {
  require is_heap(bin)
  claim every entry in bin { entry.size <= bin[0].size }

  prove every at in 0..bin.size { bin[at].size <= bin[0].size } by { is_below_top(bin, at) }
}

proof fn is_below_top(bin: [Entry], at: Int) {
  require is_heap(bin) and 0 <= at < bin.size
  claim bin[at].size <= bin[0].size

  if at > 0 { is_below_top(bin, (at - 1) / 2) }
}

proof fn highest_bit(bits: u64) {
  claim bits == 0 or has_bit(bits, bits.bit_width() - 1)
  claim every k in 0..64 { k < bits.bit_width() or not has_bit(bits, k) }
}

proof fn lowest_bit(bits: u64) { claim bits == 0 or has_bit(bits, bits.trailing_zeros()) }

proof fn bits_from(bits: u64, first: Int) {
  require 0 <= first < 64
  claim every k in 0..64 {
    has_bit(bits & (~u64(0) <<% first), k) == (has_bit(bits, k) and k >= first)
  }
}

proof fn last_bin_has_largest(index: FitIndex, last: Int) {
  require 0 <= last < class_count and index.bins[last].size > 0
  require every class in last + 1..class_count { index.bins[class].size == 0 }

  claim every id: u32 { index.size_of(id) <= index.bins[last][0].size } by {
    top_is_largest(index.bins[last])
    if index.size_of(id) > index.bins[last][0].size {
      classes_are_in_order(index.bins[last][0].size, index.size_of(id))
    }
  }
}

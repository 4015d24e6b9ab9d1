// The arrays that terms stand for in proofs. Each has just one representation, so that nothing,
// not even an unknown function, can tell apart two arrays that have the same items. The lemmas
// that show this are here too, since that representation is private.

// An array is one item everywhere, apart from some writes.
pub spec type Array { writes: Writes } where is_tidy(writes)

// Unlike a bare Int, this has no limit in an `every`.
pub spec data Index { number: Int }

pub spec fn Array.filled(item: Int) -> Array { Array { writes: :filled(item) } }

pub spec fn Array.at(self, index: Int) -> Int { @writes.at(index) }

pub spec fn Array.written(self, index: Int, item: Int) -> Array {
  opaque

  claim every other: Index {
    result.at(other.number) == if other.number == index { item } else { @at(other.number) }
  }

  Array { writes: @writes.inserted(index, item) }
}

pub spec fn have_same_items(a: Array, b: Array) -> Bool {
  every index: Index { a.at(index.number) == b.at(index.number) }
}

pub proof fn same_items_same_array(a: Array, b: Array) {
  require have_same_items(a, b)
  claim a == b

  tidy_is_unique(a.writes, b.writes)
}

spec type Writes = filled(Int) | written(Writes, Int, Int)

spec fn Writes.at(self, index: Int) -> Int {
  match self {
    :filled(item) => item
    :written(earlier, written_index, item) => if index == written_index {
      item
    } else {
      earlier.at(index)
    }
  }
}

spec fn Writes.filler(self) -> Int {
  match self {
    :filled(item) => item
    :written(earlier, _, _) => earlier.filler()
  }
}

// True if the writes go up by index, and each one changes something.
spec fn is_tidy(writes: Writes) -> Bool {
  match writes {
    :filled(_) => true
    :written(earlier, index, item) =>
      is_tidy(earlier) and earlier.ends_before(index) and item != earlier.filler()
  }
}

spec fn Writes.ends_before(self, index: Int) -> Bool {
  if self is :written(_, last, _) { last < index } else { true }
}

spec fn Writes.inserted(self, index: Int, item: Int) -> Writes {
  require is_tidy(self)
  claim is_tidy(result) and result.filler() == @filler()
  claim every end: Index {
    if @ends_before(end.number) and index < end.number { result.ends_before(end.number) }
  }

  claim every other: Index {
    result.at(other.number) == if other.number == index { item } else { @at(other.number) }
  }

  if self is :written(earlier, last, last_item) and index < last {
    spec end = Index { number: last }
    prove earlier.inserted(index, item).ends_before(end.number)
    return :written(earlier.inserted(index, item), last, last_item)
  }

  rest = if self is :written(earlier, last, _) and index == last { earlier } else { self }
  proof filled_past_end(rest, index)
  if item == @filler() { rest } else { :written(rest, index, item) }
}

proof fn filled_past_end(writes: Writes, index: Int) {
  require is_tidy(writes), writes.ends_before(index)
  claim writes.at(index) == writes.filler()
}

proof fn tidy_is_unique(a: Writes, b: Writes) {
  require is_tidy(a), is_tidy(b), every index: Index { a.at(index.number) == b.at(index.number) }
  claim a == b

  last_of_a = Index { number: if a is :written(_, last, _) { last } else { 0 } }
  last_of_b = Index { number: if b is :written(_, last, _) { last } else { 0 } }

  // They have the same filler, so the later of their last writes has to be in both.
  beyond = Index { number: max(last_of_a.number, last_of_b.number) + 1 }
  filled_past_end(a, beyond.number)
  filled_past_end(b, beyond.number)
  if a.ends_before(last_of_b.number) { filled_past_end(a, last_of_b.number) }
  if b.ends_before(last_of_a.number) { filled_past_end(b, last_of_a.number) }
  if a is :written(rest_of_a, last, _) and b is :written(rest_of_b, _, _) {
    tidy_is_unique(rest_of_a, rest_of_b)
  }
}

// What proofs need to know about sharing a list out.

// `has`, for items that hold floats.
pub spec fn holds<T: Exact>(items: [T], item: T) -> Bool {
  any each in items { identical(each, item) }
}

// Cuts a list into parts of `size` items, and a shorter last one.
pub fn cut<T: Any>(items: [T], size: Int) -> List<[T]> {
  require size > 0
  claim every part in result {
    0 < part.size <= size and every item in part { holds(items, item) }
  }

  claim every item in items {
    any part in result { holds(part, item) }
  }

  var parts = List<[T]>(), at: Size = 0
  while at < items.size {
    end = at + min(size, items.size - at)
    parts.push(items[at..end])
    at = end
  }

  parts
}

expect cut([1, 2, 3, 4, 5], 2).map(part => part.sum()) == [3, 7, 5]

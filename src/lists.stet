must only panic explicitly

// The same items in rising order, each of them once.
pub fn distinct<T: Ordered + Equal + Owned>(take items: List<T>) -> List<T> {
  claim every item in old items { result.has(item) }
  claim every item in result { (old items).has(item) }
  claim is_rising(result)

  items.sort()
  items.dedup()
  items
}

// Whether each item is less than all those after it, so that none is repeated.
pub spec fn is_rising<T: Ordered>(items: [T]) -> Bool {
  every j in 0..items.size {
    every i in 0..j { items[i] < items[j] }
  }
}

expect distinct([3, 1, 3, 2, 1]) == [1, 2, 3]

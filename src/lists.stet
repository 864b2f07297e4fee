must only panic explicitly

// The same items in rising order, each of them once.
pub fn distinct<T: Ordered + Equal + Owned>(take items: List<T>) -> List<T> {
  claim every item in old items { result.has(item) }
  claim every item in result { (old items).has(item) }
  claim every j in 0..result.size {
    every i in 0..j { result[i] < result[j] }
  }

  items.sort()
  items.dedup()
  items
}

expect distinct([3, 1, 3, 2, 1]) == [1, 2, 3]

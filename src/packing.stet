// Packing along one direction, which serves both for figures in a row and for rows on a plate.

// Splits the items, in order, into runs that each fit in `room`.
pub fn runs<T: Copy>(items: [T], room: Int, size: fn(T) -> Int) -> List<List<T>> {
  require items.all(item => 0 <= size(item) <= room)
  claim identical(result.flat_map(run => run), items)
  claim result.size <= items.size
  claim every run in result { not run.is_empty() and run.sum(size) <= room }

  var done = List<List<T>>(), current = List<T>(), used = 0
  for item in items {
    invariant used == current.sum(size) and (current.is_empty() or used <= room)

    if size(item) > room - used {
      done.push(current)
      current = []
      used = 0
    }

    current.push(item)
    used += size(item)
  }

  if not current.is_empty() { done.push(current) }
  done
}

// Where each item starts, when the spare room is shared out around them, up to `max_gap` each.
pub fn spread(sizes: [Int], room: Int, max_gap: Size) -> List<Int> {
  require sizes.all(size => size >= 0), sizes.sum() <= room
  claim result.size == sizes.size
  claim every at, start in result { 0 <= start and start + sizes[at] <= room }
  claim are_in_order(result, sizes)

  gap = min((room - sizes.sum()) / (sizes.size + 1), max_gap)
  var starts = List<Int>(), end = 0
  for next, size in sizes {
    invariant starts.size == next and end == sizes[..next].sum() + gap * next
    invariant every at, start in starts { 0 <= start and start + sizes[at] <= end }
    invariant are_in_order(starts, sizes)

    starts.push(end + gap)
    end += gap + size
  }

  starts
}

// Each item ends before any later one starts.
spec fn are_in_order(starts: [Int], sizes: [Int]) -> Bool {
  starts.size <= sizes.size and every later in 0..starts.size {
    every at in 0..later { starts[at] + sizes[at] <= starts[later] }
  }
}

expect runs([4, 6, 1, 10, 3], 10, size => size) == [[4, 6], [1], [10], [3]]
expect spread([10, 30], 100, 100) == [20, 50]
expect spread([10, 30], 100, 5) == [5, 20]

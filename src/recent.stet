// Lists of which only the latest few items are ever read.

// Dropping the oldest item at each push would move all of the others each time. So a list grows to
// this size, and then loses its old items together. No answer depends on the figure.
const max_size = 100

// Adds an item, and keeps at least the latest `window`.
pub fn push_recent<T>(edit items: List<T>, take item: T, window: Size) {
  require window < max_size
  claim identical(items.last_items(window), (old items + [item]).last_items(window))

  if items.size == max_size { items.remove_range(0, max_size - window) }
  items.push(item)
}

// Builds lists that take no more memory than the estimates allow for.

// The same as `items + [last]`, but with just this capacity, where `+` may leave spare room.
pub fn followed_by<T: Copy + Equal>(items: [T], take last: T, capacity: Size) -> List<T> {
  claim result == items + [old last]

  var longer = List<T>()
  longer.reserve_exact(capacity)
  longer.extend(items)
  longer.push(last)
  longer
}

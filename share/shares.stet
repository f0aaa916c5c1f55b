// The sums behind a buyer's form. A list of shares is in the order of their ranking.

// How many pitches of each category a day would bring, if they all had plenty on offer.
pub fn preview(shares: [Size], limit: Size) -> List<Int> {
  claim result.size == shares.size and (shares.is_empty() or result.sum() == limit)

  var counts = List<Int>(), room = limit
  for share in shares {
    invariant counts.sum() + room == limit

    counts.push(min(share, room))
    room -= min(share, room)
  }

  if not counts.is_empty() { counts[0] += room }
  counts
}

// Divides the limit among this many categories. The remainder goes one each to the first few.
pub fn spread_evenly(categories: Size, limit: Size) -> List<Int> {
  claim result.size == categories and every share in result { 1 <= share <= max(limit, 1) }

  List.filled_by(categories, place => {
    max(1, limit / categories + if place < limit % categories { 1 } else { 0 })
  })
}

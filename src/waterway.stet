// Whether land and the offing leave any way between the ends of a passage, whatever the weather.
//
// Where the likeliest way through a survey's cells goes through some that are in doubt, they're
// halved (guide.stet), until there's no way left or there's one with no doubt in it. So a way is
// only found to be shut if there's none, and may not be if it's only just shut.

import ./survey { Cell, Survey }

// The likeliest ways are those through the fewest cells that are in doubt. Returns all such cells
// on them, or none if there's no way.
pub fn doubts_on_likeliest_ways(sea: Survey) -> List<Int>? {
  counts = counts_from_start(sea)
  berths = sea.indexes().filter(index => sea.cells[index].has_berth)
  fewest = try berths.filter_map(index => counts[index]).min()

  // This goes back from the berths, by each step that's on such a way.
  var waiting = berths.filter(index => counts[index] == fewest), doubts = List<Int>()
  var is_found = List.filled(sea.cells.size, false)
  while waiting.pop() is some(index) {
    if replace(edit is_found[index], true) { continue }
    cell = sea.cells[index]
    if cell.water is :in_doubt { doubts.push(index) }
    for other in cell.neighbors {
      if counts[other].map(count => count + doubt(cell)) == counts[index] { waiting.push(other) }
    }
  }

  doubts
}

// Returns the fewest cells in doubt on a way to each cell, or none where no way leads.
fn counts_from_start(sea: Survey) -> List<Int?> {
  var counts: List<Int?> = List.filled(sea.cells.size, none)
  var waiting = Deque<(Int, Int)>()
  for index in sea.cells_at(sea.voyage.start) { waiting.push_back((index, 0)) }

  // Each entry has the count before its own cell, and the lowest are in front.
  while waiting.pop_front() is some((index, before)) {
    if counts[index] is not none { continue }
    cell = sea.cells[index]
    count = before + doubt(cell)
    counts[index] = count
    for other in cell.neighbors {
      if counts[other] is not none { continue }
      if count == before {
        waiting.push_front((other, count))
      } else {
        waiting.push_back((other, count))
      }
    }
  }

  counts
}

fn doubt(cell: Cell) -> Int {
  if cell.water is :in_doubt { 1 } else { 0 }
}

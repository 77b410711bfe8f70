// About the shortest way by water from any place to the destination, keeping the offing.
//
// A way goes straight from mark to mark, and each mark is the middle of one of a survey's open
// cells. A shorter one may lie hidden in the cells that are in doubt. Those are halved wherever it
// could be much shorter, which draws the marks in to the headlands, and opens or shuts each gap.

import ./geo { Line, Point }
import ./survey { Cell, Survey }
import ./voyage { Voyage }
import ./waterway

// A short cut is looked for if it could save this share of its distance from the nearer end, and
// of `near_miles` more.
const share_worth_saving = 0.015
const near_miles = 4.0

// Far off the passage, it has to save this share of the detour to get there, too.
const share_of_detour = 0.1

// Any has to save this share of the way that's left, or every cluster of islets would be surveyed.
const share_of_way_left = 0.01

// A cell that's in doubt may reach this many times those miles from its middle.
const coarsest = 4.0

// A mile that's in doubt counts for this many, or every coast would seem worth hugging closer.
const doubt_weight = 1.1

// A place that's close to land looks this many cells away for a mark.
const rings_of_cells = 4

const leads_per_watch = 1024

// From here it's some miles to the destination, by way of the `next` mark. Only the destination
// has none.
pub data Mark { point: Point, miles: F64, next: Int? }

// The destination is the first mark. `mark_in` says which is in each cell, if a way leads from it.
pub type Guide { pub readonly survey: Survey, marks: List<Mark> = [], mark_in: List<Int?> = [] }

const destination = 0

// Returns none if there's no way from the start. `watch` is called as the work goes on, and stops
// it by failing.
pub fn survey_ways<E>(voyage: Voyage, watch: fn() fails E) -> Guide? fails E {
  var guide = Guide { survey: try waterway.find_a_way(voyage, watch) }
  loop {
    guide.lay_marks(watch)
    length = guide.length()
    guide.grade(length, watch)
    if guide.mark_in.size < guide.survey.cells.size { guide.lay_marks(watch) }

    cells = guide.short_cuts(length)
    if cells.is_empty() { return guide }
    guide.quarter(cells, watch)
  }
}

fn Guide.length(self) -> F64 {
  start = @survey.voyage.start.point
  nearby = @survey.cells_at(start).filter_map(cell => @mark_in[cell]).first()
  @miles_by(@mark_from(start) else nearby else panic("a way leads from the start"), start)
}

// It's infinite if no way is known from there, as in a creek that leads nowhere.
pub fn Guide.miles_from(self, place: Point) -> F64 {
  @miles_by(@mark_from(place) else return F64.infinity(), place)
}

// The mark to make for from a place.
pub data Way { mark: Int, from: Point }

// Returns none if no way is known from there.
pub fn Guide.way_from(self, place: Point) -> Way? {
  Way { mark: try @mark_from(place), from: place }
}

// Returns the mark that's still to round, for a boat that has gone on a little since its way was
// found. It's quick, since it doesn't look at the chart. The mark's longitude is written as the
// boat's is, and it's infinitely far from the destination if no way was known.
pub fn Guide.mark_ahead(self, way: Way?, place: Point) -> Mark? {
  Way { mark, from } = way
    else return Mark { point: place, miles: F64.infinity(), next: destination }
  next = try @marks[mark].next
  sea = @survey.voyage.sea
  leg = Line {
    from: sea.seen_from(place, @marks[mark].point),
    to: sea.seen_from(place, @marks[next].point),
  }

  if not rounds(Line { from, to: place }, leg) { return Mark { ..@marks[mark], point: leg.from } }
  if next == destination { none } else { Mark { ..@marks[next], point: leg.to } }
}

// Says whether a run crosses the line of a leg, anywhere but past the leg's end.
fn rounds(run: Line, leg: Line) -> Bool {
  if leg.side_of(run.from).sign() == leg.side_of(run.to).sign() { return false }
  (first, last) = (run.side_of(leg.from), run.side_of(leg.to))
  first.sign() != last.sign() or first.abs() < last.abs()
}

fn Guide.miles_by(self, mark: Int, place: Point) -> F64 {
  place.miles_to(@marks[mark].point) + @marks[mark].miles
}

// Returns the mark to make for.
fn Guide.mark_from(self, place: Point) -> Int? {
  if @is_in_sight(destination, place) { return destination }

  var cells = Set.of(@survey.cells_at(place)), tried = Set.of([destination])
  for _ in 0..rings_of_cells {
    for cell in cells.keys() { cells.extend(@survey.cells[cell].neighbors) }

    var marks = List<Int>()
    for cell in cells {
      mark = @mark_in[cell] else continue
      for near in [@onward(@onward(mark)), @onward(mark), mark] {
        if tried.add(near) { marks.push(near) }
      }
    }

    if @best_first(marks, place).first_where(mark => @is_in_sight(mark, place)) is some(mark) {
      return mark
    }
  }

  none
}

fn Guide.onward(self, mark: Int) -> Int { @marks[mark].next else mark }

fn Guide.best_first(self, marks: [Int], place: Point) -> List<Int> {
  marks.map(mark => (@miles_by(mark, place), mark)).sorted_by(way => way.0).map(way => way.1)
}

fn Guide.is_in_sight(self, mark: Int, place: Point) -> Bool {
  @survey.voyage.is_in_sight(place, @marks[mark].point)
}

// A cell that may be some miles from the destination, by way of another.
data Lead { cell: Int, miles: F64, through: Int? = none }

fn is_nearer(a: Lead, b: Lead) -> Bool { a.miles < b.miles }

// Spreads out from the berths through the open cells, nearest first.
fn Guide.lay_marks<E>(edit self, watch: fn() fails E) fails E {
  var leads = @start_afresh()
  while @follow_some(edit leads) { watch() }
}

// Takes up the marks, and returns a lead to each open cell that has a berth.
fn Guide.start_afresh(edit self) -> Heap<Lead> {
  @marks = [Mark { point: @survey.voyage.destination.point, miles: 0.0, next: none }]
  @mark_in = List.filled(@survey.cells.size, none)
  var leads = Heap<Lead>()
  for cell, found in @survey.cells {
    if found.has_berth and found.water is :open { leads.push(Lead { cell, miles: 0.0 }, is_nearer) }
  }

  leads
}

// Returns false once there are no more.
fn Guide.follow_some(edit self, edit leads: Heap<Lead>) -> Bool {
  for _ in 0..leads_per_watch {
    lead = leads.pop(is_nearer) else return false
    if @mark_in[lead.cell] is none { @follow(lead, edit leads) }
  }

  true
}

fn Guide.follow(edit self, lead: Lead, edit leads: Heap<Lead>) {
  cell = @survey.cells[lead.cell]
  (point, next) = (cell.area.middle(), @next_mark(cell))
  miles = @miles_by(next, point)

  // If land made the way longer than was hoped, another may be found first.
  if miles > lead.miles { return leads.push(Lead { ..lead, miles }, is_nearer) }

  @mark_in[lead.cell] = @marks.size
  @marks.push(Mark { point, miles, next })
  for other in cell.neighbors {
    if @survey.cells[other].water is :open and @mark_in[other] is none {
      hoped = @miles_by(next, @survey.cells[other].area.middle())
      leads.push(Lead { cell: other, miles: hoped }, is_nearer)
    }
  }
}

// A cell's way goes by a neighbor, or straight on to that one's next mark if it's in sight.
fn Guide.next_mark(self, cell: Cell) -> Int {
  point = cell.area.middle()
  var beside = cell.neighbors.filter_map(other => @mark_in[other])
  if cell.has_berth { beside.push(destination) }

  var marks = Set.of(beside.map(mark => @onward(mark)))
  marks.extend(beside)
  @best_first(marks.keys(), point)
      .first_where(mark => beside.has(mark) or @is_in_sight(mark, point))
    else panic("a neighbor led here")
}

// Returns how many miles a short cut has to save at a place, on a passage of some length.
fn Guide.worth_saving(self, place: Point, length: F64) -> F64 {
  voyage = @survey.voyage
  (made, left) = (place.miles_to(voyage.start.point), place.miles_to(voyage.destination.point))
  share_worth_saving * (min(made, left) + near_miles)
    + share_of_detour * max(0.0, made + left - length)
}

// Halves the cells in doubt that are too large to judge a short cut by.
fn Guide.grade<E>(edit self, length: F64, watch: fn() fails E) fails E {
  var first = 0
  while first < @survey.cells.size {
    cells = @survey.indexes()[first..].filter(cell => @is_too_coarse(@survey.cells[cell], length))
    first = @survey.cells.size
    @survey.halve_all(cells, watch)
  }
}

fn Guide.is_too_coarse(self, cell: Cell, length: F64) -> Bool {
  if cell.water is not :in_doubt { return false }
  middle = cell.area.middle()
  cell.area.reach(middle.narrowing()) > coarsest * @worth_saving(middle, length)
}

fn Guide.quarter<E>(edit self, cells: [Int], watch: fn() fails E) fails E {
  first = @survey.cells.size
  @survey.halve_all(cells, watch)
  @survey.halve_all(
    @survey.indexes()[first..].filter(half => @survey.cells[half].water is :in_doubt),
    watch,
  )
}

// Spreads on through the cells that have no mark, as if they were all open. Returns those in doubt
// on each way that comes out again ahead of the marks, by enough to be worth it.
fn Guide.short_cuts(self, length: F64) -> List<Int> {
  var leads = Heap<Lead>(), to_beat = List.filled(@survey.cells.size, 0.0)
  for cell in @survey.indexes() {
    if @mark_in[cell] is not none { continue }
    ways = @miles_by_neighbors(cell)
    miles = ways.min_by(way => way) else continue
    to_beat[cell] = ways.max_by(way => way) else miles
    toll = @worth_saving(@survey.cells[cell].area.middle(), length) + share_of_way_left * miles
    leads.push(Lead { cell, miles: miles + toll }, is_nearer)
  }

  var followed: List<Lead?> = List.filled(@survey.cells.size, none), cuts = Set<Int>()
  while leads.pop(is_nearer) is some(lead) {
    if followed[lead.cell] is not none { continue }
    followed[lead.cell] = lead
    if lead.miles < to_beat[lead.cell] {
      var back: Int? = lead.cell
      while back is some(cell) and cuts.add(cell) { back = followed[cell]?.through }
    }

    point = @survey.cells[lead.cell].area.middle()
    for cell in @survey.cells[lead.cell].neighbors {
      if @mark_in[cell] is none and followed[cell] is none {
        miles = lead.miles + doubt_weight * point.miles_to(@survey.cells[cell].area.middle())
        leads.push(Lead { cell, miles, through: lead.cell }, is_nearer)
      }
    }
  }

  cuts.keys().filter(cell => @survey.cells[cell].water is :in_doubt)
}

// Returns how far it would be from a cell's middle by each neighbor's way, if no land were between.
fn Guide.miles_by_neighbors(self, cell: Int) -> List<F64> {
  point = @survey.cells[cell].area.middle()
  @survey.cells[cell].neighbors.filter_map(other => @miles_by(@onward(try @mark_in[other]), point))
}

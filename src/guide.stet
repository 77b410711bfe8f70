// About the shortest way by water from any place to the destination, keeping the offing.
//
// A way goes straight from mark to mark, and each mark is the middle of one of a survey's open
// cells. The surveyor (surveyor.stet) makes a guide, and the search asks it the way.

import ./geo { Line, Point }
import ./survey { Cell, Survey }
import ./voyage { Voyage }

// A place that's close to land looks this many cells away for a mark.
const rings_of_cells = 4

const leads_per_batch = 1024

// From here it's some miles to the destination, by way of the `next` mark. Only the destination
// has none.
pub data Mark { point: Point, miles: F64, next: Int? }

// The destination is the first mark. `mark_in` says which is in each cell, if a way leads from it.
pub type Guide { pub survey: Survey, marks: List<Mark> = [], mark_in: List<Int?> = [] }

const destination = 0

// It has no marks until they're laid, by `start_afresh` and `follow_some`.
pub fn Guide.new(voyage: Voyage) -> Guide { Guide { survey: Survey(voyage) } }

pub fn Guide.has_mark(self, cell: Int) -> Bool { @mark_in[cell] is not none }

// Says whether any cell has been halved since the marks were laid.
pub fn Guide.is_out_of_date(self) -> Bool { @mark_in.size < @survey.cells.size }

// Returns the miles from the start.
pub fn Guide.length(self) -> F64 {
  start = @survey.voyage.start
  nearby = @survey.cells_at(start).filter_map(cell => @mark_in[cell]).first()
  @miles_by(@mark_from(start) else nearby else panic("a way leads from the start"), start)
}

// It's infinite if no way is known from there, as in a creek that leads nowhere.
pub fn Guide.miles_from(self, place: Point) -> F64 {
  @miles_by(@mark_from(place) else return F64.infinity(), place)
}

// The mark to make for from a place.
pub data Way { mark: Int, from: Point }

// Returns none if no way is known from there.
pub fn Guide.way_from(self, place: Point) -> Way? {
  Way { mark: try @mark_from(place), from: place }
}

// What a boat has to make for.
pub type Ahead =
  // No land is in its way.
  | destination
  // It has this still to round. The mark's longitude is written as the boat's is.
  | mark(Mark)
  // No way is known from where it is.
  | unknown

// The boat has gone on a little since `way_from` was asked. This is quick, since it doesn't look at
// the chart.
pub fn Guide.ahead(self, way: Way?, place: Point) -> Ahead {
  Way { mark, from } = way else return :unknown
  next = @marks[mark].next else return :destination
  sea = @survey.voyage.sea
  leg = Line {
    from: sea.seen_from(place, @marks[mark].point),
    to: sea.seen_from(place, @marks[next].point),
  }

  if not rounds(Line { from, to: place }, leg) {
    return :mark(Mark { ..@marks[mark], point: leg.from })
  }

  if next == destination { :destination } else { :mark(Mark { ..@marks[next], point: leg.to }) }
}

// Says whether a run crosses the line of a leg, anywhere but past the leg's end.
fn rounds(run: Line, leg: Line) -> Bool {
  if leg.side_of(run.from).sign() == leg.side_of(run.to).sign() { return false }
  (first, last) = (run.side_of(leg.from), run.side_of(leg.to))
  first.sign() != last.sign() or first.abs() < last.abs()
}

fn Guide.miles_by(self, mark: Int, place: Point) -> F64 {
  place.miles_to(@marks[mark].point) + @marks[mark].miles
}

// Returns the mark to make for.
fn Guide.mark_from(self, place: Point) -> Int? {
  if @is_in_sight(destination, place) { return destination }

  var cells = Set.of(@survey.cells_at(place)), tried = Set.of([destination])
  for _ in 0..rings_of_cells {
    for cell in cells.keys() { cells.extend(@survey.cells[cell].neighbors) }

    var marks = List<Int>()
    for cell in cells {
      mark = @mark_in[cell] else continue
      for near in [@onward(@onward(mark)), @onward(mark), mark] {
        if tried.add(near) { marks.push(near) }
      }
    }

    if @best_first(marks, place).first_where(mark => @is_in_sight(mark, place)) is some(mark) {
      return mark
    }
  }

  none
}

fn Guide.onward(self, mark: Int) -> Int { @marks[mark].next else mark }

fn Guide.best_first(self, marks: [Int], place: Point) -> List<Int> {
  marks.map(mark => (@miles_by(mark, place), mark)).sorted_by(way => way.0).map(way => way.1)
}

fn Guide.is_in_sight(self, mark: Int, place: Point) -> Bool {
  @survey.voyage.fairway.is_in_sight(place, @marks[mark].point)
}

// A cell that may be some miles from the destination, by way of another.
pub data Lead { cell: Int, miles: F64, through: Int? = none }

pub fn is_nearer(a: Lead, b: Lead) -> Bool { a.miles < b.miles }

// Takes up the marks, and returns a lead to each open cell that has a berth. New ones spread out
// from those through the open cells, nearest first.
pub fn Guide.start_afresh(edit self) -> Heap<Lead> {
  @marks = [Mark { point: @survey.voyage.destination, miles: 0.0, next: none }]
  @mark_in = List.filled(@survey.cells.size, none)
  var leads = Heap<Lead>()
  for cell, found in @survey.cells {
    if found.has_berth and found.water is :open { leads.push(Lead { cell, miles: 0.0 }, is_nearer) }
  }

  leads
}

// Returns false once there are no more.
pub fn Guide.follow_some(edit self, edit leads: Heap<Lead>) -> Bool {
  for _ in 0..leads_per_batch {
    lead = leads.pop(is_nearer) else return false
    if @mark_in[lead.cell] is none { @follow(lead, edit leads) }
  }

  true
}

fn Guide.follow(edit self, lead: Lead, edit leads: Heap<Lead>) {
  cell = @survey.cells[lead.cell]
  (point, next) = (cell.area.middle(), @next_mark(cell))
  miles = @miles_by(next, point)

  // If land made the way longer than was hoped, another may be found first.
  if miles > lead.miles { return leads.push(Lead { ..lead, miles }, is_nearer) }

  @mark_in[lead.cell] = @marks.size
  @marks.push(Mark { point, miles, next })
  for other in cell.neighbors {
    if @survey.cells[other].water is :open and @mark_in[other] is none {
      hoped = @miles_by(next, @survey.cells[other].area.middle())
      leads.push(Lead { cell: other, miles: hoped }, is_nearer)
    }
  }
}

// A cell's way goes by a neighbor, or straight on to that one's next mark if it's in sight.
fn Guide.next_mark(self, cell: Cell) -> Int {
  point = cell.area.middle()
  var beside = cell.neighbors.filter_map(other => @mark_in[other])
  if cell.has_berth { beside.push(destination) }

  var marks = Set.of(beside.map(mark => @onward(mark)))
  marks.extend(beside)
  @best_first(marks.keys(), point)
      .first_where(mark => beside.has(mark) or @is_in_sight(mark, point))
    else panic("a neighbor led here")
}

// Returns how far it would be from a cell's middle by each neighbor's way, if no land were between.
pub fn Guide.miles_by_neighbors(self, cell: Int) -> List<F64> {
  point = @survey.cells[cell].area.middle()
  @survey.cells[cell].neighbors.filter_map(other => @miles_by(@onward(try @mark_in[other]), point))
}

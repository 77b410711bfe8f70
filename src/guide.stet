// About the shortest way by water from any place to the destination, keeping the offing.
//
// A way goes straight from mark to mark, and each mark is the middle of one of a survey's open
// cells. A shorter one may lie hidden in the cells that are in doubt. Those are halved wherever it
// could be much shorter, which draws the marks in to the headlands, and opens or shuts each gap.

import ./geo { Line, Point }
import ./survey { Cell, Survey }
import ./voyage { Voyage }
import ./waterway

// A short cut is looked for if it could save this share of its distance from the nearer end, and
// of `near_miles` more.
const share_worth_saving = 0.015
const near_miles = 4.0

// Far off the passage, it has to save this share of the detour to get there, too.
const share_of_detour = 0.05

// Any has to save this share of the way that's left, or every cluster of islets would be surveyed.
const share_of_way_left = 0.005

// A cell that's in doubt may reach this many times those miles from its middle.
const coarsest = 4.0

// One that reaches no further than this isn't halved for a short cut. A gap that it could hide is
// too tight for the search.
const finest_miles = 0.015

// A mile that's in doubt counts for this many, or every coast would seem worth hugging closer.
const doubt_weight = 1.1

// A place that's close to land looks this many cells away for a mark.
const rings_of_cells = 4

const cells_per_batch = 64
const leads_per_batch = 1024

// From here it's some miles to the destination, by way of the `next` mark. Only the destination
// has none.
pub data Mark { point: Point, miles: F64, next: Int? }

// The destination is the first mark. `mark_in` says which is in each cell, if a way leads from it.
pub type Guide { pub readonly survey: Survey, marks: List<Mark> = [], mark_in: List<Int?> = [] }

const destination = 0

// Returns none if there's no way from the start. `watch` is called as the work goes on, and stops
// it by failing.
pub fn survey_ways<E>(voyage: Voyage, watch: fn() fails E) -> Guide? fails E {
  var surveyor = Surveyor { guide: Guide { survey: Survey(voyage) } }
  while surveyor.does_a_batch() { watch() }
  if surveyor.stage is :shut { none } else { take surveyor.guide }
}

// Once there's a way at all, the stages from `laying_marks` go round until no short cut is left.
type Stage =
  | finding_a_way
  | laying_marks
  | measuring
  | grading
  | judging
  | halving_again
  | done
  | shut

// The work is done in batches, so that there's one loop for the proofs about cancels to follow.
type Surveyor {
  guide: Guide,
  stage: Stage = :finding_a_way,
  to_halve: List<Int> = [],
  leads: Heap<Lead> = Heap(),

  // The first of the cells that were last made, and the miles from the start by the marks.
  newest: Int = 0,
  length: F64 = 0.0,
}

// Returns false once there's no more to do.
fn Surveyor.does_a_batch(edit self) -> Bool {
  while @stage is not :done | :shut {
    if not @to_halve.is_empty() {
      for _ in 0..cells_per_batch { @guide.survey.halve(@to_halve.pop() else break) }
      return true
    }

    if @guide.follow_some(edit @leads) { return true }
    @stage = @advance()
  }

  false
}

// Sets out a stage's cells to halve or leads to follow, and returns the stage that comes after.
fn Surveyor.advance(edit self) -> Stage {
  newest = @guide.survey.indexes()[replace(edit @newest, @guide.survey.cells.size)..]
  match @stage {
    :finding_a_way => {
      @to_halve = waterway.doubts_on_likeliest_ways(@guide.survey) else return :shut
      if @to_halve.is_empty() { :laying_marks } else { :finding_a_way }
    }
    :laying_marks => {
      @leads = @guide.start_afresh()
      :measuring
    }
    :measuring => {
      (@length, @newest) = (@guide.length(), 0)
      :grading
    }
    :grading => {
      @to_halve = @in_doubt(newest).filter(cell => @guide.is_large(cell, @length))
      if not @to_halve.is_empty() { return :grading }
      if @guide.mark_in.size < @guide.survey.cells.size { @leads = @guide.start_afresh() }
      :judging
    }
    :judging => {
      @to_halve = @guide.short_cuts(@length)
      if @to_halve.is_empty() { :done } else { :halving_again }
    }
    :halving_again => {
      @to_halve = @in_doubt(newest)
      :laying_marks
    }
    :done | :shut => @stage
  }
}

fn Surveyor.in_doubt(self, cells: [Int]) -> List<Int> {
  cells.filter(cell => @guide.survey.cells[cell].water is :in_doubt)
}

fn Guide.length(self) -> F64 {
  start = @survey.voyage.start
  nearby = @survey.cells_at(start).filter_map(cell => @mark_in[cell]).first()
  @miles_by(@mark_from(start) else nearby else panic("a way leads from the start"), start)
}

// It's infinite if no way is known from there, as in a creek that leads nowhere.
pub fn Guide.miles_from(self, place: Point) -> F64 {
  @miles_by(@mark_from(place) else return F64.infinity(), place)
}

// The mark to make for from a place.
pub data Way { mark: Int, from: Point }

// Returns none if no way is known from there.
pub fn Guide.way_from(self, place: Point) -> Way? {
  Way { mark: try @mark_from(place), from: place }
}

// Returns the mark that's still to round, for a boat that has gone on a little since its way was
// found. It's quick, since it doesn't look at the chart. The mark's longitude is written as the
// boat's is, and it's infinitely far from the destination if no way was known.
pub fn Guide.mark_ahead(self, way: Way?, place: Point) -> Mark? {
  Way { mark, from } = way
    else return Mark { point: place, miles: F64.infinity(), next: destination }
  next = try @marks[mark].next
  sea = @survey.voyage.sea
  leg = Line {
    from: sea.seen_from(place, @marks[mark].point),
    to: sea.seen_from(place, @marks[next].point),
  }

  if not rounds(Line { from, to: place }, leg) { return Mark { ..@marks[mark], point: leg.from } }
  if next == destination { none } else { Mark { ..@marks[next], point: leg.to } }
}

// Says whether a run crosses the line of a leg, anywhere but past the leg's end.
fn rounds(run: Line, leg: Line) -> Bool {
  if leg.side_of(run.from).sign() == leg.side_of(run.to).sign() { return false }
  (first, last) = (run.side_of(leg.from), run.side_of(leg.to))
  first.sign() != last.sign() or first.abs() < last.abs()
}

fn Guide.miles_by(self, mark: Int, place: Point) -> F64 {
  place.miles_to(@marks[mark].point) + @marks[mark].miles
}

// Returns the mark to make for.
fn Guide.mark_from(self, place: Point) -> Int? {
  if @is_in_sight(destination, place) { return destination }

  var cells = Set.of(@survey.cells_at(place)), tried = Set.of([destination])
  for _ in 0..rings_of_cells {
    for cell in cells.keys() { cells.extend(@survey.cells[cell].neighbors) }

    var marks = List<Int>()
    for cell in cells {
      mark = @mark_in[cell] else continue
      for near in [@onward(@onward(mark)), @onward(mark), mark] {
        if tried.add(near) { marks.push(near) }
      }
    }

    if @best_first(marks, place).first_where(mark => @is_in_sight(mark, place)) is some(mark) {
      return mark
    }
  }

  none
}

fn Guide.onward(self, mark: Int) -> Int { @marks[mark].next else mark }

fn Guide.best_first(self, marks: [Int], place: Point) -> List<Int> {
  marks.map(mark => (@miles_by(mark, place), mark)).sorted_by(way => way.0).map(way => way.1)
}

fn Guide.is_in_sight(self, mark: Int, place: Point) -> Bool {
  @survey.voyage.fairway.is_in_sight(place, @marks[mark].point)
}

// A cell that may be some miles from the destination, by way of another.
data Lead { cell: Int, miles: F64, through: Int? = none }

fn is_nearer(a: Lead, b: Lead) -> Bool { a.miles < b.miles }

// Takes up the marks, and returns a lead to each open cell that has a berth. New ones spread out
// from those through the open cells, nearest first.
fn Guide.start_afresh(edit self) -> Heap<Lead> {
  @marks = [Mark { point: @survey.voyage.destination, miles: 0.0, next: none }]
  @mark_in = List.filled(@survey.cells.size, none)
  var leads = Heap<Lead>()
  for cell, found in @survey.cells {
    if found.has_berth and found.water is :open { leads.push(Lead { cell, miles: 0.0 }, is_nearer) }
  }

  leads
}

// Returns false once there are no more.
fn Guide.follow_some(edit self, edit leads: Heap<Lead>) -> Bool {
  for _ in 0..leads_per_batch {
    lead = leads.pop(is_nearer) else return false
    if @mark_in[lead.cell] is none { @follow(lead, edit leads) }
  }

  true
}

fn Guide.follow(edit self, lead: Lead, edit leads: Heap<Lead>) {
  cell = @survey.cells[lead.cell]
  (point, next) = (cell.area.middle(), @next_mark(cell))
  miles = @miles_by(next, point)

  // If land made the way longer than was hoped, another may be found first.
  if miles > lead.miles { return leads.push(Lead { ..lead, miles }, is_nearer) }

  @mark_in[lead.cell] = @marks.size
  @marks.push(Mark { point, miles, next })
  for other in cell.neighbors {
    if @survey.cells[other].water is :open and @mark_in[other] is none {
      hoped = @miles_by(next, @survey.cells[other].area.middle())
      leads.push(Lead { cell: other, miles: hoped }, is_nearer)
    }
  }
}

// A cell's way goes by a neighbor, or straight on to that one's next mark if it's in sight.
fn Guide.next_mark(self, cell: Cell) -> Int {
  point = cell.area.middle()
  var beside = cell.neighbors.filter_map(other => @mark_in[other])
  if cell.has_berth { beside.push(destination) }

  var marks = Set.of(beside.map(mark => @onward(mark)))
  marks.extend(beside)
  @best_first(marks.keys(), point)
      .first_where(mark => beside.has(mark) or @is_in_sight(mark, point))
    else panic("a neighbor led here")
}

// Returns how many miles a short cut has to save at a place, on a passage of some length.
fn Guide.worth_saving(self, place: Point, length: F64) -> F64 {
  voyage = @survey.voyage
  (made, left) = (place.miles_to(voyage.start), place.miles_to(voyage.destination))
  share_worth_saving * (min(made, left) + near_miles)
    + share_of_detour * max(0.0, made + left - length)
}

// Says whether a cell is too large to judge a short cut by.
fn Guide.is_large(self, cell: Int, length: F64) -> Bool {
  area = @survey.cells[cell].area
  area.reach(area.middle().narrowing()) > coarsest * @worth_saving(area.middle(), length)
}

// Spreads on through the cells that have no mark, as if they were all open. Returns those in doubt
// on each way that comes out again well ahead of the marks, and the large open cells beside them.
fn Guide.short_cuts(self, length: F64) -> List<Int> {
  var leads = Heap<Lead>(), to_beat = List.filled(@survey.cells.size, 0.0)
  for cell in @survey.indexes() {
    if @mark_in[cell] is not none { continue }
    ways = @miles_by_neighbors(cell)
    miles = ways.min_by(way => way) else continue
    to_beat[cell] = ways.max_by(way => way) else miles
    toll = @worth_saving(@survey.cells[cell].area.middle(), length) + share_of_way_left * miles
    leads.push(Lead { cell, miles: miles + toll }, is_nearer)
  }

  var followed: List<Lead?> = List.filled(@survey.cells.size, none), cuts = Set<Int>()
  while leads.pop(is_nearer) is some(lead) {
    if followed[lead.cell] is not none { continue }
    followed[lead.cell] = lead
    if lead.miles < to_beat[lead.cell] {
      var back: Int? = lead.cell
      while back is some(cell) and cuts.add(cell) { back = followed[cell]?.through }
    }

    point = @survey.cells[lead.cell].area.middle()
    for cell in @survey.cells[lead.cell].neighbors {
      if @mark_in[cell] is none and followed[cell] is none {
        miles = lead.miles + doubt_weight * point.miles_to(@survey.cells[cell].area.middle())
        leads.push(Lead { cell, miles, through: lead.cell }, is_nearer)
      }
    }
  }

  // The marks may only go the long way because the middle of a large open cell is far off.
  beside = Set.of(cuts.keys().flat_map(cell => copy @survey.cells[cell].neighbors))
  cuts.keys().filter(cell => is_in_doubt_beyond(@survey.cells[cell], finest_miles))
    + beside.keys().filter(cell => @mark_in[cell] is not none and @is_large(cell, length))
}

// Says whether a cell is in doubt, and reaches more than some miles from its middle.
fn is_in_doubt_beyond(cell: Cell, miles: F64) -> Bool {
  cell.water is :in_doubt and cell.area.reach(cell.area.middle().narrowing()) > miles
}

// Returns how far it would be from a cell's middle by each neighbor's way, if no land were between.
fn Guide.miles_by_neighbors(self, cell: Int) -> List<F64> {
  point = @survey.cells[cell].area.middle()
  @survey.cells[cell].neighbors.filter_map(other => @miles_by(@onward(try @mark_in[other]), point))
}

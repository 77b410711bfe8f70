// Makes a guide to the ways by water, or finds that land and the offing leave none. Its job is to
// choose which of a survey's cells to halve.
//
// First it looks for any way. Where the likeliest goes through cells that are in doubt, they're
// halved, until there's no way left or there's one with no doubt in it. So a way is only found to
// be shut if there's none, and may not be if it's only just shut.
//
// Then it looks for short cuts, which may lie hidden in the cells that are still in doubt. Those
// are halved wherever the way could be much shorter. That draws the guide's marks in to the
// headlands, and opens or shuts each gap.

import ./geo { Point }
import ./guide { Guide, Lead, is_nearer }
import ./survey { Cell, Survey }
import ./voyage { Voyage }

// A short cut is looked for if it could save this share of its distance from the nearer end, and
// of `near_miles` more.
const share_worth_saving = 0.015
const near_miles = 4.0

// Far off the passage, it has to save this share of the detour to get there, too.
const share_of_detour = 0.05

// Any has to save this share of the way that's left, or every cluster of islets would be surveyed.
const share_of_way_left = 0.005

// A cell that's in doubt may reach this many times those miles from its middle.
const coarsest = 4.0

// One that reaches no further than this isn't halved for a short cut. A gap that it could hide is
// too tight for the search.
const finest_miles = 0.015

// A mile that's in doubt counts for this many, or every coast would seem worth hugging closer.
const doubt_weight = 1.1

const cells_per_batch = 64

// Returns none if there's no way from the start. `watch` is called as the work goes on, and stops
// it by failing.
pub fn make_guide<E>(voyage: Voyage, watch: fn() fails E) -> Guide? fails E {
  var surveyor = Surveyor { guide: Guide(voyage) }
  while surveyor.does_a_batch() { watch() }
  if surveyor.stage is :shut { none } else { take surveyor.guide }
}

// Once there's a way at all, the stages from `laying_marks` go round until no short cut is left.
type Stage =
  | finding_a_way
  | laying_marks
  | measuring
  | grading
  | judging
  | halving_again
  | done
  | shut

// The work is done in batches, so that there's one loop for the proofs about cancels to follow.
type Surveyor {
  guide: Guide,
  stage: Stage = :finding_a_way,
  to_halve: List<Int> = [],
  leads: Heap<Lead> = Heap(),

  // The first of the cells that were last made, and the miles from the start by the marks.
  newest: Int = 0,
  length: F64 = 0.0,
}

// Returns false once there's no more to do.
fn Surveyor.does_a_batch(edit self) -> Bool {
  while @stage is not :done | :shut {
    if not @to_halve.is_empty() {
      for _ in 0..cells_per_batch { @guide.survey.halve(@to_halve.pop() else break) }
      return true
    }

    if @guide.follow_some(edit @leads) { return true }
    @stage = @advance()
  }

  false
}

// Sets out a stage's cells to halve or leads to follow, and returns the stage that comes after.
fn Surveyor.advance(edit self) -> Stage {
  newest = @guide.survey.indexes()[replace(edit @newest, @guide.survey.cells.size)..]
  match @stage {
    :finding_a_way => {
      @to_halve = doubts_on_likeliest_ways(@guide.survey) else return :shut
      if @to_halve.is_empty() { :laying_marks } else { :finding_a_way }
    }
    :laying_marks => {
      @leads = @guide.start_afresh()
      :measuring
    }
    :measuring => {
      (@length, @newest) = (@guide.length(), 0)
      :grading
    }
    :grading => {
      @to_halve = @in_doubt(newest).filter(cell => @is_large(cell))
      if not @to_halve.is_empty() { return :grading }
      if @guide.is_out_of_date() { @leads = @guide.start_afresh() }
      :judging
    }
    :judging => {
      @to_halve = @short_cuts()
      if @to_halve.is_empty() { :done } else { :halving_again }
    }
    :halving_again => {
      @to_halve = @in_doubt(newest)
      :laying_marks
    }
    :done | :shut => @stage
  }
}

fn Surveyor.in_doubt(self, cells: [Int]) -> List<Int> {
  cells.filter(cell => @guide.survey.cells[cell].water is :in_doubt)
}

// The likeliest ways are those through the fewest cells that are in doubt. Returns all such cells
// on them, or none if there's no way.
fn doubts_on_likeliest_ways(survey: Survey) -> List<Int>? {
  counts = counts_from_start(survey)
  berths = survey.indexes().filter(index => survey.cells[index].has_berth)
  fewest = try berths.filter_map(index => counts[index]).min()

  // This goes back from the berths, by each step that's on such a way.
  var waiting = berths.filter(index => counts[index] == fewest), doubts = List<Int>()
  var is_found = List.filled(survey.cells.size, false)
  while waiting.pop() is some(index) {
    if replace(edit is_found[index], true) { continue }
    cell = survey.cells[index]
    if cell.water is :in_doubt { doubts.push(index) }
    for other in cell.neighbors {
      if counts[other].map(count => count + doubt(cell)) == counts[index] { waiting.push(other) }
    }
  }

  doubts
}

// Returns the fewest cells in doubt on a way to each cell, or none where no way leads.
fn counts_from_start(survey: Survey) -> List<Int?> {
  var counts: List<Int?> = List.filled(survey.cells.size, none)
  var waiting = Deque<(Int, Int)>()
  for index in survey.cells_at(survey.voyage.start) { waiting.push_back((index, 0)) }

  // Each entry has the count before its own cell, and the lowest are in front.
  while waiting.pop_front() is some((index, before)) {
    if counts[index] is not none { continue }
    cell = survey.cells[index]
    count = before + doubt(cell)
    counts[index] = count
    for other in cell.neighbors {
      if counts[other] is not none { continue }
      if count == before {
        waiting.push_front((other, count))
      } else {
        waiting.push_back((other, count))
      }
    }
  }

  counts
}

fn doubt(cell: Cell) -> Int {
  if cell.water is :in_doubt { 1 } else { 0 }
}

// Returns how many miles a short cut has to save at a place.
fn Surveyor.worth_saving(self, place: Point) -> F64 {
  voyage = @guide.survey.voyage
  (made, left) = (place.miles_to(voyage.start), place.miles_to(voyage.destination))
  share_worth_saving * (min(made, left) + near_miles)
    + share_of_detour * max(0.0, made + left - @length)
}

// Says whether a cell is too large to judge a short cut by.
fn Surveyor.is_large(self, cell: Int) -> Bool {
  area = @guide.survey.cells[cell].area
  area.reach(area.middle().narrowing()) > coarsest * @worth_saving(area.middle())
}

// Spreads on through the cells that have no mark, as if they were all open. Returns those in doubt
// on each way that comes out again well ahead of the marks, and the large open cells beside them.
fn Surveyor.short_cuts(self) -> List<Int> {
  survey = @guide.survey
  var leads = Heap<Lead>(), to_beat = List.filled(survey.cells.size, 0.0)
  for cell in survey.indexes() {
    if @guide.has_mark(cell) { continue }
    ways = @guide.miles_by_neighbors(cell)
    miles = ways.min_by(way => way) else continue
    to_beat[cell] = ways.max_by(way => way) else miles
    toll = @worth_saving(survey.cells[cell].area.middle()) + share_of_way_left * miles
    leads.push(Lead { cell, miles: miles + toll }, is_nearer)
  }

  var followed: List<Lead?> = List.filled(survey.cells.size, none), cuts = Set<Int>()
  while leads.pop(is_nearer) is some(lead) {
    if followed[lead.cell] is not none { continue }
    followed[lead.cell] = lead
    if lead.miles < to_beat[lead.cell] {
      var back: Int? = lead.cell
      while back is some(cell) and cuts.add(cell) { back = followed[cell]?.through }
    }

    point = survey.cells[lead.cell].area.middle()
    for cell in survey.cells[lead.cell].neighbors {
      if not @guide.has_mark(cell) and followed[cell] is none {
        miles = lead.miles + doubt_weight * point.miles_to(survey.cells[cell].area.middle())
        leads.push(Lead { cell, miles, through: lead.cell }, is_nearer)
      }
    }
  }

  // The marks may only go the long way because the middle of a large open cell is far off.
  beside = Set.of(cuts.keys().flat_map(cell => copy survey.cells[cell].neighbors))
  cuts.keys().filter(cell => is_in_doubt_beyond(survey.cells[cell], finest_miles))
    + beside.keys().filter(cell => @guide.has_mark(cell) and @is_large(cell))
}

// Says whether a cell is in doubt, and reaches more than some miles from its middle.
fn is_in_doubt_beyond(cell: Cell, miles: F64) -> Bool {
  cell.water is :in_doubt and cell.area.reach(cell.area.middle().narrowing()) > miles
}

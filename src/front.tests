import ./guide { Mark }
import ./invented { point }

fn kept(entrants: [Entrant], detail: Detail = :coarse) -> Set<Int> {
  prune(entrants, point(0.0, 0.0), point(100.0, 0.0), detail)
}

// A boat at each whole mile of a square that reaches 30 miles each way from the start.
fn square() -> List<Entrant> {
  List.filled_by(61 * 61, i => Entrant {
    point: point(F64(i % 61 - 30), F64(i / 61 - 30)),
    handicap: 0.0,
  })
}

test "the front stays alive on every side, and behind itself" {
  fleet = square()
  survivors = kept(fleet).map(i => fleet[i].point)
  expect survivors.size < 200
  expect survivors.has(point(30.0, 0.0))

  (east, north) = (each(-30.0, 0.0, 30.0), each(-30.0, 0.0, 30.0))
  expect survivors.any(survivor => survivor.miles_to(point(east, north)) < 3.0)
}

test "of two boats that are nearly level, the one with less of a handicap is kept" {
  far = [Entrant { point: point(-50.0, -50.0), handicap: 0.0 }]
  steady = Entrant { point: point(20.0, 0.0), handicap: 0.0 }
  expect not kept(far + [steady, Entrant { point: point(20.2, 0.0), handicap: 0.25 }]).has(2)
  expect kept(far + [steady, Entrant { point: point(20.3, 0.0), handicap: 0.25 }]).has(2)
}

test "a fleet is never pruned to nothing" (entrants: List<Entrant>) {
  expect kept(entrants, each(Detail.coarse, :coarse_by_fuel)).is_empty() == entrants.is_empty()
}

test "a boat that loses every contest is kept if it has more fuel" {
  far = Entrant { point: point(-50.0, -50.0), handicap: 0.0 }
  ahead = Entrant { point: point(20.0, 0.0), handicap: 0.0, fuel: 5.0 }
  fuel = each(4.0, 5.0, 6.0)
  behind = Entrant { point: point(20.0, 0.0), handicap: 1.0, fuel }
  expect kept([far, ahead, behind], :coarse_by_fuel).has(2) == (fuel > 5.0)
}

test "a boat that has come further round the land is kept, though it wins no other contest" {
  mark = Mark { point: point(50.0, 50.0), miles: 80.0, next: 0 }
  fleet = square().map(boat => Entrant { ..boat, ahead: :mark(Mark { ..mark, miles: 200.0 }) })
  leader = Entrant { point: point(3.3, 3.3), handicap: 0.0, ahead: :mark(mark) }
  expect kept(fleet + [leader]).has(fleet.size)
  expect not kept(square() + [Entrant { ..leader, ahead: :destination }]).has(fleet.size)
}

test "a boat with no known way only wins by water if no boat has one" {
  first = Entrant { point: point(3.3, 3.3), handicap: 0.0, ahead: :unknown }
  expect not kept([first] + square()).has(0)
  expect kept([first] + square().map(boat => Entrant { ..boat, ahead: :unknown })).has(0)
}

// Why the offing holds at each place on a piece that passes its audit.

part of offing

spec fn Rule.holds_on(self, piece: Piece, edge: Line) -> Bool {
  every pair: Pair {
    if piece.has(pair.place_on(piece.line)) { @holds_for(piece.line, edge, pair) }
  }
}

spec fn Pair.place_on(self, run: Line) -> Place {
  Place { line: run, parts: @on_run, whole: @whole }
}

proof fn holds_on_a_clear_piece(rule: Rule, piece: Piece, edge: Line) {
  require piece.is_clear_of(edge, rule.most_needed(piece), scale_of(piece.line))

  claim rule.holds_on(piece, edge)

  prove every pair: Pair {
    if piece.has(pair.place_on(piece.line)) { rule.holds_for(piece.line, edge, pair) }
  } by {
    spec (place, needed, scale) =
      (pair.place_on(piece.line), rule.most_needed(piece), scale_of(piece.line))
    if 0 <= pair.on_edge <= pair.whole {
      needs_no_more_than_its_piece(rule, piece, place)
      clearance.is_clear_all_along(piece, place, edge, pair.on_edge, needed, scale)
      clearance.is_clear_by_less(place, edge, pair.on_edge, needed, rule.offing_at(place), scale)
    }
  }
}

proof fn needs_no_more_than_its_piece(rule: Rule, piece: Piece, place: Place) {
  require piece.has(place)

  claim 0 <= rule.offing_at(place) <= rule.most_needed(piece)

  // Each circle that eases the piece's offing has the place in it too.
  prove rule.offing_at(place) <= rule.most_needed(piece) by {
    is_near_if_surrounded(rule.start, piece, place, harbor)
    is_near_if_surrounded(rule.start, piece, place, 2 * rule.asked)
    is_near_if_surrounded(rule.start, piece, place, rule.start.pilotage)

    // The destination has the same three circles.
    is_near_if_surrounded(rule.destination, piece, place, harbor)
    is_near_if_surrounded(rule.destination, piece, place, 2 * rule.asked)
    is_near_if_surrounded(rule.destination, piece, place, rule.destination.pilotage)  // Likewise.
  }
}

proof fn is_near_if_surrounded(end: End, piece: Piece, place: Place, distance: Int) {
  require piece.has(place), 0 <= distance <= geo.degree - slack

  claim if end.surrounds(piece, distance) { end.is_near(place, distance) }

  clearance.is_within_all_along(
    piece,
    place,
    distance + slack,
    end.point.beside(piece.line.from),
    end.scale,
  )
}

proof fn holds_outside_the_box(rule: Rule, run: Line, edge: Line, pair: Pair) {
  claim edge.bounds().overlaps(rule.box_around(run)) or rule.holds_for(run, edge, pair)

  if not edge.bounds().overlaps(rule.box_around(run)) and not rule.holds_for(run, edge, pair) {
    spec (place, most, scale) = (pair.place_on(run), max(rule.asked, cable), scale_of(run))
    clearance.is_clear_outside_the_box(place, edge, pair.on_edge, most, scale)
    clearance.is_clear_by_less(place, edge, pair.on_edge, most, rule.offing_at(place), scale)
  }
}

proof fn holds_off_a_far_edge(rule: Rule, run: Line, edge: Line) {
  require not edge.bounds().overlaps(rule.box_around(run))

  claim rule.holds_off(run, edge)

  prove every pair: Pair { rule.holds_for(run, edge, pair) } by {
    holds_outside_the_box(rule, run, edge, pair)
  }
}

// A track that keeps a rule also keeps one that eases the offing more.
pub proof fn holds_when_eased(strict: Rule, eased: Rule, chart: Chart, track: [Fix]) {
  require strict.is_as_strict_as(eased), strict.holds(chart, track)

  claim eased.holds(chart, track)

  prove every i in 1..track.size {
    every edge in chart.edges { eased.holds_off(run_to(chart, track, i), edge.line) }
  } by {
    holds_off_when_eased(strict, eased, run_to(chart, track, i), edge.line)
  }
}

proof fn holds_off_when_eased(strict: Rule, eased: Rule, run: Line, edge: Line) {
  require strict.is_as_strict_as(eased), strict.holds_off(run, edge)

  claim eased.holds_off(run, edge)

  prove every pair: Pair { eased.holds_for(run, edge, pair) } by {
    spec place = pair.place_on(run)
    if pair.whole > 0 and 0 <= pair.on_run <= pair.whole and 0 <= pair.on_edge <= pair.whole {
      clearance.is_clear_by_less(
        place,
        edge,
        pair.on_edge,
        strict.offing_at(place),
        eased.offing_at(place),
        scale_of(run),
      )
    }
  }
}

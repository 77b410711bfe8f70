// The helms that are worth trying for one of the search's boats.

import ./geo { Vector }
import ./node { Node, inshore_miles }
import ./sailing { Heading, Helm, heading_of }
import ./sea { Fix, Weather }
import ./throttle
import ./voyage { Voyage }

// Headings are tried this many degrees apart, along with a few that are chosen for the moment.
const fan_degrees = 10
const fan: List<Heading> = List.filled_by(360 / fan_degrees, i => i * fan_degrees)

// A board lasts for a whole step. So with under `inshore_miles` of water to each side, a boat may
// shorten one by pinching this many degrees.
const pinches = [2.5, 5.0, 7.5]

// A boat makes next to no way if its speed is no more than this share of a beam reach's.
const stalled_share = 0.03

// The helm is to be held for some seconds, and `weather` is the boat's weather for those.
//
// The present helm comes first, since the first of several boats that are level is the one kept.
pub fn choices(voyage: Voyage, node: Node, weather: Weather, seconds: Int) -> List<Helm> {
  var helms: List<Helm> = [node.helm]
  helms.push_unique(:heave_to)
  add_headings(edit helms, voyage, node, weather, seconds)
  if throttle.motoring_wind(voyage, node) is not none {
    add_engine(edit helms, voyage, node, weather)
  } else if node.helm is :motor(_) {
    _ = helms.remove(0)
  }

  helms
}

// Adds the headings to sail, and takes out any that would leave the boat in irons.
fn add_headings(
  edit helms: List<Helm>,
  voyage: Voyage,
  node: Node,
  weather: Weather,
  seconds: Int,
) {
  eye = weather.wind.times(-1.0).bearing()
  (beat, run) = voyage.yacht.best_angles(weather.wind.length())
  for bearing in [
    course_to_steer(voyage, node.fix, weather, heading => :steer(heading)),
    eye - beat,
    eye + beat,
    eye - run,
    eye + run,
  ] {
    helms.push_unique(:steer(heading_of(bearing)))
  }

  // The fan has no heading twice, so each is only looked for among those few.
  chosen = helms.size
  for heading in fan {
    if not helms[..chosen].has(:steer(heading)) { helms.push(:steer(heading)) }
  }

  if (node.is_inshore or node.parent is none)
      and voyage.fairway.is_hemmed_in(node.fix.point, inshore_miles) {
    for angle in pinches.map(pinch => beat - pinch) {
      helms.push_unique(:steer(heading_of(eye - angle)))
      helms.push_unique(:steer(heading_of(eye + angle)))
    }
  }

  helms.retain(helm => {
    :steer(heading) = helm else return true
    beat <= off_the_wind(heading, eye) <= run
      or not is_in_irons(voyage, node, helm, weather, seconds)
  })
}

fn add_engine(edit helms: List<Helm>, voyage: Voyage, node: Node, weather: Weather) {
  for heading in [course_to_motor(voyage, node.fix, weather)] + fan {
    // Where the sails give nothing, the engine takes their place. Heaving to is still a choice.
    speed = speed_under(voyage, :steer(heading), weather)
    if speed == 0.0 { helms.retain(helm => helm != :steer(heading)) }

    // At the start, even an engine that's slower than the sails may save drifting through a turn.
    if speed < voyage.yacht.motor.speed or node.parent is none {
      helms.push_unique(:motor(heading))
    }
  }
}

// Returns the helms to go on under for some seconds, once the engine has been stopped if it was
// running, or started if it wasn't.
pub fn after_switching(voyage: Voyage, node: Node, seconds: Int) -> List<Helm> {
  weather = node.weather_for(voyage, seconds)
  if node.is_running { return [make_sail(voyage, node.helm, weather)] }

  // The boat motors for the destination, or on as it was heading.
  var headings: List<Heading> = [course_to_motor(voyage, node.fix, weather)]
  if node.helm is :steer(heading) { headings.push_unique(heading) }
  headings.retain(way => speed_under(voyage, :steer(way), weather) < voyage.yacht.motor.speed)
  headings.map(way => Helm.motor(way))
}

// Returns the helm that gains the most under sail along the heading that was being motored.
pub fn make_sail(voyage: Voyage, motored: Helm, weather: Weather) -> Helm {
  :motor(heading) = motored else panic("only an engine stops")
  eye = weather.wind.times(-1.0).bearing()
  (beat, _) = voyage.yacht.best_angles(weather.wind.length())
  helms: List<Helm> = [
    :heave_to,
    :steer(heading),
    :steer(heading_of(eye - beat)),
    :steer(heading_of(eye + beat)),
  ]
  ahead = Vector.toward(F64(heading))
  helms.max_by(helm => sailing.velocity(voyage.yacht, helm, weather).dot(ahead))
    else panic("there are four")
}

// Says whether a heading would give next to no way halfway through some seconds, and at their start
// and end too. That's a wait in disguise.
fn is_in_irons(voyage: Voyage, node: Node, helm: Helm, halfway: Weather, seconds: Int) -> Bool {
  is_stalled(voyage, helm, halfway)
    and [0, seconds].all(later => is_stalled(voyage, helm, node.weather_in(voyage, later)))
}

fn off_the_wind(heading: Heading, eye: F64) -> F64 {
  angle = (F64(heading) - eye).abs()
  min(angle, (360.0 - angle).abs())
}

fn is_stalled(voyage: Voyage, helm: Helm, weather: Weather) -> Bool {
  speed_under(voyage, helm, weather)
    <= stalled_share * voyage.yacht.speed(90.0, weather.wind.length())
}

// Returns the knots through the water.
pub fn speed_under(voyage: Voyage, helm: Helm, weather: Weather) -> F64 {
  sailing.velocity(voyage.yacht, helm, weather).minus(weather.current).length()
}

fn course_to_motor(voyage: Voyage, fix: Fix, weather: Weather) -> Heading {
  heading_of(course_to_steer(voyage, fix, weather, heading => :motor(heading)))
}

// Returns the bearing to steer for the destination, allowing for the current across the way.
fn course_to_steer(
  voyage: Voyage,
  fix: Fix,
  weather: Weather,
  helm_for: fn(Heading) -> Helm,
) -> F64 {
  bearing = fix.point.offset_to(voyage.goal(fix.point), fix.point.narrowing()).bearing()
  speed = speed_under(voyage, helm_for(heading_of(bearing)), weather)
  set = Vector.toward(bearing).cross(weather.current)
  if set.abs() < speed { bearing - (set / speed).asin().to_degrees() } else { bearing }
}

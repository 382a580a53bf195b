// Moves the cloth toward where it should lie, with a little spring.
import ./pose { Place, Pose }

const stiffness = 190.0
const damping = 20.0
const seconds_to_sew = 0.35
const seconds_to_heal = 0.9

// A spring that's moved by longer steps than this can fly apart.
const longest_step = 0.01

pub type Motion { pub readonly pose: Pose, left_speeds: List<Place>, right_speeds: List<Place> }

pub fn Motion.new(take pose: Pose) -> Motion {
  still = List.filled(pose.left.size, Place {})
  Motion { pose, left_speeds: still, right_speeds: still }
}

// Ends exactly at `target`, so that callers can tell when to stop.
pub fn Motion.advance(edit self, target: Pose, seconds: F64) {
  var remaining = seconds
  while remaining > 0.0 {
    step = min(remaining, longest_step)
    pull(edit @pose.left, edit @left_speeds, target.left, step)
    pull(edit @pose.right, edit @right_speeds, target.right, step)
    remaining -= step
  }

  @pose.healed = min(@pose.healed + seconds / seconds_to_heal, target.healed)
}

fn pull(edit places: List<Place>, edit speeds: List<Place>, targets: [Place], seconds: F64) {
  for row, target in targets {
    speeds[row] += ((target - places[row]) * stiffness - speeds[row] * damping) * seconds
    sewn = min(places[row].sewn + seconds / seconds_to_sew, target.sewn)
    is_settled = length(target - places[row]) < 0.03 and length(speeds[row]) < 0.3
    places[row] = Place {
      ..if is_settled { target } else { places[row] + speeds[row] * seconds },
      sewn,
    }

    if is_settled { speeds[row] = Place {} }
  }
}

fn length(offset: Place) -> F64 { offset.x.abs() + offset.y.abs() }

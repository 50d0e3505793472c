// How long a crew takes to carry a ladle across the floor. It follows the aisles, and so never cuts
// a corner.
import ./units { Position }

// Metres a minute.
pub type Pace = Int where 1 <= it <= 600

pub const usual_pace: Pace = 50

// The claims' own definition of "there's time to walk there".
pub spec fn can_walk(from: Position, to: Position, pace: Pace, seconds: Int) -> Bool {
  across = max(from.x_m, to.x_m) - min(from.x_m, to.x_m)
  along = max(from.y_m, to.y_m) - min(from.y_m, to.y_m)
  (across + along) * 60 <= pace * seconds
}

pub fn seconds_between(from: Position, to: Position, pace: Pace) -> Size {
  claim every seconds: Int { (seconds >= result) == can_walk(from, to, pace, seconds) }

  metres = (to.x_m - from.x_m).abs() + (to.y_m - from.y_m).abs()
  (metres * 60).ceil_div(pace)
}

expect seconds_between(Position { x_m: 5, y_m: 5 }, Position { x_m: 5, y_m: 5 }, 50) == 0
expect seconds_between(Position { x_m: 0, y_m: 0 }, Position { x_m: -30, y_m: 20 }, 50) == 60
expect seconds_between(Position { x_m: 0, y_m: 0 }, Position { x_m: 0, y_m: 1 }, 50) == 2

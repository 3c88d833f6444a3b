// A slow model of the map, for tests to compare it with. It's written from README.md and NOTES.md,
// and uses the program's types but calls none of its code.
import ./evidence { Finding, SquareState }
import ./fire_map { Sighting }
import ./grid { Position }

pub data Model { log: List<Sighting> = [], required: Int = 3, revisit_hours: Int = 24 }

// What a square's observations say about it.
pub data Ground {
  state: SquareState = :unvisited,
  last_seen_at: Moment? = none,
  last_burning_at: Moment? = none,
  clear_checks: Int = 0,
}

// Goes through the observations in order of time, as if each had arrived at once.
pub fn Model.ground(self, at: Position) -> Ground {
  here = @log.filter(it => it.x == at.x and it.y == at.y)
  var ground = Ground {}
  for time in Set.of(here.map(it => it.seen_at)).keys().sorted() {
    found: List<Finding> = here.filter(it => it.seen_at == time).map(it => it.finding)
    ground.last_seen_at = time
    if found.has(:burning) or found.has(:smoldering) {
      ground.state = if found.has(:burning) { :burning } else { :smoldering }
      ground.last_burning_at = time
      ground.clear_checks = 0
    } else {
      ground.clear_checks += 1
      ground.state = match ground.state {
        :unvisited | :clear => :clear
        else => if ground.clear_checks >= @required { :out } else { :cooling }
      }
    }
  }

  ground
}

pub fn Model.visited(self) -> List<Position> {
  Set.of(@log.map(it => Position { x: it.x, y: it.y })).keys().sorted()
}

pub fn Model.on_fire(self) -> List<Position> {
  @visited().filter(at => @ground(at).state is :burning | :smoldering | :cooling)
}

// The places that are due for another look, each with the time that it fell due.
pub fn Model.due(self, now: Moment) -> List<(Moment, Position)> {
  @on_fire()
    .map(at => ((@ground(at).last_seen_at else panic("it's on fire")) + 1h * @revisit_hours, at))
    .filter(((due_at, _)) => due_at <= now)
    .sorted()
}

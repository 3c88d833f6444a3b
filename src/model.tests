// A slow model of the map, for tests to compare it with. It's written from README.md and NOTES.md,
// and uses the program's types but calls none of its code.
import ./evidence { Finding, SquareState }
import ./fire_map { Sighting }
import ./grid { Position }

pub data Model { log: List<Sighting> = [], required: Int = 3 }

// What a square's observations say about it.
pub data Ground {
  state: SquareState = :unvisited,
  last_seen_at: Moment? = none,
  last_burning_at: Moment? = none,
  clear_checks: Int = 0,
}

// Goes through the observations in order of time, as if each had arrived at once.
pub fn Model.ground(self, at: Position) -> Ground {
  here = @log.filter(it => it.x == at.x and it.y == at.y)
  var ground = Ground {}
  for time in Set.of(here.map(it => it.seen_at)).keys().sorted() {
    found: List<Finding> = here.filter(it => it.seen_at == time).map(it => it.finding)
    ground.last_seen_at = time
    if found.has(:burning) or found.has(:smoldering) {
      ground.state = if found.has(:burning) { :burning } else { :smoldering }
      ground.last_burning_at = time
      ground.clear_checks = 0
    } else {
      ground.clear_checks += 1
      ground.state = match ground.state {
        :unvisited | :clear => :clear
        else => if ground.clear_checks >= @required { :out } else { :cooling }
      }
    }
  }

  ground
}

pub fn Model.visited(self) -> List<Position> {
  Set.of(@log.map(it => Position { x: it.x, y: it.y })).keys().sorted()
}

pub fn Model.on_fire(self) -> List<Position> {
  @visited().filter(at => @ground(at).state is :burning | :smoldering | :cooling)
}

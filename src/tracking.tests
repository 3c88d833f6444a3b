import ./evidence { Finding }
import ./fire_map { Sighting }
import ./state { Policy }

// Makes one upload for each picture of some squares, a day apart. A # is flames, and a c is a clear
// check, of which one is enough. A / starts the next row.
fn after_uploads(pictures: [Str]) -> State {
  var state = State.new()
  state.policy.required_checks = 1
  for day, picture in pictures {
    var sightings = List<Sighting>()
    seen_at = Moment.epoch() + 24h * day
    for y, row in picture.split('/').list() {
      for x, byte in row.bytes {
        if byte == '.' { continue }
        finding: Finding = if byte == '#' { :burning } else { :clear }
        sightings.push(Sighting { x, y, seen_at, finding })
      }
    }

    _ = fire_map.record(edit state, sightings, "ani", seen_at)
  }

  state
}

// Shows the id of each square's fire in the top row, and then the history.
fn outcome(pictures: [Str]) -> Text {
  state = after_uploads(pictures)
  var text = ""
  for x in 0..pictures[0].cut('/').0.size {
    text.add(if state.square(Position { x, y: 0 }).fire is some(id) { "{id}" } else { "." })
  }

  for event in state.events.all().values() {
    text.add(match event.change {
      :started => ", {event.fire} started"
      :joined(into) => ", {event.fire} joined {into}"
      :split(from) => ", {event.fire} split from {from}"
      :went_out => ", {event.fire} went out"
      :rekindled => ", {event.fire} rekindled"
    })
  }

  text
}

test "a fire keeps its identity as it grows, shrinks and moves" {
  expect outcome(["#..", ".##"]) == "111, 1 started"
  expect outcome(["###", "c.c"]) == ".1., 1 started"
  expect outcome(["#..", "c#.", ".c#"]) == "..1, 1 started"
  expect outcome(["##", "c.", ".c"]) == ".., 1 started, 1 went out"
}

test "when fires join, the largest keeps its name, or the oldest in a tie" {
  expect outcome(["#...", "..##", ".#.."]) == "2222, 1 started, 2 started, 1 joined 2"
  expect outcome(["..#", "#..", ".#."]) == "111, 1 started, 2 started, 2 joined 1"
  expect outcome(["#.#.#", ".#.#."])
    == "11111, 1 started, 2 started, 3 started, 2 joined 1, 3 joined 1"
}

test "what a fire gains in the upload that joins it doesn't help it to keep its name" {
  expect outcome(["..#.#..", "...#.#."]) == "..1111., 1 started, 2 started, 2 joined 1"
  expect outcome(["..#.#..", "...#.##"]) == "..11111, 1 started, 2 started, 2 joined 1"
  expect outcome(["###.##.####", "...#..#...."])
    == "11111111111, 1 started, 2 started, 3 started, 2 joined 1, 3 joined 1"
}

test "when a fire splits, the largest piece keeps its name" {
  expect outcome(["####", ".c.."]) == "2.11, 1 started, 2 split from 1"
  expect outcome(["#####", ".c.c."]) == "1.2.3, 1 started, 2 split from 1, 3 split from 1"
}

test "a fire that spreads up to ground that goes out in the same upload joins nothing" {
  expect outcome(["###.##", "..c#.."]) == "11.222, 1 started, 2 started"
  expect outcome(["#.##", "c#.."]) == ".111, 1 started, 2 started, 2 went out"
  expect outcome(["##.#", "cc#c"]) == "..1., 1 started, 2 started, 2 went out"
}

test "only the piece of a fire that reaches another one joins it" {
  expect outcome(["#####.##", "...c.#.."])
    == "111.2222, 1 started, 2 started, 3 split from 1, 3 joined 2"
}

// The store takes quadratic time over squares that one change writes twice.
test "a piece that splits off and joins another fire is written once" {
  fires = "#".repeat(41) + ".#"
  upload = ".".repeat(20) + "c" + ".".repeat(20) + "#"
  writes = after_uploads([fires, upload]).revision - after_uploads([fires]).revision
  expect writes == 20 + 2 * 2  // An observed square is written for its summary, and for its fire.
}

test "a piece that has only just split off gives way to a smaller fire that has a name" {
  expect outcome(["######.#", "...c..#."])
    == "111.2222, 1 started, 2 started, 3 split from 1, 3 joined 2"
}

test "a fire that's cut and reconnected in one upload hasn't split, even if that's by another fire" {
  expect outcome(["###", ".c./.#."]) == "1.1, 1 started"
  expect outcome(["###/.../###", ".c./#.#"]) == "1.1, 1 started, 2 started, 2 joined 1"
}

test "ground that catches behind a fire as it joins another splits from that one" {
  expect outcome([".##.###", "#c.#..."])
    == "3.11111, 1 started, 2 started, 2 joined 1, 3 split from 1"
}

test "a name stays on its own ground, however much catches beside the ground that goes out" {
  expect outcome(["###...", "..c###"]) == "11.222, 1 started, 2 split from 1"
}

test "a name that was given up in a join isn't used again" {
  expect outcome(["#.#", ".#.", ".c."]) == "1.3, 1 started, 2 started, 2 joined 1, 3 split from 1"
}

test "ground that burns again brings back its fire" {
  expect outcome(["##.", "cc.", ".##"]) == ".11, 1 started, 1 went out, 1 rekindled"
  expect outcome(["#.", "c.", ".#"]) == ".2, 1 started, 1 went out, 2 started"
  expect outcome(["###", ".cc", "..#"]) == "1.2, 1 started, 2 split from 1"
  expect outcome(["###", "ccc", "#.#"]) == "1.2, 1 started, 1 went out, 1 rekindled, 2 split from 1"
}

test "a fire that joined another comes back as that one" {
  expect outcome(["###..##", "......c", "...##..", "cccccc.", "......#"])
    == "......1, 1 started, 2 started, 2 joined 1, 1 went out, 1 rekindled"
}

test "a fire comes back as the last of a chain of joins" {
  joins = ["#####.###.##", "...........c", ".........#..", ".....#......"]
  expect outcome(joins + ["ccccccccccc.", "...........#"])
    == "...........1, 1 started, 2 started, 3 started, 3 joined 2, 2 joined 1, 1 went out, 1 rekindled"
}

test "a square brings back the last fire that it was in, and a group the oldest of those" {
  expect outcome(["#.#", "..c", ".##", "ccc", "..#"])
    == "..1, 1 started, 2 started, 2 went out, 2 joined 1, 1 went out, 1 rekindled"

  // The third square is in fire 1, which stays active, and then in fire 2.
  expect outcome(["###.#", ".cc..", "..##.", "..ccc", "..#.."])
    == "1.2.., 1 started, 2 started, 2 went out, 2 rekindled"
  expect outcome(["..#", "#..", "c.c", "###"])
    == "111, 1 started, 2 started, 1 went out, 2 went out, 1 rekindled, 2 joined 1"
}

test "an active fire that spreads onto old ground keeps its name, and the old fire joins it" {
  expect outcome(["#.#", "c..", "##."]) == "222, 1 started, 2 started, 1 went out, 1 joined 2"

  // That's final, even if the ground later burns by itself.
  expect outcome(["#.#", "c..", "##.", "cc.", "#.."])
    == "3.2, 1 started, 2 started, 1 went out, 1 joined 2, 3 split from 2"
}

test "an old fire doesn't join if the same change rekindles it" {
  expect outcome(["###.#", "ccc..", "#.##."])
    == "1.222, 1 started, 2 started, 1 went out, 1 rekindled"
}

test "an old fire whose ground catches in several fires joins the oldest" {
  expect outcome(["......#", "..###..", "#.ccc..", ".##.##."])
    == "333.111, 1 started, 2 started, 3 started, 2 went out, 2 joined 1"
}

test "old fires join last in a change, and older ones first" {
  expect outcome(["#.#.#.#", "c.c....", "####..c"])
    == "33333.., 1 started, 2 started, 3 started, 4 started, 1 went out, 2 went out, 4 went out, 1 joined 3, 2 joined 3"
}

test "a fire that goes out as its old ground catches joins the fire that holds that ground" {
  expect outcome(["###.#", ".cc..", "c.##."])
    == "..222, 1 started, 2 started, 1 went out, 1 joined 2"
}

test "a fire that would go out as its old ground catches by itself carries on there" {
  expect outcome(["###", ".cc", "c.#"]) == "..1, 1 started"

  // The largest group keeps the name, or the first in a tie.
  expect outcome(["######", ".ccccc", "c.#.##"]) == "..2.11, 1 started, 2 split from 1"
  expect outcome(["#####", ".cccc", "c.#.#"]) == "..1.2, 1 started, 2 split from 1"

  // The ground was that of a fire which has since joined it.
  expect outcome(["##.##", "....c", "..#..", ".ccc.", "c...#"])
    == "....1, 1 started, 2 started, 2 joined 1"
}

test "a fire that moves wouldn't go out, so even a larger group on its old ground splits from it" {
  expect outcome(["#####", ".cccc", "c#.##"]) == ".1.22, 1 started, 2 split from 1"
}

test "a group only carries on the oldest of its old fires" {
  expect outcome(["#.###", "c.cc.", "###.c"])
    == "111.., 1 started, 2 started, 2 went out, 2 joined 1"
  expect outcome(["#....", "..###", "c.cc.", "###.c"])
    == "111.., 1 started, 2 started, 1 went out, 1 rekindled, 2 went out, 2 joined 1"
}

test "ground of a fire that has joined another counts as that one's" {
  expect outcome(["##.##.#", "....c..", "..#....", "cccc...", "....##."])
    == "....333, 1 started, 2 started, 3 started, 2 joined 1, 1 went out, 1 joined 3"
}

test "raising the number of checks reopens a fire under its own name" {
  var state = after_uploads(["##", "cc"])
  fire_map.set_policy(edit state, Policy { required_checks: 2 }, Moment.epoch())
  expect state.fires.size() == 1 and state.fire(1).status is :active and state.fire_size(1) == 2
}

test "every fire has its own name" {
  names = after_uploads(["#.".repeat(20)]).fires.all().map(row => row.value().name)
  expect names[..2] == ["Ramin 1", "Jelutung 2"] and Set.of(names).size == 20
}

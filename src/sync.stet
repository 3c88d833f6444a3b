// The squares of its district that a phone needs, to bring its copy up to date.
import ./grid { Area, Position }
import ./state { District, Square, State }

pub data Changes {
  squares: List<(Position, Square)>,
  cursor: Text,  // where the next download starts
  has_more: Bool,
  is_fresh_start: Bool,  // The cursor wasn't used, so the client has to drop its old copy.
}

// What a cursor says of a phone's copy, in the map's revisions. A download may take several pages.
data Progress {
  reached: Int,           // by the last page
  began: Int,             // when this download's first page was sent
  finished: Int? = none,  // when the download before it ended
  cheap_until: Int = 0,   // Until the map is past this, the rest can't have too many that are out.
}

// Whether a light download may have left the phone showing this square as on fire.
fn Progress.may_show_on_fire(self, square: Square) -> Bool {
  square.may_have_burned(@began, @reached)
    or (@finished is some(revision) and square.may_have_burned(revision, revision))
}

fn Progress.lists_if_light(self, square: Square) -> Bool {
  square.fire is not none or @may_show_on_fire(square)
}

// Returns up to `limit` of the district's squares that have changed since `cursor` was given out. A
// square that changes during a download moves past the cursor, so it's repeated and never missed.
// A light download leaves out those that aren't on fire, unless the phone may think that they are.
// It starts afresh if there are over `max_out` of those, and they outnumber the ones on fire.
pub fn changes_since(
  state: State,
  district: District,
  cursor: Str,
  limit: Int,
  is_light: Bool = false,
  max_out: Int = 500,
) -> Changes {
  claim every (position, square) in result.squares {
    district.area.has(position) and square == state.square(position)
  }

  var resumed = progress_in(state, district, cursor, is_light)
  if is_light and resumed is some(sent) { resumed = if_cheap(state, district.area, sent, max_out) }
  progress = resumed
    else Progress { reached: 0, began: state.revision, cheap_until: state.revision }
  var squares = List<(Position, Square)>(), reached = state.revision
  for row in state.squares.all_by(it => it.revision).after(progress.reached) {
    if not district.area.has(row.key()) { continue }
    square = row.value()
    if is_light and not progress.lists_if_light(square) { continue }
    if squares.size == limit {
      reached = square.revision - 1
      break
    }

    squares.push((row.key(), square))
  }

  has_more = reached < state.revision
  var next = "{district.edition}{state.version}-{reached}"
  if is_light {
    if has_more { next += unfinished_mark(progress) }
    next = "{light_prefix}{next}{light_suffix}"
  }

  Changes { squares, cursor: next, has_more, is_fresh_start: resumed is none }
}

// Returns none if the rest of this light download has too many squares that are out. Otherwise it
// notes how long that's sure to hold, so that each page doesn't have to read all the later ones.
fn if_cheap(state: State, area: Area, progress: Progress, max_out: Int) -> Progress? {
  if state.revision <= progress.cheap_until { return progress }

  (out, listed_on_fire) = count_remaining(state, area, progress)
  var allowed = max(max_out, listed_on_fire)
  if out > allowed { allowed = max(max_out, count_on_fire(state, area)) }
  if out > allowed { return none }

  // A revision changes one square, so at worst one more is out, and one fewer is on fire.
  Progress { ..progress, cheap_until: state.revision + (allowed - out) / 2 }
}

// The squares that are out, and those on fire, that the remaining pages would list. Each page can
// add to those that the phone may have, so this takes pages of one square, which list the most.
fn count_remaining(state: State, area: Area, progress: Progress) -> (Int, Int) {
  var page = progress, out = 0, on_fire = 0
  for row in state.squares.all_by(it => it.revision).after(progress.reached) {
    if not area.has(row.key()) { continue }
    square = row.value()
    if not page.lists_if_light(square) { continue }
    if out + on_fire > 0 { page.reached = square.revision - 1 }
    if square.fire is none { out += 1 } else { on_fire += 1 }
  }

  (out, on_fire)
}

fn count_on_fire(state: State, area: Area) -> Int {
  var count = 0
  for row in state.squares.all_by(it => it.fire) {
    if area.has(row.key()) { count += 1 }
  }

  count
}

// These go round a light cursor, so that one that's cut short is neither a light cursor nor a full
// one. A full one needs no such care, since a shorter number only repeats squares.
const light_prefix = "light_"
const light_suffix = "_end"

fn unfinished_mark(progress: Progress) -> Text {
  finished = progress.finished.map(revision => "{revision}") else ""
  "_{progress.began}_{finished}_{progress.cheap_until}"
}

// A cursor only says what a client has of one district, as it was drawn at the time, and of one
// version of the map. Following any other would skip squares. That's so even if it stops short of
// what a restore lost, since it may have passed over a square that had moved to a lost revision.
// Nor can a full download and a light one follow each other.
fn progress_in(state: State, district: District, cursor: Str, is_light: Bool) -> Progress? {
  inner: Str? = if is_light {
    cursor.strip_prefix(light_prefix)?.strip_suffix(light_suffix)
  } else {
    cursor
  }

  (version, numbers) = (try inner?.strip_prefix(district.edition)).cut_last('-')
  latest = try state.revision_of(version)
  parts = (try numbers).split('_').list()
  reached = try read_revision(parts[0], latest)
  if parts.size > 1 and not is_light { return none }
  match parts[1..] {
    [] => Progress { reached, began: state.revision, finished: reached }
    [began, finished, cheap_until] => Progress {
      reached,
      began: try read_revision(began, latest),
      finished: if finished.is_empty() { none } else { some(try read_revision(finished, latest)) },
      cheap_until: try cheap_until.to_int(),
    }
    else => none
  }
}

fn read_revision(text: Str, latest: Int) -> Int? {
  revision = try text.to_int()
  if 0 <= revision <= latest { revision } else { none }
}

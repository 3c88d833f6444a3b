// The text of a download's cursor. Phones keep theirs across releases, so these forms have to stay
// readable:
//
//   full                    <edition><version>-<reached>
//   light, after last page  light_<edition><version>-<reached>_end
//   light, between pages    light_<edition><version>-<reached>_<began>_<finished>_<cheap_until>_end
//
// The edition is the district's, and the version is the map's. The numbers are the fields of
// `Progress`, and `finished` is empty in a phone's first download.
//
// A light cursor is marked at both ends, so that one that's cut short is neither a light cursor nor
// a full one. A full one needs no such care, since a shorter number only repeats squares.
import ./state { District, State }

// What a light cursor says of a phone's copy, in the map's revisions. A full one has just
// `reached`.
pub data Progress {
  reached: Int,           // by the last page
  began: Int,             // when this download's first page was sent
  finished: Int? = none,  // when the download before it ended
  cheap_until: Int = 0,   // Until the map is past this, the rest can't have too many that are out.
}

pub fn write_full(state: State, district: District, reached: Int) -> Text {
  "{district.edition}{state.version}-{reached}"
}

// Returns the revision that the phone has reached, or none if it has to start afresh.
pub fn read_full(state: State, district: District, cursor: Str) -> Int? {
  (latest, reached) = try read_stamp(state, district, cursor)
  read_revision(reached, latest)
}

const light_prefix = "light_"
const light_suffix = "_end"

pub fn write_light(state: State, district: District, progress: Progress) -> Text {
  var inner = write_full(state, district, progress.reached)
  if progress.reached < state.revision {
    finished = progress.finished.map(revision => "{revision}") else ""
    inner += "_{progress.began}_{finished}_{progress.cheap_until}"
  }

  "{light_prefix}{inner}{light_suffix}"
}

// Returns none if the phone has to start afresh. After a last page, a new download begins now.
pub fn read_light(state: State, district: District, cursor: Str) -> Progress? {
  inner = try cursor.strip_prefix(light_prefix)?.strip_suffix(light_suffix)
  (latest, numbers) = try read_stamp(state, district, inner)
  parts = numbers.split('_').list()
  reached = try read_revision(parts[0], latest)
  match parts[1..] {
    [] => Progress { reached, began: state.revision, finished: reached }
    [began, finished, cheap_until] => Progress {
      reached,
      began: try read_revision(began, latest),
      finished: if finished.is_empty() { none } else { some(try read_revision(finished, latest)) },
      cheap_until: try cheap_until.to_int(),
    }
    else => none
  }
}

// Reads the edition and the version, and returns that version's revision and the rest of the text.
//
// A cursor only says what a client has of one district, as it was drawn at the time, and of one
// version of the map. Following any other would skip squares. That's so even if it stops short of
// what a restore lost, since it may have passed over a square that had moved to a lost revision.
fn read_stamp(state: State, district: District, text: Str) -> (Int, Text)? {
  (version, rest) = (try text.strip_prefix(district.edition)).cut_last('-')
  (try state.revision_of(version), try rest)
}

fn read_revision(text: Str, latest: Int) -> Int? {
  revision = try text.to_int()
  if 0 <= revision <= latest { revision } else { none }
}

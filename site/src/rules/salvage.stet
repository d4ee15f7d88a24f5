// Reads a saved logbook a part at a time, so that a bad part costs no other. The parts are the
// latest job, each job's attempt and each floor's stars. None is mended or guessed at.
import json { Node }
import ./assignment { Assignment }
import ./floors
import ./logbook { Attempt, Logbook }

// `book` has every part that could be read.
pub data Salvage { book: Logbook = Logbook {}, is_damaged: Bool }

pub fn read(text: Str) -> Salvage {
  // With these, a repeated name or a deep nest spoils only the part that it's in.
  options = json.Options { allow_duplicates: true, keep_deeper_raw: true }
  doc = json.parse_with(text, options) catch _ { return Salvage { is_damaged: true } }
  members = (doc.root().as_object() else return Salvage { is_damaged: true }).list()
  names = ["best", "attempts", "latest"]
  var found = Salvage { is_damaged: has_garbled_name(doc.root(), names) }
  for name in names {
    match members.filter(member => member.name == name) {
      [] => {}
      [only] if name == "best" => found.read_stars(only.value)
      [only] if name == "attempts" => found.read_attempts(only.value)
      [only] => found.read_latest(only.value)
      else => found.is_damaged = true
    }
  }

  found
}

// This is none unless every part can be read. `read` has the same logbook already, but `stet check`
// only holds Logbook to the shape that's in people's saves while it's decoded as one value.
// Decoding also refuses a leading byte-order mark, which `read` passes over.
pub fn read_whole(text: Str) -> Logbook? {
  if read(text).is_damaged { none } else { json.try_decode<Logbook>(text) }
}

// An earlier edition may leave a name out, and a later one may add some. Both at once is damage.
fn has_garbled_name(object: Node, names: [Str]) -> Bool {
  names.any(name => object.get(name) is none)
    and (object.as_object() else return false).list().any(member => not names.has(member.name))
}

fn Salvage.read_stars(edit self, list: Node) {
  entries = list.as_list() else return @note_damage()

  // There's no telling which of two numbers for one floor is right.
  var disputed = Set<Int>()
  for entry in entries {
    (floor, stars) = floor_and_stars(entry) else {
      @note_damage()
      continue
    }

    if @book.best.get(floor) is some(other) {
      @note_damage()
      if other != stars { disputed.add(floor) }
    }

    @book.best[floor] = stars
  }

  @book.best.retain((floor, _) => not disputed.has(floor))
}

fn floor_and_stars(entry: Node) -> (Int, Int)? {
  [floor, stars] = (try entry.as_list()).list() else return none
  count = try stars.as_int()
  if not (0 <= count <= logbook.Star.all.size) { return none }
  (try floors.Number.of(try floor.as_int()), count)
}

fn Salvage.read_attempts(edit self, list: Node) {
  for entry in list.as_list() else return @note_damage() {
    if attempt_in(entry) is some(attempt) { @book.attempts.push(attempt) } else { @note_damage() }
  }
}

fn attempt_in(entry: Node) -> Attempt? {
  names = ["job", "moves", "had_hint"]
  has_null = names.any(name => entry.get(name)?.has_value() == false)
  if has_null or has_garbled_name(entry, names) { return none }
  json.try_decode<Attempt>(entry.json())
}

fn Salvage.read_latest(edit self, job: Node) {
  if not job.has_value() { return }
  @book.latest = json.try_decode<Assignment>(job.json()) else return @note_damage()
}

fn Salvage.note_damage(edit self) { @is_damaged = true }

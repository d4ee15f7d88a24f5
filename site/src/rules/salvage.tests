const sound = `{"best":[[1,3],[4,2]],"attempts":[{"job":{"floor":1},"moves":[],"had_hint":true}],`
  + `"latest":{"floor":4}}`

// What's left of the sound game after an edit, as in "1:3 4:2 journey latest".
fn left_after(from: Str, to: Str) -> Text {
  expect sound.contains(from)
  text = sound.replace(from, to)
  found = read(text)
  expect read_whole(text) == if found.is_damaged { none } else { some(found.book) }
  var parts = found.book.best.map((floor, stars) => "{floor}:{stars}")
  for _ in found.book.attempts { parts.push("journey") }
  if found.book.latest is not none { parts.push("latest") }
  if found.is_damaged { parts.push("damaged") }
  parts.join(" ")
}

test "whatever the game saves reads back whole" (book: Logbook, best: List<(floors.Number, u8)>) {
  saved = Logbook { ..book, best: Map.of(best, ((floor, n)) => (Int(floor), Int(n % 4))) }
  expect read(json.encode(saved)) == Salvage { book: saved, is_damaged: false }
  expect read_whole(json.encode(saved)) == saved
}

test "stars that no floor could have are dropped, and not rounded" {
  bad = each("[1,4]", "[1,-1]", "[0,3]", "[13,3]", "[1]", "[1,3,3]", `[1,"3"]`, "[1,null]", "null")
  expect left_after("[1,3]", bad) == "4:2 journey latest damaged"
}

test "a floor that's listed twice keeps its stars only if they agree" {
  expect left_after("[1,3]", "[1,3],[1,2],[1,3]") == "4:2 journey latest damaged"
  expect left_after("[1,3]", "[1,3],[1,3]") == "1:3 4:2 journey latest damaged"
}

test "a list that can't be read, or is given twice, costs just what's in it" {
  expect left_after("[[1,3],[4,2]]", each("7", "null", `{"1":3}`, `[],"best":[[1,3]]`))
    == "journey latest damaged"
  expect left_after(`"attempts":[`, each(`"attempts":7,"more":[`, `"attempts":[],"attempts":[`))
    == "1:3 4:2 latest damaged"
}

test "a journey is dropped whole, so its hint is never guessed at" {
  expect left_after(`"had_hint":true`, each(`"had_hint":null`, `"had_hint":1`, `"hod_hint":true`))
    == "1:3 4:2 latest damaged"
  expect left_after(`"moves":[]`, `"moves":` + "[".repeat(500) + "]".repeat(500))
    == "1:3 4:2 latest damaged"
}

test "a name that's garbled is damage, and one that's only added or left out isn't" {
  expect left_after(`"best"`, `"bust"`) == "journey latest damaged"
  expect left_after(`"best"`, `"sound":true,"best"`) == "1:3 4:2 journey latest"
  expect left_after(`"moves"`, `"seconds":9,"moves"`) == "1:3 4:2 journey latest"
  expect left_after(`,"had_hint":true`, "") == "1:3 4:2 journey latest"
  expect left_after(`,"latest":{"floor":4}`, each("", `,"latest":null`)) == "1:3 4:2 journey"
}

test "nothing is read from a text that's cut short, or isn't an object" {
  expect left_after(sound, each("", "null", "[]", "nonsense", sound.first_bytes(60))) == "damaged"
}

test "a saved game that begins with a byte-order mark isn't read whole, but loses no part" {
  marked = "\u{feff}" + sound
  expect read_whole(marked) is none and read(marked).book == read_whole(sound)
}

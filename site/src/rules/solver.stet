// Finds a way to the stairs with as few spelling changes as possible. It first chooses the words,
// and then finds the shortest carry that goes through them.
import ./atlas { Atlas, hinges_of }
import ./hallway { Hallway }
import ./load { Load, Move }
import ./words

// Returns none if there's no way, or if every way takes more than `most_changes`.
pub fn solve(hallway: Hallway, start: Load, most_changes: Int = Int.max_value()) -> List<Move>? {
  var map = Atlas(hallway)
  first_pose = map.number_of(start.squares)
  ladder = try find_ladder(edit map, first_pose, start.word, most_changes)
  find_moves(edit map, first_pose, ladder)
}

// A word that the search has reached, and the index of the rung that it came from.
data Rung { word: Text, area: Int, changes: Int = 0, previous: Int? = none }

fn find_ladder(
  edit map: Atlas,
  first_pose: Int,
  first_word: Str,
  most_changes: Int,
) -> List<Text>? {
  first = Rung { word: first_word, area: map.area_around(first_pose, hinges_of(first_word)) }
  var rungs: List<Rung> = [first], seen = Set.of([(first.word, first.area)]), done = 0
  while done < rungs.size {
    rung = copy rungs[done]
    if map.reaches_stairs(rung.area) { return ladder_to(rungs, done) }
    if rung.changes < most_changes {
      for word in words.neighbors(rung.word) {
        for area in map.areas_after_change(rung.area, hinges_of(word)) {
          if not seen.add((word, area)) { continue }
          rungs.push(Rung { word, area, changes: rung.changes + 1, previous: done })
        }
      }
    }

    done += 1
  }

  none
}

fn ladder_to(rungs: [Rung], last: Int) -> List<Text> {
  var ladder = List<Text>(), next: Int? = last
  while next is some(index) {
    ladder.push(rungs[index].word)
    next = rungs[index].previous
  }

  ladder.reversed()
}

// A pose, and how far up the ladder the spelling has got.
data Stop { pose: Int, rung: Int }

fn find_moves(edit map: Atlas, first_pose: Int, ladder: [Text]) -> List<Move>? {
  var stops = Set.of([Stop { pose: first_pose, rung: 0 }]), done = 0
  var arrivals = Map<Int, (Int, Move)>()
  while done < stops.size {
    stop = copy stops.key_at(done)
    if map.is_on_stairs(stop.pose) { return moves_to(arrivals, done) }
    for (move, next) in moves_from(edit map, stop, ladder) {
      if stops.add(next) { arrivals[stops.size - 1] = (done, move) }
    }

    done += 1
  }

  none
}

// The carries come first, so that a letter is changed only once its new hinge is about to be used.
fn moves_from(edit map: Atlas, stop: Stop, ladder: [Text]) -> List<(Move, Stop)> {
  var moves = map.links_from(stop.pose, hinges_of(ladder[stop.rung]))
    .map(link => (Move.carry(link.carry), Stop { ..stop, pose: link.to }))
  if ladder.get(stop.rung + 1) is some(word) and map.suits(stop.pose, hinges_of(word)) {
    moves.push((:respell(word), Stop { ..stop, rung: stop.rung + 1 }))
  }

  moves
}

fn moves_to(arrivals: Map<Int, (Int, Move)>, last: Int) -> List<Move> {
  var moves = List<Move>(), stop = last
  while arrivals.get(stop) is some((previous, move)) {
    moves.push(move)
    stop = previous
  }

  moves.reversed()
}

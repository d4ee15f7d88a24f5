// A map of the poses in one hallway, filled in as a search needs it. Where a word can go depends
// only on where its hinges are, so hundreds of words share the same few areas.
import ./grid { Square }
import ./hallway { Hallway }
import ./pose { Carry }
import ./words

// A set of positions in a word, as one bit for each.
pub type Hinges = u8

pub fn hinges_of(word: Str) -> Hinges { u8(words.hinges(word).sum(bit)) }

fn bit(at: Int) -> Hinges { u8(1) << at }

// A carry that leads to the pose numbered `to`, for any word that has the hinges that it needs.
pub data Link { carry: Carry, needs: Hinges, to: Int }

// All the poses that a word can be carried between without changing its hinges.
data Area { poses: List<Int>, reaches_stairs: Bool }

pub type Atlas {
  hallway: Hallway,
  poses: Set<List<Square>> = Set(),
  bends: List<Hinges> = [],
  links: Map<Int, List<Link>> = Map(),
  areas: List<Area> = [],
  area_numbers: Map<(Hinges, Int), Int> = Map(),
  crossings: Map<(Hinges, Int), List<Int>> = Map(),
}

pub fn Atlas.new(hallway: Hallway) -> Atlas { Atlas { hallway } }

pub fn Atlas.number_of(edit self, squares: List<Square>) -> Int {
  if @poses.position(squares) is some(number) { return number }
  var bends: Hinges = 0
  for at in 0..squares.size {
    if pose.is_bent_at(squares, at) { bends |= bit(at) }
  }

  @bends.push(bends)
  @poses.add(squares)
  @poses.size - 1
}

pub fn Atlas.is_on_stairs(self, number: Int) -> Bool {
  pose.is_on_stairs(@hallway, @poses.key_at(number))
}

// Whether a word with these hinges could lie in a pose.
pub fn Atlas.suits(self, number: Int, hinges: Hinges) -> Bool { (@bends[number] & ~hinges) == 0 }

// The carries that a word with these hinges can make from a pose.
pub fn Atlas.links_from(edit self, number: Int, hinges: Hinges) -> List<Link> {
  if not @links.has(number) { @links[number] = @find_links(number) }
  @links[number].filter(link => (link.needs & ~hinges) == 0)
}

fn Atlas.find_links(edit self, number: Int) -> List<Link> {
  squares = copy @poses.key_at(number)
  var found = List<Link>()
  for carry in pose.carries(List.filled_by(squares.size - 2, i => i + 1)) {
    if pose.obstacle(@hallway, squares, carry) is not none { continue }
    needs = if carry is :swing(swing) { bit(swing.hinge) } else { 0 }
    found.push(Link { carry, needs, to: @number_of(pose.moved(squares, carry)) })
  }

  found
}

// The number of the area that a word with these hinges is in, when it lies in a pose.
pub fn Atlas.area_around(edit self, number: Int, hinges: Hinges) -> Int {
  if @area_numbers.get((hinges, number)) is some(known) { return known }
  area = @areas.size
  var poses: List<Int> = [number], done = 0
  @area_numbers[(hinges, number)] = area
  while done < poses.size {
    for link in @links_from(poses[done], hinges) {
      if @area_numbers.has((hinges, link.to)) { continue }
      @area_numbers[(hinges, link.to)] = area
      poses.push(link.to)
    }

    done += 1
  }

  @areas.push(Area { reaches_stairs: poses.any(found => @is_on_stairs(found)), poses })
  area
}

pub fn Atlas.reaches_stairs(self, area: Int) -> Bool { @areas[area].reaches_stairs }

// The areas that a word may end up in, if it gets these hinges somewhere in `area`.
pub fn Atlas.areas_after_change(edit self, area: Int, hinges: Hinges) -> List<Int> {
  if @crossings.get((hinges, area)) is some(known) { return known }
  var found = Set<Int>()
  for number in copy @areas[area].poses {
    if @suits(number, hinges) { found.add(@area_around(number, hinges)) }
  }

  @crossings[(hinges, area)] = found.keys()
  found.into_list()
}

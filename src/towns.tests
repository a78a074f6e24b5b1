// Generated maps, and a driver who follows directions across them as README.md says to. Nothing
// here calls the server's code.

// The junctions of a town are a grid of four by four, numbered by rows from the south-west. They're
// close enough together for the shortest street to join any two.
pub type Corner = Int where 1 <= it <= 16
pub type Class = main | secondary | local
pub type Hundreds = Int where 1 <= it <= 40

pub data Street { from: Corner, to: Corner, class: Class, length: Hundreds, is_two_way: Bool }

pub data Town {
  ways: Map<(Int, Int), Way>,  // each way that can be driven, by its ends
  junction_count: Int = 16,
  depots: List<Int> = [1, 11],
  moved: Map<Int, (Int, Int)> = Map(),  // the junctions that aren't in their usual places
}

pub data Way { class: Class, meters: Int }

// A valley road zigzags away from junction 16, through the bends 17 to 76. Each bend has a dead
// end, whose number is 60 higher. So each takes a leg, and the whole road takes four messages.
pub type Bend = Int where 17 <= it <= 76
pub type Place = Int where 1 <= it <= 136

// Its roads take their classes and lengths from `roads`, in rotation.
pub data Valley { roads: [(Class, Hundreds); 5], depot: Bend? }

// A one-way ring joins all of the junctions, and the streets may cut across at any angle.
pub fn Town.new(streets: [Street]) -> Town {
  var ways = Map<(Int, Int), Way>()
  ring = [1, 2, 3, 4, 8, 7, 6, 10, 11, 12, 16, 15, 14, 13, 9, 5, 1]
  for at in 1..ring.size {
    ways[(ring[at - 1], ring[at])] = Way { class: :local, meters: 510 }
  }

  var town = Town { ways }
  for street in streets { town.add(street) }
  town
}

fn Town.add(edit self, street: Street) {
  if street.from == street.to { return }
  way = Way { class: street.class, meters: street.length * 100 + 7 }
  @ways[(street.from, street.to)] = way
  if street.is_two_way { @ways[(street.to, street.from)] = way }
}

pub fn Town.with_valley(take self, valley: Valley) -> Town {
  for bend in 17..=76 {
    for other in [bend - 1, bend + 60] {
      (class, length) = valley.roads[(bend + other) % valley.roads.size]
      @ways[(bend, other)] = Way { class, meters: length * 100 + 7 }
      @ways[(other, bend)] = Way { class, meters: length * 100 + 7 }
    }
  }

  @junction_count = 136
  if valley.depot is some(bend) { @depots.push(bend) }
  self
}

// A change to a town that has no valley. `way` picks one of the ways that `edited` is offered.
pub type MapEdit =
  | add(Street)
  | close(way: u8)
  | split(way: u8)
  | reclass(way: u8, Class)
  | lengthen(way: u8, meters: i8)
  | move(Corner, beside: Corner)
  | swap_numbers(Corner, Corner)

pub fn Town.edited(take self, change: MapEdit, offered: [(Int, Int)]) -> Town {
  match change {
    :add(street) => @add(street)
    :close(way) => {
      (from, to) = offered[way % offered.size]
      closed = @ways.swap_remove((from, to)) else panic("it's one of the town's ways")

      // It stays open if a truck would be stranded.
      if @distances_from(from)[to] == unreachable { @ways[(from, to)] = closed }
    }
    :split(way) => {
      (from, to) = offered[way % offered.size]
      @junction_count = 17
      @moved[17] = ((@place(from).0 + @place(to).0) / 2, (@place(from).1 + @place(to).1) / 2)
      for (start, end) in [(from, to), (to, from)] {
        whole = @ways.swap_remove((start, end)) else continue
        @ways[(start, 17)] = Way { ..whole, meters: 50 }
        @ways[(17, end)] = Way { ..whole, meters: whole.meters - 50 }
      }
    }
    :reclass(way, class) => @ways[offered[way % offered.size]].class = class
    :lengthen(way, meters) => @ways[offered[way % offered.size]].meters += meters / 2
    :move(junction, beside) => @moved[junction] = (@place(beside).0 + 5, @place(beside).1 + 5)
    :swap_numbers(one, other) => {
      @moved = Map.of_pairs([(Int(one), @place(other)), (Int(other), @place(one))])
      var numbers = List.filled_by(17, id => Int(id))
      numbers.swap(one, other)
      @ways = Map.of_pairs(@ways.map(((from, to), way) => ((numbers[from], numbers[to]), way)))
    }
  }

  self
}

fn Town.place(self, junction: Int) -> (Int, Int) { @moved.get(junction) else usual_place(junction) }

fn usual_place(junction: Int) -> (Int, Int) {
  match junction {
    1..=16 => ((junction - 1) % 4 * 10, (junction - 1) / 4 * 10)
    17..=76 => (30 + (junction - 15) / 2 * 10, 30 + (junction - 16) / 2 * 10)
    else => (usual_place(junction - 60).0 + 2, usual_place(junction - 60).1 - 2)
  }
}

pub fn Town.map_text(self) -> Text {
  var text = ""
  for id in 1..=@junction_count { text.add("junction {id} {@place(id).0} {@place(id).1}\n") }
  for id in @depots { text.add("depot {id}\n") }
  for (from, to), way in @ways {
    text.add("oneway {from} {to} {way.class.name} {way.meters}\n")
  }

  text
}

// The map of a road that zigzags from the depot at 1 up to junction `last`, `meters` at a time.
// Each bend has a dead end, whose number is 100 higher, so each takes a leg.
pub fn zigzag_map(last: Int, meters: Int) -> Text {
  var text = "junction 1 0 0\ndepot 1\n"
  for id in 2..=last {
    (east, north) = (id / 2 * meters, (id - 1) / 2 * meters)
    text.add("junction {id} {east} {north}\njunction {id + 100} {east + 20} {north - 20}\n")
    text.add("road {id - 1} {id} local {meters}\nroad {id} {id + 100} local 30\n")
  }

  text
}

pub const unreachable = 1 << 40

// How far it is by road to each junction, by trying every way until none is a shortcut.
pub fn Town.distances_from(self, start: Int) -> List<Int> {
  var meters = List.filled(@junction_count + 1, unreachable)
  meters[start] = 0
  loop {
    before = copy meters
    for (from, to), way in @ways { meters[to] = min(meters[to], meters[from] + way.meters) }
    if meters == before { return meters }
  }
}

// The junctions from which a depot can be reached.
pub fn Town.safe_places(self) -> Set<Int> {
  var safe = Set.of(@depots)
  loop {
    before = safe.size
    for (from, to), _ in @ways {
      if safe.has(to) { safe.add(from) }
    }

    if safe.size == before { return safe }
  }
}

pub fn Town.meters(self, route: [(Int, Int)]) -> Int { route.sum(ends => @ways[ends].meters) }

pub fn Town.salt(self, ends: (Int, Int), percent: Int = 100) -> Int {
  way = @ways[ends]
  per_km = match way.class {
    :main => 60
    :secondary => 45
    :local => 30
  }

  (way.meters * per_km * percent + 99_999) / 100_000
}

// In degrees, clockwise from north.
fn Town.bearing(self, from: Int, to: Int) -> F64 {
  F64(@place(to).0 - @place(from).0).atan2(F64(@place(to).1 - @place(from).1)).to_degrees()
}

pub data Driver { at: Int, came_from: Int? = none }

// The letter for the way from here to a neighboring junction.
fn Driver.letter_for(self, town: Town, next: Int) -> Str {
  facing = if @came_from is some(previous) { town.bearing(previous, @at) } else { 0.0 }
  degrees = (town.bearing(@at, next) - facing).round().to_int() else panic("it's an angle")
  clockwise = degrees.floor_mod(360)
  if @came_from is none {
    return match clockwise {
      46..=134 => "E"
      135..=225 => "S"
      226..=314 => "W"
      else => "N"
    }
  }

  match clockwise {
    45..=179 => "R"
    180 => "U"
    181..=315 => "L"
    else => "A"
  }
}

fn Town.neighbors(self, junction: Int) -> List<Int> {
  @ways.keys().filter(((from, _)) => from == junction).map(((_, to)) => to)
}

// Follows legs such as "L12", and returns the ways that were driven. It panics on a leg that leaves
// the driver in doubt.
pub fn Driver.follow(edit self, town: Town, legs: [Str]) -> List<(Int, Int)> {
  @try_follow(town, legs)
    else panic("the driver can't tell which way to go, or is going in circles")
}

pub fn Driver.try_follow(edit self, town: Town, legs: [Str]) -> List<(Int, Int)>? {
  var driven = List<(Int, Int)>()
  for leg in legs {
    goal = leg[1..].to_int() else panic("a leg ends with a junction")
    var choices = town.neighbors(@at).filter(next => @letter_for(town, next) == leg[..1])
    if choices.size > 1 { choices.retain(next => next == goal) }
    loop {
      [next] = choices[..] else return none
      driven.push((@at, next))
      @came_from = @at
      @at = next
      if @at == goal { break }
      if driven.size > 1000 { return none }
      choices = town.neighbors(@at).filter(other => other != @came_from)
      if choices.size > 1 { choices.retain(other => @letter_for(town, other) == "A") }
    }
  }

  driven
}

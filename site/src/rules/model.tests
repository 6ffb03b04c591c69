// A second, slow version of the rules that README.md gives. It knows only what's on each square,
// and finds the clumps afresh at every step, so it shares nothing with the real code.
import random
import ./helpers { random_cabin, rows_of, scene_of }

type Spot = (Int, Int)  // The row, and then the column, so that spots sort in reading order.

const ways: List<Spot> = [(-1, 0), (0, 1), (1, 0), (0, -1)]

data Model {
  floor: List<Spot> = [],
  vents: List<(Spot, Char)> = [],
  things: Map<Spot, Char> = Map(),
  caught: List<Int> = [],
}

fn plus(spot: Spot, way: Spot) -> Spot { (spot.0 + way.0, spot.1 + way.1) }

// The spots of the clump at `start`, in reading order. For a loose piece, that's just its own.
fn Model.body(self, start: Spot) -> List<Spot> {
  var body: List<Spot> = [start], at = 0
  while at < body.size {
    for way in ways {
      next = plus(body[at], way)
      pair = "{@things.get(body[at]) else ' '}{@things.get(next) else ' '}"
      if pair is "*o" | "o*" and not body.has(next) { body.push(next) }
    }

    at += 1
  }

  body.sorted()
}

fn Model.bodies(self) -> List<List<Spot>> {
  @things.keys()
    .sorted()
    .map(spot => (spot, @body(spot)))
    .filter_map(((spot, body)) => if body[0] == spot { some(body) } else { none })
}

// Shortens routes until none can be shortened.
fn Model.distances(self, vent: Spot) -> Map<Spot, Int> {
  open = @floor.filter(spot => @body(spot).size == 1)
  var distances = Map<Spot, Int>()
  if open.has(vent) { distances[vent] = 0 }
  loop {
    before = copy distances
    for spot in open.filter(spot => spot != vent) {
      if ways.filter_map(way => before.get(plus(spot, way))).min() is some(least) {
        distances[spot] = least + 1
      }
    }

    if distances == before { return distances }
  }
}

fn Model.move(edit self, body: [Spot], choices: [Spot]) {
  for way in choices {
    targets = body.map(spot => plus(spot, way))
    if targets.all(spot => @floor.has(spot) and (body.has(spot) or not @things.has(spot))) {
      lifted = body.filter_map(spot => @things.swap_remove(spot))
      for i, thing in lifted { @things[targets[i]] = thing }
      return
    }
  }
}

fn nearest_beside(body: [Spot], distances: Map<Spot, Int>) -> Int? {
  body.flat_map(spot => ways.filter_map(way => distances.get(plus(spot, way)))).min()
}

fn Model.step(edit self, vent: Spot) {
  distances = @distances(vent)
  for body in @bodies().sorted_by(body => (body.size > 1, nearest_beside(body, distances) else 0)) {
    nearest = nearest_beside(body, distances) else continue
    if body == [vent] { continue }
    @move(body, ways.filter(way => body.any(spot => distances.get(plus(spot, way)) == nearest)))
  }

  for i, (spot, kind) in copy @vents {
    if kind == 'F' and @things.has(spot) {
      for swallowed in @body(spot) {
        @things.swap_remove(swallowed)
        @caught[i] += 1
      }
    }
  }
}

fn model_of(rows: [Str]) -> Model {
  var model = Model {}
  for y, row in rows {
    for x, byte in row.bytes {
      if byte != '#' { model.floor.push((y, x)) }
      if byte is 'V' | 'F' { model.vents.push(((y, x), Char(byte))) }
      if byte is '*' | 'o' | '@' { model.things[(y, x)] = Char(byte) }
    }
  }

  model.caught = List.filled(model.vents.size, 0)
  model
}

// What's on each square, as `rows_of` draws it.
fn Model.symbols(self) -> Map<Spot, Char> {
  Map.of(@things.keys(), spot => {
    thing = @things.get(spot) else ' '
    (spot, if @body(spot).size == 1 { thing } else if thing == '*' { 'C' } else { 'D' })
  })
}

fn symbols_in(rows: [Text]) -> Map<Spot, Char> {
  var symbols = Map<Spot, Char>()
  for y, row in rows {
    for x, byte in row.bytes {
      if "*o@CD".has(byte) { symbols[(y, x)] = Char(byte) }
    }
  }

  symbols
}

test "the rules agree with the slow model, in cabins that are made at random" (seed: u64) {
  var rng = random.new(seed)
  rows = random_cabin(edit rng)
  var scene = scene_of(rows.map(row => row[..])), model = model_of(rows.map(row => row[..]))
  for _ in 0..5 {
    vent = rng.below(model.vents.size)
    scene = scene.after_burst(vent)
    for _ in 0..3 { model.step(model.vents[vent].0) }
    expect symbols_in(rows_of(scene)) == model.symbols()
    expect scene.tally().by_vent == model.caught
  }
}

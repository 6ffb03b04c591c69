// Makes new levels, by spilling a cabin's breakfast at random until it makes a good puzzle.
import random
import ./legend { Thing }
import ./levels { Level, levels }
import ./solver { Search }

// A spill that can be won in fewer bursts is dull, and one that needs more takes long to find.
const least_par = 4
const most_par = 5

// The cabins before this one are lessons, with too few vents for variety.
const first_roomy_level = 5

pub type SpillSearch { rng: random.Rng, candidate: Level, search: Search }

pub fn SpillSearch.new(seed: Int) -> SpillSearch {
  var rng = random.new(seed)
  candidate = scattered(edit rng)
  search = Search(candidate.start(), most_par)
  SpillSearch { rng, candidate, search }
}

// It's none while there's more to do.
pub fn SpillSearch.advance(edit self) -> Level? {
  answer = try @search.advance()
  if answer is :winnable(vents) and vents.size >= least_par {
    return Level { ..@candidate, par: vents.size }
  }

  @candidate = scattered(edit @rng)
  @search = Search(@candidate.start(), most_par)
  none
}

// One of the cabins, with its own pieces in new places, and nothing stuck together yet.
fn scattered(edit rng: random.Rng) -> Level {
  loop {
    original = levels[first_roomy_level + rng.below(levels.size - first_roomy_level)]
    level = Level {
      name: "Surprise spill",
      lesson: "Someone has opened another breakfast. "
        + "It's spilled at random, but there is a way to clean it up.",
      par: most_par,
      drawing: shuffled(original.drawing, edit rng),
    }

    if level.start().pieces.all(piece => piece.state == :loose) { return level }
  }
}

// Shuffles the pieces and the bare floor among themselves.
fn shuffled(drawing: Str, edit rng: random.Rng) -> Text {
  var symbols = drawing.bytes.filter(is_shuffled)
  rng.shuffle(edit symbols)
  var mixed = List<u8>(), used = 0
  for symbol in drawing.bytes {
    if is_shuffled(symbol) {
      mixed.push(symbols[used])
      used += 1
    } else {
      mixed.push(symbol)
    }
  }

  mixed.utf8_lossy()
}

fn is_shuffled(symbol: u8) -> Bool {
  Thing.of(Char(symbol)) is some(:floor | :crumb | :droplet | :ring)
}

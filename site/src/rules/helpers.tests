import random
import ./cabin { Cabin }
import ./game { food_left, is_ring_lost }
import ./grid { Square }
import ./piece { Piece }
import ./scene { Scene }
import ./solver { Search }

// Draws what's afloat as a plan would, but with a clump's crumbs as C and its droplets as D.
pub fn picture(cabin: Cabin, pieces: [Piece]) -> List<Text> {
  List.filled_by(cabin.height, y => {
    List.filled_by(cabin.width, x => symbol_at(Square { x, y }, cabin, pieces)).join("")
  })
}

fn symbol_at(square: Square, cabin: Cabin, pieces: [Piece]) -> Text {
  if pieces.first_where(piece => piece.is_at(square)) is some(piece) {
    return match piece.kind {
      :crumb => if piece.state == :loose { "*" } else { "C" }
      :droplet => if piece.state == :loose { "o" } else { "D" }
      :ring => "@"
    }
  }

  if cabin.vents.first_where(vent => vent.square == square) is some(vent) {
    return if vent.kind == :fan { "V" } else { "F" }
  }

  if cabin.floor.has(square) { "." } else { "#" }
}

pub fn scene_of(rows: [Str]) -> Scene { Scene.from_text(rows.join("\n")) }

pub fn rows_of(scene: Scene) -> List<Text> { picture(scene.cabin, scene.pieces) }

pub fn random_cabin(edit rng: random.Rng) -> List<Text> {
  var symbols = (
    "VVVFF@" + "#".repeat(rng.below(16)) + "*".repeat(rng.below(8)) + "o".repeat(rng.below(6))
  ).pad_end(63, fill: '.').into_bytes()
  rng.shuffle(edit symbols)
  symbols.chunks(9).map(row => row.utf8_lossy())
}

// Runs a search to its end.
pub fn solve(start: Scene, limit: Int) -> List<Int>? {
  var search = Search(start, limit)
  loop {
    answer = search.advance() else continue
    match answer {
      :winnable(vents) => return vents
      :hopeless => return none
    }
  }
}

// Tries every run of bursts, with none of the solver's short cuts.
pub fn can_win(scene: Scene, bursts: Int) -> Bool {
  if is_ring_lost(scene) { return false }
  if food_left(scene) == 0 { return true }
  for vent in 0..scene.cabin.vents.size {
    if bursts > 0 and can_win(scene.after_burst(vent), bursts - 1) { return true }
  }

  false
}

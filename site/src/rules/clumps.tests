import ./helpers { picture }
import ./plan
import ./sticking { stick }

data Hauled { rows: List<Text>, wedged: Int = 0 }

// Runs the first vent for one step, in which only the clumps move.
fn hauled(rows: [Str]) -> Hauled {
  start = plan.read(rows.join("\n"))
  pieces = stick(start.pieces)
  air = air_toward(start.cabin.vents[0].square, start.cabin, pieces)
  Hauled {
    rows: picture(start.cabin, haul(start.cabin, pieces, air)),
    wedged: wedged(start.cabin, pieces, air).size,
  }
}

test "a clump moves as one, and doesn't turn" {
  expect hauled(["V.*o", "...*"]) == Hauled { rows: ["VCD.", "..C."] }
}

test "a clump goes through a hatch end on, and wedges in it broadside" {
  expect hauled([".#..", "V=*o", ".#.."]) == Hauled { rows: [".#..", "VCD.", ".#.."] }
  expect hauled([".#o.", "V=*.", ".#.."]) == Hauled { rows: [".#D.", "V.C.", ".#.."], wedged: 1 }
}

test "a clump that can't go its first way takes another that's as short" {
  expect hauled(["V.#", ".*o"]) == Hauled { rows: ["V.#", "CD."] }
  expect hauled(["V..", ".*o"]) == Hauled { rows: ["VCD", "..."] }
}

test "a clump waits behind the ring, which isn't being wedged" {
  expect hauled(["V@*o"]) == Hauled { rows: ["V@CD"] }
}

test "two clumps each move by their own pull" {
  expect hauled(["*o.V.o*"]).rows == [".CDVDC."]
  expect hauled(["*o.V..", "......", "...o*."]).rows == [".CDV..", "...DC.", "......"]
}

test "of two clumps that want one square, the first in reading order gets it" {
  expect hauled(["*oVo*"]).rows == [".CDDC"]
}

test "a clump across a hatch sends the air the long way round" {
  start = plan.read(["V=*.", ".#o.", ".#..", ".=.."].join("\n"))
  behind = Square { x: 3, y: 0 }
  vent = start.cabin.vents[0].square
  expect air_toward(vent, start.cabin, start.pieces).distance(behind) == 3
  expect air_toward(vent, start.cabin, stick(start.pieces)).distance(behind) == 9
}

test "a clump that's shut off from the air stays still, and isn't wedged" {
  expect hauled(["V.*o.o*"]) == Hauled { rows: ["VCD..DC"] }
}

// Reads a cabin and its pieces from a drawing, with one of the legend's symbols for each square.
// Vents are numbered, and pieces are listed, in reading order.
import ./cabin { Cabin, Vent }
import ./grid { Square }
import ./legend { Thing }
import ./piece { Piece }

pub data Plan { cabin: Cabin = Cabin {}, pieces: List<Piece> = [] }

pub fn read(drawing: Str) -> Plan {
  var plan = Plan {}
  for y, row in drawing.lines() {
    plan.cabin.width = max(plan.cabin.width, row.size)
    plan.cabin.height = y + 1
    for x, symbol in row.bytes {
      thing = Thing.of(Char(symbol)) else panic("a plan has an unknown symbol")
      plan.add(thing, Square { x, y })
    }
  }

  plan
}

fn Plan.add(edit self, thing: Thing, square: Square) {
  if thing is not :outside | :wall { @cabin.floor.add(square) }
  match thing {
    :outside | :floor => {}
    :wall => @cabin.walls.add(square)
    :hatch => @cabin.hatches.push(square)
    :fan => @cabin.vents.push(Vent { kind: :fan, square })
    :filter => @cabin.vents.push(Vent { kind: :filter, square })
    :crumb => @pieces.push(Piece { kind: :crumb, square })
    :droplet => @pieces.push(Piece { kind: :droplet, square })
    :ring => @pieces.push(Piece { kind: :ring, square })
  }
}

// Reads a cabin and its pieces from a drawing, with one character for each square.
//
//     #  wall     V  fan       *  crumb
//     .  floor    F  filter    o  droplet
//     =  hatch                 @  the ring
//
// A space is outside the ship. Vents are numbered, and pieces are listed, in reading order.
import ./cabin { Cabin, Vent }
import ./grid { Square }
import ./piece { Piece }

pub data Plan { cabin: Cabin = Cabin {}, pieces: List<Piece> = [] }

pub fn read(drawing: Str) -> Plan {
  var plan = Plan {}
  for y, row in drawing.lines() {
    plan.cabin.width = max(plan.cabin.width, row.size)
    plan.cabin.height = y + 1
    for x, symbol in row.bytes { plan.add(symbol, Square { x, y }) }
  }

  plan
}

fn Plan.add(edit self, symbol: u8, square: Square) {
  if symbol is not ' ' | '#' { @cabin.floor.add(square) }
  match symbol {
    ' ' | '.' => {}
    '#' => @cabin.walls.add(square)
    '=' => @cabin.hatches.push(square)
    'V' => @cabin.vents.push(Vent { kind: :fan, square })
    'F' => @cabin.vents.push(Vent { kind: :filter, square })
    '*' => @pieces.push(Piece { kind: :crumb, square })
    'o' => @pieces.push(Piece { kind: :droplet, square })
    '@' => @pieces.push(Piece { kind: :ring, square })
    else => panic("a plan has an unknown symbol")
  }
}

// Runs the vent at V, and writes each open square's distance in its place. Still air stays a dot.
fn distances_in(rows: [Str]) -> List<Text> {
  var open = Set<Square>(), vent = Square { x: 0, y: 0 }
  for y, row in rows {
    for x, symbol in row.bytes {
      if symbol != '#' { open.add(Square { x, y }) }
      if symbol == 'V' { vent = Square { x, y } }
    }
  }

  air = Air(open, vent)
  List.filled_by(rows.size, y => {
    List
      .filled_by(rows[y].size, x => {
        air.distance(Square { x, y }).map(distance => "{distance}") else "{Char(rows[y][x])}"
      })
      .join("")
  })
}

test "air goes round a wall, and not through it" {
  expect distances_in(["V#..", ".#..", "...."]) == ["0#67", "1#56", "2345"]
}

test "air takes the shorter of two ways round" {
  expect distances_in([".V...", ".###.", "....."]) == ["10123", "2###4", "34565"]
}

test "air doesn't leak between corners" {
  expect distances_in(["V.#", ".#.", "#.."]) == ["01#", "1#.", "#.."]
}

test "a covered vent moves no air" {
  beside = Square { x: 1, y: 0 }
  expect Air(Set.of([beside]), Square { x: 0, y: 0 }).distance(beside) is none
}

test "air flows both ways where two routes are equally short, and nowhere at the vent" {
  vent = Square { x: 0, y: 0 }
  corner = Square { x: 1, y: 1 }
  air = Air(Set.of([vent, vent.toward(:right), vent.toward(:down), corner]), vent)
  expect Direction.all.filter(direction => air.flows(corner, direction)) == [:up, :left]
  expect not Direction.all.any(direction => air.flows(vent, direction))
}

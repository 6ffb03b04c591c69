import ./levels { levels }

fn reasons(rows: [Str]) -> List<Text> {
  faults_of(Drawing.of(rows.join("\n"))).map(fault => fault.words())
}

// A cabin that's one row inside its walls.
fn corridor(row: Str) -> List<Text> {
  wall = "#".repeat(row.char_count() + 2)
  reasons([wall, "#{row}#", wall])
}

test "each of the fifteen cabins could have been made in the Workshop" {
  expect faults_of(Drawing.of(levels[each(0..levels.size)].drawing)) == []
}

test "each mistake gets its own reason" {
  expect corridor("F.*.@") == []
  expect corridor("F@*.@") == ["It has 2 rings, and needs just one."]
  expect corridor("F.*..") == ["It needs the ring."]
  expect corridor("F...@") == ["It needs a crumb or a droplet."]
  expect corridor("V.*.@") == ["It needs a filter."]
  expect corridor("Fx*.@") == ["Row 2, column 3 has “x”, which isn't one of the symbols."]
  expect reasons(["##.####", "#F.*.@#", "#######"])
    == ["Row 1, column 3 is open to the outside, and needs walling in."]
}

test "a cabin may be at each limit, and not past it" {
  expect corridor("F.*.......@") == []
  expect corridor("F.*........@") == ["It's 14 squares wide, and the most is 13."]
  expect corridor("FVVF*@") == []
  expect corridor("FVVFV*@") == ["It has 5 vents, and the most is 4."]
  expect reasons(["#########", "#F******#", "#@oooooo#", "#########"]) == []
  expect reasons(["#########", "#F******#", "#@oooooo#", "#*#######", "###"])
    == ["It has 13 pieces of food, and the most is 12."]
  expect reasons(["###\n#F#\n#*#\n#.#\n#.#\n#.#\n#.#\n#@#\n###"]) == []
  expect reasons(["###\n#F#\n#*#\n#.#\n#.#\n#.#\n#.#\n#.#\n#@#\n###"])
    == ["It's 10 squares tall, and the most is 9."]
}

test "a short row or a hole in the floor is a leak, and a missing corner isn't" {
  expect reasons([" #####", "#F.*.@#", " #####"]) == []
  expect reasons(["#######", "#F.*.@#", "#####"])[0].starts_with("Row 2, column 6 is open")
  expect corridor("F.* @")[0].starts_with("Row 2, column 4 is open")
}

test "an empty drawing is told all that it needs" {
  expect reasons([])
    == ["It needs the ring.", "It needs a crumb or a droplet.", "It needs a filter."]
}

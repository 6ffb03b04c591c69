import ./plan

// Gives each piece a letter for its clump, or a dot if it's loose, in reading order.
fn clumps_in(rows: [Str]) -> Text {
  var seen = List<State>(), letters = ""
  for piece in stick(plan.read(rows.join("\n")).pieces) {
    if piece.state != :loose and not seen.has(piece.state) { seen.push(piece.state) }
    letters.add(seen.find(piece.state).map(at => "abc"[at..at + 1]) else ".")
  }

  letters
}

test "a crumb sticks to a droplet beside it, but not at a corner" {
  expect clumps_in(["*o"]) == "aa"
  expect clumps_in(["o", "*"]) == "aa"
  expect clumps_in(["*.", ".o"]) == ".."
}

test "like doesn't stick to like, and nothing sticks to the ring" {
  expect clumps_in(["**.oo@*"]) == "......"
}

test "two clumps stay apart unless a crumb of one touches a droplet of the other" {
  expect clumps_in(["o**o"]) == "aabb"
  expect clumps_in(["o*o*"]) == "aaaa"
  expect clumps_in(["*.*", "o.o", ".*."]) == "abab."
  expect clumps_in(["*.*", "o*o"]) == "aaaaa"
}

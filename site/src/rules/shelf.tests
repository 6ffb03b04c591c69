import ./levels { levels }

test "a name has 1 to 30 characters, however many bytes, and isn't just spaces" {
  expect name_from("  Tea & toast #2 ") == "Tea & toast #2"
  expect name_from("é".repeat(30)) is not none and name_from("a".repeat(31)) is none
  expect name_from("") is none and name_from(" \u{a0}\t") is none
}

test "new squares clear a cabin's stars, and a new name or a worse win doesn't" {
  var shelf = Shelf()
  shelf.save("a", "Tea", levels[0])
  shelf.record("a", levels[0], 3)
  shelf.record("a", levels[0], 4)
  shelf.rename("a", "Toast")
  shelf.save("a", "Jam", levels[0])
  expect shelf.cabins["a"].stars() == 2
  shelf.save("a", "Jam", levels[1])
  shelf.record("a", levels[0], 2)
  expect shelf.cabins.size == 1 and shelf.cabins["a"].stars() == 0 and shelf.cabins["a"].par == 3
}

test "a full shelf refuses a new cabin but takes an edit, and keeps its order" {
  var shelf = Shelf()
  for i in 0..30 { shelf.save("{i}", "Tea", levels[0]) }
  expect shelf.save("30", "Tea", levels[0]) fails ShelfFull {}
  shelf.save("0", "Toast", levels[1])
  shelf.delete("1")
  shelf.save("30", "Tea", levels[0])
  expect shelf.cabins.keys() == List.filled_by(31, i => "{i}").filter(id => id != "1")
  expect json.try_decode<Shelf>(json.encode(shelf)) == shelf
}

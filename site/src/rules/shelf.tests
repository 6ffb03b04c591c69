import ./levels { levels }

test "a name has 1 to 30 characters, however many bytes, and isn't just spaces" {
  expect name_from("  Tea & toast #2 ") == "Tea & toast #2"
  expect name_from("é".repeat(30)) is not none and name_from("a".repeat(31)) is none
  expect name_from("") is none and name_from(" \u{a0}\t") is none
}

test "new squares clear a cabin's stars, and a new name or a worse win doesn't" {
  var shelf = Shelf()
  shelf.save("a", "Tea", levels[0])
  shelf.record("a", levels[0], 3)
  shelf.record("a", levels[0], 4)
  shelf.rename("a", "Toast")
  shelf.save("a", "Jam", levels[0])
  expect shelf.cabins["a"].stars() == 2
  shelf.save("a", "Jam", levels[1])
  shelf.record("a", levels[0], 2)
  expect shelf.cabins.size == 1 and shelf.cabins["a"].stars() == 0 and shelf.cabins["a"].par == 3
}

test "a full shelf refuses a new cabin but takes an edit, and keeps its order" {
  var shelf = Shelf()
  for i in 0..30 { shelf.save("{i}", "Tea", levels[0]) }
  expect shelf.save("30", "Tea", levels[0]) fails ShelfFull {}
  shelf.save("0", "Toast", levels[1])
  shelf.delete("1")
  shelf.save("30", "Tea", levels[0])
  expect shelf.cabins.keys() == List.filled_by(31, i => "{i}").filter(id => id != "1")
  expect json.try_decode<Shelf>(json.encode(shelf)) == shelf
}

test "where two tabs changed one cabin, the changes that are saved last are made last" {
  var theirs = Shelf()
  theirs.save("a", "Tea", levels[0])
  theirs.record("a", levels[0], 3)
  (deed, expected) = each<(Deed, (Str, Int, Int)?)>(
    (Deed.rename("Jam"), some(("Jam", 2, 2))),
    (Deed.win(levels[0], 2), some(("Tea", 2, 3))),
    (Deed.win(levels[0], 4), some(("Tea", 2, 2))),
    (Deed.win(levels[1], 1), some(("Tea", 2, 2))),
    (Deed.save("Jam", levels[0]), some(("Jam", 2, 2))),
    (Deed.save("Jam", levels[1]), some(("Jam", 3, 0))),
    (Deed.delete, none),
  )

  changes = [Change { id: "a", deed }]
  cabins = theirs.with_changes(changes).cabins
  expect cabins.get("a").map(it => (it.name[..], Int(it.par), it.stars())) == expected

  // If they deleted it, only a save brings it back.
  expect Shelf().with_changes(changes).cabins.has("a") == (deed is :save(_, _))
}

test "changes that are saved together do what they did one by one" (deeds: List<(u8, u8)>) {
  var shelf = Shelf(), changes = List<Change>(), made = 0
  for (kind, number) in deeds {
    // As on the page, a new cabin has a new id.
    made += 1
    id = shelf.cabins.keys().get(number % 4) else "{made}"
    (name, level) = (name_from("{made}") else panic("it's short"), levels[number % 2])
    deed: Deed = match kind % 5 {
      0 | 1 => :save(name, level)
      2 => :rename(name)
      3 => :win(level, 2 + number % 3)
      else => :delete
    }

    match deed {
      :save(_, _) => shelf.save(id, name, level)
      :rename(_) => shelf.rename(id, name)
      :win(_, bursts) => shelf.record(id, level, bursts)
      :delete => shelf.delete(id)
    }

    changes.push(Change { id, deed })
  }

  together = Shelf().with_changes(changes)
  expect together == shelf and together.cabins.keys() == shelf.cabins.keys()
  expect together.left_out(changes) == []
}

test "of cabins that don't all fit, the latest are left out, and each is named once" {
  var theirs = Shelf()
  for i in 0..29 { theirs.save("{i}", "Tea", levels[0]) }
  changes = [
    Change { id: "a", deed: :save("Jam", levels[0]) },
    Change { id: "b", deed: :save("Egg", levels[0]) },
    Change { id: "b", deed: :save("Eggs", levels[0]) },
  ]

  both = theirs.with_changes(changes)
  expect both.cabins.keys() == theirs.cabins.keys() + ["a"] and both.left_out(changes) == ["Eggs"]
}

// The player's own cabins, which are saved in the browser apart from the progress in the fifteen.
import json { Json }
import unicode
import ./levels { Level }
import ./progress { stars_for }

pub const most_cabins = 30

pub type Name = Text where 1 <= it.char_count() <= 30
pub const name_rule = "A name has 1 to 30 characters."

// Spaces at either end aren't part of a name.
pub fn name_from(typed: Str) -> Name? { Name.of(unicode.trim(typed)) }

// `best` is the fewest bursts that it has been won in.
pub data SavedCabin { name: Name, drawing: Text, par: Size, best: Int? = none }
SavedCabin is Json

pub fn SavedCabin.stars(self) -> Int { @best.map(bursts => stars_for(bursts, @par)) else 0 }

pub data ShelfFull {}

// A cabin is known by an id, since names needn't be unique. The oldest is first.
pub type Shelf { pub readonly cabins: Map<Text, SavedCabin> = Map() }
  claim @cabins.size <= 30

pub Shelf is Json

pub fn Shelf.new() -> Shelf { Shelf {} }

spec fn spares_others(before: Shelf, after: Shelf, id: Str) -> Bool {
  every other: Text {
    other == id or after.cabins.get(other) == before.cabins.get(other)
  }
}

pub fn Shelf.has_room_for(self, id: Str) -> Bool { @cabins.size < most_cabins or @cabins.has(id) }

// Adds a cabin, or replaces the one that has this id.
pub fn Shelf.save(edit self, id: Str, name: Name, level: Level) {
  claim fails == (old @cabins.size == 30 and not (old @cabins).has(id))
  claim if fails { identical(self, old self) }
  claim spares_others(old self, self, id)
  claim if succeeds {
    @cabins.get(id) is some(now)
      and (now.name, now.drawing, now.par) == (name, level.drawing, level.par)
      and now.best == match (old @cabins).get(id) {
        some(was) => if was.drawing == level.drawing { was.best } else { none }
        none => none
      }
  }

  if not @has_room_for(id) { fail ShelfFull {} }
  best = @find(id, level)?.best
  @cabins[id] = SavedCabin { name, drawing: level.drawing, par: level.par, best }
}

// The cabin that has this id, so long as it still has this level's squares.
pub fn Shelf.find(self, id: Str, level: Level) -> SavedCabin? {
  claim if result is some(cabin) { @cabins.get(id) == cabin and cabin.drawing == level.drawing }

  cabin = try @cabins.get(id)
  if cabin.drawing == level.drawing { cabin } else { none }
}

pub fn Shelf.rename(edit self, id: Str, name: Name) {
  claim spares_others(old self, self, id)
  claim @cabins.get(id) == (old @cabins).get(id).map(was => SavedCabin { ..was, name })

  if edit @cabins.get(id) is some(cabin) { cabin.name = name }
}

pub fn Shelf.delete(edit self, id: Str) {
  claim spares_others(old self, self, id) and not @cabins.has(id)

  @cabins.retain((other, _) => other != id)
}

// A game can outlast its cabin, which may be edited or deleted meanwhile. Its win then earns
// nothing.
pub fn Shelf.record(edit self, id: Str, level: Level, bursts: Int) {
  claim spares_others(old self, self, id)
  claim @cabins.get(id) == (old @cabins).get(id).map(was => {
    if was.drawing != level.drawing { return was }
    SavedCabin { ..was, best: min(bursts, was.best else bursts) }
  })

  if edit @cabins.get(id) is some(cabin) and cabin.drawing == level.drawing {
    cabin.best = min(bursts, cabin.best else bursts)
  }
}

pub type Deed = save(Name, Level) | rename(Name) | win(Level, bursts: Int) | delete
pub data Change { id: Text, deed: Deed }

// Makes one tab's changes to a shelf that another may have changed meanwhile. Deletions come first,
// to make room, and a cabin that still doesn't fit is left out.
pub fn Shelf.with_changes(self, changes: [Change]) -> Shelf {
  claim every id: Text {
    changes.any(change => change.id == id) or result.cabins.get(id) == @cabins.get(id)
  }

  // No cabin is pushed out to make room, and none is turned away while there is some.
  claim every id, _ in @cabins { result.cabins.has(id) == not deletes(changes, id) }
  claim result.cabins.size == 30 or every change in changes {
    change.deed is not :save(_, _) or deletes(changes, change.id) or result.cabins.has(change.id)
  }

  var changed = self
  for change in changes {
    if change.deed is :delete { changed.delete(change.id) }
  }

  for change in changes {
    if deletes(changes, change.id) { continue }
    match change.deed {
      :save(name, level) => changed.save(change.id, name, level) catch ShelfFull(_) {}
      :rename(name) => changed.rename(change.id, name)
      :win(level, bursts) => changed.record(change.id, level, bursts)
      :delete => {}
    }
  }

  changed
}

fn deletes(changes: [Change], id: Str) -> Bool {
  changes.any(change => change.id == id and change.deed is :delete)
}

// The names of the cabins that these changes saved, and that the shelf had no room for.
pub fn Shelf.left_out(self, changes: [Change]) -> List<Name> {
  var names = Map<Text, Name>()
  for change in changes {
    if @cabins.has(change.id) or deletes(changes, change.id) { continue }
    if change.deed is :save(name, _) { names[change.id] = name }
  }

  names.values()
}

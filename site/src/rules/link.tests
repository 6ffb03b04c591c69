import ./levels { levels }

test "a link gives back any name and drawing, and has nothing in it to escape" (
  typed: Text,
  drawing: Text,
) {
  name: Name = name_from(typed) else "Tea & toast #2"
  fragment = fragment_for(name, drawing)
  expect unpack(fragment) == some((name, drawing))
  expect fragment[prefix.size..].bytes.all(c => c is 'a'..='z' | 'A'..='Z' | '0'..='9' | '-' | '_')
}

test "a link can't be read if any of its end is cut off" {
  level = levels[each(0..levels.size)]
  fragment = fragment_for(level.name, level.drawing)
  expect unpack(fragment) is not none
  for size in 0..fragment.size { expect unpack(fragment.first_bytes(size)) is none }
}

test "a link can't bring in a name that couldn't be typed" {
  expect unpack(fragment_for(each("", " ", "a".repeat(31)), "#")) is none
}

test "a link that was sent by the first version still opens" {
  expect unpack("cabin=eyJuYW1lIjoiVGVhIiwiZHJhd2luZyI6IiNGXG4jIn0") == some(("Tea", "#F\n#"))
}

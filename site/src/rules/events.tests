import ./helpers { scene_of }

// What happens at each step of a burst of the first vent, and in which column.
fn events_in(row: Str) -> List<Text> {
  scenes = scene_of([row]).burst(0)
  List.filled_by(3, step => {
    events_between(scenes[step], scenes[step + 1])
      .map(event => "{event.kind.name} {event.square.x}")
      .join(", ")
  })
}

test "sticking is an event once, when it happens" {
  expect events_in("V*.o") == ["", "stuck 1", ""]
}

test "a whole clump is caught as one event, and losing the ring is another" {
  expect events_in("F*o@") == ["caught 0", "", ""]
  expect events_in("F*@") == ["caught 0", "ring_lost 0", ""]
}

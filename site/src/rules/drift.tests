import ./helpers { picture }
import ./plan

// Runs the first vent for one step.
fn drifted(rows: [Str]) -> List<Text> {
  start = plan.read(rows.join("\n"))
  air = Air(start.cabin.floor, start.cabin.vents[0].square)
  picture(start.cabin, drift(start.pieces, air))
}

test "a piece follows the open route, even if that starts away from the vent" {
  expect drifted(["V#*", ".#.", "..."]) == ["V#.", ".#*", "..."]
}

test "ties go up, then right, then down, then left" {
  expect drifted(["..V", "...", "*.."]) == ["..V", "*..", "..."]
  expect drifted(["*..", "...", "..V"]) == [".*.", "...", "..V"]
  expect drifted(["..*", "...", "V.."]) == ["...", "..*", "V.."]
  expect drifted(["V..", "...", "..*"]) == ["V..", "..*", "..."]
}

test "a line of pieces moves up together, whichever way it runs" {
  expect drifted(["V.*@*"]) == ["V*@*."]
  expect drifted(["*@*.V"]) == [".*@*V"]
}

test "of two pieces that want one square, the first in reading order gets it" {
  expect drifted(["#V#", "@.*"]) == ["#V#", ".@*"]
  expect drifted(["#V#", "*.@"]) == ["#V#", ".*@"]
  expect drifted(["V.#", "..@", "#*#"]) == ["V.#", ".@.", "#*#"]
}

test "a piece whose first choice is taken goes its other way" {
  expect drifted(["V.@", ".*."]) == ["V@.", "*.."]
}

test "a piece in still air stays where it is" { expect drifted(["V.#.*"]) == ["V.#.*"] }

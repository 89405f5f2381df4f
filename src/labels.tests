// Returns the label whose path is written as "animal/mammal".
pub fn label(path: Str) -> Label { Label { path: path.split('/').map(id => copy id) } }

test "a label is within itself and the groups above it" {
  stoat = label("animal/mammal/stoat")
  expect stoat.is_within(stoat) and stoat.is_within(label("animal"))
  expect not label("animal/mammal").is_within(stoat)
  expect not stoat.is_within(label("animal/bird"))
  expect not label("animal/rat-snake").is_within(label("animal/rat"))
}

test "a predator, its members and the groups above it may all be predators" {
  predators = [label("animal/mammal/mustelid")]
  for path in [
    "animal", "animal/mammal", "animal/mammal/mustelid", "animal/mammal/mustelid/stoat",
  ] {
    expect label(path).is_possible_predator(predators)
  }

  for path in ["nothing", "animal/bird", "animal/mammal/bat"] {
    expect not label(path).is_possible_predator(predators)
  }
}

expect [0, 1, 7, 8, 95].map(well => well_name(well)) == ["A1", "B1", "H1", "A2", "H12"]

fn neighbors_of(name: Str) -> List<Text> {
  var found = List<Text>()
  for a in 0..well_count {
    for b in 0..well_count {
      if well_name(a) == name and share_an_edge(a, b) { found.push(well_name(b)) }
    }
  }

  found
}

test "a well's neighbors are beside, above and below it, and don't wrap around" {
  expect neighbors_of("D6") == ["D5", "C6", "E6", "D7"]
  expect neighbors_of("H1") == ["G1", "H2"]
  expect neighbors_of("A2") == ["A1", "B2", "A3"]
  expect neighbors_of("H12") == ["H11", "G12"]
}

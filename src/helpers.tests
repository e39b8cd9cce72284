import ./manifest { Sample }

// Returns groups of these sizes, one after another. The groups are g0, g1 and so on, and g0's
// samples are g0-0, g0-1 and so on.
pub fn samples_in_groups(sizes: [Int]) -> List<Sample> {
  var samples = List<Sample>()
  for group, size in sizes {
    for number in 0..size {
      samples.push(Sample { id: "g{group}-{number}", group: "g{group}" })
    }
  }

  samples
}

import ./helpers { elisa, samples_in_groups, viability }
import ./protocols { BuiltIn }

fn samples_on(plate: Plate) -> List<Sample> {
  plate.wells.filter_map(content => if content is :sample(sample) { some(sample) } else { none })
}

fn plate_sizes(layout: Layout) -> List<Int> { layout.plates.map(plate => samples_on(plate).size) }

fn left_out(layout: Layout) -> List<Text> {
  layout.unplaced.map(entry => "{entry.sample.id} {entry.reason}")
}

test "a run takes as few plates as hold its samples, and fills them evenly" {
  expect plate_sizes(lay_out([], elisa, none)) == []
  expect plate_sizes(lay_out(samples_in_groups([40, 40]), elisa, 5)) == [80]
  expect plate_sizes(lay_out(samples_in_groups([40, 40, 1]), elisa, none)) == [41, 40]
  expect plate_sizes(lay_out(samples_in_groups([41]), elisa, none)) == [21, 20]
}

test "with too few plates, the largest groups lose their last samples" {
  expect left_out(lay_out(samples_in_groups([39, 39, 5]), elisa, 1))
    == ["g0-38 plates_full", "g1-37 plates_full", "g1-38 plates_full"]
  expect left_out(lay_out(samples_in_groups([42, 3]), elisa, 1))
    == ["g0-40 group_too_large", "g0-41 group_too_large"]
}

test "a group is only called too large if it has half of the wells" {
  expect left_out(lay_out(samples_in_groups([1, 27, 28]), viability, 1))
    == ["g2-26 plates_full", "g2-27 plates_full"]
  expect left_out(lay_out(samples_in_groups([28, 27]), viability, 1)) == ["g0-27 group_too_large"]
}

test "a manifest's order doesn't decide which plate a sample is on" {
  for sizes in [List.filled(2, 80), List.filled(80, 2), List.filled(160, 1)] {
    samples = samples_in_groups(sizes)
    first_plate = samples_on(lay_out(samples, elisa, none).plates[0])
    expect 25 <= samples.chunks(2).list().count(pair => first_plate.has(pair[0])) <= 55
    expect 25 <= samples[..80].count(sample => first_plate.has(sample)) <= 55
  }
}

// The most that any layout could place. seating.tests shows that a group can't have over half of a
// plate's sample wells.
fn most_that_fit(sizes: [Int], protocol: Protocol, plates: Int) -> Int {
  wells = plates * protocol.sample_wells().size
  min(wells, sizes.sum(size => min(size, wells / 2)))
}

type GroupSize = Int where 0 <= it <= 130
type FewPlates = Int where 1 <= it <= 4
type GroupSizes = List<GroupSize> where it.size <= 12

test "no layout places more samples or takes fewer plates, and each group is shared evenly" (
  groups: GroupSizes,
  built_in: BuiltIn,
  limit: FewPlates?,
) {
  protocol = built_in.protocol()
  sizes = groups.map(size => Int(size))
  layout = lay_out(samples_in_groups(sizes), protocol, limit)
  placed = plate_sizes(layout).sum()
  expect placed
    == if limit is some(plates) { most_that_fit(sizes, protocol, plates) } else { sizes.sum() }
  expect layout.unplaced.size == sizes.sum() - placed
  if placed > 0 {
    expect most_that_fit(sizes, protocol, layout.plates.size - 1) < placed
  }

  for group in 0..sizes.size {
    shares =
      layout.plates.map(plate => samples_on(plate).count(sample => sample.group == "g{group}"))
    expect shares.all(a => shares.all(b => a - b <= 1))
  }
}

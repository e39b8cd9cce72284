import ./helpers { any_shape, elisa, samples_in_groups, viability }
import ./protocols { BuiltIn }

fn samples_on(plate: PackedPlate) -> List<Sample> { plate.seats.map(seat => seat.sample) }

fn plate_sizes(layout: Layout) -> List<Int> { layout.plates.map(plate => samples_on(plate).size) }

fn left_out(layout: Layout) -> List<Text> {
  layout.unplaced.map(entry => "{entry.sample.id} {entry.reason}")
}

test "a run takes as few plates as hold its samples, and fills them evenly" {
  expect plate_sizes(lay_out([], elisa, none)) == []
  expect plate_sizes(lay_out(samples_in_groups([40, 40]), elisa, 5)) == [80]
  expect plate_sizes(lay_out(samples_in_groups([40, 40, 1]), elisa, none)) == [41, 40]
  expect plate_sizes(lay_out(samples_in_groups([41]), elisa, none)) == [21, 20]
}

test "with too few plates, the largest groups lose their last samples" {
  expect left_out(lay_out(samples_in_groups([39, 39, 5]), elisa, 1))
    == ["g0-38 plates_full", "g1-37 plates_full", "g1-38 plates_full"]
  expect left_out(lay_out(samples_in_groups([42, 3]), elisa, 1))
    == ["g0-40 group_too_large", "g0-41 group_too_large"]
}

test "a group is only called too large if it has half of the wells" {
  expect left_out(lay_out(samples_in_groups([1, 27, 28]), viability, 1))
    == ["g2-26 plates_full", "g2-27 plates_full"]
  expect left_out(lay_out(samples_in_groups([28, 27]), viability, 1)) == ["g0-27 group_too_large"]
}

test "a manifest's order doesn't decide which plate a sample is on" {
  for sizes in [List.filled(2, 80), List.filled(80, 2), List.filled(160, 1)] {
    samples = samples_in_groups(sizes)
    first_plate = samples_on(lay_out(samples, elisa, none).plates[0])
    expect 25 <= samples.chunks(2).list().count(pair => first_plate.has(pair[0])) <= 55
    expect 25 <= samples[..80].count(sample => first_plate.has(sample)) <= 55
  }
}

// README.md's rule for `max_of_one_group`, worked out without seating.stet.
fn limit_for_one_group(protocol: Protocol) -> Int {
  cells = protocol.sample_wells().map(well => (well % 8, well / 8))
  var counts = [0, 0]
  for (row, column) in cells {
    beside = [(row - 1, column), (row + 1, column), (row, column - 1), (row, column + 1)]
    for color in 0..2 {
      if (row + column) % 2 == color or not beside.any(cell => cells.has(cell)) {
        counts[color] += 1
      }
    }
  }

  min(counts[0], counts[1])
}

type GroupSize = Int where 0 <= it <= 130
type FewPlates = Int where 1 <= it <= 4
type GroupSizes = List<GroupSize> where it.size <= 12

// `of_one_group` is the most of one group that a plate may have.
fn check_is_best_and_even(sizes: [Int], protocol: Protocol, of_one_group: Int, limit: Int?) {
  layout = lay_out(samples_in_groups(sizes), protocol, limit)
  (placed, room) = (plate_sizes(layout).sum(), protocol.sample_wells().size)
  expect placed
    == if limit is some(plates) {
      most_that_fit(sizes, room, of_one_group, plates)
    } else {
      sizes.sum()
    }

  expect layout.unplaced.size == sizes.sum() - placed
  if placed > 0 {
    expect most_that_fit(sizes, room, of_one_group, layout.plates.size - 1) < placed
  }

  for group in 0..sizes.size {
    shares =
      layout.plates.map(plate => samples_on(plate).count(sample => sample.group == "g{group}"))
    most = shares.max() else 0
    expect most <= of_one_group and shares.all(share => most - share <= 1)
  }
}

fn most_that_fit(sizes: [Int], room: Int, of_one_group: Int, plates: Int) -> Int {
  min(plates * room, sizes.sum(size => min(size, plates * of_one_group)))
}

// seating.tests shows that a group can't have over half of a built-in protocol's sample wells.
test "no layout places more samples or takes fewer plates, and each group is shared evenly" (
  groups: GroupSizes,
  built_in: BuiltIn,
  limit: FewPlates?,
) {
  protocol = built_in.protocol()
  half = protocol.sample_wells().size / 2
  check_is_best_and_even(groups.map(size => Int(size)), protocol, half, limit)
}

test "the same goes for any shape, within its limit for one group" (
  groups: GroupSizes,
  seed: u64,
  limit: FewPlates?,
) {
  var rng = random.new(seed)
  protocol = any_shape(edit rng)
  check_is_best_and_even(
    groups.map(size => Int(size)),
    protocol,
    limit_for_one_group(protocol),
    limit,
  )
}

import random
import ./helpers { any_shape, built_ins, elisa, qpcr, samples_in_groups, shaped }
import ./protocols { BuiltIn }
import ./wells { share_an_edge }

fn seats_them_all(protocol: Protocol, sizes: [Int]) -> Bool {
  samples = samples_in_groups(sizes)
  Color.all.all(color => {
    seat(protocol, samples, color).wells.count(content => content is :sample(_)) == sizes.sum()
  })
}

test "the largest group is seated on either color" {
  color = each(Color.all)
  for well, content in seat(elisa, samples_in_groups([21, 37, 22]), color).wells {
    if content.is_in_group("g1") { expect is_light(well) == (color is :light) }
  }
}

// A group can have only one well of each pair, so `of_one_group` is the most that any layout
// allows. That's only true of some shapes.
test "a built-in protocol's sample wells can be split into pairs that share an edge" {
  protocol = each(built_ins)
  wells = protocol.sample_wells()
  expect wells.size == 2 * capacity_of(protocol).of_one_group
  expect wells.chunks(2).all(pair => share_an_edge(pair[0], pair[1]))
}

// Three groups are the hardest case, since the one that's on both colors is then at its largest.
fn check_any_three_groups(protocol: Protocol) {
  Capacity { samples, of_one_group } = capacity_of(protocol)
  for first in 0..=of_one_group {
    for second in 0..=min(first, samples - first) {
      third = min(samples - first - second, second)
      expect seats_them_all(protocol, [third, first, second])
    }
  }
}

test "any three groups that fill a plate are seated" { check_any_three_groups(each(built_ins)) }

// Reads a picture of the plate's top left corner, with an o for each sample well.
fn drawn(rows: [Str]) -> Protocol {
  var wells = List<Well>()
  for row, marks in rows {
    for column, mark in marks.bytes {
      if mark == 'o' { wells.push(column * 8 + row) }
    }
  }

  shaped(wells)
}

test "one group may have the scarcer color, and any wells that stand alone" {
  expect capacity_of(drawn(["o"])) == Capacity { samples: 1, of_one_group: 1 }
  expect capacity_of(drawn(["ooo"])) == Capacity { samples: 3, of_one_group: 1 }
  expect capacity_of(drawn([".ooo"])) == Capacity { samples: 3, of_one_group: 1 }
  expect capacity_of(drawn(["o.o", ".o."])) == Capacity { samples: 3, of_one_group: 3 }
  expect capacity_of(drawn([".o..o", "ooo", ".o"])) == Capacity { samples: 6, of_one_group: 2 }

  // H1 and A2 are next to each other in the plate map, but not on the plate.
  expect capacity_of(shaped([7, 8])) == Capacity { samples: 2, of_one_group: 2 }
}

test "groups are seated on shapes whose left and right ends touch" {
  check_any_three_groups(drawn(each([
    List.filled(8, "oo"),
    ["oo", "oo", "", "oo", "oo", "", "oo", "oo"],
    [".o", "ooo", ".o", "", ".o", "ooo", ".o"],
    ["..o", ".ooo", "ooooo", ".ooo", "..o"],
  ])))
}

test "any three groups are seated on every shape in a small corner of the plate" {
  set_time_limit(120s)
  height = each(2, 3, 4, 6)
  for shape in 1..1 << 12 {
    cells = List.filled_by(12, cell => cell).filter(cell => (shape >> cell) % 2 == 1)
    check_any_three_groups(shaped(cells.map(cell => cell / height * 8 + cell % height)))
  }
}

test "groups of any sizes are seated on any shape" (seed: u64) {
  var rng = random.new(seed)
  protocol = any_shape(edit rng)
  Capacity { samples, of_one_group } = capacity_of(protocol)
  for group_count in 1..=8 {
    // These come as close to filling the plate as so few groups can.
    var sizes = List.filled(group_count, 0)
    while sizes.sum() < min(samples, group_count * of_one_group) {
      group = rng.below(group_count)
      sizes[group] = min(sizes[group] + 1, of_one_group)
    }

    expect seats_them_all(protocol, sizes)
  }
}

test "any groups within a plate's capacity are seated" (built_in: BuiltIn, wanted: List<u8>) {
  protocol = built_in.protocol()
  capacity = capacity_of(protocol)
  var sizes = List<Int>()
  for size in wanted {
    sizes.push(min(size % (capacity.of_one_group + 1), capacity.samples - sizes.sum()))
  }

  expect seats_them_all(protocol, sizes)
}

expect seats_them_all(elisa, [])
expect seats_them_all(qpcr, List.filled(88, 1))

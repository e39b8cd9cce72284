import ./helpers { built_ins, elisa, qpcr, samples_in_groups }
import ./protocols { BuiltIn }
import ./wells { share_an_edge }

fn seats_them_all(protocol: Protocol, sizes: [Int]) -> Bool {
  plate = seat(protocol, samples_in_groups(sizes))
  plate.wells.count(content => content is :sample(_)) == sizes.sum()
}

// A group can have only one well of each pair, so `of_one_group` is the most that any layout
// allows. A new protocol has to pass this test and the next.
test "a protocol's sample wells can be split into pairs that share an edge" {
  protocol = each(built_ins)
  wells = protocol.sample_wells()
  expect wells.size == 2 * capacity_of(protocol).of_one_group
  expect wells.chunks(2).all(pair => share_an_edge(pair[0], pair[1]))
}

// Three groups are the hardest case, since the one that's on both colors is then at its largest.
test "any three groups that fill a plate are seated" {
  protocol = each(built_ins)
  Capacity { samples, of_one_group } = capacity_of(protocol)
  for first in 0..=of_one_group {
    for second in 0..=first {
      third = samples - first - second
      if third <= second { expect seats_them_all(protocol, [third, first, second]) }
    }
  }
}

test "any groups within a plate's capacity are seated" (built_in: BuiltIn, wanted: List<u8>) {
  protocol = built_in.protocol()
  capacity = capacity_of(protocol)
  var sizes = List<Int>()
  for size in wanted {
    sizes.push(min(size % (capacity.of_one_group + 1), capacity.samples - sizes.sum()))
  }

  expect seats_them_all(protocol, sizes)
}

expect seats_them_all(elisa, [])
expect seats_them_all(qpcr, List.filled(88, 1))

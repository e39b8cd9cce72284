// Lemmas for layout.stet.
part of layout

proof fn count_on_plates(plates: [PackedPlate], is_counted: fn(Sample) -> Bool) {
  claim plates.flat_map(plate => plate.samples()).count(is_counted)
    == plates.sum(plate => plate.samples().count(is_counted))
}

proof fn copies_on_plate(plate: Plate, sample: Sample) {
  claim plate.samples().count(each => each == sample) == plate.copies_of(sample)

  count_in_wells(plate.wells, each => each == sample)
}

proof fn copies_are_counted(layout: Layout, sample: Sample) {
  claim layout.samples().count(each => each == sample)
    == layout.times_placed(sample) + layout.times_unplaced(sample)

  count_on_plates(layout.plates, each => each == sample)
}

proof fn same_copies(a: [Sample], b: [Sample]) {
  require every sample: Sample {
    a.count(each => each == sample) == b.count(each => each == sample)
  }

  claim is_permutation(a, b)
}

proof fn counts_agree(a: [Sample], b: [Sample], is_counted: fn(Sample) -> Bool) {
  require is_permutation(a, b)
  claim a.count(is_counted) == b.count(is_counted)
}

// A list with no more of any group than another has no more outside of one group, either.
proof fn fewer_in_each_group(a: [Sample], b: [Sample], except: Text) {
  require every group: Text { count_in_group(a, group) <= count_in_group(b, group) }
  decreases a.size
  claim a.size - count_in_group(a, except) <= b.size - count_in_group(b, except)

  if a.first() is some(first) {
    (other_a, other_b) = (without_group(a, first.group), without_group(b, first.group))
    fewer_in_each_group(other_a, other_b, except)
  }
}

spec fn without_group(samples: [Sample], left_out: Text) -> [Sample] {
  claim result.size == samples.size - count_in_group(samples, left_out)
  claim every group: Text {
    count_in_group(result, group)
      == if group == left_out { 0 } else { count_in_group(samples, group) }
  }

  samples.filter(sample => sample.group != left_out)
}

proof fn plates_hold_at_most(plates: [Plate], protocol: Protocol) {
  require every plate in plates { plate.follows(protocol) }
  require protocol.is_built_in()
    or every plate in plates { capacity_of(protocol).holds(plate.samples()) }

  spec capacity = capacity_of(protocol)

  decreases plates.size

  claim samples_on(plates).size <= plates.size * capacity.samples
  claim every group: Text {
    count_in_group(samples_on(plates), group) <= plates.size * capacity.of_one_group
  }

  if plates.last() is some(last) {
    plates_hold_at_most(plates[..plates.size - 1], protocol)
    capacity_is_the_most(last, protocol)
  }
}

// Either the plates are full, or each group has all of its samples on them or all that they hold.
proof fn no_rival_wins(
  layout: Layout,
  samples: [Sample],
  rival: [Plate],
  protocol: Protocol,
  max_plates: PlateLimit?,
) {
  spec capacity = capacity_of(protocol)

  require is_permutation(layout.samples(), samples), layout.gives_true_reasons(capacity)
  require layout.unplaced.is_empty() or max_plates == layout.plates.size
  require overflow(samples, layout.plates.size - 1, capacity)
  require is_possible(rival, samples, protocol, max_plates)

  claim layout.is_as_good_as(rival)

  (ours, theirs, plate_count) = (layout.placed(), samples_on(rival), layout.plates.size)
  left_out = layout.unplaced.map(entry => entry.sample)
  plates_hold_at_most(rival, protocol)
  prove every group: Text {
    count_in_group(ours, group) + count_in_group(left_out, group) == count_in_group(samples, group)
  } by {
    counts_agree(layout.samples(), samples, sample => sample.group == group)
  }

  prove if rival.size <= plate_count {
    rival.size * capacity.samples <= plate_count * capacity.samples
      and rival.size * capacity.of_one_group <= plate_count * capacity.of_one_group
  }

  if not layout.unplaced.any(entry => entry.reason is :plates_full) {
    // The plates aren't full, so the rival can't have more of any group.
    prove every group: Text { count_in_group(theirs, group) <= count_in_group(ours, group) }
    fewer_in_each_group(theirs, ours, "")
    if layout.unplaced.first() is some(entry) {
      fewer_in_each_group(theirs, ours, entry.sample.group)
    } else if samples.first_where(
      sample => count_in_group(samples, sample.group) > (plate_count - 1) * capacity.of_one_group
    ) is some(sample) {
      fewer_in_each_group(theirs, ours, sample.group)
    }
  }
}

// Each plate has just its batch's samples, so the plates have what the allotment placed.
proof fn plates_have_the_placed(
  layout: Layout,
  samples: [Sample],
  allotment: Allotment,
  is_counted: fn(Sample) -> Bool,
) {
  require is_permutation(layout.samples(), samples)
  require is_permutation(
    allotment.placed(samples) + layout.unplaced.map(entry => entry.sample),
    samples,
  )
  claim layout.placed().count(is_counted) == allotment.placed(samples).count(is_counted)

  counts_agree(layout.samples(), samples, is_counted)
}

proof fn reasons_stay_true(
  layout: Layout,
  samples: [Sample],
  allotment: Allotment,
  capacity: Capacity,
) {
  require is_permutation(layout.samples(), samples), layout.plates.size == allotment.plate_count
  require allotment.gives_true_reasons(samples, capacity),
    lists_the_rest(layout.unplaced, samples, allotment)
  claim layout.gives_true_reasons(capacity)

  same_copies(allotment.placed(samples) + layout.unplaced.map(entry => entry.sample), samples)
  prove every group: Text {
    count_in_group(layout.placed(), group) == count_in_group(allotment.placed(samples), group)
  } by {
    plates_have_the_placed(layout, samples, allotment, sample => sample.group == group)
  }
}

// Whether the list has just the samples that weren't given a plate, each with its reason.
spec fn lists_the_rest(unplaced: [Unplaced], samples: [Sample], allotment: Allotment) -> Bool {
  (every entry in unplaced {
    any at, sample in samples {
      entry.sample == sample
        and allotment.destinations.get(at) == some(Destination.unplaced(entry.reason))
    }
  })
    and every sample: Sample {
      allotment.placed(samples).count(each => each == sample)
          + unplaced.count(entry => entry.sample == sample)
        == samples.count(each => each == sample)
    }
}

// Finds wells for one plate's samples.
//
// Color the plate like a chessboard, and no two wells of one color share an edge. A sample well
// that shares no edge with another counts as both colors. One group may have as many wells as the
// scarcer color has, so it fits on either.
part proofs/capacity, proofs/seating

import ./manifest { Sample, count_in_group }
import ./plate { Content, Plate, count_in_wells }
import ./protocols { BuiltIn, Protocol }
import ./wells { Well, are_in_order, column_of, row_of, share_an_edge, well_count }

// What one plate may hold. Any samples within both limits can be seated.
pub data Capacity { samples: Size, of_one_group: Size }

pub spec fn Capacity.holds(self, samples: [Sample]) -> Bool {
  samples.size <= @samples and every group: Text { count_in_group(samples, group) <= @of_one_group }
}

pub type Color = dark | light

// Whether one of a protocol's sample `wells` counts as this color. A1 is dark.
pub spec fn counts_as(well: Well, color: Color, wells: [Well]) -> Bool {
  ((row_of(well) + column_of(well)) % 2 == 0) == (color is :dark)
    or not any other in wells { share_an_edge(well, other) }
}

pub spec fn count_of_color(wells: [Well], color: Color) -> Int {
  wells.count(well => counts_as(well, color, wells))
}

pub fn capacity_of(protocol: Protocol) -> Capacity {
  spec wells = protocol.sample_wells()
  claim never panics
  claim terminates
  claim result.samples == wells.size
  claim result.of_one_group == min(count_of_color(wells, :dark), count_of_color(wells, :light))
  claim result.samples > 0 and result.of_one_group > 0

  Colors { dark, both, light } = colors_of(protocol)
  proof colors_are_counted(colors_of(protocol), protocol.sample_wells())
  Capacity {
    samples: dark.size + both.size + light.size,
    of_one_group: min(dark.size, light.size) + both.size,
  }
}

// No plate holds more samples than its capacity, however they're arranged. On a built-in protocol,
// the same goes for one group. Other shapes may have room for more of a group than they allow.
pub proof fn capacity_is_the_most(plate: Plate, protocol: Protocol) {
  require plate.follows(protocol)
  claim plate.samples().size <= capacity_of(protocol).samples
  claim if protocol.is_built_in() { capacity_of(protocol).holds(plate.samples()) }

  count_in_sample_wells(plate, protocol, _ => true)
  if protocol.is_built_in() {
    built_ins_pair_up(protocol)
    prove every group: Text {
      count_in_group(plate.samples(), group) <= capacity_of(protocol).of_one_group
    } by {
      group_has_half_at_most(plate, protocol, group)
    }
  }
}

pub proof fn built_in_limit_is_half(protocol: Protocol) {
  require protocol.is_built_in()
  claim capacity_of(protocol).samples == 2 * capacity_of(protocol).of_one_group

  built_ins_pair_up(protocol)
  limit_is_half(protocol)
}

// Each of a protocol's sample wells is in one of these lists, which are in the plate map's order.
data Colors { dark: List<Well>, both: List<Well>, light: List<Well> }

fn colors_of(protocol: Protocol) -> Colors {
  claim never panics
  claim terminates
  claim are_sorted_by_color(result, protocol.sample_wells())

  wells = protocol.sample_wells()
  var colors = Colors { dark: [], both: [], light: [] }
  for well in wells {
    if not touches(well, wells) {
      colors.both.push(well)
    } else if is_light(well) {
      colors.light.push(well)
    } else {
      colors.dark.push(well)
    }
  }

  colors
}

fn is_light(well: Well) -> Bool { (row_of(well) + column_of(well)) % 2 == 1 }

fn touches(well: Well, others: [Well]) -> Bool { others.any(other => share_an_edge(well, other)) }

// The same wells as seating sees them, which treats the two colors alike. `near` is whichever color
// the largest group is to have, and `far` is the other.
data Sides { near: List<Well>, both: List<Well>, far: List<Well> }

fn Colors.sides(self, near: Color) -> Sides {
  match near {
    :dark => Sides { near: @dark, both: @both, far: @light }
    :light => Sides { near: @light, both: @both, far: @dark }
  }
}

// Returns a plate with all of these samples, and with their largest group on the given color.
//
// The wells are put in a line, from the near color to the far one. The second largest group takes
// wells from its back, and the others take them from its front, largest first. So the two largest
// each stay on one color, and only one group can straddle both. The line is arranged so that its
// wells don't touch.
pub fn seat(protocol: Protocol, samples: [Sample], largest_on: Color) -> Plate {
  proved require capacity_of(protocol).holds(samples)
  claim never panics
  claim result.follows(protocol)
  claim every sample: Sample {
    result.copies_of(sample) == samples.count(each => each == sample)
  }

  (front, back) = set_second_group_aside(largest_groups_first(samples), capacity_of(protocol))
  sides = colors_of(protocol).sides(near: largest_on)
  proof sides_make_a_chessboard(colors_of(protocol), largest_on, protocol.sample_wells())
  line = line_up(sides, front)
  wells = line[..front.size] + line.reversed()[..back.size]
  proof both_ends_can_be_filled(protocol, sides, line, front, back, wells)
  fill(protocol, wells, front + back)
}

// Returns the other groups' samples, and then the second group's.
fn set_second_group_aside(queue: [Sample], capacity: Capacity) -> (List<Sample>, List<Sample>) {
  proved require is_in_order(queue) and capacity.holds(queue) and capacity.samples <= well_count
  claim never panics
  claim every sample: Sample {
    (result.0 + result.1).count(each => each == sample) == queue.count(each => each == sample)
  }

  claim result.0.size + result.1.size == queue.size and result.1.size <= capacity.of_one_group
  claim every one in result.0 {
    every other in result.1 { one.group != other.group }
  }

  claim is_sheltered(result.0, capacity.of_one_group, capacity.samples)

  second = end_of_group(queue, 0)
  third = end_of_group(queue, second)
  proof two_groups_shelter_the_rest(queue, second, third, capacity)
  (queue[..second] + queue[third..], queue[second..third])
}

// Returns the position just past the samples at `start` that are in one group.
fn end_of_group(queue: [Sample], start: Size) -> Size {
  proved require start <= queue.size
  claim never panics
  claim is_end_of_group(queue, start, result)

  var end = start
  while end < queue.size and queue[end].group == queue[start].group { end += 1 }
  end
}

fn fill(protocol: Protocol, wells: [Well], samples: [Sample]) -> Plate {
  proved require can_be_filled(protocol, wells, samples)
  claim never panics
  claim result.follows(protocol)
  claim every sample: Sample {
    result.copies_of(sample) == samples.count(each => each == sample)
  }

  var plate = Plate(protocol)
  for at, sample in samples {
    invariant plate.follows(protocol)
    invariant every other: Sample {
      plate.copies_of(other) == samples[..at].count(each => each == other)
    }

    invariant every later in at..samples.size { plate.can_take(wells[later], samples[later].group) }

    plate.place(wells[at], sample)
  }

  plate
}

// Puts the sample wells in an order in which `front` can take them, one after another.
fn line_up(sides: Sides, front: [Sample]) -> List<Well> {
  proved require sides.is_chessboard() and sides.can_take(front)
  claim never panics
  claim is_line_for(result, sides, front)

  (on_near, on_far) = straddle(sides, front)
  (near, far) = keep_apart(sides.near, on_near, sides.far, on_far)
  proof only_the_ends_touch(sides, near, far, on_near, on_far, front)
  near.reversed() + sides.both + far
}

// How many near and far wells are taken by the group that's next when the near ones run out.
fn straddle(sides: Sides, front: [Sample]) -> (Size, Size) {
  proved require sides.can_take(front)
  claim never panics
  claim can_spare(sides.near.size, result.0, sides.far.size, result.1)
  claim covers_straddlers(sides, front, result.0, result.1)

  next = front.get(sides.near.size) else return (0, 0)
  start = front.find_where(sample => sample.group == next.group) else panic("it has `next`")
  end = end_of_group(front, start)
  (sides.near.size - start, max(end - sides.near.size - sides.both.size, 0))
}

// Reorders both colors, so that the first `on_near` near wells and the first `on_far` far ones
// don't touch.
//
// Opposite ends of the plate usually do. Failing that, go through the wells in order until either
// color has enough, and take those. They touch no more wells than the group has samples: fewer than
// the other color's share behind, one below the last, and one to the right of each. The other
// color can spare that many, since a group that's at least as large is on it.
fn keep_apart(near: [Well], on_near: Size, far: [Well], on_far: Size) -> (List<Well>, List<Well>) {
  proved require are_in_order(near) and are_in_order(far) and near.size + far.size <= well_count
  proved require every one in near {
    every other in far { one != other }
  }

  proved require can_spare(near.size, on_near, far.size, on_far)
  claim never panics
  claim is_permutation(result.0, near) and is_permutation(result.1, far)
  claim starts_are_apart(result.0, on_near, result.1, on_far)

  from_the_right = near.reversed()
  if from_the_right[..on_near].all(well => not touches(well, far[..on_far])) {
    (from_the_right, far)
  } else if near[on_near - 1] < far[on_far - 1] {
    proof first_wells_touch_few(near[..on_near], far, on_far)
    (near, clear_ones_first(far, near[..on_near]))
  } else {
    proof first_wells_touch_few(far[..on_far], near, on_near)
    (clear_ones_first(near, far[..on_far]), far)
  }
}

fn clear_ones_first(wells: [Well], taken: [Well]) -> List<Well> {
  proved require wells.size <= well_count
  claim never panics
  claim is_permutation(result, wells)
  claim every at in 0..wells.size - wells.count(well => touches(well, taken)) {
    not touches(result[at], taken)
  }

  wells.filter(well => not touches(well, taken)) + wells.filter(well => touches(well, taken))
}

fn largest_groups_first(samples: [Sample]) -> List<Sample> {
  proved require samples.size <= well_count
  claim never panics
  claim is_permutation(result, samples) and is_in_order(result)
  claim every group: Text {
    count_in_group(result, group) == count_in_group(samples, group)
  }

  var sizes = Map<Text, Int>()
  for at, sample in samples {
    invariant sizes.size <= at
    invariant every group: Text {
      (sizes.get(group) else 0) == count_in_group(samples[..at], group)
    }

    invariant every earlier in samples[..at] { sizes.has(earlier.group) }

    sizes.increment(sample.group)
  }

  queue = samples.sorted_by(sample => (-sizes[sample.group], sample.group[..]))
  prove every group: Text {
    count_in_group(queue, group) == count_in_group(samples, group)
  }

  prove every last in 0..queue.size {
    every first in 0..last {
      count_in_group(queue, queue[first].group) >= count_in_group(queue, queue[last].group)
    }
  }

  prove every last in 0..queue.size {
    every first in 0..last {
      every between in first..last {
        if queue[first].group == queue[last].group { queue[between].group == queue[last].group }
      }
    }
  }

  queue
}

// Finds wells for one plate's samples.
//
// Color the plate like a chessboard, and no two wells of one color share an edge. A sample well
// that shares no edge with another counts as both colors. One group may have as many wells as the
// scarcer color has, so it fits on either.
part proofs/seating

import ./manifest { Sample, count_in_group }
import ./plate { Content, Plate, count_in_wells }
import ./proofs/counting { count_up_to }
import ./protocols { Protocol }
import ./wells { Well, column_of, row_of, share_an_edge, well_count }

// What one plate may hold. Any samples within both limits can be seated.
pub data Capacity { samples: Size, of_one_group: Size }

pub spec fn Capacity.holds(self, samples: [Sample]) -> Bool {
  samples.size <= @samples and every group: Text { count_in_group(samples, group) <= @of_one_group }
}

// How many of the first `end` wells have no control.
pub spec fn count_sample_wells(protocol: Protocol, end: Int) -> Int {
  range_list(0, end).count(well => 0 <= well < well_count and protocol.control_at(well) is none)
}

pub fn capacity_of(protocol: Protocol) -> Capacity {
  claim result.samples == count_sample_wells(protocol, well_count)
  claim result.samples > 0 and result.of_one_group > 0

  Colors { dark, both, light } = colors_of(protocol)
  Capacity {
    samples: dark.size + both.size + light.size,
    of_one_group: min(dark.size, light.size) + both.size,
  }
}

// No plate holds more than its capacity, however its samples are arranged.
pub proof fn capacity_is_the_most(plate: Plate, protocol: Protocol) {
  require plate.follows(protocol)
  claim capacity_of(protocol).holds(plate.samples())
}

// Each of a protocol's sample wells is in one of these lists, which are in the plate map's order.
data Colors { dark: List<Well>, both: List<Well>, light: List<Well> }

fn colors_of(protocol: Protocol) -> Colors {
  wells = protocol.sample_wells()
  var colors = Colors { dark: [], both: [], light: [] }
  for well in wells {
    if not touches(well, wells) {
      colors.both.push(well)
    } else if is_light(well) {
      colors.light.push(well)
    } else {
      colors.dark.push(well)
    }
  }

  colors
}

fn is_light(well: Well) -> Bool { (row_of(well) + column_of(well)) % 2 == 1 }

fn touches(well: Well, others: [Well]) -> Bool { others.any(other => share_an_edge(well, other)) }

// Returns a plate with all of these samples.
//
// The wells are put in a line, from dark to light. The second largest group takes wells from its
// back, and the others take them from its front, largest first. So the two largest each stay on one
// color, and only one group can straddle both. The line is arranged so that its wells don't touch.
pub fn seat(protocol: Protocol, samples: [Sample]) -> Plate {
  proved require capacity_of(protocol).holds(samples)
  claim never panics
  claim result.follows(protocol)
  claim every sample: Sample {
    result.copies_of(sample) == samples.count(each => each == sample)
  }

  queue = largest_groups_first(samples)
  second = end_of_group(queue, 0)
  third = end_of_group(queue, second)
  (front, back) = (queue[..second] + queue[third..], queue[second..third])
  line = line_up(colors_of(protocol), front)

  var plate = Plate(protocol)
  for at, sample in front { plate.place(line[at], sample) }
  for at, sample in back { plate.place(line[line.size - 1 - at], sample) }
  plate
}

// Returns the position just past the group that starts at `start`.
fn end_of_group(queue: [Sample], start: Size) -> Size {
  var end = start
  while end < queue.size and queue[end].group == queue[start].group { end += 1 }
  end
}

// Puts the sample wells in an order in which `front` can take them, one after another.
fn line_up(colors: Colors, front: [Sample]) -> List<Well> {
  (on_dark, on_light) = straddle(colors, front)
  (dark, light) = keep_apart(colors.dark, on_dark, colors.light, on_light)
  dark.reversed() + colors.both + light
}

// How many dark and light wells are taken by the group that's next when the dark ones run out.
fn straddle(colors: Colors, front: [Sample]) -> (Size, Size) {
  next = front.get(colors.dark.size) else return (0, 0)
  start = front.find_where(sample => sample.group == next.group) else panic("it has `next`")
  end = end_of_group(front, start)
  (colors.dark.size - start, max(end - colors.dark.size - colors.both.size, 0))
}

// Reorders both colors, so that the first `on_dark` dark wells and the first `on_light` light ones
// don't touch.
//
// Opposite ends of the plate usually do. Failing that, go through the wells in order until either
// color has enough, and take those. They touch no more wells than the group has samples: fewer than
// the other color's share behind, one below the last, and one to the right of each. The other
// color can spare that many, since a group that's at least as large is on it.
fn keep_apart(
  dark: [Well],
  on_dark: Size,
  light: [Well],
  on_light: Size,
) -> (List<Well>, List<Well>) {
  from_the_right = dark.reversed()
  if from_the_right[..on_dark].all(well => not touches(well, light[..on_light])) {
    (from_the_right, light)
  } else if dark[on_dark - 1] < light[on_light - 1] {
    (dark, clear_ones_first(light, dark[..on_dark]))
  } else {
    (clear_ones_first(dark, light[..on_light]), light)
  }
}

fn clear_ones_first(wells: [Well], taken: [Well]) -> List<Well> {
  wells.filter(well => not touches(well, taken)) + wells.filter(well => touches(well, taken))
}

fn largest_groups_first(samples: [Sample]) -> List<Sample> {
  proved require samples.size <= well_count
  claim never panics
  claim is_permutation(result, samples) and is_in_order(result)
  claim every group: Text {
    count_in_group(result, group) == count_in_group(samples, group)
  }

  var sizes = Map<Text, Int>()
  for at, sample in samples {
    invariant sizes.size <= at
    invariant every group: Text {
      (sizes.get(group) else 0) == count_in_group(samples[..at], group)
    }

    invariant every earlier in samples[..at] { sizes.has(earlier.group) }

    sizes.increment(sample.group)
  }

  queue = samples.sorted_by(sample => (-sizes[sample.group], sample.group[..]))
  prove every group: Text {
    count_in_group(queue, group) == count_in_group(samples, group)
  }

  prove every last in 0..queue.size {
    every first in 0..last {
      count_in_group(queue, queue[first].group) >= count_in_group(queue, queue[last].group)
    }
  }

  prove every last in 0..queue.size {
    every first in 0..last {
      every between in first..last {
        if queue[first].group == queue[last].group { queue[between].group == queue[last].group }
      }
    }
  }

  queue
}

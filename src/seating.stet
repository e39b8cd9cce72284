// Finds wells for one plate's samples.
//
// Color the plate like a chessboard, and no two wells of one color share an edge. A protocol's
// sample wells form a rectangle with an even side, so half of them are dark, and no group could
// have more than half.
part proofs/seating

import ./manifest { Sample, count_in_group }
import ./plate { Content, Plate, count_in_wells }
import ./proofs/counting { count_up_to }
import ./protocols { Protocol }
import ./wells { Well, column_of, row_of, share_an_edge, well_count }

// What one plate can hold. Any samples within both limits can be seated.
pub data Capacity { samples: Size, of_one_group: Size }

pub spec fn Capacity.holds(self, samples: [Sample]) -> Bool {
  samples.size <= @samples and every group: Text { count_in_group(samples, group) <= @of_one_group }
}

// How many of the first `end` wells have no control.
pub spec fn count_sample_wells(protocol: Protocol, end: Int) -> Int {
  range_list(0, end).count(well => 0 <= well < well_count and protocol.control_at(well) is none)
}

pub fn capacity_of(protocol: Protocol) -> Capacity {
  claim result.samples == count_sample_wells(protocol, well_count) by {
    order_has_each_well(protocol, well_count)
  }

  claim result.samples == 2 * result.of_one_group > 0

  samples = dark_then_light(protocol).size
  Capacity { samples, of_one_group: samples / 2 }
}

// No plate holds more than its capacity, however its samples are arranged.
pub proof fn capacity_is_the_most(plate: Plate, protocol: Protocol) {
  require plate.follows(protocol)
  claim capacity_of(protocol).holds(plate.samples())

  count_in_order(plate, protocol, _ => true)
  prove every group: Text {
    count_in_group(plate.samples(), group) <= capacity_of(protocol).of_one_group
  } by {
    group_has_half_at_most(plate, protocol, group)
  }
}

fn dark_then_light(protocol: Protocol) -> List<Well> {
  protocol.sample_wells().sorted_by(well => is_light(well))
}

fn is_light(well: Well) -> Bool { (row_of(well) + column_of(well)) % 2 == 1 }

// Returns a plate with all of these samples.
//
// The largest group takes dark wells from the left, and the second largest takes light ones from
// the right. The others fill the rest of the dark wells and then the light ones, from the left. So
// only one group can be on both colors. It has at most a third of the wells, at opposite ends of
// the plate, where they can't touch.
pub fn seat(protocol: Protocol, samples: [Sample]) -> Plate {
  proved require capacity_of(protocol).holds(samples)
  claim never panics
  claim result.follows(protocol)
  claim every sample: Sample {
    result.copies_of(sample) == samples.count(each => each == sample)
  }

  queue = largest_groups_first(samples)
  second_group = queue.first_where(sample => sample.group != queue[0].group)?.group
  wells = dark_then_light(protocol)
  proof wells_are_in_order(protocol)

  // The wells from `front` up to `back` are still empty.
  var plate = Plate(protocol), front = 0, back = wells.size
  spec var seated_at: List<Int> = []
  for at, sample in queue {
    invariant plate.follows(protocol)
    invariant every other: Sample {
      plate.copies_of(other) == queue[..at].count(each => each == other)
    }

    invariant seated_at.size == front
      and back == wells.size - at + front
      and at - front == queue[..at].count(each => second_group == each.group)
    invariant is_seated(plate, wells, queue, second_group, seated_at, at)

    if second_group == sample.group {
      proof back_is_free(protocol, plate, queue, second_group, seated_at, at)
      back -= 1
      plate.place(wells[back], sample)
    } else {
      proof front_is_free(protocol, plate, queue, second_group, seated_at, at)
      plate.place(wells[front], sample)
      front += 1
      spec seated_at = seated_at + [at]
    }
  }

  plate
}

fn largest_groups_first(samples: [Sample]) -> List<Sample> {
  proved require samples.size <= well_count
  claim never panics
  claim is_permutation(result, samples) and is_in_order(result)
  claim every group: Text {
    count_in_group(result, group) == count_in_group(samples, group)
  }

  var sizes = Map<Text, Int>()
  for at, sample in samples {
    invariant sizes.size <= at
    invariant every group: Text {
      (sizes.get(group) else 0) == count_in_group(samples[..at], group)
    }

    invariant every earlier in samples[..at] { sizes.has(earlier.group) }

    sizes.increment(sample.group)
  }

  queue = samples.sorted_by(sample => (-sizes[sample.group], sample.group[..]))
  prove every group: Text {
    count_in_group(queue, group) == count_in_group(samples, group)
  }

  prove every last in 0..queue.size {
    every first in 0..last {
      count_in_group(queue, queue[first].group) >= count_in_group(queue, queue[last].group)
    }
  }

  prove every last in 0..queue.size {
    every first in 0..last {
      every between in first..last {
        if queue[first].group == queue[last].group { queue[between].group == queue[last].group }
      }
    }
  }

  queue
}

// Finds wells for one plate's samples.
//
// Color the plate like a chessboard, and no two wells of one color share an edge. A protocol's
// sample wells form a rectangle with an even side, so half of them are dark, and no group could
// have more than half.
import ./manifest { Sample, count_in_group }
import ./plate { Plate }
import ./protocols { Protocol }
import ./wells { Well, column_of, row_of }

// What one plate can hold. Any samples within both limits can be seated.
pub data Capacity { samples: Size, of_one_group: Size }

pub spec fn Capacity.holds(self, samples: [Sample]) -> Bool {
  samples.size <= @samples and every group: Text { count_in_group(samples, group) <= @of_one_group }
}

pub fn capacity_of(protocol: Protocol) -> Capacity {
  claim result.samples > 0 and result.of_one_group > 0

  samples = dark_then_light(protocol).size
  Capacity { samples, of_one_group: samples / 2 }
}

// The build works these out, so the proofs are about each protocol's real wells.
const seating_orders: List<List<Well>> =
  Protocol.all.map(protocol => protocol.sample_wells().sorted_by(well => is_light(well)))

fn dark_then_light(protocol: Protocol) -> [Well] { seating_orders[Int(protocol)] }

fn is_light(well: Well) -> Bool { (row_of(well) + column_of(well)) % 2 == 1 }

// Returns a plate with all of these samples, which have to be within `capacity_of(protocol)`.
//
// The largest group takes dark wells from the left, and the second largest takes light ones from
// the right. The others fill the rest of the dark wells and then the light ones, from the left. So
// only one group can be on both colors. It has at most a third of the wells, at opposite ends of
// the plate, where they can't touch.
pub fn seat(protocol: Protocol, samples: [Sample]) -> Plate {
  claim result.follows(protocol)
  claim every sample: Sample {
    result.copies_of(sample) == samples.count(each => each == sample)
  }

  queue = largest_groups_first(samples)
  second_group = queue.first_where(sample => sample.group != queue[0].group)?.group
  wells = dark_then_light(protocol)

  var plate = Plate(protocol)
  for at, sample in queue {
    invariant every other: Sample {
      plate.copies_of(other) == queue[..at].count(each => each == other)
    }

    found = if second_group == sample.group {
      wells.last_where(well => plate.can_take(well, sample.group))
    } else {
      wells.first_where(well => plate.can_take(well, sample.group))
    }

    plate.place(found else panic("the samples are within a plate's capacity"), sample)
  }

  plate
}

fn largest_groups_first(samples: [Sample]) -> List<Sample> {
  var sizes = Map<Text, Int>()
  for sample in samples { sizes.increment(sample.group) }
  samples.sorted_by(sample => (-sizes[sample.group], sample.group[..]))
}

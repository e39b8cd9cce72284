// A whole run's layout: its plates, and the samples that didn't fit.
part proofs/layout

import random
import sha256
import server/store
import ./allotment { Allotment, Destination, PlateLimit, Reason, allot, overflow }
import ./manifest { Sample, count_in_group, have_distinct_ids }
import ./packed_plate { PackedPlate }
import ./plate { Plate, count_in_wells }
import ./protocols { Protocol }
import ./seating { Capacity, capacity_is_the_most, capacity_of, seat }
import ./spreading { Spreader }
import ./wells { Well }

pub data Unplaced { sample: Sample, reason: Reason }

// Every new run's comes from `lay_out`, and so meets that function's claims.
pub type Layout { pub readonly plates: List<PackedPlate>, pub readonly unplaced: List<Unplaced> }
pub Layout is store.Row

// Rebuilds a layout that an earlier version made, of which nothing is claimed. package.stet keeps
// this for format_v1.stet.
pub fn Layout.restored(plates: [Plate], unplaced: [Unplaced]) -> Layout {
  Layout { plates: plates.map(plate => PackedPlate(plate)), unplaced }
}

pub spec fn Layout.times_placed(self, sample: Sample) -> Int {
  @plates.sum(plate => plate.samples().count(each => each == sample))
}

pub spec fn Layout.times_unplaced(self, sample: Sample) -> Int {
  @unplaced.count(entry => entry.sample == sample)
}

pub spec fn samples_on(plates: [Plate]) -> [Sample] { plates.flat_map(plate => plate.samples()) }

pub spec fn Layout.placed(self) -> [Sample] { @plates.flat_map(plate => plate.samples()) }

// The samples in the wells, and then those on the unplaced list.
pub spec fn Layout.samples(self) -> [Sample] { @placed() + @unplaced.map(entry => entry.sample) }

pub fn Layout.follows(self, protocol: Protocol) -> Bool {
  @plates.all(plate => plate.follows(protocol))
}

// Whether no plate has a sample or a control in any of these wells.
pub fn Layout.leaves_empty(self, wells: [Well], protocol: Protocol) -> Bool {
  // This is what the plate map is written from.
  claim if result {
    every plate in @plates {
      every well in wells {
        plate.content_at(well, protocol) is :empty | :control(:unused)
      }
    }
  }

  not wells.any(well => protocol.fills(well))
    and @plates.all(plate => not plate.seats.any(seat => wells.has(seat.well)))
}

pub fn Layout.is_within(self, max_plates: PlateLimit?) -> Bool {
  if max_plates is some(limit) { @plates.size <= limit } else { true }
}

// Whether the layout has this many samples in all, and no id twice.
pub spec fn Layout.accounts_for(self, sample_count: Int) -> Bool {
  @samples().size == sample_count and have_distinct_ids(@samples())
}

pub fn Layout.adds_up_to(self, sample_count: Int) -> Bool {
  claim result == @accounts_for(sample_count)

  samples = @plates.flat_map(plate => plate.seats.map(seat => seat.sample))
    + @unplaced.map(entry => entry.sample)
  var seen = Set<Text>()
  for at, sample in samples {
    invariant have_distinct_ids(samples[..at])
    invariant every id: Text { seen.has(id) == samples[..at].any(each => each.id == id) }

    if not seen.add(sample.id) { return false }
  }

  samples.size == sample_count
}

pub spec fn Layout.gives_true_reasons(self, capacity: Capacity) -> Bool {
  every entry in @unplaced {
    entry.reason.is_true(entry.sample.group, @placed(), @plates.size, capacity)
  }
}

// Whether someone could have laid out some of the samples on these plates. A Plate already keeps
// its groups apart. On a built-in protocol, they needn't keep to its limit for one group.
pub spec fn is_possible(
  plates: [Plate],
  samples: [Sample],
  protocol: Protocol,
  max_plates: PlateLimit?,
) -> Bool {
  (every plate in plates { plate.follows(protocol) })
    and (protocol.is_built_in()
      or every plate in plates { capacity_of(protocol).holds(plate.samples()) })
    and (max_plates is not some(limit) or plates.size <= limit)
    and every group: Text {
      count_in_group(samples_on(plates), group) <= count_in_group(samples, group)
    }
}

// Whether the rival places no more samples, and if it takes fewer plates, places fewer.
pub spec fn Layout.is_as_good_as(self, rival: [Plate]) -> Bool {
  samples_on(rival).size + Int(rival.size < @plates.size) <= @placed().size
}

pub spec fn Layout.is_best(
  self,
  samples: [Sample],
  protocol: Protocol,
  max_plates: PlateLimit?,
) -> Bool {
  every rival: List<Plate> {
    if is_possible(rival, samples, protocol, max_plates) { @is_as_good_as(rival) }
  }
}

pub fn lay_out(samples: [Sample], protocol: Protocol, max_plates: PlateLimit?) -> Layout {
  claim every plate in result.plates { plate.follows(protocol) }
  claim every plate in result.plates { capacity_of(protocol).holds(plate.samples()) }

  // No sample is lost, doubled or made up.
  claim every sample: Sample {
    result.times_placed(sample) + result.times_unplaced(sample)
      == samples.count(each => each == sample)
  }

  claim is_permutation(result.samples(), samples)
  claim if max_plates is some(limit) { result.plates.size <= limit }

  // A sample is left out only if the run has all the plates that it may, and the reason is true.
  claim result.unplaced.is_empty() or max_plates == result.plates.size
  claim result.gives_true_reasons(capacity_of(protocol))

  // Nobody could have placed one more sample, or saved a plate. On a built-in protocol, this
  // doesn't rest on `capacity_of`.
  claim result.is_best(samples, protocol, max_plates)

  var rng = random.new(seed_from(samples))
  allotment = allot(samples, capacity_of(protocol), max_plates, edit rng)
  (batches, unplaced) = sort_into_batches(samples, allotment)

  var plates = List<PackedPlate>(), spreader = Spreader(protocol)
  for at, batch in batches {
    invariant every plate in plates {
      plate.follows(protocol) and capacity_of(protocol).holds(plate.samples())
    }

    invariant every sample: Sample {
      plates.sum(plate => plate.samples().count(each => each == sample))
        == copies_in(batches[..at], sample)
    }

    var plate = spreader.less_repeated(seat(protocol, batch, :dark), seat(protocol, batch, :light))
    spreader.spread(edit plate, edit rng)
    prove every sample: Sample {
      plate.samples().count(each => each == sample) == plate.copies_of(sample)
    } by {
      copies_on_plate(plate, sample)
    }

    proof same_copies(plate.samples(), batch)
    prove every group: Text {
      count_in_group(plate.samples(), group) == count_in_group(batch, group)
    } by {
      counts_agree(plate.samples(), batch, sample => sample.group == group)
    }

    plates.push(PackedPlate(plate))
  }

  layout = Layout { plates, unplaced }
  prove every sample: Sample {
    layout.samples().count(each => each == sample) == samples.count(each => each == sample)
  } by {
    copies_are_counted(layout, sample)
  }

  proof same_copies(layout.samples(), samples)
  proof reasons_stay_true(layout, samples, allotment, capacity_of(protocol))
  prove every rival: List<Plate> {
    if is_possible(rival, samples, protocol, max_plates) { layout.is_as_good_as(rival) }
  } by {
    no_rival_wins(layout, samples, rival, protocol, max_plates)
  }

  layout
}

// The same samples always get the same layout, so it can be made again from its manifest. Other
// samples get another, so the first row of every manifest doesn't land in the same well.
fn seed_from(samples: [Sample]) -> u64 {
  var hash = sha256.Sha256.new()
  for sample in samples { hash.add(sample.id) }
  hash.digest().le64(0) else panic("a digest has 32 bytes")
}

spec fn copies_in(batches: [List<Sample>], sample: Sample) -> Int {
  batches.sum(batch => batch.count(each => each == sample))
}

// Returns each plate's samples, and then the rest.
fn sort_into_batches(
  samples: [Sample],
  allotment: Allotment,
) -> (List<List<Sample>>, List<Unplaced>) {
  claim result.0.size == allotment.plate_count and lists_the_rest(result.1, samples, allotment)
  claim every plate, batch in result.0 { batch == allotment.batch(plate, samples) }
  claim every sample: Sample {
    copies_in(result.0, sample) + result.1.count(entry => entry.sample == sample)
      == samples.count(each => each == sample)
  }

  var batches = List.filled(allotment.plate_count, List<Sample>()), unplaced = List<Unplaced>()
  for at, sample in samples {
    invariant lists_the_rest(unplaced, samples[..at], allotment)
    invariant every plate, batch in batches { batch == allotment.batch(plate, samples[..at]) }
    invariant every other: Sample {
      copies_in(batches, other) + unplaced.count(entry => entry.sample == other)
        == samples[..at].count(each => each == other)
    }

    match allotment.destinations[at] {
      :plate(index) => batches[index].push(sample)
      :unplaced(reason) => unplaced.push(Unplaced { sample, reason })
    }
  }

  (batches, unplaced)
}

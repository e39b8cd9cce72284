// What an upload comes to: the layout of its manifest, with the choices that it was made for.
import ./allotment { PlateLimit }
import ./layout { Layout, lay_out }
import ./manifest { read_samples }
import ./protocols { Protocol }
import ./seating { capacity_of }
import ./wells { Well }

// These claims aren't on the saved Run, because they'd be tested each time that it's read from
// disk.
pub type Plan {
  pub readonly protocol: Protocol,
  pub readonly skip_wells: List<Well>,
  pub readonly max_plates: PlateLimit?,
  pub readonly sample_count: Size,
  pub readonly layout: Frozen<Layout>,
}
  claim @layout.follows(@protocol)
  claim @layout.leaves_empty(@skip_wells, @protocol)
  claim @layout.is_within(@max_plates)
  claim @layout.accounts_for(@sample_count)

pub fn Plan.new(
  file: [u8],
  protocol: Protocol,
  skip_wells: [Well],
  max_plates: PlateLimit?,
) -> Plan {
  require protocol.can_skip(skip_wells)
  claim if succeeds {
    result.protocol == protocol
      and result.skip_wells == skip_wells
      and result.max_plates == max_plates
  }

  // Each id in the manifest is in one well or once on the unplaced list, and never both.
  claim if read_samples(file) returns samples {
    succeeds and is_permutation(result.layout.samples(), samples) and every sample in samples {
      result.layout.samples().count(each => each.id == sample.id) == 1
    }
  }

  // A sample is left out only when it has to be, and no plate is wasted.
  claim if read_samples(file) returns samples {
    succeeds
      and result.layout.is_best(samples, protocol.skipping(skip_wells), max_plates)
      and (result.layout.unplaced.is_empty() or max_plates == result.layout.plates.size)
      and result.layout.gives_true_reasons(capacity_of(protocol.skipping(skip_wells)))
  }

  // Each plate is within the two limits, as they're counted without the skipped wells.
  claim if succeeds {
    every plate in result.layout.plates {
      capacity_of(protocol.skipping(skip_wells)).holds(plate.samples())
    }
  }

  samples = read_samples(file)
  layout = lay_out(samples, protocol.skipping(skip_wells), max_plates)
  proof permutation_distinct(layout.samples(), samples, sample => sample.id)
  Plan { protocol, skip_wells, max_plates, sample_count: samples.size, layout: Frozen.of(layout) }
}

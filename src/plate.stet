// One plate. This is the only module that can put a sample in a well.
import server/store
import ./manifest { Sample }
import ./protocols { Control, Protocol }
import ./wells { Well, column_count, column_of, row_count, row_of, share_an_edge, well_count }

// A well holds one of these, so it can't have two samples, or a sample and a control.
pub type Content = empty | control(Control) | sample(Sample)

pub fn Content.is_in_group(self, group: Str) -> Bool {
  self is :sample(sample) and sample.group == group
}

pub type Plate { pub readonly wells: [Content; well_count] }
  // Two samples of one group are never in wells that share an edge.
  claim every a in 0..well_count {
    every b in 0..well_count {
      if share_an_edge(a, b) and @wells[a] is :sample(one) and @wells[b] is :sample(other) {
        one.group != other.group
      }
    }
  }

// A run keeps PackedPlates, so this is only for format_v1.stet. The line has to be in this module.
pub Plate is store.Row

// Whether each of the protocol's controls is in its well, and there are no others.
pub fn Plate.follows(self, protocol: Protocol) -> Bool {
  every well in 0..well_count {
    match protocol.control_at(well) {
      some(control) => @wells[well] is :control(found) and found == control
      none => @wells[well] is not :control(_)
    }
  }
}

// The number of wells that hold this sample.
pub spec fn Plate.copies_of(self, sample: Sample) -> Int {
  @wells.count(content => content is :sample(found) and found == sample)
}

pub spec fn Plate.samples(self) -> [Sample] { samples_in(@wells) }

pub spec fn samples_in(wells: [Content]) -> [Sample] {
  wells.flat_map(content => if content is :sample(sample) { [sample] } else { [] })
}

// Samples can be counted well by well.
pub proof fn count_in_wells(wells: [Content], is_counted: fn(Sample) -> Bool) {
  claim samples_in(wells).count(is_counted)
    == wells.count(content => content is :sample(sample) and is_counted(sample))
}

// Returns a plate with the protocol's controls, and no samples.
pub fn Plate.new(protocol: Protocol) -> Plate {
  claim result.follows(protocol)
  claim every sample: Sample { result.copies_of(sample) == 0 }
  claim every content in result.wells { content is not :sample(_) }

  var wells: [Content; well_count] = [:empty; well_count]
  for well in 0..well_count {
    if protocol.control_at(well) is some(control) { wells[well] = :control(control) }
  }

  Plate { wells }
}

pub fn Plate.can_take(self, well: Well, group: Str) -> Bool {
  @wells[well] is :empty and not touches_group(@wells, well, group)
}

fn touches_group(wells: [Content; well_count], well: Well, group: Str) -> Bool {
  claim result == any other in 0..well_count {
    share_an_edge(well, other) and wells[other].is_in_group(group)
  }

  (row, column) = (row_of(well), column_of(well))
  (row > 0 and wells[well - 1].is_in_group(group))
    or (row < row_count - 1 and wells[well + 1].is_in_group(group))
    or (column > 0 and wells[well - row_count].is_in_group(group))
    or (column < column_count - 1 and wells[well + row_count].is_in_group(group))
}

pub fn Plate.place(edit self, well: Well, take sample: Sample) {
  proved require @can_take(well, sample.group)
  claim @wells == (old @wells).with_item_at(well, :sample(old sample))
  claim every protocol: Protocol {
    if (old self).follows(protocol) { @follows(protocol) }
  }

  claim every other: Sample {
    @copies_of(other) == (old self).copies_of(other) + Int(other == old sample)
  }

  @wells[well] = :sample(sample)
}

// Swaps two wells' contents. Returns false, and changes nothing, if that would move a control or
// put a sample next to one of its group.
pub fn Plate.try_swap(edit self, a: Well, b: Well) -> Bool {
  claim every protocol: Protocol {
    if (old self).follows(protocol) { @follows(protocol) }
  }

  claim every sample: Sample { @copies_of(sample) == (old self).copies_of(sample) }

  if @wells[a] is :control(_) or @wells[b] is :control(_) { return false }

  @wells.swap(a, b)
  if touches_own_group(@wells, a) or touches_own_group(@wells, b) {
    @wells.swap(a, b)
    return false
  }

  true
}

fn touches_own_group(wells: [Content; well_count], well: Well) -> Bool {
  wells[well] is :sample(sample) and touches_group(wells, well, sample.group)
}

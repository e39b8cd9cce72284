// Where a protocol fixes its controls, and the four protocols that are built in.
import server/store
import ./wells { Well, are_in_order, column_of, row_of, well_count }

// A standard's number is its point on the standard curve, counting from 1. An unused well is listed
// here since it's closed to samples, just as a control's is.
pub type Control = blank | standard(Int) | labelled(Text) | unused

// A protocol doesn't hold its name, so that can't affect a layout.
pub type Protocol { controls: [Control?; well_count] }
  claim @controls.any(control => control is none)

pub Protocol is store.Row
pub Protocol is Equal

// Returns none if that would leave no well for samples.
pub fn Protocol.with_controls(take controls: [Control?; well_count]) -> Protocol? {
  if controls.any(control => control is none) { Protocol { controls } } else { none }
}

// Returns none for a well that's left for samples.
pub fn Protocol.control_at(self, well: Well) -> read Control? { @controls[well] }

pub fn Protocol.sample_wells(self) -> List<Well> {
  claim never panics
  claim terminates
  claim are_in_order(result) and 0 < result.size <= well_count
  claim every well in 0..well_count { result.has(well) == (@control_at(well) is none) }

  var found = List<Well>()
  for well in 0..well_count {
    if @control_at(well) is none { found.push(well) }
  }

  found
}

// Whether the protocol puts a blank, a standard or a labelled control in this well.
pub fn Protocol.fills(self, well: Well) -> Bool {
  @control_at(well) is some(:blank | :standard(_) | :labelled(_))
}

// Whether a run could leave these wells empty, and still have every control and a sample well.
pub fn Protocol.can_skip(self, wells: [Well]) -> Bool {
  not wells.any(well => @fills(well))
    and any well in 0..well_count { @control_at(well) is none and not wells.has(well) }
}

// Returns a copy in which these wells are unused.
pub fn Protocol.skipping(self, wells: [Well]) -> Protocol {
  require @can_skip(wells)
  claim every well in 0..well_count {
    if wells.has(well) {
      result.control_at(well) is some(:unused)
    } else {
      result.control_at(well) == @control_at(well)
    }
  }

  // No control is lost or moved.
  claim every well in 0..well_count {
    if @control_at(well) is not none { result.control_at(well) == @control_at(well) }
  }

  claim if wells.is_empty() { result == self }

  var controls = @controls
  for well in wells { controls[well] = :unused }
  Protocol { controls }
}

pub type BuiltIn = elisa | qpcr | bca | viability

pub fn BuiltIn.protocol(self) -> Protocol {
  claim every well in 0..well_count { result.control_at(well) == @control_at(well) }
  claim result.is_built_in()

  var controls: [Control?; well_count] = [none; well_count]
  for well in 0..well_count { controls[well] = @control_at(well) }
  prove controls[44] is none  // Each of them leaves E6 for a sample.
  Protocol { controls }
}

// Whether this has just the controls of a built-in protocol.
pub spec fn Protocol.is_built_in(self) -> Bool {
  any built_in: BuiltIn {
    every well in 0..well_count { @control_at(well) == built_in.control_at(well) }
  }
}

pub fn BuiltIn.control_at(self, well: Well) -> Control? {
  (row, column) = (row_of(well), column_of(well))
  match self {
    :elisa => if column < 2 { standard_or_blank(row, standards: 7) } else { none }
    :qpcr => if column < 1 { standard_or_blank(row, standards: 6) } else { none }
    :bca => if column < 3 { standard_or_blank(row, standards: 7) } else { none }
    :viability => match (row, column) {
      (0 | 7, _) | (_, 0 | 11) => :blank
      (_, 1) => :standard(row)
      else => none
    }
  }
}

// A column of controls has the standards from the top down, and blanks below them.
fn standard_or_blank(row: Int, standards: Int) -> Control {
  if row < standards { :standard(row + 1) } else { :blank }
}

// The wells that one run leaves empty, as a technician lists them in an upload.
import unicode
import ./protocols { Protocol }
import ./well_faults { WellFault }
import ./wells { Well, are_in_order, well_named }

// A well's name is as it was typed.
pub type Problem = empty_item | bad_well(WellFault, Text) | has_control(Text) | no_sample_well

pub fn Problem.message(self) -> Text {
  match self {
    :empty_item => "has an empty item"
    :bad_well(fault, name) => fault.message(name)
    :has_control(name) => "\"{name}\" holds one of the protocol's blanks, standards or controls"
    :no_sample_well => "leaves no sample well"
  }
}

// Reads a list such as "D7, C5". A control can be neither moved nor left out, so its well can't be
// skipped.
pub fn read_skip_wells(typed: Str, protocol: Protocol) -> List<Well> {
  claim if succeeds { are_in_order(result) and protocol.can_skip(result) }

  // A browser sends a blank input as an empty field.
  if unicode.trim(typed).is_empty() { return [] }

  var wells = List<Well>()
  for item in typed.split(',') {
    invariant wells.all_distinct(well => well)

    name = unicode.trim(item)
    if name.is_empty() { fail Problem.empty_item }
    well = well_named(name) else fail Problem.bad_well(:no_such_well, name)
    if wells.has(well) { fail Problem.bad_well(:listed_twice, name) }
    if protocol.fills(well) { fail Problem.has_control(name) }
    wells.push(well)
  }

  if protocol.sample_wells().all(well => wells.has(well)) { fail Problem.no_sample_well }
  wells.sorted()
}

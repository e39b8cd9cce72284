// A protocol as JSON: what a technician sends to save one, and what they're shown of it.
import json { Json }
import ./names { Name }
import ./protocols { Control, Protocol }
import ./seating { capacity_of }
import ./well_faults { WellFault }
import ./wells { well_count, well_name, well_named }

pub data StandardWell is Json { well: Text, standard: Int }
pub data ControlWell is Json { well: Text, label: Text }

// Each list is in the plate map's order.
pub data Description is Json {
  name: Text,
  samples_per_plate: Int,
  max_of_one_group: Int,
  blanks: List<Text> = [],
  standards: List<StandardWell> = [],
  controls: List<ControlWell> = [],
  unused: List<Text> = [],
}

pub fn Description.new(name: Str, protocol: Protocol) -> Description {
  capacity = capacity_of(protocol)
  var description = Description {
    name,
    samples_per_plate: capacity.samples,
    max_of_one_group: capacity.of_one_group,
  }

  for well in 0..well_count {
    match protocol.control_at(well) else continue {
      :blank => description.blanks.push(well_name(well))
      :standard(standard) =>
        description.standards.push(StandardWell { well: well_name(well), standard })
      :labelled(label) => description.controls.push(ControlWell { well: well_name(well), label })
      :unused => description.unused.push(well_name(well))
    }
  }

  description
}

pub type StandardNumber = Int where 1 <= it <= 96
pub data NewStandard is Json { well: Text, standard: StandardNumber }
pub data NewControl is Json { well: Text, label: Name }

// Every well that isn't listed is a sample well.
pub data Definition is Json {
  blanks: List<Text> = [],
  standards: List<NewStandard> = [],
  controls: List<NewControl> = [],
  unused: List<Text> = [],
}

// A well as it was typed, with its path in the JSON.
pub data Listed { well: Text, field: Text }

pub type Problem = bad_well(WellFault, Listed) | no_sample_well

pub fn Definition.protocol(self) -> Protocol {
  var controls: [Control?; well_count] = [none; well_count]
  for at, well in @blanks { reserve(edit controls, well, "blanks[{at}]", :blank) }
  for at, entry in @standards {
    reserve(edit controls, entry.well, "standards[{at}].well", :standard(entry.standard))
  }

  for at, entry in @controls {
    reserve(edit controls, entry.well, "controls[{at}].well", :labelled(entry.label))
  }

  for at, well in @unused { reserve(edit controls, well, "unused[{at}]", :unused) }
  Protocol.with_controls(controls) else fail Problem.no_sample_well
}

fn reserve(edit controls: [Control?; well_count], name: Str, field: Str, take control: Control) {
  listed = Listed { well: name, field }
  well = well_named(name) else fail Problem.bad_well(:no_such_well, listed)
  if controls[well] is not none { fail Problem.bad_well(:listed_twice, listed) }
  controls[well] = control
}

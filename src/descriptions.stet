// A protocol as JSON.
import json { Json }
import ./protocols { Protocol }
import ./seating { capacity_of }
import ./wells { well_count, well_name }

pub data StandardWell is Json { well: Text, standard: Int }
pub data ControlWell is Json { well: Text, label: Text }

// Each list is in the plate map's order.
pub data Description is Json {
  name: Text,
  samples_per_plate: Int,
  max_of_one_group: Int,
  blanks: List<Text> = [],
  standards: List<StandardWell> = [],
  controls: List<ControlWell> = [],
  unused: List<Text> = [],
}

pub fn Description.new(name: Str, protocol: Protocol) -> Description {
  capacity = capacity_of(protocol)
  var description = Description {
    name,
    samples_per_plate: capacity.samples,
    max_of_one_group: capacity.of_one_group,
  }

  for well in 0..well_count {
    match protocol.control_at(well) else continue {
      :blank => description.blanks.push(well_name(well))
      :standard(standard) =>
        description.standards.push(StandardWell { well: well_name(well), standard })
      :labelled(label) => description.controls.push(ControlWell { well: well_name(well), label })
      :unused => description.unused.push(well_name(well))
    }
  }

  description
}

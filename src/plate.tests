import ./helpers { built_ins, elisa }
import ./wells { well_name }

fn wells_that_refuse(plate: Plate, group: Str) -> List<Text> {
  elisa.sample_wells().filter(well => not plate.can_take(well, group)).map(well => well_name(well))
}

test "a control's well takes no sample" {
  protocol = each(built_ins)
  plate = Plate(protocol)
  for well in 0..well_count {
    expect plate.can_take(well, "a") == (protocol.control_at(well) is none)
  }
}

test "a sample closes its own well to everyone, and the wells beside it to its group" {
  var plate = Plate(elisa)
  plate.place(31, Sample { id: "1", group: "a" })
  expect wells_that_refuse(plate, "a") == ["H3", "G4", "H4", "H5"]
  expect wells_that_refuse(plate, "b") == ["H4"]
}

test "a swap is refused if it moves a control or brings a group together" {
  var plate = Plate(elisa)
  plate.place(16, Sample { id: "1", group: "a" })
  plate.place(18, Sample { id: "2", group: "a" })
  before = copy plate
  expect not plate.try_swap(16, 0) and not plate.try_swap(16, 19) and not plate.try_swap(19, 16)
  expect plate == before
  expect plate.try_swap(18, 19)
    and plate.wells[19] == before.wells[18]
    and plate.wells[18] is :empty
}

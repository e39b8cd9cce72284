import ./helpers { elisa, samples_in_groups }
import ./layout { lay_out }

// Returns a layout as version 1 would have saved it.
fn unpacked(layout: Layout, protocol: Protocol) -> LayoutV1 {
  plates = layout.plates.map(packed => {
    var plate = Plate(protocol)
    for seat in packed.seats { plate.place(seat.well, seat.sample) }
    plate
  })

  LayoutV1 { plates, unplaced: layout.unplaced }
}

test "an upgraded run has the controls that its plates show, even if its built-in has changed" {
  layout = lay_out(samples_in_groups([1]), elisa, none)
  run_v1 = RunV1 {
    created_at: Moment.epoch(),
    manifest: attachments.fake_file("first"),
    protocol: :bca,
    max_plates: none,
    sample_count: 1,
    layout: Frozen.of(unpacked(layout, elisa)),
  }

  run = Run.upgrade(run_v1)
  expect run.protocol_name == "bca"
    and run.protocol == Frozen.of(elisa)
    and run.layout == Frozen.of(layout)
}

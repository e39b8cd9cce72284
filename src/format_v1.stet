// Version 1 of a saved run, from when every protocol was built in and each plate had its own copy
// of the controls. Nothing is saved this way any more, but a store may still have such runs.
import server/attachments
import server/store
import ./allotment { PlateLimit }
import ./layout { Layout, Unplaced }
import ./plate { Plate }
import ./protocols { BuiltIn, Control, Protocol }
import ./state { Run }
import ./wells { well_count }

pub data RunV1 {
  created_at: Moment,
  manifest: attachments.File,
  protocol: BuiltIn,
  max_plates: PlateLimit?,
  sample_count: Size,
  layout: Frozen<LayoutV1>,
}

pub RunV1 is store.Row

pub data LayoutV1 { plates: List<Plate>, unplaced: List<Unplaced> }
pub LayoutV1 is store.Row

pub fn RunV1.upgraded(take self) -> Run {
  // Its plates show the controls that it was laid out by, even if the built-in has changed since.
  shown = if @layout.plates.first() is some(plate) { protocol_shown_on(plate) } else { none }
  Run {
    created_at: @created_at,
    manifest: @manifest,
    protocol_name: @protocol.name,
    protocol: Frozen.of(shown else @protocol.protocol()),
    max_plates: @max_plates,
    sample_count: @sample_count,
    layout: Frozen.of(Layout.restored(@layout.plates, @layout.unplaced)),
  }
}

// The protocol that has this plate's controls. Returns none if every well has one.
fn protocol_shown_on(plate: Plate) -> Protocol? {
  var controls: [Control?; well_count] = [none; well_count]
  for well, content in plate.wells {
    if content is :control(control) { controls[well] = control }
  }

  Protocol.with_controls(controls)
}

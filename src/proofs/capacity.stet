// Why no plate holds more than its capacity. For one group, that takes sample wells that pair up,
// as the built-in protocols' do.
part of seating

spec fn holds_one(content: Content, is_counted: fn(Sample) -> Bool) -> Bool {
  content is :sample(sample) and is_counted(sample)
}

// A list's items can be counted through any list of positions that has each counted one once.
proof fn count_by_position(
  contents: [Content],
  order: [Well],
  end: Int,
  is_counted: fn(Sample) -> Bool,
) {
  require 0 <= end <= contents.size, order.all_distinct(well => well)
  require every well, content in contents {
    content is not :sample(_) or order.any(each => each == well)
  }

  decreases end
  claim contents[..end].count(content => holds_one(content, is_counted)) == order.count(
    well => well < end and contents.get(well) is some(content) and holds_one(content, is_counted)
  )

  if end > 0 { count_by_position(contents, order, end - 1, is_counted) }
}

proof fn count_in_sample_wells(plate: Plate, protocol: Protocol, is_counted: fn(Sample) -> Bool) {
  require plate.follows(protocol)
  claim plate.samples().count(is_counted)
    == protocol.sample_wells().count(well => holds_one(plate.wells[well], is_counted))

  count_in_wells(plate.wells, is_counted)
  count_by_position(plate.wells, protocol.sample_wells(), well_count, is_counted)
}

// Whether the first two wells share an edge, and so do the next two, and so on.
spec fn pair_up(wells: [Well]) -> Bool {
  wells.size % 2 == 0
    and every pair in 0..wells.size / 2 { share_an_edge(wells[2 * pair], wells[2 * pair + 1]) }
}

proof fn one_of_each_pair(wells: [Well], is_counted: fn(Well) -> Bool) {
  require pair_up(wells)
  require every a in wells {
    every b in wells {
      not (share_an_edge(a, b) and is_counted(a) and is_counted(b))
    }
  }

  decreases wells.size
  claim 2 * wells.count(is_counted) <= wells.size

  if wells.size > 0 {
    rest = wells.size - 2
    one_of_each_pair(wells[..rest], is_counted)
  }
}

// Each pair has a well of each color, and a group can't have both.
proof fn group_has_half_at_most(plate: Plate, protocol: Protocol, group: Text) {
  require plate.follows(protocol), pair_up(protocol.sample_wells())
  claim count_in_group(plate.samples(), group) <= capacity_of(protocol).of_one_group

  limit_is_half(protocol)
  count_in_sample_wells(plate, protocol, sample => sample.group == group)
  one_of_each_pair(
    protocol.sample_wells(),
    well => holds_one(plate.wells[well], sample => sample.group == group),
  )
}

proof fn limit_is_half(protocol: Protocol) {
  require pair_up(protocol.sample_wells())
  claim 2 * capacity_of(protocol).of_one_group == capacity_of(protocol).samples

  wells = protocol.sample_wells()
  prove every a in wells {
    every b in wells {
      if share_an_edge(a, b) { is_light(a) != is_light(b) }
    }
  } by {
    neighbors_differ_in_color(a, b)
  }

  one_of_each_pair(wells, well => is_light(well))
  one_of_each_pair(wells, well => not is_light(well))
  prove every at, well in wells { touches(well, wells) } by {
    prove share_an_edge(wells[2 * (at / 2)], wells[2 * (at / 2) + 1])
  }

  prove count_of_color(wells, :light) == wells.count(well => is_light(well))
  prove count_of_color(wells, :dark) == wells.count(well => not is_light(well))
}

// The build works these out, so the proofs are about each built-in protocol's real wells.
const built_in_wells: List<List<Well>> =
  BuiltIn.all.map(built_in => built_in.protocol().sample_wells())

// For each built-in protocol, where each well is among its sample wells, or 0 if it isn't there.
const spots: List<List<Int>> = built_in_wells.map(
  wells => List.filled_by(well_count, well => wells.find_where(each => each == well) else 0)
)

proof fn sample_well_has_a_spot(built_in: BuiltIn, well: Well) {
  require built_in.control_at(well) is none
  claim built_in_wells[Int(built_in)].has(well)

  prove built_in_wells[Int(built_in)].get(spots[Int(built_in)][well]) == some(well)
}

proof fn built_in_spot(built_in: BuiltIn, spot: Int) {
  spec wells = built_in_wells[Int(built_in)]

  require 0 <= spot < wells.size

  claim built_in.control_at(wells[spot]) is none
  claim spot == 0 or wells[spot - 1] < wells[spot]
  claim spot % 2 == 0 or share_an_edge(wells[spot - 1], wells[spot])
}

// A new built-in protocol has to pass this.
proof fn built_in_wells_pair_up(built_in: BuiltIn) {
  spec wells = built_in_wells[Int(built_in)]
  claim pair_up(wells) and are_in_order(wells)
  claim every well in wells { built_in.control_at(well) is none }

  prove every spot in 0..wells.size {
    built_in.control_at(wells[spot]) is none and (spot == 0 or wells[spot - 1] < wells[spot])
  } by {
    built_in_spot(built_in, spot)
  }

  prove every pair in 0..wells.size / 2 { share_an_edge(wells[2 * pair], wells[2 * pair + 1]) } by {
    built_in_spot(built_in, 2 * pair + 1)
  }
}

proof fn same_controls_pair_up(protocol: Protocol, built_in: BuiltIn) {
  require every well in 0..well_count { protocol.control_at(well) == built_in.control_at(well) }
  claim pair_up(protocol.sample_wells())

  wells = built_in_wells[Int(built_in)]
  built_in_wells_pair_up(built_in)
  prove every well in protocol.sample_wells() { wells.has(well) } by {
    sample_well_has_a_spot(built_in, well)
  }

  same_members_sorted(protocol.sample_wells(), wells, (a, b) => a < b)
}

proof fn built_ins_pair_up(protocol: Protocol) {
  require protocol.is_built_in()
  claim pair_up(protocol.sample_wells())

  prove every built_in: BuiltIn {
    if every well in 0..well_count { protocol.control_at(well) == built_in.control_at(well) } {
      pair_up(protocol.sample_wells())
    }
  } by {
    same_controls_pair_up(protocol, built_in)
  }
}

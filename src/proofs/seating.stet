// Why seating always finds a well, and why no plate could hold more. A new protocol has to pass
// `wells_are_in_order` and `halves_pair_up`.
part of seating

// Whether two spots in the order have different wells, and if those share an edge, are in different
// halves of the order, and at least a third of it apart.
spec fn are_apart(wells: [Well], first: Int, last: Int) -> Bool {
  if not 0 <= first < last < wells.size { return true }
  if not share_an_edge(wells[first], wells[last]) { return wells[first] != wells[last] }
  2 * first < wells.size <= 2 * last and 3 * (last - first) >= wells.size
}

proof fn spots_are_apart(protocol: Protocol, first: Int, last: Int) {
  claim are_apart(dark_then_light(protocol), first, last)
}

proof fn wells_are_in_order(protocol: Protocol) {
  spec wells = dark_then_light(protocol)
  claim wells.size % 2 == 0 and wells.size <= well_count
  claim every well in wells { protocol.control_at(well) is none }
  claim every well in 0..well_count {
    if protocol.control_at(well) is none { wells.has(well) }
  }

  claim every last in 0..wells.size {
    every first in 0..last { are_apart(wells, first, last) }
  } by {
    spots_are_apart(protocol, first, last)
  }
}

proof fn order_has_each_well(protocol: Protocol, end: Int) {
  require 0 <= end <= well_count
  decreases end
  claim dark_then_light(protocol).count(well => well < end) == count_sample_wells(protocol, end)

  if end > 0 {
    wells_are_in_order(protocol)
    order_has_each_well(protocol, end - 1)
    count_up_to(dark_then_light(protocol), well => well, end - 1, _ => true)
  }
}

// Whether each group's samples are together, and no group comes before a larger one.
spec fn is_in_order(queue: [Sample]) -> Bool {
  every last in 0..queue.size {
    every first in 0..last {
      count_in_group(queue, queue[first].group) >= count_in_group(queue, queue[last].group)
        and every between in first..last {
          if queue[first].group == queue[last].group { queue[between].group == queue[last].group }
        }
    }
  }
}

// Describes the plate once `done` of the queue's samples are seated. For each well at the front,
// `seated_at` has the position in the queue of the sample that's there.
spec fn is_seated(
  plate: Plate,
  wells: [Well],
  queue: [Sample],
  second_group: Text?,
  seated_at: [Int],
  done: Int,
) -> Bool {
  front = seated_at.size
  front <= done <= queue.size and every spot, well in wells {
    match plate.wells[well] {
      :sample(sample) => if spot < front {
        0 <= seated_at[spot] <= done - front + spot
          and sample == queue[seated_at[spot]]
          and second_group != sample.group
      } else {
        spot >= wells.size - done + front and second_group == sample.group
      }
      else => true
    }
  }
}

proof fn group_spans_its_size(queue: [Sample], first: Int, last: Int) {
  require is_in_order(queue),
    0 <= first <= last < queue.size,
    queue[first].group == queue[last].group
  claim last - first < count_in_group(queue, queue[last].group)
}

proof fn three_groups(queue: [Sample], a: Text, b: Text, c: Text) {
  require a != b, b != c, a != c
  claim count_in_group(queue, a) + count_in_group(queue, b) + count_in_group(queue, c) <= queue.size
}

// The largest group stays on dark wells, and any after the second has at most a third of them all.
proof fn front_is_free(
  protocol: Protocol,
  plate: Plate,
  queue: [Sample],
  second_group: Text?,
  seated_at: [Int],
  at: Int,
) {
  require 0 <= at < queue.size,
    plate.follows(protocol),
    capacity_of(protocol).holds(queue),
    is_in_order(queue)
  require is_seated(plate, dark_then_light(protocol), queue, second_group, seated_at, at)
  require second_group != queue[at].group, is_second(second_group, queue)
  claim plate.can_take(dark_then_light(protocol)[seated_at.size], queue[at].group)

  (wells, front, group) = (dark_then_light(protocol), seated_at.size, queue[at].group)
  wells_are_in_order(protocol)
  if group == queue[0].group {
    group_spans_its_size(queue, 0, at)
    prove 2 * front < wells.size
  } else if queue.find_where(sample => second_group == sample.group) is some(second) {
    three_groups(queue, queue[0].group, queue[second].group, group)
    prove 3 * count_in_group(queue, group) <= wells.size
  }

  prove 2 * front < wells.size or 3 * count_in_group(queue, group) <= wells.size
  prove every spot, well in wells {
    if plate.wells[well].is_in_group(group) { not share_an_edge(wells[front], well) }
  } by {
    group_spans_its_size(queue, seated_at[spot], at)
  }
}

spec fn is_second(second_group: Text?, queue: [Sample]) -> Bool {
  queue.is_empty() or {
    largest = queue[0].group
    second_group == queue.find_where(sample => sample.group != largest).map(at => queue[at].group)
  }
}

// The second group has at most half of the wells, so it stays on light ones.
proof fn back_is_free(
  protocol: Protocol,
  plate: Plate,
  queue: [Sample],
  second_group: Text?,
  seated_at: [Int],
  at: Int,
) {
  require 0 <= at < queue.size, plate.follows(protocol), capacity_of(protocol).holds(queue)
  require is_seated(plate, dark_then_light(protocol), queue, second_group, seated_at, at)
  require second_group == queue[at].group,
    at - seated_at.size == queue[..at].count(each => second_group == each.group)

  spec wells = dark_then_light(protocol)
  claim plate.can_take(wells[wells.size - at + seated_at.size - 1], queue[at].group)

  group = queue[at].group
  wells_are_in_order(protocol)
  prove queue[..at].count(each => second_group == each.group) == count_in_group(queue[..at], group)
  prove count_in_group(queue[..at], group) < count_in_group(queue, group)
}

spec fn holds_one(content: Content, is_counted: fn(Sample) -> Bool) -> Bool {
  content is :sample(sample) and is_counted(sample)
}

// A list's items can be counted through any list of positions that has each counted one once.
proof fn count_by_position(
  contents: [Content],
  order: [Well],
  end: Int,
  is_counted: fn(Sample) -> Bool,
) {
  require 0 <= end <= contents.size, order.all_distinct(well => well)
  require every well, content in contents {
    content is not :sample(_) or order.any(each => each == well)
  }

  decreases end
  claim contents[..end].count(content => holds_one(content, is_counted)) == order.count(
    well => well < end and contents.get(well) is some(content) and holds_one(content, is_counted)
  )

  if end > 0 { count_by_position(contents, order, end - 1, is_counted) }
}

proof fn count_in_order(plate: Plate, protocol: Protocol, is_counted: fn(Sample) -> Bool) {
  require plate.follows(protocol)
  claim plate.samples().count(is_counted)
    == dark_then_light(protocol).count(well => holds_one(plate.wells[well], is_counted))

  wells_are_in_order(protocol)
  count_in_wells(plate.wells, is_counted)
  count_by_position(plate.wells, dark_then_light(protocol), well_count, is_counted)
}

proof fn one_of_each_pair(dark: [Well], light: [Well], is_counted: fn(Well) -> Bool) {
  require dark.size == light.size,
    every at, well in dark { not (is_counted(well) and is_counted(light[at])) }
  claim dark.count(is_counted) + light.count(is_counted) <= dark.size
}

proof fn halves_pair_up(protocol: Protocol, spot: Int) {
  spec wells = dark_then_light(protocol)

  require 0 <= spot < wells.size / 2

  claim share_an_edge(wells[spot], wells[wells.size / 2 + spot])
}

// Each dark well shares an edge with a light one of its own, and a group can't have both.
proof fn group_has_half_at_most(plate: Plate, protocol: Protocol, group: Text) {
  require plate.follows(protocol)
  claim count_in_group(plate.samples(), group) <= dark_then_light(protocol).size / 2

  wells = dark_then_light(protocol)
  half = wells.size / 2
  count_in_order(plate, protocol, sample => sample.group == group)
  prove every spot in 0..half { share_an_edge(wells[spot], wells[half + spot]) } by {
    halves_pair_up(protocol, spot)
  }

  one_of_each_pair(
    wells[..half],
    wells[half..],
    well => holds_one(plate.wells[well], sample => sample.group == group),
  )
}

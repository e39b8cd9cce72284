// Why seating finds a well for every sample, on any shape.
part of seating

// Whether each group's samples are together, and no group comes before a larger one.
spec fn is_in_order(queue: [Sample]) -> Bool {
  every last in 0..queue.size {
    every first in 0..last {
      count_in_group(queue, queue[first].group) >= count_in_group(queue, queue[last].group)
        and every between in first..last {
          if queue[first].group == queue[last].group { queue[between].group == queue[last].group }
        }
    }
  }
}

proof fn group_spans_its_size(queue: [Sample], first: Int, last: Int) {
  require is_in_order(queue),
    0 <= first <= last < queue.size,
    queue[first].group == queue[last].group
  claim last - first < count_in_group(queue, queue[last].group)
}

// Whether the samples from `start` up to `end` are in one group, and the next one isn't.
spec fn is_end_of_group(queue: [Sample], start: Int, end: Int) -> Bool {
  0 <= start <= end <= queue.size
    and (every at in start..end { queue[at].group == queue[start].group })
    and (end == queue.size or queue[end].group != queue[start].group)
}

// Whether each group's samples are together, and either end by `limit`, or have as many places
// before them and after them as they take themselves.
spec fn is_sheltered(front: [Sample], limit: Int, places: Int) -> Bool {
  front.size <= places and every last in 0..front.size {
    every first in 0..last + 1 {
      if front[first].group == front[last].group {
        (last < limit or (last - first < first and last - first < places - last - 1))
          and every between in first..last { front[between].group == front[last].group }
      }
    }
  }
}

proof fn run_is_whole_group(queue: [Sample], start: Int, end: Int) {
  require is_in_order(queue), is_end_of_group(queue, start, end), start < end
  require start == 0 or queue[start - 1].group != queue[start].group
  claim every at in 0..queue.size {
    (queue[at].group == queue[start].group) == (start <= at < end)
  }

  claim count_in_group(queue, queue[start].group) == end - start

  group = queue[start].group
  prove count_in_group(queue[..start], group) == 0 and count_in_group(queue[end..], group) == 0
}

// The largest group comes before any later one, and the second largest will come after it.
proof fn two_groups_shelter_the_rest(queue: [Sample], second: Int, third: Int, capacity: Capacity) {
  require is_in_order(queue), capacity.holds(queue)
  require is_end_of_group(queue, 0, second), is_end_of_group(queue, second, third)

  spec front = queue[..second] + queue[third..]
  claim third - second <= capacity.of_one_group
  claim every one in front {
    every other in queue[second..third] { one.group != other.group }
  }

  claim is_sheltered(front, capacity.of_one_group, capacity.samples)

  if second > 0 { run_is_whole_group(queue, 0, second) }
  if third > second { run_is_whole_group(queue, second, third) }
  prove every last in third..queue.size {
    every first in third..last + 1 {
      if queue[first].group == queue[last].group { last - first < third - second }
    }
  } by {
    group_spans_its_size(queue, first, last)
  }
}

// Whether `colors` has each of a protocol's sample wells in the right list.
spec fn are_sorted_by_color(colors: Colors, wells: [Well]) -> Bool {
  colors.both == wells.filter(well => not touches(well, wells))
    and colors.light == wells.filter(well => touches(well, wells) and is_light(well))
    and colors.dark == wells.filter(well => touches(well, wells) and not is_light(well))
}

proof fn neighbors_differ_in_color(a: Well, b: Well) {
  require share_an_edge(a, b)
  claim is_light(a) != is_light(b)
}

proof fn count_in_two_parts(
  wells: [Well],
  whole: fn(Well) -> Bool,
  one: fn(Well) -> Bool,
  other: fn(Well) -> Bool,
) {
  require every well in wells { Int(whole(well)) == Int(one(well)) + Int(other(well)) }
  claim wells.count(whole) == wells.filter(one).size + wells.filter(other).size
}

proof fn colors_are_counted(colors: Colors, wells: [Well]) {
  require are_sorted_by_color(colors, wells), 0 < wells.size <= well_count
  claim colors.dark.size + colors.both.size + colors.light.size == wells.size
  claim count_of_color(wells, :dark) == colors.dark.size + colors.both.size > 0
  claim count_of_color(wells, :light) == colors.light.size + colors.both.size > 0

  count_in_two_parts(
    wells,
    well => counts_as(well, :dark, wells),
    well => touches(well, wells) and not is_light(well),
    well => not touches(well, wells),
  )
  count_in_two_parts(
    wells,
    well => counts_as(well, :light, wells),
    well => touches(well, wells) and is_light(well),
    well => not touches(well, wells),
  )
  if wells.first_where(other => share_an_edge(wells[0], other)) is some(other) {
    neighbors_differ_in_color(wells[0], other)
    prove touches(other, wells) and touches(wells[0], wells)
  }
}

spec fn are_one_color(wells: [Well]) -> Bool {
  every one in wells {
    every other in wells { is_light(one) == is_light(other) }
  }
}

spec fn Sides.all(self) -> [Well] { @near + @both + @far }

// Whether no well is listed twice, and any two that share an edge are in `near` and `far`.
spec fn Sides.is_chessboard(self) -> Bool {
  are_in_order(@near)
    and are_in_order(@far)
    and @all().all_distinct(well => well)
    and @all().size <= well_count
    and are_one_color(@near)
    and are_one_color(@far)
    and every well in @both {
      every other in @all() { not share_an_edge(well, other) }
    }
}

proof fn sides_make_a_chessboard(colors: Colors, near: Color, wells: [Well]) {
  require are_sorted_by_color(colors, wells), are_in_order(wells), wells.size <= well_count

  spec sides = colors.sides(near)
  claim sides.is_chessboard() and is_permutation(sides.all(), wells)

  prove is_permutation(sides.all(), wells)

  permutation_distinct(sides.all(), wells, well => well)
}

spec fn Sides.can_take(self, front: [Sample]) -> Bool {
  is_sheltered(front, @near.size + @both.size, @all().size)
}

// Whether each color has a group's share, and if it's on both, as many more wells as it has
// samples.
spec fn can_spare(near: Int, on_near: Int, far: Int, on_far: Int) -> Bool {
  0 <= on_near <= near
    and 0 <= on_far <= far
    and if on_near > 0 and on_far > 0 {
      on_near + on_far <= near - on_near and on_near + on_far <= far - on_far
    }
}

// Whether any group that's on both colors is on the last `on_near` and the first `on_far` wells.
spec fn covers_straddlers(sides: Sides, front: [Sample], on_near: Int, on_far: Int) -> Bool {
  first_far = sides.near.size + sides.both.size
  every last in first_far..front.size {
    every first in 0..sides.near.size {
      if front[first].group == front[last].group {
        first >= sides.near.size - on_near and last < first_far + on_far
      }
    }
  }
}

spec fn starts_are_apart(near: [Well], on_near: Int, far: [Well], on_far: Int) -> Bool {
  on_near <= near.size and on_far <= far.size and every one in 0..on_near {
    every other in 0..on_far { not share_an_edge(near[one], far[other]) }
  }
}

// If `taken` ends before the first `share` of `others` do, it touches fewer than `share`
// that aren't past its end. Past that, it can only touch the well below its last, and one to the
// right of each.
proof fn first_wells_touch_few(taken: [Well], others: [Well], share: Int) {
  require are_in_order(taken),
    are_in_order(others),
    0 < taken.size <= well_count,
    0 < share <= others.size
  require taken[taken.size - 1] < others[share - 1]
  claim others.count(well => touches(well, taken)) <= taken.size + share

  end = taken[taken.size - 1]
  touched = others.filter(well => touches(well, taken))
  suspects = others[..share - 1].map(well => Int(well)) + [end + 1] + taken.map(well => well + 8)
  pigeonhole(touched, well => Int(well), suspects)
}

// Whether the line has each well once, and two that share an edge are at its near and far ends,
// where `front` puts different groups.
spec fn is_line_for(line: [Well], sides: Sides, front: [Sample]) -> Bool {
  is_permutation(line, sides.all()) and every last in 0..line.size {
    every first in 0..last {
      if share_an_edge(line[first], line[last]) {
        first < sides.near.size
          and last >= sides.near.size + sides.both.size
          and (last >= front.size or front[first].group != front[last].group)
      }
    }
  }
}

proof fn only_the_ends_touch(
  sides: Sides,
  near: [Well],
  far: [Well],
  on_near: Int,
  on_far: Int,
  front: [Sample],
) {
  require sides.is_chessboard(), is_permutation(near, sides.near), is_permutation(far, sides.far)
  require starts_are_apart(near, on_near, far, on_far),
    covers_straddlers(sides, front, on_near, on_far)

  spec line = near.reversed() + sides.both + far
  claim is_line_for(line, sides, front)

  // The near wells are reversed, so the straddling group's are on either side of `both`.
  prove every at in 0..near.size {
    line[at] == near[near.size - 1 - at] and is_light(line[at]) == is_light(sides.near[0])
  }

  first_far = near.size + sides.both.size

  // The far wells keep their order, so the straddling group's come first.
  prove every at in first_far..line.size {
    line[at] == far[at - first_far] and is_light(line[at]) == is_light(sides.far[0])
  }
}

// Whether each sample can go in the well at its own position.
spec fn can_be_filled(protocol: Protocol, wells: [Well], samples: [Sample]) -> Bool {
  wells.size == samples.size
    and (every well in wells { protocol.control_at(well) is none })
    and every last in 0..wells.size {
      every first in 0..last {
        wells[first] != wells[last]
          and (samples[first].group != samples[last].group
            or not share_an_edge(wells[first], wells[last]))
      }
    }
}

proof fn both_ends_can_be_filled(
  protocol: Protocol,
  sides: Sides,
  line: [Well],
  front: [Sample],
  back: [Sample],
  wells: [Well],
) {
  require sides.is_chessboard(), is_line_for(line, sides, front)
  require every well in sides.all() { protocol.control_at(well) is none }
  require front.size + back.size <= line.size, back.size <= sides.far.size + sides.both.size
  require every one in front {
    every other in back { one.group != other.group }
  }

  require wells == line[..front.size] + line.reversed()[..back.size]
  claim can_be_filled(protocol, wells, front + back)
}

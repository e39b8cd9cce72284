// Why seating finds a well for every sample, on any shape.
part of seating

// Whether each group's samples are together, and no group comes before a larger one.
spec fn is_in_order(queue: [Sample]) -> Bool {
  every last in 0..queue.size {
    every first in 0..last {
      count_in_group(queue, queue[first].group) >= count_in_group(queue, queue[last].group)
        and every between in first..last {
          if queue[first].group == queue[last].group { queue[between].group == queue[last].group }
        }
    }
  }
}

proof fn group_spans_its_size(queue: [Sample], first: Int, last: Int) {
  require is_in_order(queue),
    0 <= first <= last < queue.size,
    queue[first].group == queue[last].group
  claim last - first < count_in_group(queue, queue[last].group)
}

// Whether the samples from `start` up to `end` are in one group, and the next one isn't.
spec fn is_end_of_group(queue: [Sample], start: Int, end: Int) -> Bool {
  0 <= start <= end <= queue.size
    and (every at in start..end { queue[at].group == queue[start].group })
    and (end == queue.size or queue[end].group != queue[start].group)
}

// Whether each group's samples are together, and either end by `limit`, or have as many places
// before them and after them as they take themselves.
spec fn is_sheltered(front: [Sample], limit: Int, places: Int) -> Bool {
  front.size <= places and every last in 0..front.size {
    every first in 0..last + 1 {
      if front[first].group == front[last].group {
        (last < limit or (last - first < first and last - first < places - last - 1))
          and every between in first..last { front[between].group == front[last].group }
      }
    }
  }
}

proof fn run_is_whole_group(queue: [Sample], start: Int, end: Int) {
  require is_in_order(queue), is_end_of_group(queue, start, end), start < end
  require start == 0 or queue[start - 1].group != queue[start].group
  claim every at in 0..queue.size {
    (queue[at].group == queue[start].group) == (start <= at < end)
  }

  claim count_in_group(queue, queue[start].group) == end - start

  group = queue[start].group
  prove count_in_group(queue[..start], group) == 0 and count_in_group(queue[end..], group) == 0
}

// The largest group comes before any later one, and the second largest will come after it.
proof fn two_groups_shelter_the_rest(queue: [Sample], second: Int, third: Int, capacity: Capacity) {
  require is_in_order(queue), capacity.holds(queue)
  require is_end_of_group(queue, 0, second), is_end_of_group(queue, second, third)

  spec front = queue[..second] + queue[third..]
  claim third - second <= capacity.of_one_group
  claim every one in front {
    every other in queue[second..third] { one.group != other.group }
  }

  claim is_sheltered(front, capacity.of_one_group, capacity.samples)

  if second > 0 { run_is_whole_group(queue, 0, second) }
  if third > second { run_is_whole_group(queue, second, third) }
  prove every last in third..queue.size {
    every first in third..last + 1 {
      if queue[first].group == queue[last].group { last - first < third - second }
    }
  } by {
    group_spans_its_size(queue, first, last)
  }
}

// Whether `colors` has each of a protocol's sample wells in the right list.
spec fn are_sorted_by_color(colors: Colors, wells: [Well]) -> Bool {
  colors.both == wells.filter(well => not touches(well, wells))
    and colors.light == wells.filter(well => touches(well, wells) and is_light(well))
    and colors.dark == wells.filter(well => touches(well, wells) and not is_light(well))
}

spec fn Colors.all(self) -> [Well] { @dark + @both + @light }

proof fn neighbors_differ_in_color(a: Well, b: Well) {
  require share_an_edge(a, b)
  claim is_light(a) != is_light(b)
}

proof fn count_in_two_parts(
  wells: [Well],
  whole: fn(Well) -> Bool,
  one: fn(Well) -> Bool,
  other: fn(Well) -> Bool,
) {
  require every well in wells { Int(whole(well)) == Int(one(well)) + Int(other(well)) }
  claim wells.count(whole) == wells.filter(one).size + wells.filter(other).size
}

proof fn colors_are_counted(colors: Colors, wells: [Well]) {
  require are_sorted_by_color(colors, wells), 0 < wells.size <= well_count
  claim colors.dark.size + colors.both.size + colors.light.size == wells.size
  claim count_of_color(wells, 0) == colors.dark.size + colors.both.size > 0
  claim count_of_color(wells, 1) == colors.light.size + colors.both.size > 0

  count_in_two_parts(
    wells,
    well => counts_as(well, 0, wells),
    well => touches(well, wells) and not is_light(well),
    well => not touches(well, wells),
  )
  count_in_two_parts(
    wells,
    well => counts_as(well, 1, wells),
    well => touches(well, wells) and is_light(well),
    well => not touches(well, wells),
  )
  if wells.first_where(other => share_an_edge(wells[0], other)) is some(other) {
    neighbors_differ_in_color(wells[0], other)
    prove touches(other, wells) and touches(wells[0], wells)
  }
}

spec fn are_one_color(wells: [Well]) -> Bool {
  every one in wells {
    every other in wells { is_light(one) == is_light(other) }
  }
}

// Whether no well is listed twice, and any two that share an edge are in `dark` and `light`.
spec fn Colors.is_chessboard(self) -> Bool {
  are_in_order(@dark)
    and are_in_order(@light)
    and @all().all_distinct(well => well)
    and @all().size <= well_count
    and are_one_color(@dark)
    and are_one_color(@light)
    and every well in @both {
      every other in @all() { not share_an_edge(well, other) }
    }
}

proof fn colors_make_a_chessboard(colors: Colors, wells: [Well]) {
  require are_sorted_by_color(colors, wells), are_in_order(wells), wells.size <= well_count
  claim colors.is_chessboard() and is_permutation(colors.all(), wells)

  prove is_permutation(colors.all(), wells)

  permutation_distinct(colors.all(), wells, well => well)
}

proof fn swapping_keeps_the_chessboard(colors: Colors) {
  require colors.is_chessboard()
  claim colors.swapped().is_chessboard() and is_permutation(colors.swapped().all(), colors.all())
}

spec fn Colors.can_take(self, front: [Sample]) -> Bool {
  is_sheltered(front, @dark.size + @both.size, @all().size)
}

// Whether each color has a group's share, and if it's on both, as many more wells as it has
// samples.
spec fn can_spare(dark: Int, on_dark: Int, light: Int, on_light: Int) -> Bool {
  0 <= on_dark <= dark
    and 0 <= on_light <= light
    and if on_dark > 0 and on_light > 0 {
      on_dark + on_light <= dark - on_dark and on_dark + on_light <= light - on_light
    }
}

// Whether any group that's on both colors is on the last `on_dark` and the first `on_light` wells.
spec fn covers_straddlers(colors: Colors, front: [Sample], on_dark: Int, on_light: Int) -> Bool {
  first_light = colors.dark.size + colors.both.size
  every last in first_light..front.size {
    every first in 0..colors.dark.size {
      if front[first].group == front[last].group {
        first >= colors.dark.size - on_dark and last < first_light + on_light
      }
    }
  }
}

spec fn starts_are_apart(dark: [Well], on_dark: Int, light: [Well], on_light: Int) -> Bool {
  on_dark <= dark.size and on_light <= light.size and every one in 0..on_dark {
    every other in 0..on_light { not share_an_edge(dark[one], light[other]) }
  }
}

// If `taken` ends before the first `share` of `others` do, it touches fewer than `share`
// that aren't past its end. Past that, it can only touch the well below its last, and one to the
// right of each.
proof fn first_wells_touch_few(taken: [Well], others: [Well], share: Int) {
  require are_in_order(taken),
    are_in_order(others),
    0 < taken.size <= well_count,
    0 < share <= others.size
  require taken[taken.size - 1] < others[share - 1]
  claim others.count(well => touches(well, taken)) <= taken.size + share

  end = taken[taken.size - 1]
  touched = others.filter(well => touches(well, taken))
  suspects = others[..share - 1].map(well => Int(well)) + [end + 1] + taken.map(well => well + 8)
  pigeonhole(touched, well => Int(well), suspects)
}

// Whether the line has each well once, and two that share an edge are at its dark and light ends,
// where `front` puts different groups.
spec fn is_line_for(line: [Well], colors: Colors, front: [Sample]) -> Bool {
  is_permutation(line, colors.all()) and every last in 0..line.size {
    every first in 0..last {
      if share_an_edge(line[first], line[last]) {
        first < colors.dark.size
          and last >= colors.dark.size + colors.both.size
          and (last >= front.size or front[first].group != front[last].group)
      }
    }
  }
}

proof fn only_the_ends_touch(
  colors: Colors,
  dark: [Well],
  light: [Well],
  on_dark: Int,
  on_light: Int,
  front: [Sample],
) {
  require colors.is_chessboard(),
    is_permutation(dark, colors.dark),
    is_permutation(light, colors.light)
  require starts_are_apart(dark, on_dark, light, on_light),
    covers_straddlers(colors, front, on_dark, on_light)

  spec line = dark.reversed() + colors.both + light
  claim is_line_for(line, colors, front)

  // The dark wells are reversed, so the straddling group's are on either side of `both`.
  prove every at in 0..dark.size {
    line[at] == dark[dark.size - 1 - at] and is_light(line[at]) == is_light(colors.dark[0])
  }

  first_light = dark.size + colors.both.size

  // The light wells keep their order, so the straddling group's come first.
  prove every at in first_light..line.size {
    line[at] == light[at - first_light] and is_light(line[at]) == is_light(colors.light[0])
  }
}

// Whether each sample can go in the well at its own position.
spec fn can_be_filled(protocol: Protocol, wells: [Well], samples: [Sample]) -> Bool {
  wells.size == samples.size
    and (every well in wells { protocol.control_at(well) is none })
    and every last in 0..wells.size {
      every first in 0..last {
        wells[first] != wells[last]
          and (samples[first].group != samples[last].group
            or not share_an_edge(wells[first], wells[last]))
      }
    }
}

proof fn both_ends_can_be_filled(
  protocol: Protocol,
  colors: Colors,
  line: [Well],
  front: [Sample],
  back: [Sample],
  wells: [Well],
) {
  require colors.is_chessboard(), is_line_for(line, colors, front)
  require every well in colors.all() { protocol.control_at(well) is none }
  require front.size + back.size <= line.size, back.size <= colors.light.size + colors.both.size
  require every one in front {
    every other in back { one.group != other.group }
  }

  require wells == line[..front.size] + line.reversed()[..back.size]
  claim can_be_filled(protocol, wells, front + back)
}

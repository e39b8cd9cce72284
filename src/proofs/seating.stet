// Why seating always finds a well, and why no plate could hold more.
part of seating

// Whether each group's samples are together, and no group comes before a larger one.
spec fn is_in_order(queue: [Sample]) -> Bool {
  every last in 0..queue.size {
    every first in 0..last {
      count_in_group(queue, queue[first].group) >= count_in_group(queue, queue[last].group)
        and every between in first..last {
          if queue[first].group == queue[last].group { queue[between].group == queue[last].group }
        }
    }
  }
}

proof fn group_spans_its_size(queue: [Sample], first: Int, last: Int) {
  require is_in_order(queue),
    0 <= first <= last < queue.size,
    queue[first].group == queue[last].group
  claim last - first < count_in_group(queue, queue[last].group)
}

spec fn holds_one(content: Content, is_counted: fn(Sample) -> Bool) -> Bool {
  content is :sample(sample) and is_counted(sample)
}

// A list's items can be counted through any list of positions that has each counted one once.
proof fn count_by_position(
  contents: [Content],
  order: [Well],
  end: Int,
  is_counted: fn(Sample) -> Bool,
) {
  require 0 <= end <= contents.size, order.all_distinct(well => well)
  require every well, content in contents {
    content is not :sample(_) or order.any(each => each == well)
  }

  decreases end
  claim contents[..end].count(content => holds_one(content, is_counted)) == order.count(
    well => well < end and contents.get(well) is some(content) and holds_one(content, is_counted)
  )

  if end > 0 { count_by_position(contents, order, end - 1, is_counted) }
}

proof fn one_of_each_pair(dark: [Well], light: [Well], is_counted: fn(Well) -> Bool) {
  require dark.size == light.size,
    every at, well in dark { not (is_counted(well) and is_counted(light[at])) }
  claim dark.count(is_counted) + light.count(is_counted) <= dark.size
}

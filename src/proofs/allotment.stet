// The terms that allotment.stet's helpers are described in, and its lemmas.
part of allotment

// Whether these are positions in a list of that size, with none twice.
spec fn are_positions(indexes: [Int], size: Int) -> Bool {
  indexes.all_distinct(index => index) and every index in indexes { 0 <= index < size }
}

spec fn group_at(samples: [Sample], index: Int) -> Text {
  if 0 <= index < samples.size { samples[index].group } else { "" }
}

spec fn is_member(index: Int, samples: [Sample], group: Text) -> Bool {
  0 <= index < samples.size and samples[index].group == group
}

// How many of the samples at these positions are in the group.
spec fn members_in(indexes: [Int], samples: [Sample], group: Text) -> Int {
  indexes.count(index => is_member(index, samples, group))
}

// Whether the chosen samples fit in the room, and none has a plate yet.
spec fn is_choice(
  chosen: [Int],
  reasons: [Destination],
  samples: [Sample],
  room: Capacity,
) -> Bool {
  reasons.size == samples.size
    and reasons.all(to => to is :unplaced(_))
    and are_positions(chosen, samples.size)
    and chosen.size <= room.samples
    and every group: Text { members_in(chosen, samples, group) <= room.of_one_group }
}

// Whether the sample at `index` is chosen, or has a true reason not to be.
spec fn is_settled(
  index: Int,
  chosen: [Int],
  reasons: [Destination],
  samples: [Sample],
  room: Capacity,
) -> Bool {
  chosen.has(index)
    or if reasons.get(index) == some(Destination.unplaced(:plates_full)) {
      chosen.size == room.samples
    } else {
      members_in(chosen, samples, group_at(samples, index)) == room.of_one_group
    }
}

// Whether no two cards of a group are further apart than they'd be with only that group between.
spec fn keeps_groups_together(deck: [Int], samples: [Sample]) -> Bool {
  every last in 0..deck.size {
    every first in 0..last {
      if group_at(samples, deck[first]) == group_at(samples, deck[last]) {
        last - first < members_in(deck, samples, group_at(samples, deck[last]))
      }
    }
  }
}

// Whether the deck's samples have gone to each plate in turn, and the others are as they were.
spec fn is_dealt(deck: [Int], plate_count: Int, now: [Destination], before: [Destination]) -> Bool {
  now.size == before.size
    and (every at in 0..now.size { deck.has(at) or now[at] == before[at] })
    and every dealt, index in deck {
      plate_count > 0 and now.get(index) is some(:plate(plate)) and plate == dealt % plate_count
    }
}

proof fn turns_bound_groups(samples: [Sample], turns: [Int], group: Text, largest: Int) {
  require largest >= 0, turns.size == samples.size, every turn in turns { turn <= largest }
  require every at, sample in samples { turns[at] == count_in_group(samples[..=at], sample.group) }
  claim count_in_group(samples, group) <= largest

  prove every n in 0..samples.size + 1 { count_in_group(samples[..n], group) <= largest }
}

proof fn same_positions(a: [Int], b: [Int], samples: [Sample]) {
  require is_permutation(a, b), are_positions(b, samples.size)
  claim are_positions(a, samples.size) and a.size == b.size
  claim every index in 0..samples.size { a.has(index) == b.has(index) }
  claim every group: Text {
    members_in(a, samples, group) == members_in(b, samples, group)
  }
}

proof fn joined_are_together(entries: [MapEntry<Text, List<Int>>], samples: [Sample]) {
  require entries.all_distinct(entry => entry.key)
  require every entry in entries {
    every index in entry.value { is_member(index, samples, entry.key) }
  }

  decreases entries.size
  claim keeps_groups_together(entries.flat_map(entry => entry.value), samples)

  if entries.last() is some(last) {
    joined_are_together(entries[..entries.size - 1], samples)
    earlier = entries[..entries.size - 1].flat_map(entry => entry.value)
    prove every index in earlier { group_at(samples, index) != last.key }
  }
}

proof fn count_in_joined(entries: [MapEntry<Text, List<Int>>], index: Int) {
  claim entries.flat_map(entry => entry.value).count_of(index)
    == entries.sum(entry => entry.value.sum(each => Int(each == index)))
}

proof fn joining_groups(chosen: [Int], samples: [Sample], groups: Map<Text, List<Int>>) {
  require are_positions(chosen, samples.size)
  require every index in chosen { groups.has(group_at(samples, index)) }
  require every group, members in groups {
    identical(members, chosen.filter(index => group_at(samples, index) == group))
  }

  claim is_permutation(groups.entry_list().flat_map(entry => entry.value), chosen)
  claim keeps_groups_together(groups.entry_list().flat_map(entry => entry.value), samples)

  deck = groups.entry_list().flat_map(entry => entry.value)
  prove every index in deck + chosen { deck.count_of(index) == chosen.count_of(index) } by {
    count_in_joined(groups.entry_list(), index)
    sum_by_groups(chosen, each => group_at(samples, each), groups, each => Int(each == index))
  }

  joined_are_together(groups.entry_list(), samples)
}

// Moving a cutoff past `end` counts one more item at most, if no two have the same position.
proof fn count_up_to<T: Exact>(
  items: [T],
  position: fn(T) -> Int,
  end: Int,
  is_counted: fn(T) -> Bool,
) {
  require items.all_distinct(position)
  claim items.count(item => position(item) <= end and is_counted(item))
    == items.count(item => position(item) < end and is_counted(item))
      + Int(items.any(item => position(item) == end and is_counted(item)))
}

// The samples that were sent somewhere can be counted in the deck's order.
proof fn count_in_deck(
  samples: [Sample],
  deck: [Int],
  destinations: [Destination],
  end: Int,
  is_wanted: fn(Destination) -> Bool,
  is_counted: fn(Sample) -> Bool,
) {
  require 0 <= end <= samples.size,
    destinations.size == samples.size,
    are_positions(deck, samples.size)
  require every at, to in destinations { deck.has(at) or not is_wanted(to) }
  decreases end
  claim sent(samples[..end], destinations, is_wanted).count(is_counted) == deck.count(
    index => index < end
      and passes(destinations, index, is_wanted)
      and passes(samples, index, is_counted)
  )

  if end > 0 {
    count_in_deck(samples, deck, destinations, end - 1, is_wanted, is_counted)
    count_up_to(
      deck,
      index => index,
      end - 1,
      index => passes(destinations, index, is_wanted) and passes(samples, index, is_counted),
    )
  }
}

spec fn passes<T: Exact>(items: [T], index: Int, check: fn(T) -> Bool) -> Bool {
  0 <= index < items.size and check(items[index])
}

// Cards that are at least `step` apart, and all within `step * most` of each other, are at most
// `most`.
proof fn spaced_out(deck: [Int], step: Int, most: Int, is_counted: fn(Int) -> Bool) {
  require step > 0, most >= 0
  require every last in 0..deck.size {
    every first in 0..last + 1 {
      if is_counted(deck[first]) and is_counted(deck[last]) {
        last - first < step * most and (first == last or last - first >= step)
      }
    }
  }

  decreases most
  claim deck.count(is_counted) <= most

  if deck.find_where(is_counted) is some(first) {
    next = min(first + step, deck.size)
    spaced_out(deck[next..], step, most - 1, is_counted)
  }
}

// A plate gets one card in each round, so it gets at most `most` from that many rounds.
proof fn batch_gets_at_most(
  most: Int,
  plate: Int,
  samples: [Sample],
  deck: [Int],
  reasons: [Destination],
  allotment: Allotment,
  is_counted: fn(Sample) -> Bool,
) {
  require 0 <= plate < allotment.plate_count, most >= 0
  require reasons.size == samples.size, reasons.all(to => to is :unplaced(_))
  require are_positions(deck, samples.size),
    is_dealt(deck, allotment.plate_count, allotment.destinations, reasons)
  require every last in 0..deck.size {
    every first in 0..last + 1 {
      if passes(samples, deck[first], is_counted) and passes(samples, deck[last], is_counted) {
        last - first < allotment.plate_count * most
      }
    }
  }

  claim allotment.batch(plate, samples).count(is_counted) <= most

  Allotment { plate_count, destinations } = allotment
  count_in_deck(
    samples,
    deck,
    destinations,
    samples.size,
    to => to is :plate(index) and index == plate,
    is_counted,
  )

  spaced_out(
    deck,
    plate_count,
    most,
    index => index < samples.size
      and passes(destinations, index, to => to is :plate(each) and each == plate)
      and passes(samples, index, is_counted),
  )
}

proof fn dealing_works(
  samples: [Sample],
  deck: [Int],
  reasons: [Destination],
  allotment: Allotment,
  capacity: Capacity,
  room: Capacity,
) {
  require room.samples == allotment.plate_count * capacity.samples
  require room.of_one_group == allotment.plate_count * capacity.of_one_group
  require is_choice(deck, reasons, samples, room), keeps_groups_together(deck, samples)
  require every index in 0..samples.size { is_settled(index, deck, reasons, samples, room) }
  require is_dealt(deck, allotment.plate_count, allotment.destinations, reasons)
  claim every plate in 0..allotment.plate_count {
    capacity.holds(allotment.batch(plate, samples))
  } by {
    batch_gets_at_most(capacity.samples, plate, samples, deck, reasons, allotment, _ => true)
    prove every group: Text {
      count_in_group(allotment.batch(plate, samples), group) <= capacity.of_one_group
    } by {
      batch_gets_at_most(
        capacity.of_one_group,
        plate,
        samples,
        deck,
        reasons,
        allotment,
        sample => sample.group == group,
      )
    }
  }

  claim allotment.gives_true_reasons(samples, capacity) by {
    count_in_deck(
      samples,
      deck,
      allotment.destinations,
      samples.size,
      to => to is :plate(_),
      _ => true,
    )
    prove allotment.placed(samples).size == deck.size
    prove every group: Text {
      count_in_group(allotment.placed(samples), group) == members_in(deck, samples, group)
    } by {
      count_in_deck(
        samples,
        deck,
        allotment.destinations,
        samples.size,
        to => to is :plate(_),
        sample => sample.group == group,
      )
    }
  }
}

proof fn fewer_placed(
  samples: [Sample],
  allotment: Allotment,
  at: Int,
  is_counted: fn(Sample) -> Bool,
) {
  require 0 <= at < allotment.destinations.size, allotment.destinations[at] is :unplaced(_)
  claim allotment.placed(samples).count(is_counted) + Int(passes(samples, at, is_counted))
    <= samples.count(is_counted)
}

// A true reason for leaving a sample out shows that the samples need more plates.
proof fn left_out_by_overflow(samples: [Sample], allotment: Allotment, capacity: Capacity) {
  require allotment.gives_true_reasons(samples, capacity)
  claim overflow(samples, allotment.plate_count, capacity)
    or allotment.destinations.all(to => to is :plate(_))

  if allotment.destinations.find_where(to => to is :unplaced(_)) is some(at) {
    group = samples[at].group
    fewer_placed(samples, allotment, at, _ => true)
    fewer_placed(samples, allotment, at, sample => sample.group == group)
  }
}

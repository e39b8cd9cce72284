// Decides how many plates a run takes, which plate each sample goes on, and which are left out.
part proofs/allotment

import random
import ./manifest { Sample, count_in_group }
import ./seating { Capacity }

pub type PlateLimit = Int where it >= 1

// Why a sample is unplaced. `:group_too_large` means that every plate already has as many of its
// group as it may.
pub type Reason = plates_full | group_too_large

// A plate's index counts from 0.
pub type Destination = plate(Size) | unplaced(Reason)

// There's a destination for each sample, in the same order.
pub data Allotment { plate_count: Size, destinations: List<Destination> }

// The samples whose destinations pass a test.
pub spec fn sent(
  samples: [Sample],
  destinations: [Destination],
  is_wanted: fn(Destination) -> Bool,
) -> [Sample] {
  if samples.is_empty() { return [] }
  last = samples.size - 1
  earlier = sent(samples[..last], destinations, is_wanted)
  if destinations.get(last) is some(to) and is_wanted(to) {
    earlier + [samples[last]]
  } else {
    earlier
  }
}

pub spec fn Allotment.batch(self, plate: Int, samples: [Sample]) -> [Sample] {
  sent(samples, @destinations, to => to is :plate(index) and index == plate)
}

pub spec fn Allotment.placed(self, samples: [Sample]) -> [Sample] {
  sent(samples, @destinations, to => to is :plate(_))
}

// Whether this reason is true of a sample of `group`, when the plates hold `placed`.
pub spec fn Reason.is_true(
  self,
  group: Text,
  placed: [Sample],
  plate_count: Int,
  capacity: Capacity,
) -> Bool {
  match self {
    :plates_full => placed.size == plate_count * capacity.samples
    :group_too_large => count_in_group(placed, group) == plate_count * capacity.of_one_group
  }
}

pub spec fn Allotment.gives_true_reasons(self, samples: [Sample], capacity: Capacity) -> Bool {
  @destinations.size == samples.size and every at, sample in samples {
    if @destinations[at] is :unplaced(reason) {
      reason.is_true(sample.group, @placed(samples), @plate_count, capacity)
    }
  }
}

// Whether there are too many of these samples, in all or of one group, for that many plates.
pub spec fn overflow(samples: [Sample], plate_count: Int, capacity: Capacity) -> Bool {
  samples.size > plate_count * capacity.samples or any sample in samples {
    count_in_group(samples, sample.group) > plate_count * capacity.of_one_group
  }
}

// Places as many samples as the limit allows, on as few plates as hold them.
pub fn allot(
  samples: [Sample],
  capacity: Capacity,
  max_plates: PlateLimit?,
  edit rng: random.Rng,
) -> Allotment {
  proved require capacity.samples > 0 and capacity.of_one_group > 0
  claim every plate in 0..result.plate_count { capacity.holds(result.batch(plate, samples)) }

  // It takes no more plates than it may, or than it needs.
  claim if max_plates is some(limit) { result.plate_count <= limit }
  claim overflow(samples, result.plate_count - 1, capacity)

  // A sample is left out only if the run has all the plates that it may, and they have no room.
  claim result.gives_true_reasons(samples, capacity)
  claim max_plates == result.plate_count or result.destinations.all(to => to is :plate(_))

  turns = turns_in_group(samples)
  needed = plates_needed(samples, turns, capacity)
  plate_count = if max_plates is some(limit) { min(needed, limit) } else { needed }
  room = Capacity {
    samples: plate_count * capacity.samples,
    of_one_group: plate_count * capacity.of_one_group,
  }

  // Groups take turns, so a manifest that's sorted by group doesn't lose its last group altogether.
  queue = List.filled_by(samples.size, index => index).sorted_by(index => turns[index])
  var (chosen, destinations) = choose(samples, queue, room)

  // Dealing one group after another, like cards, shares each evenly among the plates. Without the
  // shuffle, a manifest that alternates "before" and "after" would put each on a plate of its own.
  spec (in_turn, reasons) = (chosen, destinations)
  rng.shuffle(edit chosen)
  proof same_positions(chosen, in_turn, samples)
  deck = group_after_group(chosen, samples)
  proof same_positions(deck, chosen, samples)
  deal(deck, plate_count, edit destinations)

  allotment = Allotment { plate_count, destinations }
  proof dealing_works(samples, deck, reasons, allotment, capacity, room)
  proof left_out_by_overflow(samples, allotment, capacity)
  allotment
}

// Takes samples in the queue's order, for as long as there's room for them. Returns their
// positions, and destinations that say why each of the others is left out.
fn choose(samples: [Sample], queue: [Int], room: Capacity) -> (List<Int>, List<Destination>) {
  proved require are_positions(queue, samples.size)
  claim is_choice(result.0, result.1, samples, room)
  claim every index in queue { is_settled(index, result.0, result.1, samples, room) }

  var destinations = List.filled(samples.size, Destination.unplaced(:plates_full))
  var chosen = List<Int>(), chosen_by_group = Map<Text, Int>()
  for at, index in queue {
    invariant is_choice(chosen, destinations, samples, room)
    invariant every group: Text {
      (chosen_by_group.get(group) else 0) == members_in(chosen, samples, group)
    }

    invariant every done in 0..at { is_settled(queue[done], chosen, destinations, samples, room) }
    invariant every later in at..queue.size {
      not chosen.has(queue[later]) and destinations[queue[later]] == :unplaced(:plates_full)
    }

    group = samples[index].group
    if (chosen_by_group.get(group) else 0) == room.of_one_group {
      destinations[index] = :unplaced(:group_too_large)
    } else if chosen.size < room.samples {
      chosen.push(index)
      chosen_by_group.increment(group)
    }
  }

  (chosen, destinations)
}

fn group_after_group(chosen: [Int], samples: [Sample]) -> List<Int> {
  proved require are_positions(chosen, samples.size)
  claim is_permutation(result, chosen) and keeps_groups_together(result, samples)

  groups = chosen.group_by(index => copy samples[index].group)
  proof joining_groups(chosen, samples, groups)
  groups.entry_list().flat_map(entry => copy entry.value)
}

fn deal(deck: [Int], plate_count: Size, edit destinations: List<Destination>) {
  proved require are_positions(deck, destinations.size)
  claim is_dealt(deck, plate_count, destinations, old destinations)

  for dealt, index in deck { destinations[index] = :plate(dealt % plate_count) }
}

// For each sample, returns 1 if it's the first of its group, 2 if it's the second, and so on.
fn turns_in_group(samples: [Sample]) -> List<Int> {
  claim result.size == samples.size
  claim every at, sample in samples { result[at] == count_in_group(samples[..=at], sample.group) }

  var seen = Map<Text, Int>(), turns = List<Int>()
  for at, sample in samples {
    invariant every group: Text {
      (seen.get(group) else 0) == count_in_group(samples[..at], group)
    }

    invariant every done in 0..at {
      turns[done] == count_in_group(samples[..=done], samples[done].group)
    }

    seen.increment(sample.group)
    turns.push(seen[sample.group])
  }

  turns
}

fn plates_needed(samples: [Sample], turns: [Int], capacity: Capacity) -> Size {
  proved require capacity.samples > 0 and capacity.of_one_group > 0
  proved require turns.size == samples.size
    and every at, sample in samples { turns[at] == count_in_group(samples[..=at], sample.group) }
  claim overflow(samples, result - 1, capacity) and not overflow(samples, result, capacity)

  largest_group = turns.max() else 0
  prove every group: Text { count_in_group(samples, group) <= largest_group } by {
    turns_bound_groups(samples, turns, group, largest_group)
  }

  max(samples.size.ceil_div(capacity.samples), largest_group.ceil_div(capacity.of_one_group))
}

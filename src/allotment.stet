// Decides how many plates a run takes, which plate each sample goes on, and which are left out.
import random
import ./manifest { Sample }
import ./seating { Capacity }

pub type PlateLimit = Int where it >= 1

// Why a sample is unplaced. `:group_too_large` means that its group already has half of the sample
// wells, so that any more would touch.
pub type Reason = plates_full | group_too_large

// A plate's index counts from 0.
pub type Destination = plate(Size) | unplaced(Reason)

// There's a destination for each sample, in the same order.
pub data Allotment { plate_count: Size, destinations: List<Destination> }

// Places as many samples as the limit allows, on as few plates as hold them. Each plate's samples
// are within `capacity`.
pub fn allot(
  samples: [Sample],
  capacity: Capacity,
  max_plates: PlateLimit?,
  edit rng: random.Rng,
) -> Allotment {
  claim result.destinations.size == samples.size

  turns = turns_in_group(samples)
  needed = plates_needed(samples.size, largest_group: turns.max() else 0, capacity)
  plate_count = if max_plates is some(limit) { min(needed, limit) } else { needed }

  // Groups take turns, so a manifest that's sorted by group doesn't lose its last group altogether.
  var destinations = List.filled(samples.size, Destination.unplaced(:plates_full))
  var chosen = List<Size>(), chosen_by_group = Map<Text, Int>()
  for index in List.filled_by(samples.size, index => index).sorted_by(index => turns[index]) {
    group = samples[index].group
    if (chosen_by_group.get(group) else 0) == plate_count * capacity.of_one_group {
      destinations[index] = :unplaced(:group_too_large)
    } else if chosen.size < plate_count * capacity.samples {
      chosen.push(index)
      chosen_by_group.increment(group)
    }
  }

  // Dealing one group after another, like cards, shares each evenly among the plates. Without the
  // shuffle, a manifest that alternates "before" and "after" would put each on a plate of its own.
  rng.shuffle(edit chosen)
  var dealt = 0
  for _, members in chosen.group_by(index => copy samples[index].group) {
    for index in members {
      destinations[index] = :plate(dealt % plate_count)
      dealt += 1
    }
  }

  Allotment { plate_count, destinations }
}

// For each sample, returns 1 if it's the first of its group, 2 if it's the second, and so on.
fn turns_in_group(samples: [Sample]) -> List<Int> {
  var seen = Map<Text, Int>(), turns = List<Int>()
  for sample in samples {
    seen.increment(sample.group)
    turns.push(seen[sample.group])
  }

  turns
}

fn plates_needed(sample_count: Int, largest_group: Int, capacity: Capacity) -> Int {
  max(sample_count.ceil_div(capacity.samples), largest_group.ceil_div(capacity.of_one_group))
}

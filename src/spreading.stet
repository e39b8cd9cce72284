// Rearranges seated plates, so that where a sample sits says little about its group. It only makes
// swaps that the plate allows, so it can't break a rule, however it scores them.
import random
import ./manifest { Sample }
import ./plate { Content, Plate }
import ./protocols { Protocol }
import ./wells { Well, column_of, is_on_rim, row_of, well_count }

// One Spreader handles all of a run's plates, so that a group that had more than its share of the
// rim on one plate gets less on the next.
pub type Spreader {
  sample_wells: List<Well>,
  rim_wells: Int,  // How many of the sample wells are on the rim.
  groups: Map<Text, Standing> = Map(),
}

type Standing {
  // How far over its share of the rim the group is, across the plates so far.
  rim_surplus: Int = 0,
  // For each well, how close it is to the group's samples on the current plate.
  crowding: [Int; well_count] = [0; well_count],
}

// What a move would add to the run's faults. Evening out the rim comes before spreading out.
data Cost { rim: Int = 0, crowding: Int = 0 }

pub fn Spreader.new(protocol: Protocol) -> Spreader {
  sample_wells = protocol.sample_wells()
  Spreader { rim_wells: sample_wells.count(well => is_on_rim(well)), sample_wells }
}

const shuffle_rounds = 20

pub fn Spreader.spread(edit self, edit plate: Plate, edit rng: random.Rng) {
  claim every protocol: Protocol {
    if (old plate).follows(protocol) { plate.follows(protocol) }
  }

  claim every sample: Sample { plate.copies_of(sample) == (old plate).copies_of(sample) }

  // Seating is regular, and would put a group in the same wells of every plate.
  for _ in 0..shuffle_rounds {
    for well in @sample_wells {
      _ = plate.try_swap(well, @sample_wells[rng.below(@sample_wells.size)])
    }
  }

  @start_plate(plate)

  // Each swap lowers the total cost, so this ends.
  while @improve(edit plate) {}
}

fn Spreader.start_plate(edit self, plate: Plate) {
  for content in plate.wells {
    if content is :sample(sample) {
      @groups.get_or_insert(sample.group, Standing {}).crowding = [0; well_count]
    }
  }

  for well, content in plate.wells { @tally(content, well, 1) }
}

// Tries each pair of wells once, and returns whether any swap helped.
fn Spreader.improve(edit self, edit plate: Plate) -> Bool {
  claim every protocol: Protocol {
    if (old plate).follows(protocol) { plate.follows(protocol) }
  }

  claim every sample: Sample { plate.copies_of(sample) == (old plate).copies_of(sample) }

  var improved = false
  for first in 0..@sample_wells.size {
    for second in 0..first {
      (a, b) = (@sample_wells[first], @sample_wells[second])
      if not @swap_helps(plate, a, b) or not plate.try_swap(a, b) { continue }

      @tally_move(plate.wells[b], from: a, to: b)
      @tally_move(plate.wells[a], from: b, to: a)
      improved = true
    }
  }

  improved
}

fn Spreader.swap_helps(self, plate: Plate, a: Well, b: Well) -> Bool {
  // Two samples of one group would only trade places, which the costs below can't tell.
  if plate.wells[a] is :sample(sample) and plate.wells[b].is_in_group(sample.group) { return false }

  there = @cost_of_move(plate.wells[a], from: a, to: b)
  back = @cost_of_move(plate.wells[b], from: b, to: a)
  (there.rim + back.rim, there.crowding + back.crowding) < (0, 0)
}

fn Spreader.cost_of_move(self, content: Content, from: Well, to: Well) -> Cost {
  :sample(sample) = content else return Cost {}
  standing = @groups[sample.group]
  surplus = standing.rim_surplus - @rim_surplus_at(from) + @rim_surplus_at(to)
  Cost {
    rim: surplus.pow(2) - standing.rim_surplus.pow(2),
    crowding: standing.crowding[to] - closeness(from, to) - standing.crowding[from],
  }
}

fn Spreader.tally_move(edit self, content: Content, from: Well, to: Well) {
  @tally(content, from, -1)
  @tally(content, to, 1)
}

// Records that a sample has come to a well, with a `change` of 1, or left it, with -1.
fn Spreader.tally(edit self, content: Content, well: Well, change: Int) {
  :sample(sample) = content else return
  surplus = @rim_surplus_at(well)
  edit standing = @groups[sample.group]
  standing.rim_surplus += change * surplus
  for other in 0..well_count { standing.crowding[other] += change * closeness(well, other) }
}

// These add up to 0 over a plate's sample wells, and so over any group that has just its share.
fn Spreader.rim_surplus_at(self, well: Well) -> Int {
  if is_on_rim(well) { @sample_wells.size - @rim_wells } else { -@rim_wells }
}

// Wells further apart than this don't crowd each other. With no such limit, every group on a sparse
// plate would be pushed into the same four corners.
const reach = 3

// Falls with the square of the distance. A sample doesn't crowd itself.
fn closeness(a: Well, b: Well) -> Int {
  squared = (row_of(a) - row_of(b)).pow(2) + (column_of(a) - column_of(b)).pow(2)
  if 0 < squared <= reach * reach { 1_000 / squared } else { 0 }
}

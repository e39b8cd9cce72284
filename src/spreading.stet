// Rearranges seated plates, so that where a sample sits says little about its group. It only makes
// swaps that the plate allows, so it can't break a rule, however it scores them.
import random
import ./manifest { Sample }
import ./plate { Plate }
import ./protocols { Protocol }
import ./wells { Well, column_of, is_on_rim, row_of, well_count }

// One Spreader handles all of a run's plates, so that a group that had more than its share of the
// rim or of a well on one plate gets less on the next.
pub type Spreader {
  sample_wells: List<Well>,
  rim_wells: Int,  // How many of the sample wells are on the rim.
  standings: List<Standing> = [],
  group_numbers: Map<Text, Size> = Map(),  // Where each group is in `standings`.
  // The number of the group that's in each well, on the plate that's being spread and on the last
  // one that was finished.
  holders: [Size?; well_count] = [none; well_count],
  last_holders: [Size?; well_count] = [none; well_count],
}

type Standing {
  // How far over its share of the rim the group is, across the plates so far. It's counted in
  // parts of a sample, as `parts_per_sample` explains.
  rim_surplus: Int = 0,
  // For each well, how many of the earlier plates had the group there.
  turns: [Int; well_count] = [0; well_count],
  // How many samples the group has on the current plate, and how close each well is to them.
  on_plate: Int = 0,
  crowding: [Int; well_count] = [0; well_count],
}

pub fn Spreader.new(protocol: Protocol) -> Spreader {
  sample_wells = protocol.sample_wells()
  Spreader { rim_wells: sample_wells.count(well => is_on_rim(well)), sample_wells }
}

// Each sample adds `rim_wells / sample_wells.size` to its group's share of the rim. With a sample
// divided into this many parts, that's a whole number of them, so nothing is rounded.
fn Spreader.parts_per_sample(self) -> Int { @sample_wells.size }

// No swap can move a large group to the other color, so it has to be seated there. Of two seatings,
// this returns the one that's less like the last plate, so such a group changes color every time.
pub fn Spreader.less_repeated(self, take one: Plate, take other: Plate) -> Plate {
  if @repeats_in(other) < @repeats_in(one) { other } else { one }
}

// How many of a plate's samples are in a well that their group had on the last plate.
fn Spreader.repeats_in(self, plate: Plate) -> Int {
  @sample_wells.count(well => {
    plate.wells[well] is :sample(sample)
      and @group_numbers.get(sample.group) is some(number)
      and @last_holders[well] == number
  })
}

// Whether the same samples are on both plates, and no control has moved.
spec fn is_rearrangement(plate: Plate, before: Plate) -> Bool {
  (every protocol: Protocol {
    if before.follows(protocol) { plate.follows(protocol) }
  }) and every sample: Sample { plate.copies_of(sample) == before.copies_of(sample) }
}

pub fn Spreader.spread(edit self, edit plate: Plate, edit rng: random.Rng) {
  claim every protocol: Protocol {
    if (old plate).follows(protocol) { plate.follows(protocol) }
  }

  claim every sample: Sample { plate.copies_of(sample) == (old plate).copies_of(sample) }

  @shuffle(edit plate, edit rng)
  @start_plate(plate)
  @even_out_rim(edit plate, edit rng)
  @spread_groups_out(edit plate)
  @finish_plate()
}

const shuffle_rounds = 20

// Seating is regular, and would put a group in the same wells of every plate.
fn Spreader.shuffle(self, edit plate: Plate, edit rng: random.Rng) {
  claim is_rearrangement(plate, old plate)

  for _ in 0..shuffle_rounds {
    for well in @sample_wells { _ = plate.try_swap(well, @any_well(edit rng)) }
  }
}

const max_evening_rounds = 200

// On a crowded plate, other groups have to make way before a swap can help the rim. So this
// shuffles on, with any swap that makes it no worse.
fn Spreader.even_out_rim(edit self, edit plate: Plate, edit rng: random.Rng) {
  claim is_rearrangement(plate, old plate)

  for _ in 0..max_evening_rounds {
    if @rim_is_even() { break }
    for a in copy @sample_wells {
      b = @any_well(edit rng)
      if @rim_cost(a, b) <= 0 and plate.try_swap(a, b) { @swap_holders(a, b) }
    }
  }
}

// Only this stage needs the crowding, so the earlier ones are spared keeping it up to date.
fn Spreader.spread_groups_out(edit self, edit plate: Plate) {
  claim is_rearrangement(plate, old plate)

  for well in 0..well_count { @tally_crowding(well, 1) }

  // Each swap lowers the total cost, so this ends.
  while @improve(edit plate) {}
}

fn Spreader.any_well(self, edit rng: random.Rng) -> Well {
  @sample_wells[rng.below(@sample_wells.size)]
}

fn Spreader.start_plate(edit self, plate: Plate) {
  for well, content in plate.wells {
    @holders[well] = if content is :sample(sample) { @number_of(sample.group) } else { none }
    @tally_rim(well, 1)
  }
}

fn Spreader.number_of(edit self, group: Str) -> Size {
  number = @group_numbers.get_or_insert(group, @standings.size)
  if number == @standings.size { @standings.push(Standing {}) }
  number
}

fn Spreader.finish_plate(edit self) {
  for well in 0..well_count {
    edit standing = @standings[@holders[well] else continue]
    standing.turns[well] += 1
    standing.on_plate = 0
    standing.crowding = [0; well_count]
  }

  @last_holders = @holders
}

// Whether each group on the current plate is within one sample of its share.
fn Spreader.rim_is_even(self) -> Bool {
  @holders.all(holder => {
    @standings[holder else return true].rim_surplus.abs() <= @parts_per_sample()
  })
}

// Tries each pair of wells once, and returns whether any swap helped.
fn Spreader.improve(edit self, edit plate: Plate) -> Bool {
  claim is_rearrangement(plate, old plate)

  var improved = false
  for first in 0..@sample_wells.size {
    for second in 0..first {
      (a, b) = (@sample_wells[first], @sample_wells[second])
      if not @swap_helps(a, b) or not plate.try_swap(a, b) { continue }

      for well in [a, b] { @tally_crowding(well, -1) }
      @swap_holders(a, b)
      for well in [a, b] { @tally_crowding(well, 1) }
      improved = true
    }
  }

  improved
}

// Evening out the rim comes before spreading out.
fn Spreader.swap_helps(self, a: Well, b: Well) -> Bool {
  // Two samples of one group would only trade places, which the costs below can't tell.
  if @holders[a] == @holders[b] { return false }

  (@rim_cost(a, b), @spread_cost(from: a, to: b) + @spread_cost(from: b, to: a)) < (0, 0)
}

// What a swap would add to the run's unevenness on the rim. That's the sum of the groups' squared
// surpluses, so the group that's furthest from its share counts the most.
fn Spreader.rim_cost(self, a: Well, b: Well) -> Int {
  @rim_cost_of_move(from: a, to: b) + @rim_cost_of_move(from: b, to: a)
}

fn Spreader.rim_cost_of_move(self, from: Well, to: Well) -> Int {
  surplus = @standings[@holders[from] else return 0].rim_surplus
  (surplus - @rim_surplus_at(from) + @rim_surplus_at(to)).pow(2) - surplus.pow(2)
}

// What moving a well's sample would add to its group's crowding, and to its repeats of a well.
fn Spreader.spread_cost(self, from: Well, to: Well) -> Int {
  standing = @standings[@holders[from] else return 0]
  crowding = standing.crowding[to] - closeness(from, to) - standing.crowding[from]
  repeats = standing.turns[to] - standing.turns[from]
  crowding + repeats * repeat_cost(100 * standing.on_plate / @sample_wells.size)
}

fn Spreader.swap_holders(edit self, a: Well, b: Well) {
  for well in [a, b] { @tally_rim(well, -1) }
  @holders.swap(a, b)
  for well in [a, b] { @tally_rim(well, 1) }
}

// These two record that a well's sample has come, with a `change` of 1, or is leaving, with -1.
fn Spreader.tally_rim(edit self, well: Well, change: Int) {
  surplus = @rim_surplus_at(well)
  @standings[@holders[well] else return].rim_surplus += change * surplus
}

fn Spreader.tally_crowding(edit self, well: Well, change: Int) {
  edit standing = @standings[@holders[well] else return]
  standing.on_plate += change
  for other in 0..well_count { standing.crowding[other] += change * closeness(well, other) }
}

// What a sample in this well adds to its group's surplus: a whole sample if it's on the rim, less
// what it adds to the group's share.
fn Spreader.rim_surplus_at(self, well: Well) -> Int {
  if is_on_rim(well) { @parts_per_sample() - @rim_wells } else { -@rim_wells }
}

// Wells further apart than this don't crowd each other. With no such limit, every group on a sparse
// plate would be pushed into the same four corners.
const reach = 3

// `spread_cost` adds up closeness and repeats, so this sets how they're weighed against each other.
// Two samples that share a corner cost half of it, which is 500. One repeat of a well costs 100 for
// a group that has 10% of the plate, about 500 for one that has 22%, and 2,500 for one with half.
const closeness_scale = 1_000

// Falls with the square of the distance. A sample doesn't crowd itself.
fn closeness(a: Well, b: Well) -> Int {
  squared = (row_of(a) - row_of(b)).pow(2) + (column_of(a) - column_of(b)).pow(2)
  if 0 < squared <= reach * reach { closeness_scale / squared } else { 0 }
}

// The cost of each earlier turn that a group had in a well. A small group is better off spread out,
// but a large one is crowded wherever it goes, so its repeats count for more.
fn repeat_cost(percent_of_plate: Int) -> Int { percent_of_plate.pow(2) }

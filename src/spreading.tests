import ./helpers { bca, built_ins, elisa, qpcr, samples_in_groups, shaped }
import ./layout { Layout, lay_out }
import ./protocols { BuiltIn }
import ./seating { Capacity, capacity_of }
import ./wells { share_an_edge, well_name, well_named }

// The wells that hold a group's samples, on all of the plates.
fn wells_of(layout: Layout, group: Int) -> List<Well> {
  var found = List<Well>()
  for plate in layout.plates {
    for seat in plate.seats {
      if seat.sample.group == "g{group}" { found.push(seat.well) }
    }
  }

  found
}

fn is_outermost(well: Well) -> Bool {
  name = well_name(well)
  name[0] is 'A' | 'H' or name[1..] is "1" | "12"
}

table Rim | built_in: BuiltIn | wells: Int | of: Int {
  elisa   | :elisa            | 26         | 80
  qpcr    | :qpcr             | 28         | 88
  bca     | :bca              | 24         | 72
}

const designs: List<List<Int>> = [
  [4, 4, 4],
  [12, 12],
  [27, 27, 26],
  [40, 20, 20],
  [300, 100, 7],
  List.filled(10, 8),
  List.filled(80, 10),  // Each group has about one sample on each plate.
]

test "each group has its share of the rim, to within one sample" {
  (rim, sizes) = (each(Rim.all), each(designs))
  layout = lay_out(samples_in_groups(sizes), rim.built_in.protocol(), none)
  for group, size in sizes {
    on_rim = wells_of(layout, group).count(well => is_outermost(well))
    expect (on_rim * rim.of - size * rim.wells).abs() <= rim.of
  }
}

fn elisa_skipping(names: [Str]) -> Protocol {
  elisa.skipping(names.map(name => well_named(name) else panic("it's a well")))
}

fn check_rim_is_shared(layout: Layout, protocol: Protocol, group_count: Int) {
  wells = protocol.sample_wells()
  rim_wells = wells.count(well => is_outermost(well))
  for group in 0..group_count {
    taken = wells_of(layout, group)
    share = F64(taken.size * rim_wells) / F64(wells.size)
    expect (F64(taken.count(well => is_outermost(well))) - share).abs() <= 2.0
  }
}

test "groups that nearly fill their limit end within two samples of their share of the rim" {
  set_time_limit(120s)
  runs: List<(Protocol, List<Int>)> = [
    (elisa_skipping(["A3", "C4"]), [390, 390]),
    (elisa_skipping(["A3", "A5", "C4", "C6"]), [380, 380]),
    (elisa, [370, 220, 210]),
    (elisa, [9_000, 5_500, 5_500]),
    (bca, [330, 200, 190]),
    (qpcr, [400, 240, 230]),
  ]

  (protocol, sizes) = runs[each(0..6)]
  check_rim_is_shared(lay_out(samples_in_groups(sizes), protocol, none), protocol, sizes.size)
}

test "two groups that fill ten plates each have every well on four to six of them" {
  (protocol, size) = each((elisa, 400), (elisa_skipping(["A3", "C4"]), 390))
  layout = lay_out(samples_in_groups([size, size]), protocol, none)
  for group in 0..2 {
    taken = wells_of(layout, group)
    for well in protocol.sample_wells() { expect 4 <= taken.count(it => it == well) <= 6 }
  }
}

type PlateCount = Int where 1 <= it <= 16
type Few = Int where 0 <= it <= 4

// Returns none if that leaves a sample well with no neighbor, which README.md warns of.
fn skipping_any(built_in: BuiltIn, count: Int, edit rng: random.Rng) -> Protocol? {
  var wells = built_in.protocol().sample_wells()
  rng.shuffle(edit wells)
  if not wells[count..].all(a => wells[count..].any(b => share_an_edge(a, b))) { return none }
  built_in.protocol().skipping(wells[..count])
}

test "each group ends within two samples of its share of the rim, however large the largest is" (
  built_in: BuiltIn,
  skips: Few,
  plates: PlateCount,
  seed: u64,
) {
  set_time_limit(120s)
  var rng = random.new(seed)
  protocol = skipping_any(built_in, skips, edit rng) else return
  Capacity { samples, of_one_group } = capacity_of(protocol)

  // The first group is at or near its limit, and the others come close to filling the plates.
  var sizes: List<Int> = [plates * of_one_group - rng.below(4 * plates)]
  for left in reverse 1..=each(0, 1, 2, 5) {
    room = plates * samples - sizes.sum()
    sizes.push(min(room / left - rng.below(1 + room / 30), plates * of_one_group))
  }

  check_rim_is_shared(lay_out(samples_in_groups(sizes), protocol, none), protocol, sizes.size)
}

test "two large groups take turns in each well" (
  built_in: BuiltIn,
  skips: Few,
  plates: PlateCount,
  seed: u64,
) {
  set_time_limit(120s)
  var rng = random.new(seed)
  protocol = skipping_any(built_in, skips, edit rng) else return
  limit = plates * capacity_of(protocol).of_one_group
  sizes = List.filled_by(2, _ => limit - rng.below(3 * plates))
  layout = lay_out(samples_in_groups(sizes), protocol, none)
  taken = [0, 1].map(group => wells_of(layout, group))
  sample_wells = protocol.sample_wells()
  dead_ends = sample_wells.filter(a => sample_wells.count(b => share_an_edge(a, b)) == 1)
  for well in sample_wells {
    turns = taken.map(wells => wells.count(it => it == well))
    expect turns.all(count => count <= plates / 2 + 1)

    // A group may keep a dead end, and leave the well beside it empty, to get its share of the rim.
    if not dead_ends.any(end => end == well or share_an_edge(end, well)) {
      expect (turns[0] - turns[1]).abs() <= 3
    }
  }
}

fn share_no_corner(wells: [Well]) -> Bool {
  wells.all(a => wells.all(b => a == b or (a % 8 - b % 8).abs() > 1 or (a / 8 - b / 8).abs() > 1))
}

test "where there's room, a group's samples don't even share a corner" {
  sizes = each([[6, 6, 6], List.filled(10, 5)])
  layout = lay_out(samples_in_groups(sizes), each(built_ins), none)
  for group in 0..sizes.size { expect share_no_corner(wells_of(layout, group)) }
}

test "a group is spread out over a technician's own shape too" {
  // This is four strips, less a column of standards and a control.
  strips = shaped(List.filled_by(23, at => 8 + at))
  layout = lay_out(samples_in_groups([4, 4]), strips, none)
  for group in 0..2 {
    wells = wells_of(layout, group)
    expect share_no_corner(wells)

    // The rim has 5 of the 23 wells.
    expect wells.count(well => is_outermost(well)) == 1
  }
}

test "a group doesn't get the same well of every plate" {
  layout = lay_out(samples_in_groups(List.filled(80, 10)), elisa, none)
  for group in 0..80 { expect Set.of(wells_of(layout, group)).size >= 6 }
}

test "a layout can be made again from its samples" {
  samples = samples_in_groups([50, 30, 20])
  expect lay_out(samples, bca, none) == lay_out(samples, bca, none)
}

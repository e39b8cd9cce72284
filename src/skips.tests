import random
import ./helpers { elisa, shaped }
import ./protocols { BuiltIn, Control }
import ./robot
import ./seating { Capacity, capacity_of }
import ./wells { well_count, well_name }

fn names_in(typed: Str, protocol: Protocol = elisa) -> List<Text> {
  read_skip_wells(typed, protocol).map(well => well_name(well))
}

expect names_in(each("", " ", "\t\r\n", "\u{a0}")) == []
expect names_in("A10,\tD7 , C5\u{a0},H4") == ["H4", "C5", "D7", "A10"]
expect names_in(each(",", "C5,", ",C5", "C5,,D7", "C5, ,D7")) fails Problem.empty_item
expect names_in("C5,D7, C5") fails Problem.bad_well(:listed_twice, "C5")

test "a well is only known by the name that the plate map gives it" {
  name = each("I1", "A13", "c5", "C05", "C 5", "C5 D7", "C5;D7", "C5-C7", "\u{421}5")
  expect names_in("E5, {name}") fails Problem.bad_well(:no_such_well, name)
}

test "wells are put in the plate map's order, however they're listed" (seed: u64) {
  var rng = random.new(seed)
  chosen = elisa.sample_wells()[1..].filter(_ => rng.below(3) == 0).map(well => well_name(well))
  var shuffled = copy chosen
  rng.shuffle(edit shuffled)
  expect names_in(shuffled.join(",")) == chosen
}

test "just the sample wells of a built-in protocol can be skipped" {
  built_in = each(BuiltIn.all)
  fixed = robot.built_in_rules(built_in.name).fixed
  for well in 0..well_count {
    name = well_name(well)
    if fixed.has(name) {
      expect names_in(name, built_in.protocol()) fails Problem.has_control(name)
    } else {
      expect names_in(name, built_in.protocol()) == [name]
    }
  }
}

test "an unused well can be skipped, but not a labelled control or the last sample well" {
  var controls: [Control?; well_count] = [some(:unused); well_count]
  (controls[0], controls[1], controls[2]) = (some(:labelled("NTC")), none, none)
  protocol = Protocol.with_controls(controls) else panic("it has sample wells")
  expect names_in("H12,B1", protocol) == ["B1", "H12"]
  expect names_in("A1", protocol) fails Problem.has_control("A1")
  expect names_in("B1,C1", protocol) fails Problem.no_sample_well
}

fn capacity_without(typed: Str, protocol: Protocol = elisa) -> (Int, Int) {
  Capacity { samples, of_one_group } =
    capacity_of(protocol.skipping(read_skip_wells(typed, protocol)))
  (samples, of_one_group)
}

test "the limits are counted from the sample wells that remain" {
  expect capacity_without("") == (80, 40)
  expect capacity_without("C5") == (79, 39)
  expect capacity_without("C5,D7") == (78, 39)
  expect capacity_without("C5,E5") == (78, 38)
  expect capacity_without("H12,A1", shaped([0, 1, 8, 9])) == (3, 1)

  // These cut off A12, which then counts as both colors.
  expect capacity_without("A11,B12") == (78, 39)
}

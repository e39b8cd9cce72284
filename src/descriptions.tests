import random
import ./protocols { BuiltIn }

fn read_protocol(text: Str) -> Protocol { json.decode_strict<Definition>(text).protocol() }

fn problem_in(text: Str) -> Problem? {
  _ = read_protocol(text) catch Problem(problem) { return problem }
  none
}

test "a built-in protocol can be defined by its description's lists" {
  built_in = each(BuiltIn.all)
  shown = Description(built_in.name, built_in.protocol())
  sent = json.object().put("blanks", shown.blanks).put("standards", shown.standards).finish()
  expect read_protocol(sent) == built_in.protocol()
}

test "whatever order wells are listed in, they're described in the plate map's" (seed: u64) {
  var rng = random.new(seed), names = List<Text>()
  for column in 1..=12 {
    for letter in "ABCDEFGH".chars { names.push("{letter}{column}") }
  }

  var sent = Definition {}
  var expected = Description { name: "p", samples_per_plate: 1, max_of_one_group: 0 }
  _ = names.remove(rng.below(96))
  for well in names {
    (standard, label) = (1 + rng.below(96), "c{rng.below(3)}")
    match rng.below(5) {
      0 => {
        sent.blanks.push(well)
        expected.blanks.push(well)
      }
      1 => {
        sent.standards.push(NewStandard { well, standard })
        expected.standards.push(StandardWell { well, standard })
      }
      2 => {
        sent.controls.push(NewControl { well, label })
        expected.controls.push(ControlWell { well, label })
      }
      3 => {
        sent.unused.push(well)
        expected.unused.push(well)
      }
      else => expected.samples_per_plate += 1
    }
  }

  rng.shuffle(edit sent.blanks)
  rng.shuffle(edit sent.standards)
  rng.shuffle(edit sent.controls)
  rng.shuffle(edit sent.unused)
  expect Description { ..Description("p", sent.protocol()), max_of_one_group: 0 } == expected
}

// Each way of listing a well, with the path of that well when it's first in its list.
const listings: List<(Text, Text)> = [
  (`"blanks":["WELL"]`, "blanks[0]"),
  (`"standards":[{"well":"WELL","standard":1}]`, "standards[0].well"),
  (`"controls":[{"well":"WELL","label":"QC"}]`, "controls[0].well"),
  (`"unused":["WELL"]`, "unused[0]"),
]

test "a well is only known by the name that the plate map gives it" {
  (listing, field) = each(listings)
  well = each("", "A", "1", "A0", "I1", "A13", "A01", "A+1", "a1", " A1", "A1 ", "1A", "\u{410}1")
  expect problem_in("\{{listing.replace("WELL", well)}}")
    == Problem.bad_well(:no_such_well, Listed { well, field })
}

test "a well can't be in two lists, or twice in one" {
  second = each(1..4)
  both = "\{{listings[each(0..second)].0},{listings[second].0}}".replace("WELL", "C7")
  expect problem_in(both)
    == Problem.bad_well(:listed_twice, Listed { well: "C7", field: listings[second].1 })
  expect problem_in(`{"unused":["A1","B1","A1"]}`)
    == Problem.bad_well(:listed_twice, Listed { well: "A1", field: "unused[2]" })
}

test "a protocol needs a sample well" {
  all = List.filled_by(well_count, well => well_name(well))
  expect Definition { unused: all[1..] }.protocol().sample_wells() == [0]
  expect Definition { unused: all[1..], blanks: ["A1"] }.protocol() fails Problem.no_sample_well
}

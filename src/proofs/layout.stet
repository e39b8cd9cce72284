// Lemmas for layout.stet.
part of layout

proof fn count_in_wells(wells: [Content], is_counted: fn(Sample) -> Bool) {
  claim samples_in(wells).count(is_counted)
    == wells.count(content => content is :sample(sample) and is_counted(sample))
}

proof fn count_on_plates(plates: [Plate], is_counted: fn(Sample) -> Bool) {
  claim plates.flat_map(plate => plate.samples()).count(is_counted)
    == plates.sum(plate => plate.samples().count(is_counted))
}

proof fn copies_on_plate(plate: Plate, sample: Sample) {
  claim plate.samples().count(each => each == sample) == plate.copies_of(sample)

  count_in_wells(plate.wells, each => each == sample)
}

proof fn copies_are_counted(layout: Layout, sample: Sample) {
  claim layout.samples().count(each => each == sample)
    == layout.times_placed(sample) + layout.times_unplaced(sample)

  count_on_plates(layout.plates, each => each == sample)
  prove every plate in layout.plates {
    plate.samples().count(each => each == sample) == plate.copies_of(sample)
  } by {
    copies_on_plate(plate, sample)
  }
}

proof fn same_copies(a: [Sample], b: [Sample]) {
  require every sample: Sample {
    a.count(each => each == sample) == b.count(each => each == sample)
  }

  claim is_permutation(a, b)
}

// A finished plate, as a run keeps it. That's just its samples, since the run's protocol has the
// rest. A protocol may leave room for only one, and a run then has 20,000 plates.
import server/store
import ./manifest { Sample }
import ./plate { Content, Plate, samples_in }
import ./protocols { Protocol }
import ./wells { Well, share_an_edge }

pub data Seat { well: Well, sample: Sample }

pub type PackedPlate { pub readonly seats: List<Seat> }
  // The wells are in order, so none has two samples.
  // allow(slow-guard): a plate has at most 96 seats.
  claim every last in 0..@seats.size {
    every first in 0..last { @seats[first].well < @seats[last].well }
  }

  // Two samples of one group are never in wells that share an edge.
  // allow(slow-guard): a plate has at most 96 seats.
  claim every one in @seats {
    every other in @seats {
      if share_an_edge(one.well, other.well) { one.sample.group != other.sample.group }
    }
  }

pub PackedPlate is store.Row

pub spec fn PackedPlate.samples(self) -> [Sample] { @seats.map(seat => seat.sample) }

// Whether every sample is in one of the protocol's sample wells.
pub fn PackedPlate.follows(self, protocol: Protocol) -> Bool {
  @seats.all(seat => protocol.control_at(seat.well) is none)
}

pub fn PackedPlate.new(plate: Plate) -> PackedPlate {
  claim result.samples() == plate.samples()
  claim every seat in result.seats { plate.wells[seat.well] == :sample(seat.sample) }

  var seats = List<Seat>()
  for well, content in plate.wells {
    invariant seats.map(seat => seat.sample) == samples_in(plate.wells[..well])

    if content is :sample(sample) { seats.push(Seat { well, sample }) }
  }

  PackedPlate { seats }
}

pub fn PackedPlate.content_at(self, well: Well, protocol: Protocol) -> Content {
  // Each sample is shown in its own well, and in no other.
  claim every seat in @seats {
    if seat.well == well { result == :sample(seat.sample) }
  }

  claim if result is :sample(sample) { @seats.has(Seat { well, sample }) }

  // Each of the protocol's controls is shown in its well, and there are no others.
  claim if @follows(protocol) {
    match protocol.control_at(well) {
      some(control) => result is :control(shown) and shown == control
      none => result is not :control(_)
    }
  }

  if @seats.first_where(seat => seat.well == well) is some(seat) { return :sample(seat.sample) }
  if protocol.control_at(well) is some(control) { :control(control) } else { :empty }
}

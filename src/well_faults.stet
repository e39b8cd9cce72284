// What can be wrong with a well's name, in a protocol's lists or an upload's `skip_wells`.
import error

pub type WellFault = no_such_well | listed_twice

// This is safe to log, since it has nothing that was typed.
pub fn WellFault.sentence(self) -> error.Sentence {
  match self {
    :no_such_well => "isn't a well from A1 to H12"
    :listed_twice => "is listed twice"
  }
}

// What the technician is told of the name that they typed.
pub fn WellFault.message(self, name: Str) -> Text { "\"{name}\" {@sentence()}" }

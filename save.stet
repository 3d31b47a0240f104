// The bytes that a planner is saved as.
//
// Every later version has to read them, so saved/ records this type and all the types inside it.
// A name is written out in full wherever it's used. If a save could refer to one, a few bytes could
// ask for any number of copies of a long name.
import bytes { Bytes }

import ./backlog { Submission }
import ./envelope
import ./ledger { Record }
import ./rates { EarlyVerdicts }
import ./tally { Tally }

pub data Save {
  record: Record,
  // These are in the order submitted, which is all that the queue needs to put them in their
  // places.
  undecided: List<Submission>,
  tallies: Map<Text, Tally>,
  // A save from when verdicts were counted in the order reported has none.
  early: EarlyVerdicts = EarlyVerdicts {},
}

// Saves have the field under this name, so it can never change there.
pub Save is Bytes { early as "provisional" }

pub fn Save.write(self) -> List<u8> {
  claim envelope.is_envelope(result)
  claim Save.read(result) is some(found)
    and found == self
    and found.tallies.entry_list() == @tallies.entry_list()

  envelope.wrap(bytes.encode(self))
}

pub fn Save.read(saved: [u8]) -> Save? { bytes.try_decode<Save>(try envelope.unwrap(saved)) }

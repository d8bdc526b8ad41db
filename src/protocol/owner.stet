// What a flash or a saved result was made for. It counts for nothing else.
pub module

import json { Json }

// `fingerprint` is the hash of a plan and all of its capsules. There's nothing here about the run's
// folder, so that can be moved or copied.
pub data Owner { fingerprint: Text, device: Text }
pub Owner is Json { fingerprint as "inputs" }

// Some of the files that are kept for this device have another owner, or none.
pub data ForeignFiles { device: Text }

pub ForeignFiles is Shown {
  fn text(self) -> LogLine {
    "the files of device {@device} are from another rehearsal, so use a new folder"
  }
}

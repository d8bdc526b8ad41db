// The points at which a plan can cut a device's power.
pub module

import json { Json }

pub type Percent = Int where 0 <= it <= 100

// These are in the order that a device reaches them.
pub type Cut =
  | mid_stage           // half of the capsule is staged, and there's no apply record
  | before_apply        // the device has been reset, and the apply hasn't begun
  | after_erase         // the apply has begun, and the spare bank is blank
  | mid_write(Percent)  // that much of the capsule is in the spare bank
  | before_commit       // the spare bank is written and verified, and isn't active
  | after_commit        // the new bank is active, and nobody has been told
  | mid_rollback        // the spare bank is blank again, and the rollback isn't recorded

pub Cut is Json

// Whether the cut comes once the apply has begun, and before it's complete.
pub fn Cut.interrupts_apply(self) -> Bool { self is :after_erase | :mid_write(_) | :before_commit }

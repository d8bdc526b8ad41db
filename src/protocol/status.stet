// A device's status record, and every way in which it may change. Each capsule takes one path:
//
//     stage ──> staged ──> applying ──> finished(applied)
//                              └──────> finished(rolled_back)
//     reject ─────────────────────────> finished(rejected)
//
// One record holds both the active bank and the outcome, so no power cut can part the two.
pub module

import capsule { Defect, Header }
import json { Json }
import ./owner { Owner }

pub type Bank = a | b
pub type Rejection = malformed(Defect) | downgrade
pub type Outcome = applied | rolled_back | rejected(Rejection)

// How far the latest capsule has got. `staged` is its apply record.
pub type Phase = factory | staged(Header) | applying(Header) | finished(Outcome)

pub Outcome is Json

// A step that the record's phase or capsule number doesn't allow.
pub data OutOfOrder {}

OutOfOrder is Shown {
  fn text(self) -> LogLine { "the status record doesn't allow that step now" }
}

pub type Status {
  pub readonly allows_downgrade: Bool,
  pub readonly active: Header,
  pub readonly active_bank: Bank,
  pub readonly number: Size,  // the latest capsule's position in the plan, counting from 1
  pub readonly phase: Phase,
  pub readonly owner: Owner? = none,  // none if no run made it, or one from before this was saved
}
  claim if @phase is :staged(image) | :applying(image) {
    @allows_downgrade or image.version >= @active.version
  }

  // The version never falls without leave, and nothing grants that after the factory.
  claim every method { @allows_downgrade or @active.version >= old @active.version }
  claim every method { @allows_downgrade == old @allows_downgrade }

  claim every method { @owner == old @owner }

  // The active image changes only in the step that records `applied`.
  claim every method {
    (@active == old @active and @active_bank == old @active_bank)
      or (old @phase == :applying(@active) and @phase == :finished(:applied))
  }

  // A capsule has one outcome: once that's recorded, it stands until the next capsule comes.
  claim every method {
    if old @is_idle() {
      self == old self or @number == old @number + 1
    } else {
      @number == old @number
    }
  }

pub Status is Json { is_saved = true }

pub fn Status.from_factory(image: Header, allows_downgrade: Bool, owner: Owner?) -> Status {
  Status { allows_downgrade, active: image, active_bank: :a, number: 0, phase: :factory, owner }
}

pub fn Status.is_idle(self) -> Bool { @phase is :factory | :finished(_) }

pub fn Status.spare_bank(self) -> Bank {
  claim result != @active_bank

  if @active_bank is :a { :b } else { :a }
}

// Takes in the next capsule, which is then either staged or rejected.
pub fn Status.receive(edit self, number: Size, bytes: [u8]) fails OutOfOrder {
  claim succeeds == (old @is_idle() and number == old @number + 1)
  claim if succeeds {
    @number == number and match @phase {
      :staged(image) => capsule.is_intact(bytes) and capsule.has_header(bytes, image)
      :finished(:rejected(:malformed(_))) => not capsule.is_intact(bytes)
      :finished(:rejected(:downgrade)) => not @allows_downgrade
        and capsule.is_intact(bytes)
        and capsule.parse(bytes).version < @active.version
      else => false
    }
  }

  if not @is_idle() or number - 1 != @number { fail OutOfOrder {} }
  @phase = @first_phase(bytes)
  @number = number
}

fn Status.first_phase(self, bytes: [u8]) -> Phase {
  image = capsule.parse(bytes) catch defect { return :finished(:rejected(:malformed(defect))) }
  if image.version < @active.version and not @allows_downgrade {
    return :finished(:rejected(:downgrade))
  }

  :staged(image)
}

// Returns the image that's to be written.
pub fn Status.begin_apply(edit self) -> Header fails OutOfOrder {
  claim succeeds == (old @phase is :staged(_))
  claim if succeeds {
    old @phase == :staged(result) and @phase == :applying(result)
  }

  :staged(image) = @phase else fail OutOfOrder {}
  @phase = :applying(image)
  image
}

pub fn Status.commit(edit self) fails OutOfOrder {
  claim succeeds == (old @phase is :applying(_))
  claim if succeeds {
    @phase == :finished(:applied) and @active_bank != old @active_bank
  }

  :applying(image) = @phase else fail OutOfOrder {}
  self = Status { ..self, active: image, active_bank: @spare_bank(), phase: :finished(:applied) }
}

pub fn Status.roll_back(edit self) fails OutOfOrder {
  claim succeeds == (old @phase is :applying(_))
  claim if succeeds { @phase == :finished(:rolled_back) }

  if @phase is not :applying(_) { fail OutOfOrder {} }
  @phase = :finished(:rolled_back)
}

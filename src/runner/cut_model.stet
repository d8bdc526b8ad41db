// What becomes of one capsule that isn't rejected, given its cuts. This is only for proofs.
//
// It joins two sets of claims. The runner's say that each request has the `first_due` of the cuts
// that it hasn't passed. The firmware's say that it halts at that cut, with the record that the cut
// `leaves`. That the two processes take turns as they do here is only tested.
import protocol/cuts { Cut, Progress, first_due }

// Where a step ends if nothing cuts it.
spec fn after_step(progress: Progress) -> Progress {
  match progress {
    :unstaged => :staged
    :staged => :finished(:applied)
    :applying => :finished(:rolled_back)
    :finished(_) => progress
  }
}

spec fn steps_left(progress: Progress) -> Int {
  match progress {
    :unstaged => 2
    :staged | :applying => 1
    :finished(_) => 0
  }
}

// The cuts that happen from there on, if nothing else fails.
internal spec fn cuts_made(progress: Progress, left: [Cut]) -> [Cut] {
  decreases (left.size, steps_left(progress))
  claim result.size <= left.size

  if progress is :finished(_) { return [] }
  at = first_due(left, progress) else return cuts_made(after_step(progress), left)
  [left[at]] + cuts_made(left[at].leaves(), left[at + 1..])
}

// Whether a device can get to the cut from there, with no other cut on the way.
internal spec fn can_reach(progress: Progress, cut: Cut) -> Bool {
  cut.is_due(progress) or cut.is_due(after_step(progress))
}

internal spec fn is_chain(progress: Progress, cuts: [Cut]) -> Bool {
  (cuts.size == 0 or can_reach(progress, cuts[0]))
    and every i in 1..cuts.size { can_reach(cuts[i - 1].leaves(), cuts[i]) }
}

// Cuts all happen exactly when each can be reached from the one before.
internal proof fn chains_happen(progress: Progress, cuts: [Cut]) {
  decreases (cuts.size, steps_left(progress))
  claim (cuts_made(progress, cuts) == cuts) == is_chain(progress, cuts)

  if cuts.size > 0 {
    chains_happen(cuts[0].leaves(), cuts[1..])
    prove is_chain(progress, cuts)
      == (can_reach(progress, cuts[0]) and is_chain(cuts[0].leaves(), cuts[1..]))
    if progress is not :finished(_) { chains_happen(after_step(progress), cuts) }
    if is_chain(progress, cuts) and not cuts[0].is_due(progress) { staging_is_over(cuts) }
  }
}

// A device never goes back to staging.
proof fn staging_is_over(cuts: [Cut]) {
  require every i in 1..cuts.size { can_reach(cuts[i - 1].leaves(), cuts[i]) }
  claim every j in 0..cuts.size {
    every i in 0..j {
      if cuts[j] == :mid_stage { cuts[i] == :mid_stage }
    }
  }

  decreases cuts.size

  if cuts.size > 0 { staging_is_over(cuts[..cuts.size - 1]) }
}

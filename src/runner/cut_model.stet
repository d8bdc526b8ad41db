// What becomes of one capsule that isn't rejected or skipped, given its cuts. This is only for
// proofs. It ends where a trial would begin, so `applied` here means that the new bank is active.
//
// It joins two sets of claims. The runner's say that each request has the `first_due` of the cuts
// that it hasn't passed. The firmware's say that it halts at that cut, with the record that the cut
// `leaves`. That the two processes take turns as they do here is only tested.
import protocol/cuts { Cut, Progress, first_due }

// Where a step ends if nothing cuts it.
spec fn after_step(progress: Progress) -> Progress {
  match progress {
    :unstaged => :staged
    :staged => :finished(:applied)
    :applying => :finished(:rolled_back)
    :on_trial | :reverting | :finished(_) => progress
  }
}

// Where a step ends if this cuts it. Since the model stops short of any trial, its device has none.
internal spec fn after_cut(cut: Cut) -> Progress { cut.leaves(has_trials: false) }

spec fn steps_left(progress: Progress) -> Int {
  match progress {
    :unstaged => 2
    :staged | :applying => 1
    :on_trial | :reverting | :finished(_) => 0
  }
}

// The cuts that happen from there on, if nothing else fails.
internal spec fn cuts_made(progress: Progress, left: [Cut]) -> [Cut] {
  decreases (left.size, steps_left(progress))
  claim result.size <= left.size

  if steps_left(progress) == 0 { return [] }
  at = first_due(left, progress) else return cuts_made(after_step(progress), left)
  [left[at]] + cuts_made(after_cut(left[at]), left[at + 1..])
}

// Whether a device can get to the cut from there, with no other cut on the way.
internal spec fn can_reach(progress: Progress, cut: Cut) -> Bool {
  steps_left(progress) > 0 and (cut.is_due(progress) or cut.is_due(after_step(progress)))
}

internal spec fn is_chain(progress: Progress, cuts: [Cut]) -> Bool {
  (cuts.size == 0 or can_reach(progress, cuts[0]))
    and every i in 1..cuts.size { can_reach(after_cut(cuts[i - 1]), cuts[i]) }
}

// Cuts all happen exactly when each can be reached from the one before.
internal proof fn chains_happen(progress: Progress, cuts: [Cut]) {
  decreases (cuts.size, steps_left(progress))
  claim (cuts_made(progress, cuts) == cuts) == is_chain(progress, cuts)

  if cuts.size > 0 {
    chains_happen(after_cut(cuts[0]), cuts[1..])
    if steps_left(progress) > 0 { chains_happen(after_step(progress), cuts) }
  }
}

// A device never goes back to staging.
proof fn staging_is_over(cuts: [Cut]) {
  require every i in 1..cuts.size { can_reach(after_cut(cuts[i - 1]), cuts[i]) }
  claim every j in 0..cuts.size {
    every i in 0..j {
      if cuts[j] == :mid_stage { cuts[i] == :mid_stage }
    }
  }

  decreases cuts.size

  if cuts.size > 0 { staging_is_over(cuts[..cuts.size - 1]) }
}

// Where the capsule ends up, if nothing else fails.
spec fn ending(progress: Progress, left: [Cut]) -> Progress {
  decreases (left.size, steps_left(progress))

  if steps_left(progress) == 0 { return progress }
  at = first_due(left, progress) else return ending(after_step(progress), left)
  ending(after_cut(left[at]), left[at + 1..])
}

// If nothing else fails, a capsule is rolled back exactly when a cut is inside its apply.
pub proof fn ends_as_planned(cuts: [Cut]) {
  require cuts_made(:unstaged, cuts) == cuts
  claim ending(:unstaged, cuts)
    == :finished(if cuts.any(cut => cut.interrupts_apply()) { :rolled_back } else { :applied })

  chains_happen(:unstaged, cuts)
  chain_ends(:unstaged, cuts)
}

proof fn chain_ends(progress: Progress, cuts: [Cut]) {
  require is_chain(progress, cuts) and steps_left(progress) > 0
  claim ending(progress, cuts) == :finished(
    if progress is :applying or cuts.any(cut => cut.interrupts_apply()) {
      :rolled_back
    } else {
      :applied
    }
  )

  decreases (cuts.size, steps_left(progress))

  if cuts.size == 0 { return }
  if cuts[0].is_due(progress) {
    if cuts[0] != :after_commit { chain_ends(after_cut(cuts[0]), cuts[1..]) }
  } else {
    chain_ends(after_step(progress), cuts)
  }
}

// A device's record, and how many of the cuts the runner has passed.
pub spec data State { progress: Progress, passed: Int }

// One request, during which the simulator, the runner or both may also be killed at any moment.
pub spec fn can_turn(cuts: [Cut], now: State, next: State) -> Bool {
  if now.passed < 0 or now.passed > cuts.size { return false }
  due = first_due(cuts[now.passed..], now.progress)
  end = if due is some(at) { after_cut(cuts[now.passed + at]) } else { after_step(now.progress) }
  if due is some(at) and next == State { progress: end, passed: now.passed + at + 1 } {
    return true
  }

  // A runner that's restarted has passed no cuts.
  (next.passed == now.passed or next.passed == 0)
    and (next.progress == now.progress
      or next.progress == end
      or (next.progress is :applying and end == :finished(:applied) and now.progress is :staged))
}

// Whatever else is killed, and however often, a capsule with a cut inside its apply can only end as
// rolled back.
pub proof fn interrupted_is_rolled_back(cuts: [Cut], states: [State]) {
  require cuts_made(:unstaged, cuts) == cuts and cuts.any(cut => cut.interrupts_apply())
  require states.first() == State { progress: :unstaged, passed: 0 }
  require every i in 1..states.size { can_turn(cuts, states[i - 1], states[i]) }
  claim every state in states {
    if state.progress is :finished(outcome) { outcome == :rolled_back }
  }

  chains_happen(:unstaged, cuts)
  if cuts.find_where(cut => cut.interrupts_apply()) is some(fatal) {
    staging_is_over(cuts)
    only_early_cuts_before(cuts, fatal)

    // No turn lets a capsule get past that cut without beginning its apply.
    prove every n in 0..states.size { is_doomed(states[n], fatal) }
  }
}

// The apply has been interrupted, or the cut at `fatal` is still to come.
spec fn is_doomed(state: State, fatal: Int) -> Bool {
  match state.progress {
    :unstaged | :staged => state.passed <= fatal
    :applying => true
    :on_trial | :reverting => false
    :finished(outcome) => outcome == :rolled_back
  }
}

proof fn only_early_cuts_before(cuts: [Cut], fatal: Int) {
  require is_chain(:unstaged, cuts) and 0 <= fatal < cuts.size
  claim every i in 0..fatal { cuts[i] != :after_commit }
}

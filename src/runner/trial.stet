// How an image's trial goes if nothing is killed but what the plan asks for.
//
// In this module, `limit` is the device's `trial_boots`, `script` is the capsule's `boots`, and
// `cuts` are those that are still to come when its trial begins.
import protocol/cuts { Cut, first_due }
import protocol/messages { Boot }
import protocol/status { Failure, Outcome }

internal data Trial { outcome: Outcome, boots: u8, makes_every_cut: Bool }

// What the boot with this number does. The first is 1.
internal fn behavior_at(script: [Boot], boot: u8) -> Boot {
  require not script.is_empty() and boot >= 1
  claim result == scripted(script, boot)

  script[min(Int(boot), script.size) - 1]
}

internal fn undisturbed(limit: u8, script: [Boot], cuts: [Cut]) -> Trial {
  require not script.is_empty()
  claim result.makes_every_cut == (course(limit, script, 0, cuts).cuts == cuts)
  claim if result.makes_every_cut {
    result.outcome == course(limit, script, 0, cuts).outcome
      and result.boots == course(limit, script, 0, cuts).boots
  }

  // It's applied only by a healthy boot, and given up unconfirmed only with no boots left.
  claim result.boots <= limit and match result.outcome {
    :applied => result.boots >= 1 and scripted(script, result.boots) == :healthy
    :reverted(:unhealthy) => result.boots >= 1 and scripted(script, result.boots) == :unhealthy
    :reverted(:unconfirmed) => result.boots == limit
    else => false
  }

  var left = cuts
  for spent in 0..limit {
    invariant left.size <= cuts.size and left == cuts[cuts.size - left.size..]
    invariant course(limit, script, 0, cuts) == Course {
      ..course(limit, script, spent, left),
      cuts: cuts[..cuts.size - left.size] + course(limit, script, spent, left).cuts,
    }

    boots = spent + 1
    match behavior_at(script, boots) {
      :crash => {}
      :unhealthy => return reverted(:unhealthy, boots, left)
      :healthy if left.first() == :before_confirm => left = left[1..]
      :healthy => return Trial {
        outcome: :applied,
        boots,
        makes_every_cut: left is [] | [:after_confirm],
      }
    }
  }

  reverted(:unconfirmed, limit, left)
}

// The position of the cut that this healthy boot gets. Each `before_confirm` belongs to one healthy
// boot, however the others were spent. An `after_confirm` goes with any boot after those.
internal fn cut_of_boot(limit: u8, script: [Boot], cuts: [Cut], boot: u8) -> Size? {
  require not script.is_empty() and 1 <= boot <= limit
  claim if result is some(at) {
    at < cuts.size
      and cuts[at].is_due(:on_trial)
      and every cut in cuts[..at] { cut == :before_confirm }
  }

  // Each is cut before it confirms, until the one that's meant to confirm the image.
  spec whole = course(limit, script, 0, cuts)
  spec is_sound = whole.cuts == cuts and whole.boots >= script.size
  claim if is_sound and scripted(script, boot) == :healthy {
    match result {
      some(at) => cuts[at] == if whole.confirms_by(boot) { :after_confirm } else { :before_confirm }
      none => whole.confirms_by(boot) and not cuts.has(:after_confirm)
    }
  }

  var past = 0
  for spent in 0..boot - 1 {
    invariant if is_sound and spent < whole.boots {
      course(limit, script, spent, cuts[past..]) == Course { ..whole, cuts: cuts[past..] }
    }

    invariant if is_sound and spent >= whole.boots {
      script.last() == :unhealthy
        or (whole.outcome == :applied and cuts[past..] is [] | [:after_confirm])
    }

    if behavior_at(script, spent + 1) is :healthy and cuts.get(past) == :before_confirm {
      past += 1
    }
  }

  if cuts.get(past) is some(:before_confirm | :after_confirm) { past } else { none }
}

fn reverted(failure: Failure, boots: u8, cuts: [Cut]) -> Trial {
  Trial { outcome: :reverted(failure), boots, makes_every_cut: cuts.all(cut => cut is :mid_revert) }
}

// The rest is for the claims. Like cut_model.stet, it takes the turns that runner and device do.

internal spec fn scripted(script: [Boot], boot: Int) -> Boot {
  script.get(boot - 1) else script.last() else :healthy
}

// How a trial ends, and the cuts that happen on the way.
internal spec data Course { outcome: Outcome, boots: Int, cuts: [Cut] }

internal spec fn Course.confirms_by(self, boot: Int) -> Bool {
  @outcome == :applied and @boots <= boot
}

internal spec fn course(limit: Int, script: [Boot], spent: Int, left: [Cut]) -> Course {
  decreases max(limit - spent, 0)
  claim if spent < limit { result.boots > spent } else { result.boots == spent }

  reverts = left.filter(cut => cut.is_due(:reverting))
  if spent >= limit {
    return Course { outcome: :reverted(:unconfirmed), boots: spent, cuts: reverts }
  }

  boots = spent + 1
  match scripted(script, boots) {
    :crash => course(limit, script, boots, left)
    :unhealthy => Course { outcome: :reverted(:unhealthy), boots, cuts: reverts }
    :healthy => {
      at = first_due(left, :on_trial) else return Course { outcome: :applied, boots, cuts: [] }
      if left[at].leaves(has_trials: true) is :finished(outcome) {
        return Course { outcome, boots, cuts: [left[at]] }
      }

      rest = course(limit, script, boots, left[at + 1..])
      Course { ..rest, cuts: [left[at]] + rest.cuts }
    }
  }
}

// Every caller's history, and the rule for who is slowed. A caller's class isn't stored. It's
// worked out from the counts each time, so it can't outlast them.
part proofs/honesty

import addr { Net }
import sorted
import ./evidence { Evidence, Standing }
import ./history { Allowance, History, Part, Retries, bytes_toward, kept_of }
import ./marks { Marks }
import ./ranges { Range, part_size }
import ./shelf { Edition }
import ./turns { Class }

const parts_to_log = 5

pub type Threshold = Int where it >= 1
pub type Capacity = Int where it >= 1

// A caller is slowed while it has `slow_after` bytes of repetition or more.
pub data Policy { retries: Retries, slow_after: Threshold, max_counts: Capacity }

fn allowance(policy: Policy, marks: Marks, host: Net) -> Allowance {
  marks.machines_at(host) * (1 + policy.retries)
}

pub type Ledger {
  pub readonly policy: Policy,
  pub readonly marks: Marks,
  histories: Map<Net, History> = Map(),
  count_total: Int = 0,
}
  claim every host, history in @histories { history.allowance == allowance(@policy, @marks, host) }
  claim @count_total == @histories.values().sum(history => history.counts.size)

// The bytes of `part` that `host` is on record as having been sent.
pub spec fn Ledger.sent(self, host: Net, part: Part) -> Int {
  history = @histories.get(host) else return 0
  history.sent(part)
}

pub spec fn Ledger.is_full(self) -> Bool { @count_total >= @policy.max_counts }

// How many times `host` may be sent each part.
pub spec fn Ledger.times_allowed(self, host: Net) -> Int {
  @marks.machines_at(host) * (1 + @policy.retries)
}

// The bytes that `host` is on record as having been sent beyond its allowance, in all parts.
pub spec fn Ledger.excess(self, host: Net) -> Int {
  history = @histories.get(host) else return 0
  history.counts.entry_list()
    .sum(entry => max(entry.value.sent - @times_allowed(host) * entry.key.range.size(), 0))
}

pub spec fn Ledger.is_standing_of(self, host: Net, standing: Standing) -> Bool {
  standing.host == host
    and standing.repeated == @excess(host)
    and standing.threshold == @policy.slow_after
    and (standing.class is :slowed) == (@excess(host) >= @policy.slow_after)
}

// The evidence has the caller's real standing, its mark and its worst parts. If it's slowed,
// there's at least one of those.
pub spec fn Ledger.is_evidence_on(self, host: Net, evidence: Evidence, max_parts: Int) -> Bool {
  @is_standing_of(host, evidence.standing)
    and evidence.mark == @marks.applying_to(host)
    and (evidence.standing.class is :normal or max_parts == 0 or evidence.worst.size > 0)
    and match @histories.get(host) {
      some(history) => history.has_as_worst(evidence.worst, max_parts)
      none => evidence.worst.is_empty()
    }
}

pub fn Ledger.new(policy: Policy, take marks: Marks = Marks()) -> Ledger {
  Ledger { policy, marks }
}

pub fn Ledger.standing(self, host: Net) -> Standing {
  claim @is_standing_of(host, result)

  repeated = @histories.get(host)?.repeated else 0
  class: Class = if repeated >= @policy.slow_after { :slowed } else { :normal }
  Standing { host, class, repeated, threshold: @policy.slow_after }
}

pub fn Ledger.class_of(self, host: Net) -> Class {
  claim (result is :slowed) == (@excess(host) >= @policy.slow_after)

  // Nobody is slowed without a part on record that they were sent more often than is allowed.
  claim if result is :slowed {
    @histories.get(host) is some(history) and any part, count in history.counts {
      count.sent > @times_allowed(host) * part.range.size()
    }
  }

  @standing(host).class
}

// Returns every slowed caller, worst first.
pub fn Ledger.slowed(self) -> List<Standing> {
  claim every standing in result {
    @is_standing_of(standing.host, standing) and standing.class is :slowed
  }

  claim every host: Net {
    @excess(host) < @policy.slow_after or any standing in result { standing.host == host }
  }

  @histories
    .filter_map((host, _) => if @class_of(host) is :slowed { @standing(host) } else { none })
    .sorted_by(standing => -standing.repeated)
}

pub fn Ledger.evidence(self, host: Net, max_parts: Size) -> Evidence {
  claim @is_evidence_on(host, result, max_parts)

  Evidence {
    standing: @standing(host),
    mark: @marks.applying_to(host),
    worst: @histories.get(host)?.worst_parts(max_parts) else [],
  }
}

// Counts a piece that's been sent. If that slows its caller, this returns the evidence.
pub fn Ledger.record(edit self, host: Net, edition: Edition, piece: Range) -> Evidence? {
  // The piece is added to its caller's count of its part, and to no other. Apart from that, counts
  // stay as they were, unless the ledger is full and forgets some.
  claim every anyone: Net {
    every part: Part {
      kept = @sent(anyone, part)
        - if anyone == host { bytes_toward(part, edition, piece) } else { 0 }
      kept == (old self).sent(anyone, part) or (kept == 0 and (old self).is_full())
    }
  }

  claim @policy == old @policy and identical(@marks, old @marks)

  // One caller's fetch never counts against another.
  claim every other: Net {
    other == host or @standing(other).repeated <= (old self).standing(other).repeated
  }

  // No slowdown begins without evidence.
  claim if (old self).class_of(host) is :normal and @class_of(host) is :slowed {
    result is not none
  }

  claim if result is some(evidence) {
    @is_evidence_on(host, evidence, 5) and evidence.standing.class is :slowed
  }

  if @count_total >= @policy.max_counts { @forget_lighter_half() }

  was_slowed = @class_of(host) is :slowed
  edit history = @histories.get_or_insert_by(host, () => History(allowance(@policy, @marks, host)))
  size_before = history.counts.size
  history.record(edition, piece)
  @count_total += history.counts.size - size_before
  if was_slowed or @class_of(host) is :normal { return none }
  @evidence(host, parts_to_log)
}

// One more count can double the size of a Map, and forgetting needs some memory too.
pub fn Ledger.bytes_needed_to_grow(self) -> Int { 256 * @count_total }

pub fn Ledger.fade(edit self) {
  // Every count is halved, or forgotten if that leaves under a sixteenth of its part.
  claim every host: Net {
    every part: Part {
      half = (old self).sent(host, part) / 2
      @sent(host, part) == if 16 * half >= part.range.size() { half } else { 0 }
    }
  }

  // So whoever stops repeating recovers.
  claim every host: Net {
    2 * @standing(host).repeated <= (old self).standing(host).repeated
  }

  claim @policy == old @policy and identical(@marks, old @marks)

  for _, edit history in @histories { history.fade() }
  @count_total = drop_empty(edit @histories)
}

// Forgetting can only favor a caller. The lightest go first, so that a repeater can't push its own
// counts out by touching many other parts.
pub fn Ledger.forget_lighter_half(edit self) {
  claim every host: Net {
    @standing(host).repeated <= (old self).standing(host).repeated
  }

  claim every host: Net {
    every part: Part {
      @sent(host, part) == (old self).sent(host, part) or @sent(host, part) == 0
    }
  }

  claim @policy == old @policy and identical(@marks, old @marks)

  var weights = List<(Int, Int)>()
  for _, history in @histories {
    for _, count in history.counts { weights.push(count.weight()) }
  }

  if weights.is_empty() { return }
  middle = (weights.size - 1) / 2
  sorted.select_nth(edit weights, middle, (a, b) => a < b)
  for _, edit history in @histories { history.forget_up_to(weights[middle]) }
  @count_total = drop_empty(edit @histories)
}

// Judges every caller by these marks from now on.
pub fn Ledger.set_marks(edit self, take marks: Marks) {
  // A count stays, apart from any bytes that were within the old allowance and beyond the new one.
  claim every host: Net {
    every part: Part {
      @sent(host, part) == kept_of(
        (old self).sent(host, part),
        part,
        (old self).times_allowed(host),
        @times_allowed(host),
      )
    }
  }

  // Nothing becomes repetition, so nobody is slowed. Only a higher allowance forgives any.
  claim every host: Net {
    @standing(host).repeated <= (old self).standing(host).repeated
      and (@times_allowed(host) > (old self).times_allowed(host)
        or @standing(host).repeated == (old self).standing(host).repeated)
  }

  claim @policy == old @policy and identical(@marks, marks)

  for host, edit history in @histories { history.set_allowance(allowance(@policy, marks, host)) }
  @marks = marks
}

// Forgets all the counts of every caller in the block, and returns those that were slowed.
pub fn Ledger.pardon(edit self, block: Net) -> List<Standing> {
  claim every host: Net {
    every part: Part {
      @sent(host, part) == if block.contains_net(host) { 0 } else { (old self).sent(host, part) }
    }
  }

  claim every standing in result {
    block.contains_net(standing.host)
      and (old self).is_standing_of(standing.host, standing)
      and standing.class is :slowed
  }

  claim every host: Net {
    if block.contains_net(host) and (old self).excess(host) >= @policy.slow_after {
      any standing in result { standing.host == host }
    }
  }

  claim @policy == old @policy and identical(@marks, old @marks)

  cleared = @histories.filter_map((host, _) => {
    if block.contains_net(host) and @class_of(host) is :slowed { @standing(host) } else { none }
  })

  @histories.retain((host, _) => not block.contains_net(host))
  @count_total = drop_empty(edit @histories)
  cleared
}

// Returns how many counts are left.
fn drop_empty(edit histories: Map<Net, History>) -> Int {
  histories.retain((_, history) => not history.counts.is_empty())
  histories.map((_, history) => history.counts.size).sum()
}

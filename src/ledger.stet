// Every caller's history, and the rule for who is slowed. A caller's class isn't stored. It's
// worked out from the counts each time, so it can't outlast them.
import addr { Net }
import ./history { History, Retries }
import ./ranges { Range }
import ./shelf { Edition }
import ./turns { Class }

pub type Threshold = Int where it >= 1

// A caller is slowed while it has `slow_after` bytes of repetition or more.
pub data Policy { retries: Retries, slow_after: Threshold }

pub type Ledger { pub readonly policy: Policy, histories: Map<Net, History> = Map() }

pub fn Ledger.new(policy: Policy) -> Ledger { Ledger { policy } }

pub fn Ledger.class_of(self, host: Net) -> Class {
  repeated = @histories.get(host)?.repeated else 0
  if repeated >= @policy.slow_after { :slowed } else { :normal }
}

pub fn Ledger.record(edit self, host: Net, edition: Edition, piece: Range) {
  @histories.get_or_insert(host, History()).record(edition, piece, @policy.retries)
}

pub fn Ledger.fade(edit self) {
  for _, edit history in @histories { history.fade() }
  @histories.retain((_, history) => not history.counts.is_empty())
}

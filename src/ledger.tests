import ./helpers { caller_at, edition_of }

const policy = Policy { retries: 2, slow_after: 1000 }
const ann = caller_at("10.0.0.1").host
const bob = caller_at("10.0.0.2").host

fn Ledger.fetch(edit self, host: Net, name: Str, size: Size, times: Int = 1) {
  for _ in 0..times {
    @record(host, edition_of(name, size), Range { start: 0, end: size })
  }
}

test "a caller is slowed when its repetition in all files reaches the threshold" {
  var ledger = Ledger(policy)
  ledger.fetch(ann, "a", 999, times: 4)
  ledger.fetch(ann, "b", 1, times: 3)
  expect ledger.class_of(ann) == :normal

  ledger.fetch(ann, "b", 1)
  expect ledger.class_of(ann) == :slowed
}

test "one caller's fetches don't count against another" {
  var ledger = Ledger(policy)
  ledger.fetch(ann, "a", 1000, times: 50)
  ledger.fetch(bob, "a", 1000, times: 3)
  expect ledger.class_of(ann) == :slowed and ledger.class_of(bob) == :normal
}

test "a caller that stops recovers, and in the end is forgotten" {
  var ledger = Ledger(policy)
  ledger.fetch(ann, "a", 1000, times: 8)
  ledger.fade()
  expect ledger.class_of(ann) == :slowed

  ledger.fade()
  expect ledger.class_of(ann) == :normal

  for _ in 0..6 { ledger.fade() }
  expect ledger.histories.is_empty()
}

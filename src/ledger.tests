import ./helpers { caller_at, edition_of }

const policy = Policy { retries: 2, slow_after: 1000 }
const ann = caller_at("10.0.0.1").host
const bob = caller_at("10.0.0.2").host

fn Ledger.fetch(edit self, host: Net, name: Str, size: Size, times: Int = 1) {
  for _ in 0..times {
    _ = @record(host, edition_of(name, size), Range { start: 0, end: size })
  }
}

test "a caller is slowed when its repetition in all files reaches the threshold" {
  var ledger = Ledger(policy)
  ledger.fetch(ann, "a", 999, times: 4)
  ledger.fetch(ann, "b", 1, times: 3)
  expect ledger.class_of(ann) == :normal

  ledger.fetch(ann, "b", 1)
  expect ledger.class_of(ann) == :slowed
}

test "one caller's fetches don't count against another" {
  var ledger = Ledger(policy)
  ledger.fetch(ann, "a", 1000, times: 50)
  ledger.fetch(bob, "a", 1000, times: 3)
  expect ledger.class_of(ann) == :slowed and ledger.class_of(bob) == :normal
}

test "the slowed callers are listed, worst first" {
  var ledger = Ledger(policy)
  ledger.fetch(ann, "a", 1000, times: 4)
  ledger.fetch(caller_at("10.0.0.3").host, "a", 999, times: 4)
  ledger.fetch(bob, "a", 1000, times: 5)
  expect ledger.slowed().map(standing => standing.host) == [bob, ann]
}

test "a caller that stops recovers, and in the end is forgotten" {
  var ledger = Ledger(policy)
  ledger.fetch(ann, "a", 1000, times: 8)
  ledger.fade()
  expect ledger.class_of(ann) == :slowed

  ledger.fade()
  expect ledger.class_of(ann) == :normal

  for _ in 0..6 { ledger.fade() }
  expect ledger.histories.is_empty()
}

test "each slowdown is reported once, when it begins" {
  var ledger = Ledger(policy)
  is_reported = List.filled_by(8, step => {
    if step == 5 { ledger.fade() }
    ledger.record(ann, edition_of("a", 1000), Range { start: 0, end: 1000 }) is not none
  })

  expect is_reported == [false, false, false, true, false, false, true, false]
}

test "the evidence has the worst parts first, and adds up" {
  var ledger = Ledger(policy)
  ledger.fetch(ann, "innocent", 1000, times: 3)
  ledger.fetch(ann, "bad", 100, times: 5)
  ledger.fetch(ann, "the\rworst", 100, times: 13)
  ledger.fetch(ann, "slight", 10, times: 4)
  expect ledger.evidence(ann, max_parts: 2).lines().map(line => "{line}") == [
    "CALLER 10.0.0.1/32 slowed repeated=1210 threshold=1000",
    `PART 10.0.0.1/32 repeated=1000 sent=1300 allowed=300 offset=0 length=100 version=1 name="the\x0dworst"`,
    "PART 10.0.0.1/32 repeated=200 sent=500 allowed=300 offset=0 length=100 version=1 name=bad",
    "REST 10.0.0.1/32 repeated=10",
  ]
  expect ledger.evidence(ann, max_parts: 9).worst.size == 3
}

import ./helpers { block_of, caller_at, edition_of, mark_of, marks_of }

const policy = Policy { retries: 2, slow_after: 1000, max_counts: 100 }
const ann = caller_at("10.0.0.1").host
const bob = caller_at("10.0.0.2").host

fn Ledger.fetch(edit self, host: Net, name: Str, size: Size, times: Int = 1) {
  for _ in 0..times {
    _ = @record(host, edition_of(name, size), Range { start: 0, end: size })
  }
}

test "a caller is slowed when its repetition in all files reaches the threshold" {
  var ledger = Ledger(policy)
  ledger.fetch(ann, "a", 999, times: 4)
  ledger.fetch(ann, "b", 1, times: 3)
  expect ledger.class_of(ann) == :normal

  ledger.fetch(ann, "b", 1)
  expect ledger.class_of(ann) == :slowed
}

test "one caller's fetches don't count against another" {
  var ledger = Ledger(policy)
  ledger.fetch(ann, "a", 1000, times: 50)
  ledger.fetch(bob, "a", 1000, times: 3)
  expect ledger.class_of(ann) == :slowed and ledger.class_of(bob) == :normal
}

test "the slowed callers are listed, worst first" {
  var ledger = Ledger(policy)
  ledger.fetch(ann, "a", 1000, times: 4)
  ledger.fetch(caller_at("10.0.0.3").host, "a", 999, times: 4)
  ledger.fetch(bob, "a", 1000, times: 5)
  expect ledger.slowed().map(standing => standing.host) == [bob, ann]
}

test "a caller that stops recovers, and in the end is forgotten" {
  var ledger = Ledger(policy)
  ledger.fetch(ann, "a", 1000, times: 8)
  ledger.fade()
  expect ledger.class_of(ann) == :slowed

  ledger.fade()
  expect ledger.class_of(ann) == :normal

  for _ in 0..6 { ledger.fade() }
  expect ledger.histories.is_empty()
}

test "a pardon forgets all the counts in its block, and says who was slowed" {
  var ledger = Ledger(policy)
  outsiders = ["10.0.1.1", "::1"].map(address => caller_at(address).host)
  for host in outsiders + [ann] { ledger.fetch(host, "a", 1000, times: 5) }
  ledger.fetch(bob, "a", 1000, times: 3)
  was = ledger.standing(ann)
  expect ledger.pardon(block_of("10.0.0.0/24")) == [was]
  expect ledger.histories.keys() == outsiders and ledger.count_total == 2

  expect ledger.pardon(block_of("::/0")).map(standing => standing.host) == [outsiders[1]]
  expect ledger.class_of(outsiders[0]) == :slowed
}

test "each slowdown is reported once, when it begins" {
  var ledger = Ledger(policy)
  is_reported = List.filled_by(8, step => {
    if step == 5 { ledger.fade() }
    ledger.record(ann, edition_of("a", 1000), Range { start: 0, end: 1000 }) is not none
  })

  expect is_reported == [false, false, false, true, false, false, true, false]
}

test "the evidence has the worst parts first, and adds up" {
  var ledger = Ledger(policy)
  ledger.fetch(ann, "innocent", 1000, times: 3)
  ledger.fetch(ann, "bad", 100, times: 5)
  ledger.fetch(ann, "the\rworst", 100, times: 13)
  ledger.fetch(ann, "slight", 10, times: 4)
  expect ledger.evidence(ann, max_parts: 2).lines().map(line => "{line}") == [
    "CALLER 10.0.0.1/32 slowed repeated=1210 threshold=1000",
    `PART 10.0.0.1/32 repeated=1000 sent=1300 allowed=300 offset=0 length=100 version=1 name="the\x0dworst"`,
    "PART 10.0.0.1/32 repeated=200 sent=500 allowed=300 offset=0 length=100 version=1 name=bad",
    "REST 10.0.0.1/32 repeated=10",
  ]
  expect ledger.evidence(ann, max_parts: 9).worst.size == 3
}

test "the mark that applies is in the evidence, and in what's allowed" {
  var ledger = Ledger(policy, marks_of([("10.0.0.0/8", 50), ("10.0.0.0/24", 10)]))
  ledger.fetch(ann, "f", 1000, times: 31)
  expect ledger.evidence(ann, max_parts: 1).lines().map(line => "{line}") == [
    "CALLER 10.0.0.1/32 slowed repeated=1000 threshold=1000",
    "MARK 10.0.0.0/24 machines=10 until=never by=olga reason=lab",
    "PART 10.0.0.1/32 repeated=1000 sent=31000 allowed=30000 offset=0 length=1000 version=1 name=f",
  ]
}

fn name_in_evidence(name: Str) -> Text {
  var ledger = Ledger(policy)
  ledger.fetch(ann, name, 1, times: 4)
  [_, line] = ledger.evidence(ann, max_parts: 1).lines() else panic("there's one part")
  "{line}".cut_text(" name=").1 else panic("the part has no name")
}

test name_in_evidence {
  "pool/a-b_1:2.deb" => "pool/a-b_1:2.deb"
  "g++.deb"          => `"g++.deb"`
  "a repeated=0"     => `"a repeated=0"`
  "café"             => `"café"`
  `a"b\c`            => `"a\x22b\x5cc"`
  "a\nEND"           => `"a\x0aEND"`
}

test "a long name is quoted, and a very long one is cut short" {
  name = "x".repeat(1000)
  expect name_in_evidence(name[..63]) == name[..63]
  expect name_in_evidence(name[..64]) == "\"{name[..64]}\""
  expect name_in_evidence(name) == "\"{name}\""
  expect name_in_evidence(name + "y") == "\"{name}...\""
}

test "a full ledger stays in bounds, and a repeater can't flush its counts out" {
  var ledger = Ledger(policy)
  ledger.fetch(ann, "a", 10, times: 200)
  is_one_caller = each(true, false)
  for i in 0..1000 {
    host = if is_one_caller { ann } else { caller_at("2001:db8:0:{i}::").host }
    ledger.fetch(host, "junk {i}", 1 + i)
    expect ledger.histories.values().sum(history => history.counts.size) <= 100
  }

  expect ledger.standing(ann).repeated == 1970
}

test "a full ledger forgets just the lighter half, and those that tie with it" {
  var ledger = Ledger(policy)
  ledger.fetch(bob, "repeated", 1, times: 4)
  for i, size in [7, 2, 9, 5, 3, 8, 6, 4, 10, each(1, 6)] { ledger.fetch(ann, "file {i}", size) }

  ledger.forget_lighter_half()
  kept = ledger.histories[ann].counts.values().map(count => count.sent)
  expect kept == [7, 9, 8, 10] and ledger.standing(bob).repeated == 1
}

test "of an even number of counts, exactly the heavier half is kept" {
  var ledger = Ledger(policy)
  for i, size in [3, 6, 1, 5, 2, 4] { ledger.fetch(ann, "file {i}", size) }

  ledger.forget_lighter_half()
  expect ledger.histories[ann].counts.values().map(count => count.sent) == [6, 5, 4]
}

type Few = u8 where it < 3
type Step = fetch(caller: Few, file: Few, times: Few) | fade

// The model counts whole fetches of files of 100 bytes, and never fades or forgets.
test "repetition is what a plain tally says, or less once counts are lost" (
  steps: List<Step>,
  is_small: Bool,
) {
  var ledger =
    Ledger(Policy { retries: 1, slow_after: 200, max_counts: if is_small { 3 } else { 99 } })
  var fetches = [[0; 3]; 3], is_exact = not is_small
  hosts = [ann, bob, caller_at("10.0.0.3").host]
  for step in steps {
    match step {
      :fetch(caller, file, times) => {
        ledger.fetch(hosts[caller], "file {file}", 100, times)
        fetches[caller][file] += times
      }
      :fade => {
        ledger.fade()
        is_exact = false
      }
    }

    for caller, host in hosts {
      expected = fetches[caller].sum(times => 100 * max(times - 2, 0))
      standing = ledger.standing(host)
      expect if is_exact { standing.repeated == expected } else { standing.repeated <= expected }
      expect (standing.class is :slowed) == (standing.repeated >= 200)
    }
  }
}

type Block = u8 where it < 4

type MarkStep =
  | fetch(caller: Few, file: Few, times: u8)
  | mark(Block, Few)
  | unmark(Block)
  | pardon(Block)

// The model counts whole fetches, and knows which blocks hold each caller, narrowest first.
test "marks and pardons do to the counts what a plain tally says" (steps: List<MarkStep>) {
  blocks = ["10.0.0.1/32", "10.0.0.0/24", "10.0.0.0/16", "::/0"].map(block_of)
  hosts = [ann, bob, caller_at("10.0.1.1").host]
  holders: List<List<Int>> = [[0, 1, 2], [1, 2], [2]]
  var ledger = Ledger(policy), fetches = [[0; 3]; 3], allowed = [3; 3], marked = [0; 4]
  for step in steps {
    match step {
      :fetch(caller, file, times) => {
        ledger.fetch(hosts[caller], "file {file}", 100, times % 16)
        fetches[caller][file] += times % 16
      }
      :mark(block, more) => {
        marked[block] = 1 + more
        ledger.set_marks(ledger.marks.after(:mark(mark_of("{blocks[block]}", 1 + more))))
      }
      :unmark(block) => {
        marked[block] = 0
        ledger.set_marks(ledger.marks.after(:unmark(blocks[block], "olga")))
      }
      :pardon(block) => {
        _ = ledger.pardon(blocks[block])
        for caller in 0..3 {
          if holders[caller].has(block) { fetches[caller] = [0; 3] }
        }
      }
    }

    for caller, host in hosts {
      narrowest = holders[caller].first_where(block => marked[block] > 0)
      (was, now) = (allowed[caller], 3 * (narrowest.map(block => marked[block]) else 1))
      allowed[caller] = now
      for edit times in fetches[caller] {
        times -= List.filled_by(times, i => i + 1).count(nth => now < nth <= was)
      }

      counts = ledger.histories.get(host)?.counts.values() else []
      expect counts.sum(count => count.sent) == 100 * fetches[caller].sum()
      expect ledger.standing(host).repeated
        == fetches[caller].sum(times => 100 * max(times - now, 0))
    }
  }
}

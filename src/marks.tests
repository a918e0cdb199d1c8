import ./helpers { block_of, caller_at, mark_of, marks_of }

fn machines_at(address: Str) -> Int {
  marks = marks_of([
    ("10.1.2.3/32", 2),
    ("10.0.0.0/8", 3),
    ("10.1.0.0/16", 4),
    ("::/0", 5),
    ("::/64", 6),
    ("2001:db8::/48", 7),
    ("2002::/16", 8),
  ])
  marks.machines_at(caller_at(address).host)
}

test machines_at {
  "10.1.2.3"        => 2
  "10.1.2.4"        => 4
  "10.2.0.0"        => 3
  "11.0.0.0"        => 1
  "::ffff:11.0.0.0" => 1
  "2002:b00::"      => 1
  "2002:a01:203::1" => 2
  "::1"             => 6
  "2001:db8:0:9::1" => 7
  "2001:db8:1::"    => 5
}

type PrefixLength = u8 where it <= 32

// The addresses differ only in their first and last two bits, so that the blocks often nest.
test "the mark that applies is the narrowest that holds the caller" (
  changes: List<(Bool, u8, PrefixLength, Bool)>,
) {
  var marks = Marks(), blocks = Set<Net>()
  for (is_v4, seed, bits, is_marked) in changes {
    text = "{Net.new(address_of(is_v4, seed), if is_v4 { bits } else { 2 * bits }) else panic("too long")}"
    block = block_of(text)
    marks = marks.after(if is_marked { :mark(mark_of(text, 2)) } else { :unmark(block, "olga") })
    _ = if is_marked { blocks.add(block) } else { blocks.swap_remove(block) }
  }

  for seed in 0..32 {
    address = address_of(seed < 16, u8(seed))
    holders = blocks.filter_map(block => if block.contains_exact(address) { block } else { none })
    expect marks.applying_to(callers.identify(address, []).host)?.block
      == holders.max_by(block => block.prefix_length)
  }
}

fn address_of(is_v4: Bool, seed: u8) -> addr.Addr {
  (high, low) = (seed / 4 % 4, seed % 4)
  if is_v4 { :v4((u32(high) << 30) + low) } else { :v6((u64(high) << 62) + low, 1) }
}

test "marks are listed with IPv4 first, then by address, and then the wider block" {
  blocks = ["9.0.0.0/24", "10.0.0.0/8", "10.0.0.0/32", "200.0.0.0/5", "::/0", "2001:db8::/64"]
  marks = marks_of(each(blocks.list(), blocks.reversed()).map(block => (block, 2)))
  expect marks.in_order().map(mark => mark.block) == blocks.map(block_of)
}

test "a mark is shown with its end to the nearest second" {
  until = time.parse(each("2027-02-08T13:59:59.5Z", "2027-02-08T14:00:00.499Z"))
  mark = Mark { ..mark_of("192.0.2.0/24", 30), until, reason: "lab NAT" }
  expect "{mark.summary()}"
    == `MARK 192.0.2.0/24 machines=30 until=2027-02-08T14:00:00Z by=olga reason="lab NAT"`
}

test "only a block's own mark can be removed" {
  marks = marks_of([("10.0.0.0/16", 2)])
  expect marks.refusal_of(:unmark(block_of("10.0.0.0/16"), "olga")) is none
  expect marks.refusal_of(:unmark(block_of(each("10.0.0.0/8", "10.0.0.0/24")), "olga"))
    == :not_found
}

test "there can be 1,000 marks, and then they can still be replaced" {
  var marks = Marks()
  for i in 0..1000 {
    change: Change = :mark(mark_of("2001:db8:{i}::/48", 2))
    expect marks.refusal_of(change) is none
    marks = marks.after(change)
  }

  expect marks.refusal_of(:mark(mark_of("2001:db8:7::/64", 3))) == :full
  expect marks.refusal_of(:mark(mark_of("2001:db8:7::/48", 3))) is none
}

import ./helpers { block_of, caller_at, mark_of, marks_of }

fn machines_at(address: Str) -> Int {
  marks = marks_of([
    ("10.1.2.3/32", 2),
    ("10.0.0.0/8", 3),
    ("10.1.0.0/16", 4),
    ("::/0", 5),
    ("::/64", 6),
    ("2001:db8::/48", 7),
    ("2002::/16", 8),
  ])
  marks.machines_at(caller_at(address).host)
}

test machines_at {
  "10.1.2.3"        => 2
  "10.1.2.4"        => 4
  "10.2.0.0"        => 3
  "11.0.0.0"        => 1
  "::ffff:11.0.0.0" => 1
  "2002:b00::"      => 1
  "2002:a01:203::1" => 2
  "::1"             => 6
  "2001:db8:0:9::1" => 7
  "2001:db8:1::"    => 5
}

test "marks are listed with IPv4 first, then by address, and then the wider block" {
  blocks = ["9.0.0.0/24", "10.0.0.0/8", "10.0.0.0/32", "200.0.0.0/5", "::/0", "2001:db8::/64"]
  marks = marks_of(each(blocks.list(), blocks.reversed()).map(block => (block, 2)))
  expect marks.in_order().map(mark => mark.block) == blocks.map(block_of)
}

test "a mark is shown with its end to the nearest second" {
  until = time.parse(each("2027-02-08T13:59:59.5Z", "2027-02-08T14:00:00.499Z"))
  mark = Mark { ..mark_of("192.0.2.0/24", 30), until, reason: "lab NAT" }
  expect "{mark.summary()}"
    == `MARK 192.0.2.0/24 machines=30 until=2027-02-08T14:00:00Z by=olga reason="lab NAT"`
}

test "only a block's own mark can be removed" {
  marks = marks_of([("10.0.0.0/16", 2)])
  expect marks.refusal_of(:unmark(block_of("10.0.0.0/16"), "olga")) is none
  expect marks.refusal_of(:unmark(block_of(each("10.0.0.0/8", "10.0.0.0/24")), "olga"))
    == :not_found
}

test "there can be 1,000 marks, and then they can still be replaced" {
  var marks = Marks()
  for i in 0..1000 {
    change: Change = :mark(mark_of("2001:db8:{i}::/48", 2))
    expect marks.refusal_of(change) is none
    marks = marks.after(change)
  }

  expect marks.refusal_of(:mark(mark_of("2001:db8:7::/64", 3))) == :full
  expect marks.refusal_of(:mark(mark_of("2001:db8:7::/48", 3))) is none
}

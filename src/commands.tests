fn block_in(word: Str) -> Text {
  if parse("PARDON {word} x") is some(:pardon(block, _)) { "{block}" } else { "refused" }
}

test block_in {
  "192.0.2.0/24"         => "192.0.2.0/24"
  "0.0.0.0/0"            => "0.0.0.0/0"
  "192.0.2.7"            => "192.0.2.7/32"
  "::ffff:127.0.8.1"     => "127.0.8.1/32"
  "2002:c000:207::1"     => "192.0.2.7/32"
  "2001:db8::5"          => "2001:db8::/64"
  "2001:db8::/64"        => "2001:db8::/64"
  "127.0.8.1/24"         => "refused"
  "2001:db8::/80"        => "refused"
  "::ffff:127.0.8.0/120" => "refused"
  "192.0.2.0/"           => "refused"
  "lab"                  => "refused"
}

fn reason_in(rest: [u8]) -> Text {
  some(:pardon(_, reason)) = parse(concat(["PARDON 192.0.2.7", rest])) else return "refused"
  line: LogLine = "reason={reason}"
  "{line}"
}

test "a reason is the rest of the line, and is shown as a file's name is" {
  expect reason_in(" cron") == "reason=cron"
  expect reason_in("  a  \"job\"\r ") == `reason=" a  \x22job\x22\x0d "`
  expect reason_in([' ', 'a', 0xff]) == `reason="a\x{ff}"`
}

test "a reason has 1 to 200 bytes" {
  longest =
    each("x".repeat(200).into_bytes(), "é".repeat(100).into_bytes(), List.filled(200, u8(0xff)))
  expect reason_in(concat([" ", longest])) != "refused"
  expect reason_in(concat([" ", longest, "x"])) == "refused"
  expect reason_in(each("", " ")) == "refused"
}

expect parse("MARK 192.0.2.7 10000 forever lab NAT") is some(:mark(_, 10_000, none, "lab NAT"))
expect parse("MARK 192.0.2.7 {each("0", "10001", "-1", "+1", "1.5", "")} forever x") is none
expect parse(each("MARK 192.0.2.7 1 forever", "UNMARK", "UNMARK 192.0.2.7 x", "MARKS x")) is none

test "a mark lasts from a second to 3,650 days" {
  (word, duration) = each(("1s", 1s), ("1500ms", 1.5s), ("1h30m", 90m), ("3650d", 87_600h))
  expect parse("MARK 192.0.2.7 1 {word} x") is some(:mark(_, _, found, _)) and found == duration
  for bad in ["0s", "999ms", "-1s", "3650d1s", "90", "never", "9".repeat(30) + "d"] {
    expect parse("MARK 192.0.2.7 1 {bad} x") is none
  }
}

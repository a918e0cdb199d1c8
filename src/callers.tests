import ./helpers { caller_at }

test "a network is a /24 or a /48" {
  expect "{caller_at("192.0.2.7").network}" == "192.0.2.0/24"
  expect "{caller_at("2001:db8:1:2::3").network}" == "2001:db8:1::/48"
}

test "neighbors are different callers" {
  expect caller_at("192.0.2.7") != caller_at("192.0.2.8")
  expect caller_at("2001:db8:1:2::3") != caller_at("2001:db8:1:3::3")
}

test "another address of the same machine isn't another caller" {
  expect caller_at("2001:db8:1:2::3") == caller_at("2001:db8:1:2:ffff::9")
  expect caller_at(each("::ffff:192.0.2.7", "2002:c000:207:9::1", "64:ff9b::192.0.2.7"))
    == caller_at("192.0.2.7")
}

test "the narrowest listed network wins, in whatever order they're listed" {
  listed = each(["10.0.0.0/8", "10.1.0.0/16"], ["10.1.0.0/16", "10.0.0.0/8"])
  expect "{caller_at("10.1.2.3", listed).network}" == "10.1.0.0/16"
  expect "{caller_at("10.2.2.3", listed).network}" == "10.0.0.0/8"
  expect "{caller_at("11.2.2.3", listed).network}" == "11.2.2.0/24"
}

test "a listed network can't split a /64" {
  expect ListedNetwork.of(addr.parse_net("2001:db8::/65") else panic("bad network")) is none
}

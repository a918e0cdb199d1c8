// Who a connection belongs to. Only its address counts, since a client can choose all the rest.
import addr { Addr, Net }

// `host` is an IPv4 address or an IPv6 /64, because one machine can use any address in its /64.
pub data Caller { network: Net, host: Net }

// A network that the operator has listed. A narrower one would make one host into several callers.
pub type ListedNetwork = Net where it.prefix_length <= 64, "can't be narrower than a /64"

// The caller's network is the narrowest listed one that it's in, or else its /24 or its /48.
pub fn identify(address: Addr, listed: [ListedNetwork]) -> Caller {
  // An IPv4 address that arrives inside an IPv6 one, as by 6to4, is still the same caller.
  origin = address.destination()
  (network_bits, host_bits) = match origin {
    :v4(_) => (24, 32)
    :v6(_, _) => (48, 64)
  }

  narrowest = listed.filter(net => net.contains_exact(origin)).max_by(net => net.prefix_length)
  Caller { network: narrowest else block(origin, network_bits), host: block(origin, host_bits) }
}

fn block(address: Addr, bits: Int) -> Net {
  Net.new(address, bits) else panic("the prefix is no longer than its address")
}

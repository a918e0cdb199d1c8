import addr
import ./callers { Caller }

pub fn caller_at(address: Str, listed: [Str] = []) -> Caller {
  networks = listed.map(text => {
    callers.ListedNetwork.of(addr.parse_net(text) else panic("bad network"))
      else panic("too narrow")
  })

  callers.identify(addr.parse(address) else panic("bad address"), networks)
}

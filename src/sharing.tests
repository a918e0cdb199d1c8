// These tests run the real main, with clients on simulated machines that have their own addresses.
import net
import sim
import system
import tasks
import unix { FileInfo }
import server/scenarios {
  checkpoint, close, host, main_host, send_sigterm, server_log, wait, write_bytes,
  write_bytes_until, write_file,
}
import ./helpers { caller_at }
import ./main

with scenarios

const rate = 1_000_000
const file_size = 1 << 20

fn with_server(settings: [Str], scenario: fn()) {
  usual: List<Str> = ["--listen", "0.0.0.0:8090", "--root", "files", "--rate", "1000000"]
  scenarios.run(
    main.main,
    settings: usual + settings,
    files: [("files/image", List.filled(file_size, u8(7)))],
    scenario,
  )
}

// Returns a line that asks for part of the file.
fn get_request(offset: Int, length: Int) -> Text {
  reply = write_bytes("stat", "STAT image\n", 5s).bytes().utf8_lossy()
  close("stat")  // The server would close it anyway, in a test that waits.
  ["FILE", _, version] = reply.words().list() else panic("STAT was answered by {reply}")
  "GET {version} {offset} {length} image\n"
}

type Habit =
  | reads       // asks for the file again and again, and reads it all
  | lists       // does the same with the root's listing
  | stalls      // asks, and never reads
  | reconnects  // hangs up as soon as it has had a piece, and calls again

data Client { machine: Text, connections: Int = 1, habit: Habit = :reads }

// Runs the clients together, and returns how many bytes each of them reads in that time.
fn compete(clients: [Client], time: Duration = 5s) -> List<Int> {
  requests = get_request(0, file_size).repeat(20)
  server = net.any_host(main_host().address())
  tasks.map(clients, client => host(client.machine).run_function(() => {
    tasks
      .map_index(client.connections, _ => {
        tasks.limit_waits(time, () => fetch_until_canceled(server, requests, client.habit))
      })
      .sum()
  }))
}

fn fetch_until_canceled(server: net.Host, requests: Str, habit: Habit) -> Int {
  var total = 0
  {
    loop {
      socket = net.connect(server, 8090)
      socket.add(if habit is :lists { "LIST /\n".repeat(1000) } else { requests })
      if habit is :stalls { _ = tasks.sleep(forever) }

      var received = 0
      while habit is not :reconnects or received < 65_536 {
        size = (socket.next() else panic("the server hung up")).size
        received += size
        total += size
      }
    }
  } catch e {
    if not tasks.is_canceled() { panic("a client failed: {e}") }
  }

  total
}

// Turns are whole pieces, so a count can be out by two of those.
fn is_about(bytes: Int, expected: Int) -> Bool { (bytes - expected).abs() <= 2 * 65_636 }

test "a caller that's alone gets the whole rate, and no more" {
  with_server([], () => {
    expect is_about(compete([Client { machine: "a", connections: each(1, 8) }])[0], 5 * rate)
  })
}

test "a dozen connections get the same share as one" {
  with_server([], () => {
    received = compete([Client { machine: "a" }, Client { machine: "b", connections: 12 }])
    expect received.all(bytes => is_about(bytes, 5 * rate / 2))
  })
}

test "reconnecting after each piece gains nothing" {
  with_server([], () => {
    hopper = Client { machine: "b", connections: 4, habit: :reconnects }
    received = compete([Client { machine: "a" }, hopper])
    expect received[0] >= 5 * rate / 2 - 2 * 65_636 and received[1] <= received[0] + 65_636
  })
}

test "the share of a caller that stops reading goes to the others" {
  with_server([], () => {
    received = compete([Client { machine: "a" }, Client { machine: "b", habit: :stalls }])

    // The stalled client takes one piece, which fills its socket.
    expect is_about(received[0], 5 * rate - 65_636)
  })
}

// A reply that was left unsent would be written during the next wait, and block it with a turn due.
test "nor does anyone wait for a caller that asks for many small things, and reads none" {
  with_server([], () => {
    requests = each(get_request(0, 8000).repeat(100), "STAT image\n".repeat(4000))
    server = net.any_host(main_host().address())
    _ = tasks.cancel_when(
      () => {
        _ = tasks.sleep(10s)
        expect is_about(compete([Client { machine: "a" }], 2s)[0], 2 * rate)
      },
      () => {
        _ = host("b").run_function(() => fetch_until_canceled(server, requests, :stalls))
      },
    )
  })
}

test "a listed network has its own share" {
  with_server(["--network", "10.0.0.2/32"], () => {
    expect host("a").address() == "10.0.0.2"
    received = compete(["a", "b", "c"].map(machine => Client { machine }))
    expect is_about(received[0], 5 * rate / 2)
    expect received[1..].all(bytes => is_about(bytes, 5 * rate / 4))
  })
}

// Fetches the start of the file in one range after another, and hangs up after each.
fn fetch_often(machine: Str, length: Int, times: Int) {
  request = get_request(0, length)
  server = net.any_host(main_host().address())
  host(machine).run_function(() => {
    for _ in 0..times {
      socket = net.connect(server, 8090)
      socket.add(request)
      var received = 0
      while received < length {
        received += (socket.next() else panic("the server hung up")).count(byte => byte == 7)
      }
    }
  })
}

// This is too short to use up anyone's retries, so it shows the classes that they came with.
fn two_seconds_of_competition() -> List<Int> {
  compete([Client { machine: "a" }, Client { machine: "b" }], 2s)
}

// The root's listing is then a little over a piece.
fn fill_root() {
  for i in 0..250 { write_file("files/{"{i}".pad_end(250, 'x')}", "") }
}

test "listings get one share, on any number of connections, and never slow their caller" {
  with_server(["--slow-after", "1"], () => {
    fill_root()
    lister = Client { machine: "b", connections: each(1, 6), habit: :lists }
    expect compete([Client { machine: "a" }, lister], 2s).all(bytes => is_about(bytes, rate))
    expect server_log(0).all(line => not line.contains("slowed"))
  })
}

test "a slowed caller's listings get an eighth of a share" {
  with_server(["--slow-after", "1"], () => {
    fill_root()
    fetch_often("b", file_size, times: 4)
    received = compete([Client { machine: "a" }, Client { machine: "b", habit: :lists }], 2s)
    expect is_about(received[0], 2 * rate * 8 / 9) and is_about(received[1], 2 * rate / 9)
  })
}

test "a caller that stays within its retries isn't slowed" {
  with_server(["--slow-after", "1", "--retries", "5"], () => {
    fetch_often("b", file_size, times: 4)
    expect two_seconds_of_competition().all(bytes => is_about(bytes, rate))
  })
}

test "a repeater is slowed, gets spare capacity, and recovers when it stops" {
  with_server(["--slow-after", "1", "--half-life", "1h"], () => {
    fetch_often("b", file_size, times: 4)
    expect server_log(0).count(line => line.contains("CALLER {host("b").address()}/32 slowed")) == 1
    expect server_log(0).any(line => line.contains("allowed=3145728 offset=0 length=1048576"))

    received = two_seconds_of_competition()
    expect is_about(received[0], 2 * rate * 8 / 9) and is_about(received[1], 2 * rate / 9)
    expect received[1] > 0

    expect is_about(compete([Client { machine: "b" }], 2s)[0], 2 * rate)

    wait(2h)
    expect two_seconds_of_competition().all(bytes => is_about(bytes, rate))
  })
}

// Reads the file at a steady pace, and returns how much of it came before the server hung up. A
// client's system only tells the server of its progress in steps, which can be 360 KB.
fn fetch_slowly(bytes_per_second: Int, step: Int) -> Int {
  request = get_request(0, file_size)
  server = net.any_host(main_host().address())
  host("slow reader").run_function(() => {
    socket = net.connect(server, 8090)
    socket.add(request)
    var received = 0, read_so_far = 0
    while received < file_size and (socket.next() catch _ { none }) is some(bytes) {
      received += bytes.count(byte => byte == 7)
      while received - read_so_far >= step {
        _ = tasks.sleep(1s * step / bytes_per_second)
        read_so_far += step
      }
    }

    received
  })
}

test "a caller that reads a kilobyte a second isn't cut off" {
  with_server([], () => { expect fetch_slowly(1000, step: 128_000) == file_size })
}

type ReadingPace = Int where 128 <= it <= 10_000
type ReportedStep = Int where 16_000 <= it <= 360_000

test "a steady reader gets the whole file on one connection, in whatever steps it's seen to read" (
  bytes_per_second: ReadingPace,
  step: ReportedStep,
) {
  with_server([], () => { expect fetch_slowly(bytes_per_second, step) == file_size })
}

test "a caller that reads nothing for over an hour is cut off" {
  with_server([], () => { expect fetch_slowly(1, step: 3700) < file_size })
}

// Asks one short question at a time, and returns how many were answered.
fn count_answers(machine: Str, time: Duration, pause: Duration) -> Int {
  server = net.any_host(main_host().address())
  host(machine).run_function(() => {
    socket = net.connect(server, 8090)
    end = Clock.monotonic() + time
    var answers = 0
    while Clock.monotonic() < end {
      socket.add("STAT image\n")
      _ = socket.next() else panic("the server hung up")
      answers += 1
      _ = tasks.sleep(pause)  // Its next question takes a while to arrive.
    }

    answers
  })
}

fn neighbor_answers(connections: Int = 1, pause: Duration = 20ms) -> Int {
  clients = [Client { machine: "elsewhere" }, Client { machine: "repeater", connections }]
  tasks.all(() => count_answers("neighbor", 1500ms, pause), () => compete(clients, 1500ms)).0
}

test "slowing a caller takes nothing from the short requests of a prompt neighbor" {
  with_server(["--slow-after", "1", "--network", "10.0.0.2/32"], () => {
    expect host("elsewhere").address() == "10.0.0.2"
    pause = each(1ms, 5ms)  // A slowed piece takes 8 ms.
    answers_before = neighbor_answers(pause: pause)
    fetch_often("repeater", file_size, times: 4)
    expect neighbor_answers(pause: pause) >= answers_before
  })
}

test "a slowed caller doesn't hold up its neighbor's short requests" {
  with_server(["--slow-after", "1", "--network", "10.0.0.2/32"], () => {
    expect host("elsewhere").address() == "10.0.0.2"
    answers_before = neighbor_answers()
    fetch_often("repeater", file_size, times: 4)

    // The neighbor is answered after each full piece. A slowed piece is over before it has asked
    // again, and so adds an eighth to that wait.
    expect 9 * neighbor_answers() >= 8 * answers_before
  })
}

test "nor does a caller that's slowed while many of its connections are waiting" {
  with_server(["--slow-after", "1", "--network", "10.0.0.2/32"], () => {
    expect host("elsewhere").address() == "10.0.0.2"
    fetch_often("repeater", file_size, times: 3)  // Its next piece will slow it.
    wait(1s)
    answers_at_first = neighbor_answers(connections: each(2, 50))
    wait(1s)

    // The one full piece that slowed it may cost an answer.
    expect answers_at_first >= neighbor_answers() - 1
  })
}

test "a connection that ends as it's given a turn doesn't hold up the next"
    with Hub = State(Policy { retries: 2, slow_after: 1, max_counts: 1 }, max_connections: 2) {
  caller = caller_at("10.0.0.1")
  _ = tasks.cancel_when(
    () => {
      for id in 1..=2 { Hub.ask(caller, Ticket { connection_id: id, size: 100 }) }
      _ = tasks.sleep(1s)
      expect Hub.has_turn(1)

      Hub.leave(caller, 1)
      _ = tasks.sleep(1s)
      expect Hub.has_turn(2)
    },
    () => dispatch(rate),
  )
}

// `simulate` tries many orders of the server's tasks.
test "connections that ask at once are all answered" {
  with_server([], () => {
    request = get_request(10, 5)
    replies = simulate(only: [], () => {
      tasks.map_index(4, i => write_bytes("client {i}", request + request, 5s).bytes())
    })

    expect replies.all(reply => reply == replies[0] and reply.count(byte => byte == 7) == 10)
  })
}

test "so are connections that list at once" {
  with_server([], () => {
    alone = write_bytes("alone", "LIST /\n", 5s).bytes()
    replies = simulate(only: [], () => {
      tasks.map_index(4, i => {
        write_bytes_until(
          "client {i}",
          "LIST /\nLIST /\n",
          5s,
          reply => reply.bytes().size > alone.size,
        ).bytes()
      })
    })

    expect alone.ends_with(" image\nEND\n") and replies.all(reply => reply == alone + alone)
  })
}

test "a shutdown lets a download finish" {
  with_server([], () => {
    request = get_request(0, file_size)
    since = checkpoint()
    (reply, _) = tasks.all(
      () => write_bytes("a", request, 5s),
      () => {
        _ = tasks.sleep(200ms)
        send_sigterm()
      },
    )
    expect reply.bytes().count(byte => byte == 7) == file_size
    expect since.exit_codes() == [0]
  })
}

test "once the burst is spent, each reply takes just its own time, and none is lost to rounding" (
  bytes_per_second: Rate,
  sizes: List<ReplySize>,
) {
  var pace = Pace { rate: bytes_per_second }, now = Clock.monotonic(), burst = 0
  loop {
    pace.pay(protocol.max_reply_size, now)
    if pace.paid_until > now { break }
    burst += protocol.max_reply_size
  }

  // The burst is one reply and 20 ms, and under a microsecond is carried to the next reply.
  expect burst <= protocol.max_reply_size + bytes_per_second * 20_001 / 1_000_000

  began = pace.paid_until
  now = began
  for i, size in sizes {
    pace.pay(size, now)
    now = pace.paid_until
    expect (now - began - 1s * sizes[..=i].sum() / bytes_per_second).abs() <= 1us
  }
}

// Each look at an empty file holds the server's core for a while.
shared type SlowDisk { time: Duration }

SlowDisk is FileInfo {
  forward stat,
    id_of,
    open_parent,
    read_folder,
    read_names,
    read_link_in,
    disk_space,
    get_attribute,
    read_attributes,
    check_access,
    has_writer_in,
    real_path_of,
    take_cause,
    forget_causes,
    are_new_files_private

  fn stat_of(self, f: system.OpenFile) -> FileInfo.stat_of {
    found = FileInfo.stat_of(f)
    if found is :ok(details) and details.kind is :file and details.size == 0 {
      sim.block_core(@time)
    }

    found
  }
}

// The root's listing has ten lines, and each is two looks at an empty file.
fn with_slow_disk(time: Duration, scenario: fn()) {
  scenarios.run(
    () => {
      with FileInfo = SlowDisk { time } { main.main() }
    },
    settings: ["--listen", "0.0.0.0:8090", "--root", "files", "--rate", "1000000"],
    files: [("files/image", List.filled(file_size, u8(7)))],
    () => {
      for i in 0..10 { write_file("files/{"{i}".pad_end(250, 'x')}", "") }
      scenario()
    },
  )
}

test "however long others' lookups take, a download gets its share" {
  with_slow_disk(each(2ms, 100ms), () => {
    rival = Client { machine: "b", connections: each(1, 4), habit: :lists }
    received = compete([Client { machine: "a" }, rival])
    expect received[0] >= 5 * rate / 2 - 2 * 65_636 and received[1] > 0
  })
}

test "a lister's one connection gets what its six do, though rivals' pieces begin as it looks" {
  with_slow_disk(1ms, () => {
    received = [1, 6].map(connections => {
      wait(1s)
      compete([Client { machine: "a" }, Client { machine: "b", connections, habit: :lists }], 2s)[1]
    })

    expect 10 * received[0] >= 9 * received[1] and received[1] > 100_000
  })
}

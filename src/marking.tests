// These tests run the real main, with a state folder on a simulated disk.
import tasks
import server/scenarios {
  checkpoint, close, connect_to, kill, move_clock, power_loss, read_file, run_command,
  set_disk_fault, start, wait, write_bytes, write_bytes_until, write_file,
}
import ./main

with scenarios

const token = "0123456789abcdef0123"
const flags = "--listen 127.0.0.1:8090 --operator 127.0.0.1:9000 --root files --rate 1000000"

fn with_server(scenario: fn(), state: Str = "--state state") {
  scenarios.run(
    main.main,
    settings: "OPERATORS=olga:{token} {flags} --slow-after 1000 {state}".words().list(),
    files: [("files/f", "x".repeat(1000)), ("files/pool/g", ""), ("state/other", "")],
    scenario,
  )
}

// Sends requests on a new connection, and returns what follows the answer to AUTH.
fn ask(requests: Str, connection: Str = "operator") -> Text {
  connect_to(connection, 9000)
  reply = write_bytes(connection, "AUTH {token}\n{requests}\n", 1s).bytes().utf8_lossy()
  close(connection)
  reply.trim_prefix("OK\n")
}

fn fetch(times: Size) {
  reply = write_bytes("caller", "STAT f\n", 1s).bytes().utf8_lossy()
  ["FILE", _, version] = reply.words().list() else panic("STAT was answered by {reply}")
  replies = write_bytes("caller", "GET {version} 0 1000 f\n".repeat(times), 1s).bytes()
  expect replies.utf8_lossy().count("DATA ") == times
  close("caller")
}

fn why() -> Text { ask("WHY 127.0.0.1") }

fn is_normal() -> Bool { why().starts_with("CALLER 127.0.0.1/32 normal repeated=0 ") }

fn is_slowed(repeated: Int, sent: Int, allowed: Int) -> Bool {
  evidence = why()
  evidence.starts_with("CALLER 127.0.0.1/32 slowed repeated={repeated} ")
    and evidence.contains(" sent={sent} allowed={allowed} ")
}

test "a marked caller is allowed more, and its mark is in WHY and the log but not in SLOWED" {
  with_server(() => {
    expect ask("MARK 127.0.0.1 10 forever lab NAT") == "OK\n"
    fetch(30)
    expect is_normal()

    since = checkpoint()
    fetch(1)
    [caller, mark, part, "END"] = why().lines() else panic("WHY has other lines")
    expect mark == `MARK 127.0.0.1/32 machines=10 until=never by=olga reason="lab NAT"`
    expect is_slowed(1000, sent: 31_000, allowed: 30_000)
    expect since.log_lines() == [caller, mark, part] and ask("SLOWED") == "{caller}\nEND\n"
  })
}

test "each change is logged, and replacing a mark loses no counts on the way" {
  with_server(() => {
    since = checkpoint()
    expect ask("MARK 127.0.0.1 10 forever a") == "OK\n"
    fetch(30)
    expect ask("MARK ::ffff:127.0.0.1 11 forever b\nUNMARK 127.0.0.0/8") == "OK\nERR not_found\n"
    expect since.log_lines() == [
      "MARKED 127.0.0.1/32 machines=10 until=never by=olga reason=a",
      "MARKED 127.0.0.1/32 machines=11 until=never by=olga reason=b",
    ]

    fetch(4)
    expect is_slowed(1000, sent: 34_000, allowed: 33_000)
    expect ask("UNMARK 127.0.0.1\nUNMARK 127.0.0.1\nMARKS") == "OK\nERR not_found\nEND\n"
    expect is_slowed(1000, sent: 4000, allowed: 3000)
    expect since.was_logged("UNMARKED 127.0.0.1/32 by=olga")
  })
}

test "a pardon leaves marks alone" {
  with_server(() => {
    _ = ask("MARK 127.0.0.1 2 forever lab")
    fetch(7)
    expect ask("PARDON 127.0.0.1 sorry") == "OK\n" and is_normal()
    fetch(7)
    expect is_slowed(1000, sent: 7000, allowed: 6000)
  })
}

test "marks outlast a crash, and still apply" {
  with_server(() => {
    _ = ask("MARK 127.0.0.0/8 2 forever a\nMARK ::1 3 forever b\nMARK 127.0.0.1 9 forever c")
    before = ask("UNMARK 127.0.0.1\nMARKS")
    if each(true, false) { kill() } else { power_loss() }
    start([])
    expect "OK\n" + ask("MARKS") == before and before.lines().size == 4
    fetch(7)
    expect is_slowed(1000, sent: 7000, allowed: 6000)
  })
}

test "a mark ends on time, whatever the disk does, and leaves the repetition as it was" {
  with_server(() => {
    since = checkpoint()
    _ = ask("MARK 127.0.0.1 10 1m exam")
    fetch(20)
    set_disk_fault(each(:ok, :full, :slow(10s)), optional: true)
    wait(1ms * (since.at - checkpoint().at) + 58s)
    _ = ask("MARK 10.0.0.0/8 2 30d other")
    expect ask("MARKS").contains("exam")

    wait(1ms * (since.at - checkpoint().at) + 60.9s)
    expect not ask("MARKS").contains("exam") and is_normal()
    expect since.log_lines().count(line => line.starts_with("EXPIRED 127.0.0.1/32 machines=10 "))
      == 1
    fetch(1)
    expect is_slowed(1000, sent: 4000, allowed: 3000)
  })
}

test "a mark ends by the calendar, and a replaced one by its new time" {
  with_server(() => {
    _ = ask("MARK ::1 2 1d a\nMARK 10.0.0.1 2 1d b\nMARK 10.0.0.1 2 3d c")
    move_clock(48h)
    wait(500ms)
    [line, "END"] = ask("MARKS").lines() else panic("one mark is left")
    expect line.starts_with("MARK 10.0.0.1/32 machines=2 until=2027-03-04T09:00:")
  })
}

test "a mark that runs out while the server is down is gone when it starts" {
  with_server(() => {
    before = ask("MARK 10.0.0.1 2 forever a\nMARK 10.0.0.2 3 30d b\nMARKS")
    _ = ask("MARK 10.0.0.3 4 2s c")
    kill()
    wait(3s)
    since = checkpoint()
    start([])
    expect "OK\nOK\n" + ask("MARKS") == before and since.was_logged("EXPIRED 10.0.0.3/32")
  })
}

test "a change that can't be saved is refused, and changes nothing" {
  with_server(() => {
    _ = ask("MARK 127.0.0.1 2 forever lab")
    fetch(8)
    before = ask("MARKS\nWHY 127.0.0.1")
    set_disk_fault(each(:full, :error))
    expect ask("MARK 127.0.0.1 9 forever x\nUNMARK 127.0.0.1\nMARKS\nWHY 127.0.0.1")
      == "ERR unavailable\nERR unavailable\n{before}"

    set_disk_fault(:ok)
    expect ask("UNMARK 127.0.0.1") == "OK\n"
  })
}

test "without a state folder there are no marks, and pardons work" {
  with_server(state: "", scenario: () => {
    expect ask("MARK 127.0.0.1 2 forever x\nUNMARK 127.0.0.1\nMARKS\nPARDON 127.0.0.1 x")
      == "ERR unavailable\nERR unavailable\nEND\nOK\n"
  })
}

test "the server doesn't start on a state folder that's missing, served, in use or damaged" {
  with_server(() => {
    command = "--listen 127.0.0.1:8099 --root files --rate 1 --state"
    expect run_command("{command} {each("nowhere", "state/other", "state")}").exit_code == 1
    expect run_command("{command} {each("files", "state/../files/pool")}").exit_code == 2

    kill()
    write_file("state/marks", "other bytes")
    expect run_command("{command} state").exit_code == 1
    expect read_file("state/marks") == "other bytes"
  })
}

test "a mark that ran out isn't logged again by a restart, nor brought back by a slow clock" {
  with_server(() => {
    since = checkpoint()
    _ = ask("MARK 10.0.0.1 2 2s exam")
    wait(4s)
    kill()
    move_clock(each(0s, -1h))
    start([])
    expect ask("MARKS") == "END\n"
      and since.log_lines().count(line => line.contains("EXPIRED")) == 1
  })
}

// The second sync of a save comes after the new file has taken the old one's place.
test "a refused change doesn't take effect at a restart, once the disk has recovered" {
  with_server(() => {
    before = ask("MARK 10.0.0.1 2 forever lab\nMARKS")
    set_disk_fault(:error_after(each(0, 1)))
    expect ask(each("MARK 10.0.0.2 2 forever x", "UNMARK 10.0.0.1")) == "ERR unavailable\n"
    wait(5s)
    set_disk_fault(:ok)
    wait(2s)
    kill()
    start([])
    expect "OK\n" + ask("MARKS") == before
  })
}

// Returns the first line of the answer, which is empty if the server died first.
fn ask_patiently(request: Str, connection: Str) -> Text {
  connect_to(connection, 9000)
  reply = write_bytes_until(connection, "AUTH {token}\n{request}\n", 60s, so_far => {
    so_far.bytes().count(byte => byte == '\n') == 2
  })

  close(connection)
  reply.bytes().utf8_lossy().trim_prefix("OK\n").trim()
}

test "operators who change marks at once lose none of them" {
  with_server(() => {
    _ = ask("MARK 10.0.1.0/24 2 forever old")
    set_disk_fault(:slow(1s))
    replies = tasks.map_index(6, i => {
      ask_patiently(
        if i < 3 { "MARK 10.0.0.{i} 2 forever new" } else { "UNMARK 10.0.1.0/24" },
        "{i}",
      )
    })

    expect replies.sorted() == ["ERR not_found", "ERR not_found", "OK", "OK", "OK", "OK"]
    listed = ask("MARKS")
    expect listed.count("reason=new") == 3 and not listed.contains("old")

    power_loss()
    set_disk_fault(:ok)
    start([])
    expect ask("MARKS") == listed
  })
}

test "whatever fails, a change that was answered is kept, and one that was refused isn't" {
  with_server(() => {
    _ = ask("MARK 10.0.0.1 2 forever kept\nMARK 10.0.0.2 2 forever removed")
    requests = ["UNMARK 10.0.0.2", "MARK 10.0.0.3 2 forever added"]
    replies = simulate(() => tasks.map_index(2, i => ask_patiently(requests[i], "{i}")))

    wait(2s)
    listed = ask("MARKS")
    power_loss()
    start([])
    for marks in [listed, ask("MARKS")] {
      expect marks.contains("kept") and marks.ends_with("END\n")
      for i, is_made in [not marks.contains("removed"), marks.contains("added")] {
        expect replies[i] == "" or replies[i] == if is_made { "OK" } else { "ERR unavailable" }
      }
    }
  })
}

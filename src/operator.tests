import server/scenarios { checkpoint, connect_to, run_command, wait, write_bytes }
import ./main

with scenarios

const token = "0123456789abcdef0123"

const requests: List<Text> = [
  "SLOWED",
  "MARK 127.0.0.1 2 forever x",
  "UNMARK 127.0.0.1",
  "MARKS",
  "PARDON 127.0.0.1 x",
]

fn with_server(scenario: fn()) {
  flags = "--listen 127.0.0.1:8090 --operator 127.0.0.1:9000 --root files --rate 1000000"
  settings = "OPERATORS=olga:{token} {flags} --slow-after 20"
  scenarios.run(
    main.main,
    settings: settings.words().list(),
    files: [("files/a", "0123456789"), ("files/a \rEND", "0123456789")],
    () => {
      connect_to("operator", 9000)
      scenario()
    },
  )
}

fn send(connection: Str, text: Str) -> Text {
  write_bytes(connection, text, 1s).bytes().utf8_lossy()
}

test "the operator sees who is slowed, and why" {
  with_server(() => {
    ["FILE", _, version] = send("caller", "STAT a\n").words().list() else panic("no file")
    _ = send("caller", "GET {version} 0 10 a\n".repeat(4))
    expect send("operator", "AUTH {token}\nSLOWED\n") == "OK\nEND\n"

    _ = send("caller", "GET {version} 0 10 a\n")
    summary = "CALLER 127.0.0.1/32 slowed repeated=20 threshold=20\n"
    part = "PART 127.0.0.1/32 repeated=20 sent=50 allowed=30 offset=0 length=10"
    expect send("operator", "SLOWED\n") == "{summary}END\n"
    expect send("operator", "WHY {each("127.0.0.1", "127.0.0.1/32")}\n")
      == "{summary}{part} version={version} name=a\nEND\n"
    expect send("operator", "WHY 2001:db8::7\n")
      == "CALLER 2001:db8::/64 normal repeated=0 threshold=20\nEND\n"
    expect send("operator", "WHY nobody\n") == "ERR bad_request\n"
  })
}

test "the counts are halved once in each half-life" {
  with_server(() => {
    ["FILE", _, version] = send("caller", "STAT a\n").words().list() else panic("no file")
    _ = send("caller", "GET {version} 0 10 a\n".repeat(32))
    for i, (pause, sent) in [(5h, 320), (2h, 160), (4h, 160), (2h, 80)] {
      wait(pause)
      connect_to("visit {i}", 9000)
      expect send("visit {i}", "AUTH {token}\nWHY 127.0.0.1\n").contains(" sent={sent} ")
    }
  })
}

test "a file's name can't pass for more of the evidence" {
  with_server(() => {
    ["FILE", _, version] = send("caller", "STAT a \rEND\n").words().list() else panic("no file")
    _ = send("caller", "GET {version} 0 10 a \rEND\n".repeat(4))
    expect send("operator", "AUTH {token}\nWHY 127.0.0.1\n")
      .ends_with("version={version} name=\"a \\x0dEND\"\nEND\n")
  })
}

test "a pardon clears a caller until it repeats again, and is logged with what it cleared" {
  with_server(() => {
    ["FILE", _, version] = send("caller", "STAT a\n").words().list() else panic("no file")
    _ = send("caller", "GET {version} 0 10 a\n".repeat(5))
    since = checkpoint()
    expect send("operator", "AUTH {token}\nPARDON 127.0.0.0/24 broken cron job\nSLOWED\n")
      == "OK\nOK\nEND\n"
    expect send("operator", "PARDON 127.0.0.1 again\n") == "OK\n"

    summary = "CALLER 127.0.0.1/32 slowed repeated=20 threshold=20"
    expect since.log_lines() == [
      `PARDONED 127.0.0.0/24 by=olga reason="broken cron job"`,
      summary,
      "PARDONED 127.0.0.1/32 by=olga reason=again",
    ]

    later = checkpoint()
    _ = send("caller", "GET {version} 0 10 a\n".repeat(5))
    expect send("operator", "SLOWED\n") == "{summary}\nEND\n" and later.was_logged(summary)
  })
}

test "a bad or overlong line closes the operator's connection" {
  with_server(() => {
    line = "PARDON 127.0.0.1 {"x".repeat(each(0, 201, 5000))}"
    reply = write_bytes("operator", "AUTH {token}\n{line}\nSLOWED\n", 1s)
    expect reply.bytes() == "OK\nERR bad_request\n" and reply.is_closed()
  })
}

test "nothing is shown without a token" {
  with_server(() => {
    line = each(requests + ["AUTH ", "AUTH {token}x"])
    reply = write_bytes("operator", "{line}\nSLOWED\n", 1s)
    expect reply.bytes() == "ERR denied\n" and reply.is_closed()
  })
}

test "the callers' port doesn't take the operator's commands" {
  with_server(() => {
    expect send("caller", "{each(requests + ["AUTH {token}"])}\n") == "ERR bad_request\n"
  })
}

test "the operator's port isn't opened without tokens" {
  scenarios.run(main.main, autostart: false, files: [("files/a", "")], () => {
    flags = "--listen 127.0.0.1:8090 --operator 127.0.0.1:9000 --root files --rate 1"
    expect run_command(flags).exit_code == 2
  })
}

// These tests run the real main on a simulated disk, network and clock.
import server/scenarios { checkpoint, run_command, send_sigterm, write_bytes, write_file }

with scenarios

const song = "la la la, tra la la"

fn with_server(scenario: fn()) {
  scenarios.run(
    main,
    settings: ["--listen", "127.0.0.1:8090", "--root", "files"],
    files: [
      ("files/a song", song),
      ("files/pool/empty", ""),
      ("files/pool/.partial", "x"),
      ("secret", "x"),
    ],
    scenario,
  )
}

// Sends text on the named connection, which stays open, and returns what arrives within a second.
fn send(connection: Str, text: Str) -> Text {
  write_bytes(connection, text, 1s).bytes().utf8_lossy()
}

fn version(name: Str) -> Text {
  reply = send("stat", "STAT {name}\n")
  ["FILE", _, word] = reply.words().list() else panic("STAT was answered by {reply}")
  word
}

test "STAT gives a file's size, and a version that changes with the file" {
  with_server(() => {
    first = version("a song")
    expect send("a", "STAT a song\n") == "FILE 19 {first}\n"
    expect send("a", "STAT pool/empty\r\n").starts_with("FILE 0 ")

    write_file("files/a song", song.upper_ascii())
    expect version("a song") != first
  })
}

test "only the plain, visible files below the root are found" {
  with_server(() => {
    names = [
      "", "nothing", "pool", "pool/", "pool//empty", "pool/./empty", "pool/.partial", "../secret",
      "pool/../../secret", "/secret", "a song/x", "a song\0",
    ]
    for name in names { expect send("a", "STAT {name}\n") == "ERR not_found\n" }
  })
}

test "a bad or overlong line closes the connection" {
  with_server(() => {
    reply = write_bytes("a", "{each("EAT pears", "STAT " + "x".repeat(5000))}\nSTAT a song\n", 1s)
    expect reply.bytes() == "ERR bad_request\n"
    expect reply.is_closed()
  })
}

test "the server doesn't start without its folder" {
  with_server(() => {
    expect run_command("--listen 127.0.0.1:8099 --root nowhere").exit_code == 1
  })
}

test "a shutdown doesn't wait for an idle caller" {
  with_server(() => {
    _ = version("a song")
    since = checkpoint()
    send_sigterm()
    expect since.exit_codes() == [0]
    expect checkpoint().at - since.at < 1000
  })
}

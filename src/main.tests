// These tests run the real main on a simulated disk, network and clock.
import codec
import sha256
import tasks
import server/scenarios { checkpoint, run_command, send_sigterm, write_bytes, write_file }

with scenarios

const song = "la la la, tra la la"

// No two pieces of this file are alike.
const image: List<u8> = List.filled_by(400_000, i => u8(i % 251))

fn with_server(scenario: fn(), settings: [Str] = []) {
  usual: List<Str> = ["--listen", "127.0.0.1:8090", "--root", "files", "--rate", "10000000"]
  scenarios.run(
    main,
    settings: usual + settings,
    files: [
      ("files/a song", song),
      ("files/image", image),
      ("files/pool/empty", ""),
      ("files/pool/.partial", "x"),
      ("files/about HTTP/2", "x"),
      ("secret", "x"),
    ],
    scenario,
  )
}

// Sends text on the named connection, which stays open, and returns what arrives within a second.
fn send(connection: Str, text: Str) -> Text {
  write_bytes(connection, text, 1s).bytes().utf8_lossy()
}

fn version(name: Str) -> Text {
  reply = send("stat", "STAT {name}\n")
  ["FILE", _, word] = reply.words().list() else panic("STAT was answered by {reply}")
  word
}

// What a client makes of some DATA replies, once it has checked each one's place and checksum.
data Download { bytes: List<u8>, afterward: Text }

fn unpack(replies: [u8], offset: Int) -> Download {
  var bytes = List<u8>(), at = 0
  while replies[at..].starts_with("DATA ") {
    header = replies[at..].cut('\n').0.utf8_lossy()
    ["DATA", start, length, checksum] = header.words().list() else panic("a bad header: {header}")
    at += header.size + 1
    piece = replies[at..at + (length.to_int() else panic("a bad length"))]
    expect start == "{offset + bytes.size}" and checksum == codec.hex(sha256.sha256(piece))
    bytes.extend(piece)
    at += piece.size
  }

  Download { bytes, afterward: replies[at..].utf8_lossy() }
}

fn get(connection: Str, name: Str, offset: Int, length: Int) -> Download {
  request = "GET {version(name)} {offset} {length} {name}\n"
  unpack(write_bytes(connection, request, 10s).bytes(), offset)
}

test "STAT gives a file's size, and a version that changes with the file" {
  with_server(() => {
    first = version("a song")
    expect send("a", "STAT a song\n") == "FILE 19 {first}\n"
    expect send("a", "STAT pool/empty\r\n").starts_with("FILE 0 ")

    write_file("files/a song", song.upper_ascii())
    expect version("a song") != first
  })
}

test "GET sends exactly the range, in checked pieces" {
  with_server(() => {
    for (start, end) in [(0, 400_000), (65_535, 65_537), (65_536, 131_072), (399_999, 400_000)] {
      expect get("a", "image", start, end - start)
        == Download { bytes: image[start..end], afterward: "" }
    }
  })
}

test "downloads that are slowed partway go on at once in small pieces, and lose no bytes" {
  with_server(settings: ["--slow-after", "1", "--retries", "0"], scenario: () => {
    request = "GET {version("image")} 131072 262144 image\n"
    replies = tasks.map_index(4, i => write_bytes("client {i}", request, 10s).bytes())
    expect replies.all(reply => unpack(reply, 131_072).bytes == image[131_072..393_216])

    // Six pieces fit in the file's size, and the seventh slows the caller.
    expect replies.sum(reply => reply.utf8_lossy().count(" 65536 ")) == 7
  })
}

test "a range that isn't in the file is refused, and the next request is answered" {
  with_server(() => {
    expect get("a", "a song", 0, each(0, 20)).afterward == "ERR bad_range\n"
    expect get("a", "a song", 19, 1).afterward == "ERR bad_range\n"
    expect get("a", "a song", 10, 3).bytes == "tra"
  })
}

test "a resume is refused if the file has changed" {
  with_server(() => {
    first = version("a song")
    write_file("files/a song", song.upper_ascii())
    expect send("a", "GET {first} 10 9 a song\n") == "ERR changed\n"
  })
}

test "only the plain, visible files below the root are found" {
  with_server(() => {
    names = [
      "", "nothing", "pool", "pool/", "pool//empty", "pool/./empty", "pool/.partial", "../secret",
      "pool/../../secret", "/secret", "a song/x", "a song\0",
    ]
    for name in names {
      expect send("a", "STAT {name}\nGET v 0 1 {name}\n") == "ERR not_found\nERR not_found\n"
    }
  })
}

test "a connection's first request is answered, even if it looks like HTTP" {
  with_server(() => {
    expect send("a", "STAT about HTTP/2\n").starts_with("FILE 1 ")
  })
}

test "a browser is told that its line isn't a request, and nothing after it is acted on" {
  with_server(() => {
    reply = write_bytes("a", "{each("GET", "POST")} / HTTP/1.1\r\n\r\nSTAT a song\n", 1s)
    expect reply.bytes() == "ERR bad_request\n" and reply.is_closed()
  })
}

test "a bad or overlong line closes the connection" {
  with_server(() => {
    reply = write_bytes("a", "{each("EAT pears", "STAT " + "x".repeat(5000))}\nSTAT a song\n", 1s)
    expect reply.bytes() == "ERR bad_request\n"
    expect reply.is_closed()
  })
}

test "the server doesn't start without its folder" {
  with_server(() => {
    expect run_command("--listen 127.0.0.1:8099 --root nowhere --rate 1").exit_code == 1
  })
}

test "a shutdown doesn't wait for an idle caller" {
  with_server(() => {
    _ = version("a song")
    since = checkpoint()
    send_sigterm()
    expect since.exit_codes() == [0]
    expect checkpoint().at - since.at < 1000
  })
}

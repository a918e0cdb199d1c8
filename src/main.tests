// These tests run the real main on a simulated disk, network and clock.
import codec
import sha256
import tasks
import server/scenarios {
  checkpoint, host, main_host, run_command, send_sigterm, server_log, wait, write_bytes, write_file,
}

with scenarios

const song = "la la la, tra la la"

// No two pieces of this file are alike.
const image: List<u8> = List.filled_by(400_000, i => u8(i % 251))

fn with_server(scenario: fn(), settings: [Str] = []) {
  usual: List<Str> = ["--listen", "127.0.0.1:8090", "--root", "files", "--rate", "10000000"]
  scenarios.run(
    main,
    settings: usual + settings,
    files: [
      ("files/a song", song),
      ("files/image", image),
      ("files/pool/empty", ""),
      ("files/pool/.partial", "x"),
      ("files/about HTTP/2", "x"),
      ("secret", "x"),
    ],
    scenario,
  )
}

// Sends text on the named connection, which stays open, and returns what arrives within a second.
fn send(connection: Str, text: Str) -> Text {
  write_bytes(connection, text, 1s).bytes().utf8_lossy()
}

fn version(name: Str) -> Text {
  reply = send("stat", "STAT {name}\n")
  ["FILE", _, word] = reply.words().list() else panic("STAT was answered by {reply}")
  word
}

// What a client makes of some DATA replies, once it has checked each one's place and checksum.
data Download { bytes: List<u8>, afterward: Text }

fn unpack(replies: [u8], offset: Int) -> Download {
  var bytes = List<u8>(), at = 0
  while replies[at..].starts_with("DATA ") {
    header = replies[at..].cut('\n').0.utf8_lossy()
    ["DATA", start, length, checksum] = header.words().list() else panic("a bad header: {header}")
    at += header.size + 1
    piece = replies[at..at + (length.to_int() else panic("a bad length"))]
    expect start == "{offset + bytes.size}" and checksum == codec.hex(sha256.sha256(piece))
    bytes.extend(piece)
    at += piece.size
  }

  Download { bytes, afterward: replies[at..].utf8_lossy() }
}

fn get(connection: Str, name: Str, offset: Int, length: Int) -> Download {
  request = "GET {version(name)} {offset} {length} {name}\n"
  unpack(write_bytes(connection, request, 10s).bytes(), offset)
}

test "STAT gives a file's size, and a version that changes with the file" {
  with_server(() => {
    first = version("a song")
    expect send("a", "STAT a song\n") == "FILE 19 {first}\n"
    expect send("a", "STAT pool/empty\r\n").starts_with("FILE 0 ")

    write_file("files/a song", song.upper_ascii())
    expect version("a song") != first
  })
}

test "GET sends exactly the range, in checked pieces" {
  with_server(() => {
    for (start, end) in [(0, 400_000), (65_535, 65_537), (65_536, 131_072), (399_999, 400_000)] {
      expect get("a", "image", start, end - start)
        == Download { bytes: image[start..end], afterward: "" }
    }
  })
}

test "downloads that are slowed partway go on at once in small pieces, and lose no bytes" {
  with_server(settings: ["--slow-after", "1", "--retries", "0"], scenario: () => {
    request = "GET {version("image")} 131072 262144 image\n"
    replies = tasks.map_index(4, i => write_bytes("client {i}", request, 10s).bytes())
    expect replies.all(reply => unpack(reply, 131_072).bytes == image[131_072..393_216])

    // Six pieces fit in the file's size, and the seventh slows the caller.
    expect replies.sum(reply => reply.utf8_lossy().count(" 65536 ")) == 7
  })
}

// Returns the lines that the files have in a listing. They come to a little over a piece.
fn fill_folder(folder: Str) -> List<Text> {
  names = List.filled_by(250, i => i.zero_pad(250))
  for name in names { write_file("files/{folder}/{name}", "") }
  replies = send("0", names.map(name => "STAT {folder}/{name}\n").join("")).lines()
  List.filled_by(names.size, i => "{replies[i]} {names[i]}\n")
}

test "a listing whose caller is slowed as it waits for a turn loses no lines" {
  with_server(settings: ["--slow-after", "1", "--retries", "0"], scenario: () => {
    lines = fill_folder("many")
    _ = get("a", "a song", 0, 19)
    requests = [
      "GET {version("image")} 0 400000 image\n",
      "LIST many\n".repeat(5),
      "GET {version("a song")} 0 19 a song\n",
    ]
    delay = each(0..5) * 10ms
    replies = tasks.map_index(3, i => {
      if i == 2 { _ = tasks.sleep(delay) }
      write_bytes("client {i}", requests[i], 10s).bytes()
    })

    expect replies[1] == (lines.join("") + "END\n").repeat(5).bytes
    expect server_log(0).any(line => line.contains("slowed"))
  })
}

test "a range that isn't in the file is refused, and the next request is answered" {
  with_server(() => {
    expect get("a", "a song", 0, each(0, 20)).afterward == "ERR bad_range\n"
    expect get("a", "a song", 19, 1).afterward == "ERR bad_range\n"
    expect get("a", "a song", 10, 3).bytes == "tra"
  })
}

test "a resume is refused if the file has changed" {
  with_server(() => {
    first = version("a song")
    write_file("files/a song", song.upper_ascii())
    expect send("a", "GET {first} 10 9 a song\n") == "ERR changed\n"
  })
}

test "only the plain, visible files below the root are found" {
  with_server(() => {
    names = [
      "", "nothing", "pool", "pool/", "pool//empty", "pool/./empty", "pool/.partial", "../secret",
      "pool/../../secret", "/secret", "a song/x", "a song\0",
    ]
    for name in names {
      expect send("a", "STAT {name}\nGET v 0 1 {name}\n") == "ERR not_found\nERR not_found\n"
    }
  })
}

test "a connection's first request is answered, even if it looks like HTTP" {
  with_server(() => {
    expect send("a", "STAT about HTTP/2\n").starts_with("FILE 1 ")
  })
}

test "a browser is told that its line isn't a request, and nothing after it is acted on" {
  with_server(() => {
    reply = write_bytes("a", "{each("GET", "POST")} / HTTP/1.1\r\n\r\nSTAT a song\n", 1s)
    expect reply.bytes() == "ERR bad_request\n" and reply.is_closed()
  })
}

test "a bad or overlong line closes the connection" {
  with_server(() => {
    reply = write_bytes("a", "{each("EAT pears", "STAT " + "x".repeat(5000))}\nSTAT a song\n", 1s)
    expect reply.bytes() == "ERR bad_request\n"
    expect reply.is_closed()
  })
}

test "the server doesn't start without its folder" {
  with_server(() => {
    expect run_command("--listen 127.0.0.1:8099 --root nowhere --rate 1").exit_code == 1
  })
}

test "a shutdown doesn't wait for an idle caller" {
  with_server(() => {
    _ = version("a song")
    since = checkpoint()
    send_sigterm()
    expect since.exit_codes() == [0]
    expect checkpoint().at - since.at < 1000
  })
}

fn main_with_four_places() -> u8 {
  options = cli.read<Options>("mirror") catch _ { return 2 }
  policy = ledger.Policy { retries: 0, slow_after: 1, max_counts: 100 }
  with Hub = sharing.State(policy, max_connections: 4), Saving = semaphore.Semaphore.new(1) {
    serve_callers(options, options.root.path())
  }

  0
}

// One caller has every place, and its connections are named "0" to "3". It's given the version.
fn with_full_server(rate: Int, scenario: fn(Str)) {
  scenarios.run(
    main_with_four_places,
    settings: ["--listen", "0.0.0.0:8090", "--root", "files", "--rate", "{rate}"],
    files: [("files/image", image)],
    () => {
      replies = List.filled_by(4, i => send("{i}", "STAT image\n"))
      scenario(replies[0].words().last() else panic("STAT wasn't answered"))
    },
  )
}

// Asks from another machine, which then stays connected for a while.
fn newcomer_is_answered(machine: Str = "newcomer", stay: Duration = 0s) -> Bool {
  server = net.any_host(main_host().address())
  host(machine).run_function(() => {
    socket = net.connect(server, 8090)
    socket.add("STAT image\n")
    reply = socket.next()
    _ = tasks.sleep(stay)
    reply is some(bytes) and bytes.starts_with("FILE 400000 ")
  })
}

// Reads until the server hangs up or has nothing more to send.
fn read_rest(connection: Str, offset: Int) -> Download {
  var replies = List<u8>()
  loop {
    reply = write_bytes(connection, "", 5s)
    replies.extend(reply.bytes())
    if reply.is_closed() or reply.bytes().is_empty() { return unpack(replies, offset) }
  }
}

test "a connection that's waiting for a request is put out before a download is" {
  with_full_server(100_000, version => {
    idle = each(0..4)
    for i in 0..4 {
      request = "GET {version} {i * 100_000} 100000 image\n"
      _ = write_bytes("{i}", if i == idle { request[..each(0, 9)] } else { request }, 0s)
    }

    wait(10ms)
    expect newcomer_is_answered()
    reply = write_bytes("{idle}", "", 1ms)
    expect reply.bytes() == "ERR full\n" and reply.is_closed()
    for i in 0..4 {
      if i != idle { expect read_rest("{i}", i * 100_000).bytes.size == 100_000 }
    }
  })
}

type ArrivalTime = Int where 1 <= it <= 1500  // in milliseconds

test "whenever downloads are put out, each piece that was counted arrives whole" (
  arrivals: [ArrivalTime; 2],
) {
  with_full_server(100_000, version => {
    for i in 0..4 {
      requests = [0, 50_000].map(offset => "GET {version} {i * 100_000 + offset} 50000 image\n")
      _ = write_bytes("{i}", requests.join(""), 0s)
    }

    (downloads, _) = tasks.all(
      () => tasks.map_index(4, i => read_rest("{i}", i * 100_000)),
      () => tasks.map_index(2, i => {
        _ = tasks.sleep(arrivals[i] * 1ms)
        expect newcomer_is_answered("newcomer {i}", stay: 5s)
      }),
    )
    expect downloads.count(download => download.afterward == "ERR full\n") == 2

    for i, download in downloads {
      (start, end) = (i * 100_000 + download.bytes.size, (i + 1) * 100_000)
      if start < end {
        _ = write_bytes("resume", "GET {version} {start} {end - start} image\n", 0s)
      }

      expect download.bytes + read_rest("resume", start).bytes == image[i * 100_000..end]
    }

    expect server_log(0).all(line => not line.contains("slowed"))
  })
}

test "a listing that's put out ends in ERR full, after a whole line" {
  with_full_server(100_000, _ => {
    lines = fill_folder("many")
    wait(1s)
    for i in 0..4 { _ = write_bytes("{i}", "LIST many\n".repeat(3), 0s) }
    wait(each(10ms, 1s))
    expect newcomer_is_answered()

    replies = tasks.map_index(4, i => read_rest("{i}", 0).afterward)
    whole = (lines.join("") + "END\n").repeat(3)
    sent = replies[0].strip_suffix("ERR full\n") else panic("the oldest wasn't put out")
    expect sent.ends_with("\n") and whole.starts_with(sent)
    expect replies[1..].all(reply => reply == whole)
  })
}

test "a connection that has stopped reading has two seconds to take what it was sent" {
  with_full_server(10_000_000, version => {
    for i in 0..4 { _ = write_bytes("{i}", "GET {version} 0 400000 image\n", 0s) }
    wait(1s)
    expect newcomer_is_answered()

    pause = each(1900ms, 2100ms)
    wait(pause)
    expect write_bytes("0", "", 1s).bytes().ends_with("ERR full\n") == (pause < 2s)
  })
}

test "newcomers that come at once take all but the last of a caller's places" {
  with_full_server(10_000_000, _ => {
    answered = simulate(only: [], () => {
      tasks.map_index(4, i => newcomer_is_answered("newcomer {i}", stay: 1s))
    })

    expect answered.count(is_answered => is_answered) == 3
    replies = List.filled_by(4, i => send("{i}", "STAT image\n"))
    expect replies.count(reply => reply == "ERR full\n") == 3 and replies[3].starts_with("FILE ")
  })
}

test "the minute in which a caller has to ask again begins when its download ends" {
  with_full_server(4000, version => {
    _ = write_bytes("0", "GET {version} 0 400000 image\n", 0s)
    var replies = List<u8>()
    while replies.size < 400_000 { replies.extend(write_bytes("0", "", 20s).bytes()) }

    pause = each(50s, 70s)
    wait(pause)
    expect send("0", "STAT image\n").starts_with("FILE ") == (pause < 1m)
  })
}

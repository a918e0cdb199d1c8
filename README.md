# Fair Shares at the Mirror

A TCP download server for a folder of files. It divides its bandwidth equally among networks, and then among each network's callers, however many connections they open. It keeps a fading count of how often each 1 MiB part of each file went to each caller, and a heavy repeater gets an eighth of a share. Whatever one caller leaves unused goes to the others, slowed or not.

## One connection is enough

A caller that asks again promptly gets its share on a busy mirror, whether or not it sends requests ahead. The server never waits for a request, so a connection that waits for each reply has two limits:
- It gets at most one reply for each round trip and pause of its own.
- If a rival's piece begins before its next request arrives, it waits for that piece, which is up to 64 KiB. So it can count on only one reply for each of its rivals' pieces. A full share of 4 KiB replies takes about 16 busy rivals, and with 4 it gets a little under a third of its share.

Sending requests ahead, or asking for larger ranges, lifts both limits. More connections lift them too, but never past the share.

Slowing a caller takes nothing from its neighbor's share, nor from its short requests if it asks again within the time that 8 KiB takes to send. A neighbor that takes longer, and waits for each reply, can get fewer replies than before:
- It misses the gap after each slowed piece. With one other rival, it gets 8 replies in place of 9.
- The rounds get shorter, and a caller that pauses for a whole round has to wait for the next. That cost 24% of its replies in the worst crowd that was tried.

Keep `--rate` under what one core can send, which was about 1.2 GB/s. A server that can't keep up with its rate looks for new requests only once a millisecond.

## Running it

    stet build
    mkdir -p tmp/files && echo "hello, mirror" > tmp/files/hello.txt
    export OPERATORS=olga:$(python3 -c 'import secrets; print(secrets.token_hex(16))')
    tmp/main --root tmp/files --rate 100000000 --listen 127.0.0.1:9000 --operator 127.0.0.1:9001 &

Once it's listening, in the same bash:

    exec 3<>/dev/tcp/127.0.0.1/9000
    echo "STAT hello.txt" >&3; read -r _ size version <&3
    echo "GET $version 0 $size hello.txt" >&3; head -n 2 <&3

    exec 4<>/dev/tcp/127.0.0.1/9001
    printf 'AUTH %s\nWHY 127.0.0.1\n' "${OPERATORS#olga:}" >&4; head -n 3 <&4

| Option | Meaning |
|-|-|
| `--listen HOST:PORT` | Where callers connect. Don't put a proxy in front, or they all become one caller. |
| `--root FOLDER` | The files to serve. They may be changed while the server runs. |
| `--rate BYTES` | Bytes per second in all. Set it a little under what the link carries, or the link does the sharing, by connection. |
| `--operator HOST:PORT` | Where operators connect, if anywhere. It needs `OPERATORS=name:token,…`. It has no TLS, so keep it on a private address. |
| `--network CIDR` | A block that counts as one network. It can be repeated, and the narrowest match wins. Other networks are /24s and /48s. |
| `--retries N` | How often each part may be fetched again without counting as repetition (2). |
| `--slow-after BYTES` | How much repetition slows a caller (64 MiB). |
| `--half-life TIME` | How often all counts are halved (6h). |
| `--max-counts N` | How many counts of parts are kept (1,000,000, which took 150 MB with short names). |

## The callers' protocol

Requests are lines, and are answered in order. A client can send several without waiting. A name is a path below the root, and runs to the end of the line.

| Request | Reply |
|-|-|
| `STAT name` | `FILE size version` |
| `GET version offset length name` | For each piece of the range in order, the line `DATA offset length sha256` and then that many bytes. A piece is at most 64 KiB, and the reply ends with the range's last byte. |

To resume, or to fetch in parallel, ask for the missing ranges with the same version. In place of a reply, or of the next piece, a client may get `ERR` and one of these:

| Code | Meaning |
|-|-|
| `not_found` | There's no such file to serve. |
| `bad_range` | The range is empty, or isn't all inside the file. |
| `changed` | The file is no longer that version. Start again with `STAT`. |
| `unavailable` | The server couldn't read its disk. Try later. |
| `bad_request`, `full` | The line wasn't a request, or there's no room for the connection. The server hangs up. |

## The operator's protocol

Send `AUTH token`, which is answered by `OK`, or by `ERR denied` and a close. Then `SLOWED` lists the slowed callers, and `WHY address` shows a caller's 100 most repeated parts, with a `REST` line for any others. Amounts are in bytes.

    WHY 192.0.2.7
    CALLER 192.0.2.7/32 slowed repeated=67108864 threshold=67108864
    PART 192.0.2.7/32 repeated=67108864 sent=70254592 allowed=3145728 offset=0 length=1048576 version=799e9fcffc243d99 name=index
    END

A name is shown as it is only if it's at most 63 ASCII letters, digits and `- _ . : /`. Any other is put in double quotes, as in `name="g++ notes"`. Inside them, quotes, backslashes, control characters, line separators and text direction marks are written as `\xhh`, and other characters are left alone. A name of over 1,000 bytes is cut there, and ends in `...`.

The same lines, for the five worst parts, go to the log when a slowdown begins.

## How sure it is

Proved:
- Asking for a turn or hanging up changes no caller's or network's credit, however many connections do it, and nor does being passed over between two requests. Nobody holds more than one round's credit.
- A round gives the same credit to every network that's asking, or to every caller in a network that's asking, and no more to the others. None of them is given more while one that's asking has credit to spend.
- Within a network, each turn is charged to the caller that got it, at its class's price, and only if it had some credit. No turn costs more than 65 KiB, and a network is charged only while it owes less than two rounds' credit.
- When the scheduler is asked for the next turn, it never says that there's none while a connection is waiting, slowed or not.
- Recording a piece adds just its bytes to just its part, and fading and forgetting never raise a count. Nobody is slowed without a part on record that they were sent more often than the retries allow. One caller's fetch never adds to another's repetition.
- The call that slows a caller returns evidence. The operator's port answers no query before the token check has passed.
- A range is accepted exactly when it isn't empty and is inside the file. Each piece and what's left after it make up the range, and no piece crosses from one part into the next.

Only tested:
- The shares that callers really get, including one that asks for one thing at a time, the charge to a network, the pace, and that the scheduler's loops end.
- That the server records each piece once, against the right caller, so that a whole download in any order is never repetition.
- That repeaters are slowed and recover, what the evidence says, and the bound on the counts' memory.
- The bytes and checksums that are sent, noticing a changed file, staying inside the root, and refusing a wrong token.

Overflow of the byte counts is checked at run time. `test/run.py` and `test/busy.py` run the built server on real sockets, and need Python and Linux. `slow/fast_mirror.py` checks the pace at a high rate, and is run by hand on a quiet machine.

## The code

| In src/ | |
|-|-|
| main, downloads, operator | The options, and the loops for the two kinds of connection |
| protocol, ranges, shelf, callers | Requests and replies, pieces and parts, files, and who an address is |
| rota, turns | Who sends next |
| history, ledger, evidence | The counts, and who is slowed |
| sharing | The state that connections share, and the task that paces the turns |

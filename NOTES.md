# Notes

## Open questions
2. Should there be a limit on what one caller may leave unread? Each connection that stops reading keeps 256 KiB in its socket. That was charged to its share, but it goes out at the link's speed when it's read. With 200 connections it came to 52 MB, and the link then shares by connection until that's gone. A limit would let one stalled person hold up the others behind a NAT.
3. Should repetition also be counted by network? Today 100 addresses of one /24 can each fetch a file three times, and none is slowed. Counting by network would catch someone who moves among addresses, but also a classroom that fetches one file.
4. Should bytes that were in flight at a break be given back? Today they use up a retry. A download that broke after every 256 KiB had no repetition, but one that broke after every 128 KiB did. The server can't see what a client has read, so giving them back would let a repeater go uncounted by hanging up.
5. Should symbolic links that stay inside the root be followed? Many mirrors have them, as in `dists/stable`, and today they're `not_found`.
6. Does any sync write files in place and keep their size and time, or is the root on a disk that can hang? The first isn't noticed, and the second holds up everyone. Using a file's change time would notice the first, but would also end downloads whenever a file is linked or replaced.

## Rules that must always hold
1. Opening more connections never increases my share, even if I ask for one small thing at a time, and nor does reconnecting. More callers never increase a network's share.
2. Fetching a file once, in any order and with the allowed retries, never counts as repetition.
3. Capacity that others leave unused is offered to me, even if I'm slowed. The server never sits idle for a caller that hasn't asked, and nobody saves up a share by staying away.
4. Someone who fetches the same bytes without end is slowed, but never cut off, and recovers after stopping.
5. I get exactly the bytes that I asked for, from one version of the file, or I'm told that I didn't.
6. Nobody is slowed without evidence that the operator can see, and only the operator can see it.
7. Nothing outside the mirror's folder is ever sent.
8. Other people's spare connections never keep me out, and I never lose my only one to make room.
9. If I'm put out, keep reading and fetch only what's missing, none of it counts as repetition.

## Other rules
- A caller is an IPv4 address or an IPv6 /64. People behind one NAT divide one share, and can be slowed together.
- Of the connections that could be put out, the caller's oldest goes. One that has been put out no longer counts as held, even while it's closing.
- After `ERR full` or `ERR bad_request`, the server reads on for at most two seconds. A client that sends after that may lose what it hasn't read.
- A checked range means its bounds, its version and a SHA-256 of the bytes that were read. A file that is already wrong on the disk is served as it is.
- Shares are given in rounds, 64 KiB at a time. A caller keeps what's left between its requests, but never more than 64 KiB, and is forgotten after a whole round of not touching that. A newcomer waits for the next round.
- A network can borrow 128 KiB from its next rounds, so that a caller can spend what it was given after a neighbor's large piece.
- Every reply waits for a turn, apart from `bad_request` and `full`. For sharing, a reply costs at least 4 KiB.
- A slowed caller gets its ranges in pieces of at most 8 KiB, even on connections that were already waiting.
- A piece counts once it has been handed to the socket. Whatever was in flight when a connection broke uses up one of those bytes' retries.
- The allowance is for a whole part, so a small range can be repeated until its part has used 1 + retries times its size.
- Each name and each version of a file is counted apart.
- A caller is slowed only while its repetition is at the threshold or over, so it recovers at a halving. A count that has faded below a sixteenth of its part is forgotten.
- When the counts reach `--max-counts`, or memory is short, the lighter half is forgotten, with any that tie with it. Counts with repetition go last.
- Counts are kept only in memory, so a restart forgives everyone.
- An IPv4 address inside an IPv6 one (mapped, NAT64 or 6to4) is that IPv4 caller. A listed network can't be narrower than a /64.
- Someone who moves among the addresses of a network is a new caller at each, and is held only by that network's share.
- Symbolic links, names with a part that begins with a dot, files that the server may not read, and anything that isn't a plain file are `not_found`.
- A version comes from a file's inode, size and modification time, so a write in place that keeps all three isn't noticed. A range that has begun is finished from the old file if a rename replaces it.
- Files are read one piece at a time on one core, so a disk that hangs holds up the whole server.
- A request can be 4,200 bytes long. A connection is closed after a minute without a request, or after an hour in which it isn't seen to read, which can happen to a steady reader under 100 bytes a second. At SIGTERM, downloads have under four seconds to finish.

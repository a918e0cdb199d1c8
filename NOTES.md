# Notes

## Open questions
- **Who is a caller?** SPEC.md has no accounts, so a caller is an IPv4 address or an IPv6 /64. People behind one NAT are one caller: they divide one share, and if enough of them fetch the same file they are slowed together.
- **What is a "checked range"?** Here a range is checked against the file's size and version, and each piece of it carries a SHA-256 of the bytes that were read. The server has no list of published checksums, so a file that is already wrong on its disk is served as it is.
- **How many retries, how heavy, how slow?** SPEC.md gives no numbers. Ours are two retries, 64 MiB of repetition, counts that halve every six hours, and an eighth of a share.

## Rules that must always hold
1. Opening more connections never increases my share, and nor does reconnecting. More callers never increase a network's share.
2. Fetching a file once, in any order and with the allowed retries, never counts as repetition.
3. Capacity that others leave unused is offered to me, even if I'm slowed.
4. Someone who fetches the same bytes without end is slowed, but never cut off, and recovers after stopping.
5. I get exactly the bytes that I asked for, from one version of the file, or I'm told that I didn't.
6. Nobody is slowed without evidence that the operator can see, and only the operator can see it.
7. Nothing outside the mirror's folder is ever sent.

## Other rules
- A share is what a caller gets if it keeps asking and keeps reading. A client that waits for each reply before it asks again leaves some of its share unused, and more connections can help it to use that, but never more.
- Every reply waits for a turn, apart from `bad_request` and `full`. For sharing, a reply costs at least 4 KiB.
- A slowed caller gets its ranges in pieces of at most 8 KiB.
- A piece counts once it has been handed to the socket. Whatever was in flight when a connection broke uses up one of those bytes' retries.
- The allowance is for a whole part, so a small range can be repeated until its part has used 1 + retries times its size.
- Each name and each version of a file is counted apart.
- A caller is slowed only while its repetition is at the threshold or over, so it recovers at a halving. A count that has faded below a sixteenth of its part is forgotten.
- When the counts reach `--max-counts`, or memory is short, the lighter half is forgotten. Counts with repetition go last.
- Counts are kept only in memory, so a restart forgives everyone.
- An IPv4 address inside an IPv6 one (mapped, NAT64 or 6to4) is that IPv4 caller. A listed network can't be narrower than a /64.
- Someone who moves among the addresses of a network is a new caller at each, and is held only by that network's share.
- Symbolic links, names with a part that begins with a dot, files that the server may not read, and anything that isn't a plain file are `not_found`.
- A version comes from a file's inode, size and modification time, so a write in place that keeps all three isn't noticed. A range that has begun is finished from the old file if a rename replaces it.
- Files are read one piece at a time on one core, so a disk that hangs holds up the whole server.
- A request can be 4,200 bytes long. A connection is closed after a minute without a request, or without reading. At SIGTERM, downloads have under four seconds to finish.

# Notes

## Rules that must always hold
1. Opening more connections never increases my share, even if I ask for one small thing at a time, and nor does reconnecting. More callers never increase a network's share. Nobody takes my share, or gains on it, by the names that they ask for or the folders that they list.
2. Fetching each release of a file once, in any order and with the allowed retries, never counts as repetition.
3. Capacity that others leave unused is offered to me, even if I'm slowed. The server never sits idle for a caller that hasn't asked, and nobody saves up a share by staying away.
4. Someone who fetches the same bytes without end is slowed, but never cut off, and recovers after stopping.
5. I get exactly the bytes that I asked for, from one version of the file, or I'm told that I didn't. A file that replaces another never gets a version that other contents had, and one that nobody touches keeps its own. README.md gives the limits of some disks.
6. Nobody is slowed without evidence that the operator can see, and only the operator can see it.
7. Nothing outside the mirror's folder is ever sent. No link gets me anything hidden or outside it, or a fresh allowance for the same file.
8. Other people's spare connections never keep me out, and I never lose my only one to make room. README.md gives the limits that remain, for fast arrivals and within an IPv6 /48.
9. If I'm put out, keep reading and fetch only what's missing, none of it counts as repetition.
10. What I fetched within my allowance never becomes repetition because a mark is added, changed or ended.
11. A mark never gets anyone more than a normal share.
12. A change to the marks that was answered `OK` survives any crash. README.md says what remains possible if the disk fails partway through a later save.
13. A listing that ends in `END` has no name twice, and misses nothing that belonged in it from start to finish, even while the sync is running. One that can't be sure ends in `ERR unavailable`, which a link that simply dangles never causes. Where the server can't see a change, it ends in `END` once its repeated looks agree, and README.md gives that limit.
14. Adding, replacing and removing files never makes a folder within the limit unavailable, at any pace, whatever other callers do, and even if I'm slowed. My listing may take longer, but it finishes while the sync is still running.

## Other rules
- A caller is an IPv4 address or an IPv6 /64. People behind one NAT divide one share, marked or not, and can be slowed together.
- Of the connections that could be put out, the caller's oldest goes. One that has been put out no longer counts as held, even while it's closing.
- After `ERR full` or `ERR bad_request`, the server reads on for at most two seconds. A client that sends after that may lose what it hasn't read.
- A checked range means its bounds, its version and a SHA-256 of the bytes that were read. A file that is already wrong on the disk is served as it is.
- Shares are given in rounds, 64 KiB at a time. A caller keeps what's left between its requests, but never more than 64 KiB, and is forgotten after a whole round of not touching that or looking anything up. A newcomer waits for the next round.
- A network can borrow 128 KiB from its next rounds, so that a caller can spend what it was given after a neighbor's large piece.
- Every reply waits for a turn, apart from `bad_request` and `full`. For sharing, a reply costs at least 4 KiB.
- A slowed caller gets its ranges in pieces of at most 8 KiB, even on connections that were already waiting.
- A piece counts once it has been handed to the socket. Whatever was in flight when a connection broke uses up one of those bytes' retries.
- The allowance is for a whole part, so a small range can be repeated until its part has used 1 + retries times its size, for each machine that its caller is marked as.
- A file is counted under its real name, which is its path below the root with no links in it. Each version and each hard link is counted apart.
- A caller is slowed only while its repetition is at the threshold or over, so it recovers at a halving, a pardon or a rise in its allowance. A count that has faded below a sixteenth of its part is forgotten.
- When the counts reach `--max-counts`, or memory is short, the lighter half is forgotten, with any that tie with it. Counts with repetition go last.
- Counts are kept only in memory, so a restart forgives everyone. Marks are kept in the `--state` folder.
- A mark or a pardon covers the callers whose addresses are in its block. An IPv6 block never covers an IPv4 caller, even one that arrives by 6to4.
- Replacing a mark is one change, so a caller's allowance goes straight from the old one to the new. So does that of a caller whose marks end together.
- A mark's time runs from when it's made, and `until` shows its end to the nearest second.
- A reason is all that follows the one space after the word before it. It may be any bytes, and its own spaces are kept.
- Without `--state`, `UNMARK` gets `ERR unavailable` too. With it, `not_found` and `full` come before `unavailable`.
- A mark ends on time even if the state can't be written.
- An IPv4 address inside an IPv6 one (mapped, NAT64 or 6to4) is that IPv4 caller. A listed network can't be narrower than a /64.
- Repetition isn't counted by network, so that a classroom isn't slowed. Someone who moves among a network's addresses is a new caller at each, and is held only by that network's share.
- There's no limit on what a caller leaves unread, since its share has paid for it.
- Links that dangle, loop or end outside the root, files that the server may not read, and anything that isn't a plain file are `not_found`. So is a file if its real name, or the name asked for, has a part that begins with a dot.
- Only where a name's links end matters. On the way they may leave the root, or pass through a hidden link.
- A name with links is looked up three times before it's `not_found`, in case the sync was changing them.
- A name with links has the system's limits: over 40 links count as a loop, and its whole path has to fit in 4,095 bytes.
- A range that has begun is finished from the old file if a rename replaces it, or its link is pointed elsewhere.
- A listing has a file if `STAT` would find it, and a folder if `LIST` would. So a link is shown under its own name as what it leads to, and what's hidden, outside the root or unreadable is left out.
- A listing is sent in turns and paid for by its bytes, as a range is, but never counts as repetition.
- The time for lookups is given in rounds of about a millisecond. A caller's lookups wait until its earlier ones have been paid for, even if it has hung up since. Each costs 10 microseconds more, for its request. No step is counted as over a second.
- A reply that a rival's piece got ahead of, while it was being looked up, needn't wait for that piece if its caller has credit. So the server can be one piece ahead of its rate.
- A caller's listings go one batch at a time, apart from the one that has extra room, which gets as much time as the rest together.
- While the sync is writing in a folder, only the entries that stay are sure to count toward its limit. So one that's just over it may be listed.
- `LIST` and a space, with nothing after it, lists the root.
- If a folder is replaced partway through its listing, the rest comes from the new one, whose other names count as added. If it's found to be gone, the listing ends in `ERR unavailable`, since it may only be between two renames.
- Files are read one piece at a time on one core, so the disk has to be local. One that hangs holds up the whole server.
- A request can be 4,200 bytes long. A connection is closed after a minute without a request, or after an hour in which it isn't seen to read, which can happen to a steady reader under 100 bytes a second. At SIGTERM, downloads have under four seconds to finish.

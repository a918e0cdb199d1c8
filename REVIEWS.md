# Reviews

## 2027-01-09, at 90ba785

Everything here was seen on the built server, over loopback sockets, with the root on ext4.

### Bugs, worst first

**1. A file that's replaced by rename can get an old version back, so a resume mixes two files.**
- Input: publish `index` by writing `.tmp`, setting its time to 1700000000 and renaming it, as a sync does when upstream pins its times. First it's 200,000 `A`s. `STAT` it, and `GET` the first half. Publish 200,000 `B`s in the same way, and then `C`s. Send `GET V 100000 10 index` with the first version.
- Right answer: `ERR changed`. NOTES.md's rule 5 is "from one version of the file, or I'm told that I didn't", and the only exception that it gives is a write in place.
- What it did: sent `CCCCCCCCCC` with a good checksum. The first version came back in 20 of 20 trials. With `tar -x` of archives made with the same `--mtime`, one replacement was enough. `LIST` shows the same versions, so a copy that's kept by listing would stay stale.
- It also breaks rule 2. Twenty different 16 MiB releases, published that way, had two versions among them. A caller that fetched each once was `slowed repeated=234881024`.
- It takes the same size and time. With times from the real clock, 2,000 quick replacements had no version twice.

**2. One caller's second connection makes another's walk of the tree 14 times slower.**
- Input: `--rate 100000000`, a folder `big` of 30,000 files, and 5,000 folders `pool/N` of three files each. 127.0.1.1 sends all 5,000 `LIST pool/N` ahead on one connection. Meanwhile 127.0.2.1 asks for `LIST big` over and over.
- Right answer: a second or two, since the walker is one of two networks, and the same however many connections the other opens (SPEC.md, and rule 1).
- What it did: the walk took 0.6 s alone, 5 s if the other had one connection, and 71 s if it had two. So the walker had under 1% of its speed. Beside ten networks like that, it got 5.5 listings a second, which would make the walk 15 minutes.

**3. More connections get a lister more, even if it sends its requests ahead.**
- Input: `--rate 10000000`, and four other networks that each download a huge file. One caller keeps `LIST m` sent ahead, where `m` has 70 files.
- Right answer: as many listings on one connection as on 16. Rule 1 says so, and README.md says that one connection gets its share, and that sending ahead lifts its limits.
- What it did: 177 to 239 listings a second on one connection, and 341 to 362 on 16, in four pairs of runs. With a folder of three files and one rival it was 1,718 to 2,076 against about 2,395, and `STAT` got 2,384 on one connection.

### Known gaps, for the owner to decide

- **An honest resume can be slowed.** Bytes in flight count as sent. At `--rate 100000000`, a client fetched a 200 MiB file once. It asked for all the rest each time, read 256 KiB at about 13 MB/s, and lost its connection. It ended up `slowed`, though it never asked for a byte that it had. On a 100 MiB file, breaks after each 1 MiB gave no repetition.
- **A listing can end in `END` and miss an entry,** which the ticket's "Must hold" rules out. A loop swapped the root between two copies of one tree, and 6 to 7% of listings lacked a link that both had. With a millisecond between swaps, none of 2,000 did. A loop that exchanged a file with a folder lost that entry in 3%.
- **Links that dangle are slow to list while the sync writes to their folder.** 30,000 took 57 s with one write a second, and 6 s with none. While such a folder was being listed, another caller got 10 small listings a second, in place of 7,000.
- **Some repeaters are never slowed.** With `--max-counts 100`, ten fetches of 200 MiB gave `repeated=0`. Sixty fetches of 20 MiB, spread over 20 addresses of one /24, slowed nobody.
- **The marks can be published by mistake.** After a root that held the `--state` folder was swapped in, any caller could list and fetch `marks`, with the operators' names and reasons.

### Tried, and found right

- Names with each ASCII character and some odd Unicode, as files, folders and links to both. Links that loop, dangle, are too long, or lead to a socket, a device or /proc. Times from far in the past to far in the future. All of those on tmpfs too.
- 30,000 files, folders or links to either, in 0.3 to 2.6 s. Listings sent ahead on a half-closed connection. A folder swapped or moved away, descriptors running out, and SIGTERM, each partway through a listing.
- Downloads beside listers kept their rate. A crowd of stalled listings, with 32 to 512 MB of memory, didn't crash the server or free a slowed caller.
- The limits of `MARK`, IPv6 and 6to4 blocks, a wrong token, four operators at once and then a kill, and a marks file that was cut short.

Not tried: callers over IPv6, files that the server may not read, and real disk errors.

## 2027-01-09, at d12f1d9

The code is as it was for the review above, so its three bugs remain. This one looked where that one didn't, again on the built server over loopback sockets.

### One bug

**One caller can all but stop everyone's downloads, by asking for a long name that isn't there.**
- Input: `--rate 100000000`, and a root with a huge file, a folder `v1` and the link `latest -> v1`. 127.0.1.1 downloads the file. On one connection, 127.0.2.1 keeps sending `STAT latest/a/a/…/a/b` ahead, with `a/` 2,000 times, which is within the 4,200 bytes that a request may have. It reads each `ERR not_found`.
- Right answer: at least 50 MB/s for the download, since it's one of two networks. SPEC.md also offers it what the other leaves unused, which is nearly all. It got 50 MB/s beside a second download, and 94 to 98 beside a stream of short `STAT`s.
- What it did: the download got **0.45 MB/s**, while the other caller was sent 1.6 KB/s. Beside three such networks it got 0.15, and beside ten 0.04. That caller stayed `normal repeated=0` and nothing was logged, so the operator can't see who it is.
- `LIST` of the same name left 0.23 MB/s, though README.md and NOTES.md give listings at most half of the server's time.
- A mirror with no links suffers too. `STAT a/a/…/a/b` left 37 MB/s, or 14 beside three such networks, where 25 is due. With the link `ubuntu -> .`, which real mirrors have, `ubuntu/` 39 times and then `gone` left 22.

### Known gaps, for the owner to decide

- **One network can keep newcomers out by reconnecting.** With 1,269 places, 250 addresses of one /24 each kept 12 connections going. Each sent a bad line and then a byte now and then, and was opened again once it was closed, about 1,700 a second in all. Of 40 newcomers from other networks, 11 got `ERR full`, and they waited 0.7 s on average. Crowds from 3, 20 or 50 addresses kept nobody out.
- **A write in place can give one version two contents.** During a single 256 MiB `write`, the file already had its final version. A `GET` of its last bytes got the old ones with a good checksum, and the same `GET` afterward got the new ones. So the sync must never write in place.
- **A folder that the server may read but not search is listed as empty.** With mode 444 it gets just `END`, so a copy that's kept by listing would delete its files. That follows from the rule in NOTES.md, but the ticket has `ERR unavailable` for a disk that can't be read.

### Tried, and found right

- Files, folders, the root and the state folder with permissions taken away, apart from the gap above.
- Disk errors, injected by strace into the calls that open, look up, list, read and sync. None gave wrong bytes or a short listing with `END`, and a refused mark didn't stay in the file. One `EIO`, at one point in following a link, gave `not_found` in place of `unavailable`. A slow save held up no caller.
- Readers of 400 bytes to 32 KiB a second, for up to 22 minutes, that waited for each reply, sent requests ahead or had half closed. Readers that stopped for ten minutes. All got every byte.
- One connection against eight, on a busy mirror, for small files, short ranges and refusals. They were within 4%.
- One caller with 1.2 million counts, with 256 MB of memory too. 300,000 requests sent ahead. The extremes of the options, and a root folder replaced by a link to elsewhere.
- A caller at `::1`, slowed, marked and pardoned. IPv6 blocks beside IPv4 callers, odd spellings of blocks, an operator's line that was cut short, and 200 marks on a half-closed connection.

Not tried: several IPv6 callers, since loopback has only one such address, and a real link's delay and loss.

# Reviews

## 2027-01-09, at 90ba785

Everything here was seen on the built server, over loopback sockets, with the root on ext4.

### Bugs, worst first

**1. A file that's replaced by rename can get an old version back, so a resume mixes two files.**
- Input: publish `index` by writing `.tmp`, setting its time to 1700000000 and renaming it, as a sync does when upstream pins its times. First it's 200,000 `A`s. `STAT` it, and `GET` the first half. Publish 200,000 `B`s in the same way, and then `C`s. Send `GET V 100000 10 index` with the first version.
- Right answer: `ERR changed`. NOTES.md's rule 5 is "from one version of the file, or I'm told that I didn't", and the only exception that it gives is a write in place.
- What it did: sent `CCCCCCCCCC` with a good checksum. The first version came back in 20 of 20 trials. With `tar -x` of archives made with the same `--mtime`, one replacement was enough. `LIST` shows the same versions, so a copy that's kept by listing would stay stale.
- It also breaks rule 2. Twenty different 16 MiB releases, published that way, had two versions among them. A caller that fetched each once was `slowed repeated=234881024`.
- It takes the same size and time. With times from the real clock, 2,000 quick replacements had no version twice.

**2. One caller's second connection makes another's walk of the tree 14 times slower.**
- Input: `--rate 100000000`, a folder `big` of 30,000 files, and 5,000 folders `pool/N` of three files each. 127.0.1.1 sends all 5,000 `LIST pool/N` ahead on one connection. Meanwhile 127.0.2.1 asks for `LIST big` over and over.
- Right answer: a second or two, since the walker is one of two networks, and the same however many connections the other opens (SPEC.md, and rule 1).
- What it did: the walk took 0.6 s alone, 5 s if the other had one connection, and 71 s if it had two. So the walker had under 1% of its speed. Beside ten networks like that, it got 5.5 listings a second, which would make the walk 15 minutes.

**3. More connections get a lister more, even if it sends its requests ahead.**
- Input: `--rate 10000000`, and four other networks that each download a huge file. One caller keeps `LIST m` sent ahead, where `m` has 70 files.
- Right answer: as many listings on one connection as on 16. Rule 1 says so, and README.md says that one connection gets its share, and that sending ahead lifts its limits.
- What it did: 177 to 239 listings a second on one connection, and 341 to 362 on 16, in four pairs of runs. With a folder of three files and one rival it was 1,718 to 2,076 against about 2,395, and `STAT` got 2,384 on one connection.

### Known gaps, for the owner to decide

- **An honest resume can be slowed.** Bytes in flight count as sent. At `--rate 100000000`, a client fetched a 200 MiB file once. It asked for all the rest each time, read 256 KiB at about 13 MB/s, and lost its connection. It ended up `slowed`, though it never asked for a byte that it had. On a 100 MiB file, breaks after each 1 MiB gave no repetition.
- **A listing can end in `END` and miss an entry,** which the ticket's "Must hold" rules out. A loop swapped the root between two copies of one tree, and 6 to 7% of listings lacked a link that both had. With a millisecond between swaps, none of 2,000 did. A loop that exchanged a file with a folder lost that entry in 3%.
- **Links that dangle are slow to list while the sync writes to their folder.** 30,000 took 57 s with one write a second, and 6 s with none. While such a folder was being listed, another caller got 10 small listings a second, in place of 7,000.
- **Some repeaters are never slowed.** With `--max-counts 100`, ten fetches of 200 MiB gave `repeated=0`. Sixty fetches of 20 MiB, spread over 20 addresses of one /24, slowed nobody.
- **The marks can be published by mistake.** After a root that held the `--state` folder was swapped in, any caller could list and fetch `marks`, with the operators' names and reasons.

### Tried, and found right

- Names with each ASCII character and some odd Unicode, as files, folders and links to both. Links that loop, dangle, are too long, or lead to a socket, a device or /proc. Times from far in the past to far in the future. All of those on tmpfs too.
- 30,000 files, folders or links to either, in 0.3 to 2.6 s. Listings sent ahead on a half-closed connection. A folder swapped or moved away, descriptors running out, and SIGTERM, each partway through a listing.
- Downloads beside listers kept their rate. A crowd of stalled listings, with 32 to 512 MB of memory, didn't crash the server or free a slowed caller.
- The limits of `MARK`, IPv6 and 6to4 blocks, a wrong token, four operators at once and then a kill, and a marks file that was cut short.

Not tried: callers over IPv6, files that the server may not read, and real disk errors.

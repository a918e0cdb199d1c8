# Fair Shares at the Mirror

A TCP download server for a folder of files. It divides its bandwidth equally among networks, and then among each network's callers, however many connections they open. It keeps a fading count of how often each 1 MiB part of each file went to each caller, and a heavy repeater gets an eighth of a share. Whatever one caller leaves unused goes to the others, slowed or not. The operator can mark addresses that many machines share, and pardon callers.

## One connection is enough

A caller that asks again promptly gets its share on a busy mirror, whether or not it sends requests ahead. The server never waits for a request, so a connection that waits for each reply has two limits:
- It gets at most one reply for each round trip and pause of its own.
- If a rival's piece begins before its next request arrives, it waits for that piece, which is up to 64 KiB. So it can count on only one reply for each of its rivals' pieces. A full share of 4 KiB replies takes about 16 busy rivals, and with 4 it gets a little under a third of its share.

Sending requests ahead, or asking for larger ranges, lifts both limits. More connections lift them too, but never past the share. A connection that sends ahead loses nothing by a piece that begins while its request is being looked up. Where the server's core is the limit, and not its rate, it usually got nine tenths or more of what 16 did, and seven tenths at worst, for tiny listings at 400 MB/s.

Slowing a caller takes nothing from its neighbor's share, nor from its short requests if it asks again within the time that 8 KiB takes to send. A neighbor that takes longer, and waits for each reply, can get fewer replies than before:
- It misses the gap after each slowed piece. With one other rival, it gets 8 replies in place of 9.
- The rounds get shorter, and a caller that pauses for a whole round has to wait for the next. That cost 24% of its replies in the worst crowd that was tried.

Keep `--rate` under what one core can send, which was about 1.2 GB/s, or half of that while callers keep it busy with lookups. A server that's busy with those, or can't keep up with its rate, looks for new requests only once a millisecond.

## Lookups have shares too

Finding a file or listing a folder can take far longer than sending the reply. So the server times that work, and shares its time as it does its bytes: equally among networks and then callers, with an eighth for a slowed caller, and with whatever is unused going to the others. Sending gets half of the time whenever it wants that much. So slow names and large folders get nobody more than their share.

One call on the disk can't be interrupted, and everyone waits for it. Its caller then sits out for as long as it took, if others are looking things up too. After one of over 10 ms, as on a cold disk or in a tree that's hundreds of folders deep, all lookups rest for the time that it ran over, so that downloads catch up.

## When it's crowded

The server has places for as many connections as its memory and file descriptors allow, which was 1,269 with 4,096 descriptors. While under half of them are taken, everyone is let in. After that, those who hold the most are the first to be denied a free place:
- A caller that has no connection gets one if more places are free than its network holds.
- A caller that has some must also leave a quarter of the places free, and as many more as it holds itself.

Neither the network's connections nor the caller's count for more than an eighth of the places. So one caller can fill about half of them, and one network all but an eighth.

A caller that's denied a free place gets `ERR full`, unless it holds fewer than eight connections and another caller holds at least two more than it does. Then it's let in, and whoever holds the most has one connection put out, which is one that's waiting for a request if there is one. So nobody loses their last. The last sixteenth of the places is for connections that are closing, and is only given out when nobody can be put out instead.

A connection that's put out gets `ERR full` in place of its next piece or reply, and is closed. Its client has two seconds to read what it was sent. If it does, it has every piece that was counted, and fetching the rest uses none of its retries.

These limits remain:
- A connection that's put out or refused takes two seconds to close if its client keeps sending, or has stopped reading. So with 1,269 places, a crowded server can only be sure to handle about 30 new connections a second, or 79 at once. Beyond that a newcomer can get `ERR full`, and a smaller server handles fewer in proportion.
- Stet's listener has limits of its own, which come first and put nobody out. It refuses an address that holds half of the places once three quarters are taken, one that holds eight once seven eighths are, and everyone once all are. It counts connections that are closing.
- The listener takes an IPv6 /48 for one address. So once seven eighths of the places are taken, a /48 with eight connections gets no more, even for a caller that has none. One caller with half of the places keeps its /48 out from three quarters.

## Running it

    stet build
    mkdir -p tmp/files && echo "hello, mirror" > tmp/files/hello.txt
    export OPERATORS=olga:$(python3 -c 'import secrets; print(secrets.token_hex(16))')
    tmp/main --root tmp/files --rate 100000000 --listen 127.0.0.1:9000 --operator 127.0.0.1:9001 &

Once it's listening, in the same bash:

    exec 3<>/dev/tcp/127.0.0.1/9000
    echo "LIST /" >&3; head -n 2 <&3
    echo "STAT hello.txt" >&3; read -r _ size version <&3
    echo "GET $version 0 $size hello.txt" >&3; head -n 2 <&3

    exec 4<>/dev/tcp/127.0.0.1/9001
    printf 'AUTH %s\nWHY 127.0.0.1\n' "${OPERATORS#olga:}" >&4; head -n 3 <&4

| Option | Meaning |
|-|-|
| `--listen HOST:PORT` | Where callers connect. Don't put a proxy in front, or they all become one caller. |
| `--root FOLDER` | The files to serve. They may be changed while the server runs, and the folder may be a link. |
| `--rate BYTES` | Bytes per second in all. Set it a little under what the link carries, or the link does the sharing, by connection. |
| `--operator HOST:PORT` | Where operators connect, if anywhere. It needs `OPERATORS=name:token,…`. It has no TLS, so keep it on a private address. |
| `--state FOLDER` | Where marks are kept, if anywhere. It has to exist, be outside the root and be this server's alone. |
| `--network CIDR` | A block that counts as one network. It can be repeated, and the narrowest match wins. Other networks are /24s and /48s. |
| `--retries N` | How often each part may be fetched again without counting as repetition (2). |
| `--slow-after BYTES` | How much repetition slows a caller (64 MiB). |
| `--half-life TIME` | How often all counts are halved (6h). |
| `--max-counts N` | How many counts of parts are kept (1,000,000, which took 150 MB with short names). |

## The callers' protocol

Requests are lines, and are answered in order. A client can send several without waiting. A name is a path below the root, and runs to the end of the line.

| Request | Reply |
|-|-|
| `STAT name` | `FILE size version` |
| `GET version offset length name` | For each piece of the range in order, the line `DATA offset length sha256` and then that many bytes. A piece is at most 64 KiB, and the reply ends with the range's last byte. |
| `LIST folder` | `FILE size version name` or `FOLDER name` for each entry, in the order of their names' bytes, and then `END`. |

Symbolic links are followed, to files or folders, if they end at a plain file inside the root. The size and version are that file's own, so pointing a link at another file is like replacing it. Bytes are counted under the file's real name, which is its path below the root with no links in it, and that's the name in the evidence. A file is hidden if that name, or the one asked for, has a part that begins with a dot. A link that ends outside the root is `not_found`, and the log says that it was denied.

To resume, or to fetch in parallel, ask for the missing ranges with the same version. In place of a reply, or of the next piece or a listing's next line, a client may get `ERR` and one of these:

| Code | Meaning |
|-|-|
| `not_found` | There's no such file to serve, or folder to list. |
| `bad_range` | The range is empty, or isn't all inside the file. |
| `changed` | The file is no longer that version. Start again with `STAT`. |
| `unavailable` | The server couldn't read its disk, or couldn't finish a listing. Try later. |
| `bad_request`, `full` | The line wasn't a request, or there's no room for the connection, or it has been put out to make room. The server hangs up. |

### Versions

A version comes from a file's inode, size, modification time, change time (ctime) and number of hard links. Only the system can set a change time, so a replacement gets a new version even if the sync pins its size and times. A file that nobody touches keeps its version, across restarts too. **A version also changes with the file's owner, permissions, name or hard links,** though a range that has begun still finishes. Every version changed once, when change times became part of them.

These limits remain:
- A disk can't tell two files apart if they have the same inode, size and modification time, and were put in place within one tick of its clock. That's up to 10 ms on Linux before 6.13, and a second or two on a disk that keeps whole seconds. Nor can it if the clock is set back to that tick, or if it keeps no change time, as FAT doesn't.
- The sync has to replace files, and not write in place. A range that has begun notices such a write only by the file's size or modification time, and a long write can give one version two contents.

### Listings

    LIST pub/tools
    FILE 1048576 799e9fcffc243d99 editor 2.1.tar
    FOLDER old
    END

One slash at the end of the folder is ignored, so `LIST /` lists the root. A name is the entry's own, and is never quoted or cut. A listing has each file that `STAT` would find, with the same size and version, and each folder that `LIST` would. So a link is shown as what it leads to, and a client that walks the tree can meet a loop. A name is left out if it isn't UTF-8, or has a carriage return or a line feed. So is one with a private-use character from U+10FE80 to U+10FEFF, since in a request those stand for other bytes.

An entry that the sync adds or removes during a listing may be in it or not, and one that it replaces is shown as either version. So a listing doesn't chase dated or numbered files that are added ahead of it, and ends while the sync is still running. If the folder or the root is swapped, the rest comes from the new one, though names that only the new one has may be left out.

**A listing that ends in `END` misses nothing that belonged in it from start to finish.** One that can't be sure of that ends in `ERR unavailable`. That happens if:
- Its folder has **over 100,000 entries**, counting those that are left out. While the sync is writing there, it's counted up to 20 more times, and entries that come or go meanwhile may not count.
- Its folder is found to be gone partway, or the disk fails.
- Its folder has just changed, and 20 readings of it are spoiled because it, or a link or folder on the way to it, is swapped.
- An entry isn't found, and the way to it changes 20 times before the server can confirm that. The way is the root, and the links and folders from there to the entry or its target. A file at the end of it doesn't count.

The last two take a sync that keeps swapping the same thing with hardly a pause. Adding, replacing and removing files doesn't cause them, at any pace and however busy the mirror is, and nor does a link that dangles or loops.

The server can't hold the disk still, so it goes by change times. An entry is left out if they show that nothing on the way to it changed while its lookup failed, and a folder's names are taken if they show that it didn't change as it was read. They can't show that while the sync is writing there, or for a way that leaves the root or is absolute. It then takes 20 looks that see no link or folder replaced, and for a folder at least two whole readings. An entry takes 200 if its way leaves the root or is absolute, and a folder on it may have been moved away and back, which is also how one looks if the sync puts back its time. A sync could only hide a name by taking it out of sight and putting it back within every one of those. The root's file system has to keep a replaced name in its place while its folder is being read, as ext4 and tmpfs did. On one that moves it, a name that's replaced during both readings can slip past, and the server can't tell. On one that puts new names last, a reading ends only once it has caught up with the sync.

A listing is never repetition, but its bytes and its time are part of its caller's shares. On an idle server 30,000 files took 0.3 s, or 0.5 s with names of 255 bytes. For every 64 places, one listing can keep 2 MiB of names. A caller can have one of those listings at a time, and a network half of them. The others keep 96 KiB and read their folder more often, and took 0.4 s and 2.4 s, or 23 s for 100,000 of the longest names. While the sync is writing there, each of those readings is made two or three times, and the last took 50 s. A file that's removed before its line is made takes 20 looks, or about 0.4 ms.

## The operator's protocol

Send `AUTH token`, which is answered by `OK`, or by `ERR denied` and a close. Then `SLOWED` lists the slowed callers, and `WHY address` shows a caller's 100 most repeated parts, with a `REST` line for any others. Amounts are in bytes.

    WHY 192.0.2.7
    CALLER 192.0.2.7/32 slowed repeated=67108864 threshold=67108864
    PART 192.0.2.7/32 repeated=67108864 sent=70254592 allowed=3145728 offset=0 length=1048576 version=799e9fcffc243d99 name=index
    END

A name is shown as it is only if it's at most 63 ASCII letters, digits and `- _ . : /`. Any other is put in double quotes, as in `name="g++ notes"`. Inside them, quotes, backslashes, control characters, line separators and text direction marks are written as `\xhh`, bytes that aren't UTF-8 as `\x{hh}`, and other characters are left alone. A name of over 1,000 bytes is cut there, and ends in `...`.

The same lines, for the five worst parts, go to the log when a slowdown begins.

### Marks and pardons

A mark says that several machines share each address in a block, as behind a NAT. A pardon forgets all the counts of the callers in a block. Both take effect as soon as they're answered, even on downloads that are under way.

| Request | Reply |
|-|-|
| `MARK block machines time reason` | `OK`, and it replaces any mark on that same block. `ERR full` if it would be the 1,001st. |
| `UNMARK block` | `OK`, or `ERR not_found` if that block has no mark of its own. |
| `MARKS` | A `MARK` line for each, and `END`. IPv4 comes first, then by address, then the wider block. |
| `PARDON block reason` | `OK`. It leaves marks alone, and whoever goes on repeating is slowed again. |

A block is written as for `--network`, and a bare address means its caller. `machines` is 1 to 10,000. `time` is one word such as `90m` or `30d`, from a second to 3,650 days, or is `forever`. The reason is the rest of the line, 1 to 200 bytes. Any other line gets `ERR bad_request` and a close.

Each caller in a marked block is allowed `machines` times the usual allowance for every part, by the narrowest mark that holds it. Its share stays the same. When an allowance rises, the counts are judged afresh, so marking a slowed lab frees it. When it falls, each count loses the bytes between the two allowances, so the repetition stays as it was.

The mark that applies follows the `CALLER` line, in `WHY` and in the log of a slowdown. `until` is in UTC, or is `never`, and the reason is quoted as a name is.

    MARK 192.0.2.0/24 machines=30 until=2027-02-08T14:00:00Z by=olga reason="lab NAT"

The log has the same fields after `MARKED` when a mark is made, and after `EXPIRED` when it runs out, or at the next start if the server was down. It also has `UNMARKED block by=…`, and `PARDONED block by=… reason=…` followed by the `CALLER` line of each slowed caller that was cleared. A log that goes to a pipe drops lines once it's 1 MB behind, which a pardon of over 15,000 slowed callers can cause. One that goes to a file doesn't.

### Restarts

Marks are saved in the file `marks` in the `--state` folder, and counts aren't saved. `OK` means that a change to the marks is on the disk. If it can't be saved, or there's no `--state`, the reply is `ERR unavailable` and nothing changes. A disk can fail partway through a save, so the server then writes the old marks back, once a second until that works. If it stops before then, a restart may find the change that was refused.

The server exits with 2 if the folder is the root or inside it. That's checked only at the start, so don't later swap in a root that holds it. Give it a folder of its own, since the runtime won't follow a link from inside it to a root elsewhere. It exits with 1 if the folder is missing, if another server is still using it after five seconds, or if the file is damaged. It leaves a damaged file as it is, and removing that starts afresh.

## How sure it is

The proofs take one version of a file to mean one content. That's only tested, and "Versions" gives its limits.

### Shares

Proved of the scheduler. A turn's charge is its size, or 4 KiB if that's more, and eight times that for a slowed caller.
- Over any number of turns, a network that has a reply waiting at each of them never falls 642 KiB behind another in what it's charged for. Nor does such a caller fall 386 KiB behind a neighbor. That holds however many connections ask or hang up, and whoever is slowed meanwhile.
- Asking for a turn or hanging up changes nobody's credit. A turn is for its caller's oldest waiting reply, and is charged in full to that caller and its network, and to nobody else. No charge is over 65 KiB.
- A caller pays only if it has some credit. A network with none borrows only for a caller that already held its own, and only while it owes less than 128 KiB.
- A round gives the same credit to every network that's asking, or to every caller in a network that's asking. None of them is given more while one that's asking has credit to spend.
- Whoever isn't asking keeps their credit, up to one round's worth, and pays off a debt no faster than the others. They're forgotten only if they're offered more while they hold a full round's credit, and a network's callers are forgotten with it. Everyone is forgotten when nobody at all is waiting.
- The search for the next turn always ends, and finds one whenever a reply is waiting, slowed or not.

Proved of a connection: it asks for turns as the caller that its address was identified as, and each piece waits for a turn of its own, which was asked for at the piece's full size. So does each piece of a listing. A short reply's turn covers its line, whose length is checked on every call. Giving up its place leaves no turn behind.

Proved of lookups: the time of a `STAT`'s or a `GET`'s lookup is recorded, found or not, and against the connection's own caller. A connection is told that it needn't wait only while its caller owes less than 64 microseconds.

Only tested:
- Which caller and network an address is, that the scheduler is told each caller's real class, that a refusal waits for a turn, that the turn which the scheduler chose is the one that's given, and that it wakes its connection.
- The shares that callers really get. The bounds above say nothing of a caller that has no reply waiting, as between its requests or while its listing is being looked up. So all of "One connection is enough" is only tested.
- The rest of "Lookups have shares too", which uses a second copy of the scheduler. That includes that the time is measured and paid for correctly, that a listing's is recorded, and that sending gets its half.
- The rate, the gap after each piece, and which replies may go within that gap.

### Places

Proved of the rule that lets connections in:
- It refuses nobody while under half of the places are taken, and never a network's first connection.
- It refuses a caller that has no connection only if there are at least an eighth as many callers as places, and its own network holds as many places as are free.

Proved of putting connections out:
- A caller with fewer than eight connections is refused by the rule only if nobody holds two more than it does.
- Nobody loses their last place, and a new connection takes at most one. It does so only if half of the places are taken and its caller holds fewer than eight. The place is that of whoever holds the most, and at least two more, and is marked as waiting for a request if any of theirs is.
- A connection that's put out isn't left holding a turn, and checks that it has its place before it asks for one. However a download ends, it has tried to send each piece that was counted.

Only tested: the other limits in "When it's crowded", the number of places, which connections are marked as waiting, and that a connection which ends frees its place. So is all that a client sees of being put out, including that its pieces arrive and the two seconds, and that the listener lets newcomers through and ends nobody's connection to make room. The listener's limits on an address are as its documentation gives them, and haven't been tried with IPv6.

### Repetition

Proved:
- A caller that was sent no byte of a file's version more than 1 + retries times has no repetition and isn't slowed, however its ranges were cut and ordered, whatever anyone else fetched, and whatever was marked. Bytes count as sent even if a broken connection loses them, so a caller whose connection breaks very often can be slowed.
- A download counts each piece once, just before it sends it, against the connection's caller. Nothing else adds to the counts.
- Counting a piece adds just its bytes to that caller's count of its part. No count is lost by it, unless `--max-counts` is reached or memory is short. Forgetting never raises a count.
- A caller is slowed exactly while its counts' excess over its allowance is at the threshold or over. Fading halves every count or forgets it, and at least halves that excess.

Only tested: that counts fade once in each half-life, which ones are forgotten, and the bound on their memory. Repetition that's forgotten goes unnoticed, as it can when a caller goes round more parts than `--max-counts`.

### Marks and pardons

Proved:
- No change to the marks raises anyone's repetition, and unless a caller's allowance rises, its repetition stays exactly as it was. Each count loses just the bytes that were within the old allowance and are beyond the new one.
- Marking or unmarking a block changes that block's own mark, and no other.
- An operator's change takes effect only after the marks with that change have been given to a durable save, and it has returned. One that's refused isn't put in force.
- A pardon forgets every count of the callers in its block, and no other count or mark. It finds every slowed caller among them for the log, and no other.
- Only a connection whose token was accepted can mark, unmark or pardon.

The scheduler never sees a mark, so what's proved under "Shares" holds for marked callers too.

Only tested: parsing the requests, finding the narrowest mark and its number of machines, the limit of 1,000, when marks end, and the text of the replies and the log. So is all that happens on the disk: that the file holds what was saved, that it outlasts kills, power cuts and operators who act at once, that a refused change is taken out of it, and the checks at the start.

### Evidence

Proved:
- The piece that slows a caller yields evidence, and something is then logged.
- Evidence has the caller's real total, the mark that its allowance comes from, and its most repeated parts with their real counts, worst first and none twice. A slowed caller has at least one. The list behind `SLOWED` has every slowed caller, and no other.
- Evidence and that list are read only for the log, and for an operator's connection whose token the library's check has accepted.

Only tested: the text of the lines, that `WHY` looks up the caller that it names, and the library's check of a token.

### Files

Proved:
- A range is accepted exactly when it isn't empty and is inside the file. A `GET` that ends without an error has sent that range's pieces, once each and in order, from a file of the version that it named.
- Each piece's reply is made from the bytes that were read at its offset, and the file's size and modification time were checked after they were read.
- The files that are served are opened only through the root folder, and never if the name that's opened, or the one asked for, has a part beginning with a dot. A file is counted under the name by which the folder opened it.

Only tested: parsing a request, a reply's text and checksum, how versions are made, finding a name's real name, and that the library's folder follows no link, which is what keeps everything outside the root from being sent.

### Listings

Proved:
- A listing looks up its entries in the order of their names, and never comes back to one, however the folder changes.
- A large folder's names are taken in batches. Each batch begins where the last one ended, and every name in it is looked up.
- A folder is opened only through the root folder, and never by a hidden name.
- An entry that's looked up is left out only after a comparison of two ways to it has found the same links and folders, and either the same end or an end that isn't served.
- A listing is never counted as repetition.
- No piece of a listing ends partway through a line.

Only tested: that a listing misses nothing, whether or not the sync is running or the disk fails, that an ordinary sync never makes it unavailable or keeps it from ending, that the comparison notices a change, and which ends aren't served. So are which entries are left out, the text of the lines, that each line is sent once and in order, that `END` comes only after the last, the limit of 100,000, and the memory that listings take.

### Running the checks

Overflow of the byte counts is checked at run time. The gate is `stet prove --thorough` and `stet test --thorough --scripts`. The scripts in `test/` run the built server on real sockets, and need Python, Linux and a hard limit of at least 4,096 descriptors. Those in `slow/` are run by hand, with three cores free. `slow/lookups.py` measures the shares beside slow names and large folders at full speed. `slow/syncs.py` lists large folders on a busy mirror while the sync runs. `slow/fast_mirror.py` checks the gaps again at 250 MB/s. On a virtual machine whose host is busy, it says that it can't tell.

## The code

| In src/ | |
|-|-|
| main, downloads, operator | The options, and the loops for the two kinds of connection |
| commands | The operator's requests |
| protocol, ranges, shelf, callers | Requests and replies, pieces and parts, files and folders, and who an address is |
| way | Where a name's links lead, and whether anything on the way has changed |
| listing, window, horizon | The lines of a listing, the names that it holds at one time, and the new ones that it needn't chase |
| places | Who may connect when it's crowded, and who is put out |
| rota, turns, shifts | Who sends next, and whose lookup goes on |
| history, ledger, evidence | The counts, and who is slowed |
| marks, marking, mark_file | Which mark applies, how marks change and end, and the file that keeps them |
| sharing | The state that connections share, and the tasks that hand out the turns and close the sockets that have no place |
| proofs/ | The claims about whole runs of the scheduler and the ledger, and lemmas |

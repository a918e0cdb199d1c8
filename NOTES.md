# Notes

## Open questions
- **Who is a caller?** SPEC.md has no accounts, so a caller is an IPv4 address or an IPv6 /64. People behind one NAT are one caller: they divide one share, and if enough of them fetch the same file they are slowed together.
- **What is a "checked range"?** Here a range is checked against the file's size and version, and each piece of it carries a SHA-256 of the bytes that were read. The server has no list of published checksums, so a file that is already wrong on its disk is served as it is.
- **How many retries, how heavy, how slow?** SPEC.md gives no numbers. Ours are two retries, 64 MiB of repetition, counts that halve every six hours, and an eighth of a share.

## Rules that must always hold
1. Opening more connections never increases my share, and nor does reconnecting. More callers never increase a network's share.
2. Fetching a file once, in any order and with the allowed retries, never counts as repetition.
3. Capacity that others leave unused is offered to me, even if I'm slowed.
4. Someone who fetches the same bytes without end is slowed, but never cut off, and recovers after stopping.
5. I get exactly the bytes that I asked for, from one version of the file, or I'm told that I didn't.
6. Nobody is slowed without evidence that the operator can see, and only the operator can see it.
7. Nothing outside the mirror's folder is ever sent.

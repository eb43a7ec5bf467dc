# The protocol

Each message is one UDP datagram of at most 1,200 bytes. Numbers are big-endian, and `u32` means 32
bits. A `list` is a `u8` count followed by that many bytes. A malformed datagram is ignored.

## Requests
A request begins with `TDO1`, a `u64` session, a `u64` token and a letter for its kind. A client picks
a random session for each upload or command, and starts with any token.

| Kind | Fields | Meaning |
|-|-|-|
| `H` hello | `u8` bay, `u32` seconds until the truck leaves, `u32` size, 32 bytes of SHA-256, `list` truck, `list` file name | Offers a file |
| `C` chunk | `u64` round, `u8` slot, 1,024 bytes | One datagram of a burst. The file's last chunk is padded with zeros |
| `A` answer | `u64` round, `u8` 1 or 0 | Says whether the truck sent a burst in that round |
| `B` ask | `u8` bay | Asks for the report on the next bay after this one, starting from 0 |
| `O` ask what's owed | an *after* | Asks for up to 16 pages of the owed files that come after this one |
| `L` ask of a truck | `list` truck | Asks when that truck last had a file stored |
| `W` write off | `list` truck, `list` file name | Removes those of its files that were left unfinished. A repeat in the same session gets the same outcome |

## Replies
A reply begins with `TDO1`, the client's `u64` session and a letter for its kind.

| Kind | Fields | Meaning |
|-|-|-|
| `t` challenge | `u64` token | The request had the wrong token. Send it again with this one |
| `w` waiting | | The truck is in line. This is repeated about every two seconds. To a write-off, it says that the outcome will follow |
| `g` grant | `u64` round, `u8` mark, `u16` milliseconds, 32 × `u16` chunk index | A turn. The mark is 0 for regular, 1 for a trial and 2 for a retest |
| `r` roll call | `u64` round | Nothing was heard from the truck in its turn, or lately if its departure has passed. It has to answer, even if it wasn't granted that round |
| `s` stored | | The whole file is on disk |
| `n` refused | `u8` reason | 0 the bay is taken, 1 no room, 2 wrong hash, 3 couldn't save. Say hello again later |
| `b` bay | `u8` the bay that was asked with, and then a report unless there are no more bays | |
| `o` owed | an *after*, the *time* now, a `u8` count, and that many rows | The next three owed files. A page with fewer is the last |
| `l` last stored | `list` truck, and then an `i64` unless it has had no file stored | How many microseconds ago that was |
| `x` outcome | a `u64`, unless the write-off couldn't be saved | How many files were written off |

A report is a `u8` bay, a `u8` count of the turns that it missed among its latest 32, and four lists:
its latest losses alone, its latest in company (each out of 32), the bays that it conflicts with, and
those that it's kept from until a test settles whether they can share.

A *file* is the last four fields of a hello. An *after* is a `u8` 0 for the start, or 1 and a file. A
*time* is an `i64` of microseconds since 1970, by the depot's clock. A row is a file, a `u8` bay, the
time that its truck leaves, a `u8` percentage received and a `u8` state: 0 in line, 1 left unfinished,
2 out of touch, or 3 plus the reason for a refusal.

Owed files come in order of truck, name, size and hash. A client takes only the page that comes after
the last file that it has, so a page that's lost, late or repeated can't skip a file or list it twice.

## What a truck does
1. It says hello about once a second, until it's told to wait, is granted a turn or hears that the file is stored.
2. On a grant, it sends the 32 chunks in order, with slots from 0 to 31, spread evenly over the first
   three quarters of the turn. It sends nothing once the turn is over, counting from when it began.
   The depot works out that end from the first chunk that it hears, and waits for it or for slot 31
   before it grants another turn.
3. It ignores a grant for a round that's no later than one that it has already been granted or asked about.
4. A new token means that the server has restarted, and counts rounds from 1 again.
5. If it hears nothing for five seconds, it goes back to saying hello.

# Reviews

## 2027-01-09, of 7e4cfd4
Everything here was seen in the built programs, on loopback, each time on a fresh depot with the
default options unless others are named. Bad radios were played by a relay that drops chunks, as in
test/drowning.py, or by trucks written from PROTOCOL.md.

### Bugs
**1. After one bad turn, a truck on last call is drowned in every turn until it leaves.**
- *Input.* The server has `--last-call 5m`. t8 in bay 8 sends 16 MiB, leaving in 2h. Half a second
  later, t7 in bay 7 sends 3,276,800 bytes, leaving in 45s. Bay 7 loses all its chunks in any turn with
  bay 8. It also loses all of its tenth turn alone, just that once. Nothing else is lost.
- *Right answer.* t7's file is stored. It needs 100 turns, and there's time for over 350. Without
  `--last-call` it's stored in 14 seconds, with the conflict found, or in 25 if the bad turn is its
  first alone. With `--last-call` and no bad turn, it takes 14. A last call is there to get that file
  finished, and README.md's Limits say that a suspected pair stays apart during one.
- *What it did.* From the bad turn on, bay 8 was put in every one of bay 7's turns: 344 of its 355.
  `truck send` exited with 1 after 45 seconds, with 10% received, while t8, with two hours to spare,
  reached 68%. `truck bays` showed no trouble for bay 7, beside 12% lost alone and 100% in company.
- *Also.* The file is left unfinished too if the bad turn is the first alone, or if bay 8 drowns only
  90% of the chunks. So is a file of 100,000 bytes from a bay 7 that always loses 80% alone: 12%
  arrived in 45 seconds, where without `--last-call` it's stored in 22.

**2. README.md's remedy for a very weak bay stops the server from starting.**
- *Input.* `tmp/depot --listen 127.0.0.1:7300 --data data/map --files data/files --max-group 1`, as
  Limits advises under "A very weak bay's conflicts aren't found".
- *Right answer.* What README.md tells an operator to do works, and here gives each bay its turns alone.
- *What it did.* It printed `error: --max-group must be 2 to 255`, and exited with 2.

### For the owner to decide
These follow from rules or gaps that are written down, and can hurt a user. The first matters most.
- **When a whole shift is on last call, the option can lose files that would have arrived.** Eight trucks
  in bays 1 to 8 each send 8 MiB, leaving in 82, 84, … 96 seconds. No bay drowns another, but bay N
  loses half of its turn number 10 + 5N, once. Without `--last-call`, all eight are stored in 41
  seconds. With `--last-call 5m`, all 28 pairs came under suspicion, none was tested, and the trucks
  sent one at a time. Six left unfinished, five of them with under 30%. Should a suspicion be tested
  during a last call, at least when both of its trucks are on one?
- **A file that arrived whole isn't saved once the disk recovers.** With `--files` moved away, a truck
  sent all of its file and left. 25 seconds after the folder was put back, its row still said `100%`
  and `left unfinished`. The depot has the bytes, but only the truck's return would get them saved.
- **A short dropout costs a truck on last call much more.** After two seconds of hearing nothing, it had
  lost its place, and sat out about 38 more rounds before it said hello again.
- **A truck that sends the same bytes each day is reported as `nothing received`,** just after it was
  told `stored`, if the earlier copy is still in the folder.
- **Three bays that drown each other only all together** were never reported as more than `being
  tested`, and were put together in 12 of 185 rounds.
- **The two open questions in NOTES.md** are as they're described. A truck on last call that conflicts
  with an overdue one had 10 of 40 rounds, no more than a truck with two hours. A refused hello with a
  near departure began no last call.
- **Limits that the owner has settled** still hold. With 512 MiB under way, 1,000 bytes leaving in a
  minute get `no room`, last call or not. With replies 250 ms late, a truck uploads nothing. Anyone can
  write a file off.

### Tried, with nothing wrong
- Files of 0, 1, 1,023 to 1,025, 32,768 and 32,769 bytes, and 16 MiB. Names of 100 characters, a file
  through a link or a pipe, and the same file again.
- One file from three senders in two bays at once, with another truck wanting one of those bays.
- A kill during an upload, a stop with a file owed, a journal cut short (exit 4), and a second server on
  the same data or port.
- `--files` through a link, the same as `--data`, inside it and around it. Empty, short and oversized
  datagrams.
- A fleet file with CR LF, repeats or a byte order mark, `--since 0s`, and a write-off done twice.
- Nine odd values of `--last-call`, and the ticket's crowd, in which t7 had 100 of 100 rounds.

Not tried: a full disk, a power cut, a stop just after a failed save, a flood of hellos, and how long a
due retest waits among many bays.

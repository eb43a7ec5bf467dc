# Reviews

## 2027-01-09, of 7e4cfd4
Everything here was seen in the built programs, on loopback, each time on a fresh depot with the
default options unless others are named. Bad radios were played by a relay that drops chunks, as in
test/drowning.py, or by trucks written from PROTOCOL.md.

### Bugs
**1. After one bad turn, a truck on last call is drowned in every turn until it leaves.**
- *Input.* The server has `--last-call 5m`. t8 in bay 8 sends 16 MiB, leaving in 2h. Half a second
  later, t7 in bay 7 sends 3,276,800 bytes, leaving in 45s. Bay 7 loses all its chunks in any turn with
  bay 8. It also loses all of its tenth turn alone, just that once. Nothing else is lost.
- *Right answer.* t7's file is stored. It needs 100 turns, and there's time for over 350. Without
  `--last-call` it's stored in 14 seconds, with the conflict found, or in 25 if the bad turn is its
  first alone. With `--last-call` and no bad turn, it takes 14. A last call is there to get that file
  finished, and README.md's Limits say that a suspected pair stays apart during one.
- *What it did.* From the bad turn on, bay 8 was put in every one of bay 7's turns: 344 of its 355.
  `truck send` exited with 1 after 45 seconds, with 10% received, while t8, with two hours to spare,
  reached 68%. `truck bays` showed no trouble for bay 7, beside 12% lost alone and 100% in company.
- *Also.* The file is left unfinished too if the bad turn is the first alone, or if bay 8 drowns only
  90% of the chunks. So is a file of 100,000 bytes from a bay 7 that always loses 80% alone: 12%
  arrived in 45 seconds, where without `--last-call` it's stored in 22.

**2. README.md's remedy for a very weak bay stops the server from starting.**
- *Input.* `tmp/depot --listen 127.0.0.1:7300 --data data/map --files data/files --max-group 1`, as
  Limits advises under "A very weak bay's conflicts aren't found".
- *Right answer.* What README.md tells an operator to do works, and here gives each bay its turns alone.
- *What it did.* It printed `error: --max-group must be 2 to 255`, and exited with 2.

### For the owner to decide
These follow from rules or gaps that are written down, and can hurt a user. The first matters most.
- **When a whole shift is on last call, the option can lose files that would have arrived.** Eight trucks
  in bays 1 to 8 each send 8 MiB, leaving in 82, 84, … 96 seconds. No bay drowns another, but bay N
  loses half of its turn number 10 + 5N, once. Without `--last-call`, all eight are stored in 41
  seconds. With `--last-call 5m`, all 28 pairs came under suspicion, none was tested, and the trucks
  sent one at a time. Six left unfinished, five of them with under 30%. Should a suspicion be tested
  during a last call, at least when both of its trucks are on one?
- **A file that arrived whole isn't saved once the disk recovers.** With `--files` moved away, a truck
  sent all of its file and left. 25 seconds after the folder was put back, its row still said `100%`
  and `left unfinished`. The depot has the bytes, but only the truck's return would get them saved.
- **A short dropout costs a truck on last call much more.** After two seconds of hearing nothing, it had
  lost its place, and sat out about 38 more rounds before it said hello again.
- **A truck that sends the same bytes each day is reported as `nothing received`,** just after it was
  told `stored`, if the earlier copy is still in the folder.
- **Three bays that drown each other only all together** were never reported as more than `being
  tested`, and were put together in 12 of 185 rounds.
- **The two open questions in NOTES.md** are as they're described. A truck on last call that conflicts
  with an overdue one had 10 of 40 rounds, no more than a truck with two hours. A refused hello with a
  near departure began no last call.
- **Limits that the owner has settled** still hold. With 512 MiB under way, 1,000 bytes leaving in a
  minute get `no room`, last call or not. With replies 250 ms late, a truck uploads nothing. Anyone can
  write a file off.

### Tried, with nothing wrong
- Files of 0, 1, 1,023 to 1,025, 32,768 and 32,769 bytes, and 16 MiB. Names of 100 characters, a file
  through a link or a pipe, and the same file again.
- One file from three senders in two bays at once, with another truck wanting one of those bays.
- A kill during an upload, a stop with a file owed, a journal cut short (exit 4), and a second server on
  the same data or port.
- `--files` through a link, the same as `--data`, inside it and around it. Empty, short and oversized
  datagrams.
- A fleet file with CR LF, repeats or a byte order mark, `--since 0s`, and a write-off done twice.
- Nine odd values of `--last-call`, and the ticket's crowd, in which t7 had 100 of 100 rounds.

Not tried: a full disk, a power cut, a stop just after a failed save, a flood of hellos, and how long a
due retest waits among many bays.

## 2027-01-09, of 435ab75
A second review of the same code, which looked where the one above didn't: a slow network, trucks that
have left, radios that fade, and a failing disk. It used the built programs in the same way, and the
relay could also hold datagrams back. Nothing above was tried again, and README.md's list of what's
proved wasn't checked.

### Bugs
**1. With a round trip of 80 ms, a drowned bay's conflict is never found, and it uploads nothing.**
- *Input.* Every datagram takes 40 ms each way. t8 in bay 8 sends 16 MiB, leaving in 2h. Half a second
  later, t7 in bay 7 sends 1,000,000 bytes, leaving in 45s. Bay 7 loses all its chunks in any turn with
  bay 8. Nothing else is lost, so t7 gets every grant and roll call, and its answers reach the depot.
- *Right answer.* Bays 7 and 8 are found to conflict, and t7's file is stored. README.md asks only that
  `--turn-ms`, here 100, be above the longest round trip. At 70 or 76 ms the conflict is found and the
  file is stored in 7 seconds, and at 80 ms with no drowning it's stored in 6.
- *What it did.* All 56 of t7's turns were shared with bay 8, and it lost its place after every eight.
  `truck send` exited with 1 after 45 seconds, with 0% received, while t8 reached 49%. `truck bays` had
  no losses for bay 7 and no conflict, and said that it `misses its turns`, though it had missed none.
- *Also.* It's the same at 90 ms, with `--last-call 5m`, or if only the replies to bay 7 are late, by 80
  or 95 ms. If the two drown each other, t7's file is stored while t8 is out of line, with no conflict
  found. If the conflict was known before the delay began, its retest is repeated in every fourth
  round: with `--retest-after 10s` there were 41 in 40 seconds, where at 60 ms there were 3.

**2. After a shift leaves, the turns go to trucks that are gone, and a truck that's there gets almost none.**
- *Input.* The radios lose nothing. 120 trucks in bays 1 to 120 each send 4 MiB, leaving in 20s, and 114
  of them exit unfinished at that time. Then t200 in bay 200 sends 1,000,000 bytes, leaving in 60s, and
  another truck sends 1,000 bytes from bay 120, leaving in 300s.
- *Right answer.* Both files are stored within seconds. Nobody else is sending, and the depot was told
  when the others would leave. On an empty depot t200's file takes 3 seconds. NOTES.md gives a silent
  truck eight turns, but no owner would want those to cost the only truck that's sending its file.
- *What it did.* t200 had 1 of the next 206 rounds, and exited with 1 after 60 seconds. The other truck
  was told that its bay was taken, and its 1,000 bytes took 109 seconds. A minute after the shift had
  gone, `truck owed` still had 60 rows `in line`.
- *Also.* With a shift of 60, t200's file took 45 seconds, and with 30 it took 20.

### For the owner to decide
These follow from rules or gaps that are written down, and can hurt a user. The first matters most.
- **A bay that fades now and then can stay paired with the neighbor that drowns it, with no last call.**
  Take bug 1's two trucks with no delay, and give t7 3,276,800 bytes. If bay 7 also loses all of one turn
  in ten, at random, then in 3 of 11 runs the conflict wasn't found in 45 seconds, and the file was left
  unfinished. In 4 more, finding it took 15 to 24 seconds, and not 2. With a fade in its first turn alone
  and every eighth after, 330 of its 361 turns were with bay 8, 26% arrived, and `truck bays` showed no
  trouble beside 12% lost alone and 100% in company. README.md's Limits warn only of a bay that loses
  about 70% alone. Should such a pair be kept apart, or at least be shown as trouble?
- **Rare fades halve what the depot can carry.** Of 20 busy bays, none drowned another, but each lost
  half a burst in 2% of its turns. Suspicions built up, until one bay was `being tested` with 14 others.
  After 90 seconds a turn had 3.2 bays on average, where without the fades it had 8.
- **A due retest can wait far longer than the 100 rounds that README.md reports.** Bays 1 and 2
  conflicted, with `--retest-after 20s`, and 38 more busy bays had those fades and left sooner. In one
  run a retest was still to come about 1,000 rounds after it was due. In another, the second retest
  hadn't come when t1 finished its 16 MiB.
- **A file can be offered for a minute and never be listed as owed.** With `--turn-ms 2000`, a truck sent
  50 small files at once from one bay, leaving in 60s. 30 were stored and 12 were `left unfinished`. The
  other 8 were in neither the folder nor `truck owed`. With the default turn all 50 were stored in 10 seconds.
- **A stop just after the disk is mended forgets an owed file,** as Limits says. It was listed as `left
  unfinished` before the stop, and not after, and the server exited with 0.

### Tried, with nothing wrong
- A disk that refuses writes, played by a limit on file size, then mended, or followed by a kill. No
  truck was told `stored` wrongly, and the one that had stayed was confirmed afterward.
- `--data` moved, removed or replaced while the server ran. It went on, and logged that it couldn't save.
- 62 kills and stops during 66 uploads. Every file arrived exactly, with nothing else left in the folder.
- The server, and then a truck, paused for 0.2, 1 and 8 seconds among eight uploads.
- 970 files in three minutes with `--turn-ms 10`. Memory stayed at 29 MB, and `--data` under 4 MB.
- A flood of 16,000 hellos for new files beside an upload, which took 8 seconds and not 3.
- IPv6, `localhost`, stays of 900 ms and a year, and a hello with the latest departure that fits.
- Sending a folder, a missing file, one of 16 MiB and a byte, and one named `-x`. A fleet file that's
  missing, empty or a folder, and negative times.

Not tried: a power cut, a disk that's really full, a step of the clock, and a host with several addresses.

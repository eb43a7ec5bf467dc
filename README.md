# Trucks That Drown Each Other

Waste collection trucks upload the day's records by radio while they're parked at a depot. Some of the
parking places can't hear each other, so their trucks send at once and drown each other out. This
program collects the files all the same. Its server, `depot`, learns which places interfere and keeps
them apart. Its client, `truck`, uploads a file, or shows the office what's wrong and what's missing.

- A *bay* is a parking place, numbered from 1 to 255. Each has one upload at a time.
- A truck offers a file in a message called a *hello*, which also gives its bay and its departure. It's
  then *in line* until the file is stored. It's *overdue* once that departure has passed.
- A *turn* is a short time, 100 ms by default, in which a few chosen trucks may send. Each sends a
  *burst* of 32 datagrams, and those that don't arrive are its *loss*.
- A *round* is one turn and the *roll call* after it, which asks any truck that wasn't heard if it sent.
- Two bays *conflict* if one is found to drown the other. The *map* is all that the server knows of the bays.
- A *test* is a turn that's held to find something out, for one bay alone or for a pair. A *retest*
  checks whether a conflict is still there.

## Running it
Build the two programs, and start the server:

    stet build -o tmp/depot
    stet build src/truck/main.stet -o tmp/truck
    tmp/depot --listen 127.0.0.1:7300 --data data/map --files data/files

In another terminal, upload a file as truck t12, and then look at the bays:

    tmp/truck send SPEC.md --depot 127.0.0.1:7300 --truck t12 --bay 4 --leaves-in 45m
    tmp/truck bays --depot 127.0.0.1:7300

The first command prints `stored SPEC.md`, and the file is then in data/files, with the truck's name and
part of its hash in front of its own. Stop the server with Ctrl-C. `tmp/depot --help` lists its other
options. There's no sign-in, so listen only on the depot's own network.

To watch it learn, run six trucks through simulated bad radios. That takes about 20 seconds.

    PROGRAM=tmp/depot BIN=tmp PORT=7301 test/drowning.py

It prints a table like this one, which is what `truck bays` shows:

    Bay  Lost alone  In company  Missed  Trouble
      1          2%          1%       0  conflicts with 2
      2          2%          4%       0  conflicts with 1
      3          4%          2%       0  conflicts with 4
      4           -          1%       0  conflicts with 3
      6         51%         48%       0  weak by itself
      5           -          2%       0

### Warnings and exit codes
On its first start, the server logs three warnings, none of which means that anything has failed.
- `the data folder has no store` and `a new empty one was created` both say that `--data` was empty.
  On a later start they'd mean a wrong path or a missing disk. So from then on, set `DATA_THERE=1` in
  the environment, and the server will refuse to start without its data.
- `the server doesn't know of any backup` says that nothing is known to copy `--data` to another
  machine. It comes at every start. If you need no backup, or make your own, set `BACKUP_SENT=none`.

| Exit code | Why the server ended |
|-|-|
| 0 | It was told to stop. The code is 143 instead if that interrupted a save |
| 2 | An option is wrong, `DATA_THERE` is set and there's no data, or this release can't use the data |
| 3 | Another server is using the same `--data` |
| 4 | The data is damaged. The server leaves it as it is |
| 101, 102 | It met a bug, or ran out of memory |
| 1 | Anything else failed, such as listening on the port |

### Seeing what's still owed
A file is *owed* from when the depot first answers its hello until it's stored or written off. A newer
file of the same name doesn't settle it. Here t7 leaves too soon for its file, and the office gives up
on it:

    head -c 5000000 /dev/zero > tmp/day.csv
    tmp/truck send tmp/day.csv --depot 127.0.0.1:7300 --truck t7 --bay 3 --leaves-in 2s
    sleep 5
    tmp/truck owed --depot 127.0.0.1:7300
    tmp/truck write-off --depot 127.0.0.1:7300 --truck t7 --file day.csv

`truck owed` prints a row like this for each file, with the earliest departure first:

    Truck  File     Bay  Received  Leaves  State
    t7     day.csv    3       13%  6s ago  left unfinished

| State | Meaning (the first that applies is shown) |
|-|-|
| `in line` | The file is getting its turns |
| `left unfinished` | Its departure has passed |
| `bay taken`, `no room`, `damaged`, `couldn't save` | Its last answer since the server started was that refusal |
| `out of touch` | None of those applies |

To notice trucks that never called, add `--fleet` and a file with one truck's name on each line. A truck
with no row, and no file stored within `--since` (24h), is then shown as `nothing received`. The command
exits with 3 if a row says that or `left unfinished`, with 2 for a bad option or fleet file, with 1 if
the depot doesn't answer, and otherwise with 0.

`truck write-off` removes only rows that are `left unfinished`, and prints how many it removed. It exits
with 1 if there were none, or if the change couldn't be saved.

### Hurrying the trucks that are about to leave
If you start the server with `--last-call 5m`, a truck in line is *on last call* for the five minutes
before its departure, and is chosen ahead of those with time to spare. The server logs that, as `last
call for FILE from TRUCK in bay N`. While no truck is on last call, the option changes nothing.

## How it works
Of every four rounds, two are led by the truck that leaves soonest, and one by the truck that has waited
longest. The fourth goes to a test if one is needed. Bays that can share with the leader fill the turn,
up to `--max-group`, and each truck sends only the parts of its file that are still missing.

A bay that loses far more in company than alone puts its neighbors under *suspicion*. Tests then compare
its turns beside each neighbor with its turns alone, and only those can show a conflict. A conflict is
retested after `--retest-after`, or sooner if the bay loses as much alone. A radio may also *fade*, and
lose a turn with nobody's help. That excuses its neighbors from blame, but if it keeps losing beside them
it's *kept apart* from them all the same. `truck bays` shows a pair that's under suspicion or kept apart
as `being tested`. NOTES.md has the exact rules, and PROTOCOL.md has the messages.

## Limits
**Uploads**
- With 512 MiB of files under way, a truck is refused however soon it leaves. Keep files small, or have
  the trucks with large files and time to spare start later.
- A bay has only one hello answered in each round. With `--turn-ms 2000`, 9 of 50 files that were offered
  at once from one bay were neither stored nor owed.
- A grant of a turn doesn't say when it expires, so one that's held up can make a truck send in another's
  turn, or upload nothing. Set `--turn-ms` above the network's longest round trip.
- A truck that sends bytes which are already in the folder is told `stored`, but can still show as
  `nothing received`.
- Anyone who can reach the port can upload under any name, occupy bays, fill the disk and the list of
  owed files, read the reports and write files off. 255 hellos for a stored file of 16 MiB hold up all
  turns for over three seconds. Keep strangers out with a firewall.

**Radios**
- Bad luck can keep or clear a conflict wrongly. A fade during a retest keeps one that isn't real, and
  fades in five of a bay's last eight turns alone can clear one that is.
- A bay that loses about 70% alone can't lose enough more to show a conflict, so a neighbor that drowns
  it is called compatible. Mend its radio or park elsewhere. Until then, `--max-group 1` gives every bay
  its turns alone, though no pair is then tested or retested.
- A bay that fades isn't kept from a neighbor that spoils five or fewer of every eight shared turns, or
  while it has faded in more than half of its recent turns alone. Its real conflict may never be found,
  and the pair's tests can then take every fourth round.
- Fades also keep harmless bays apart. Among 20 busy bays that lost half a burst in 2% of their turns,
  the average turn fell from 8 bays to about 3.4. Among 12, one that faded in half its turns cost the
  depot a tenth of what it carried.
- A retest that's due waits among the other tests, with no bound. Among 40 busy bays, of which 38 lost
  half a burst in 2% of their turns, one waited over 1,000 rounds. The pair still has its turns apart
  meanwhile. To hurry it, upload from just those two bays at a quiet time.

**Last call**
- While any truck is on last call, no other is tested or measured alone, and pairs in question stay
  apart. Keep `--last-call` short enough that the depot has busy times with nobody on it.
- An overdue truck leaves soonest, so it leads every second round. If it conflicts with one on last call,
  that one is sure of only one round in four. Have the overdue truck send again with its real departure.

**The disk**
- `--files` isn't made again if it's moved away, since that could hide a missing disk. Trucks are told
  that their files couldn't be saved until you put it back. So collect the files, and leave the folder.
- A whole file that couldn't be saved is saved only if its truck calls again.
- A save of the map or of what's owed that has failed isn't tried once more at a stop. After mending the
  disk, wait twenty seconds, and see that "couldn't save" is no longer logged, before you stop the server.
- Earlier releases may not open this one's `--data`. Copy the folder before you upgrade.

## What's proved
`stet prove` shows that these hold for every input, from the requests that the server has decoded to
the replies that it encodes and its calls to save. They trust Stet's own storage to keep what's saved.
None says that the map is right about the radios, or that a turn gets any of a file through.

- **Turns.** Bays known to conflict never share a turn, unless it's a marked retest of just the two that
  is due. A pair that's kept apart shares only a test of the two, and no turn has more than `--max-group`
  bays. Just the planned trucks are granted a turn, and the next isn't granted until its time is up.
  `truck send` sends only for a grant that it doesn't know to be past, and stops when the time is up.
- **Blame.** A loss is measured only for a bay that's known to have sent, from its own burst in that
  round. A pair is found to conflict only if one bay lost at least 8 datagrams more, in each of three
  turns with just the other, than in a later turn alone and in all of its last eight. If that bay later
  loses about as much alone, the pair is due a retest at once. It's cleared only by two retests in a
  row in which neither bay lost 8 more than it usually does alone.
- **Tests.** A pair is called compatible only after a shared turn in which neither lost 8 more than in
  its worst recent turn alone. While a waiting pair is under suspicion, kept apart or due a retest, or a
  waiting bay is due a turn alone, every fourth round goes to a test, though it may be another. During a
  last call that holds among the trucks on it, and with `--max-group 1` it doesn't hold.
- **Waiting.** A truck that joins the line, or has had a turn, gets its next within four rounds for each
  truck then in line. Every second round has a truck that leaves no later than any other, by the hellos
  that were let in. The line refuses a truck only if its bay is taken or there's no room for its file.
- **Leaving.** A truck loses its place only by finishing, by moving, or by silence. Silence ends it just
  when the truck misses its eighth turn in a row, or a roll call after 40 turns' time overdue and
  unheard. From 20 turns' time, it's in every round's roll.
- **Last call.** A truck is on it only while it's in line and within that time before its departure. It
  then sits a round out only for a test of trucks on last call, or because those ahead of it fill the turn,
  or one of them isn't known to be compatible with it. Only the round's leader, and trucks on last call
  that leave no later, are ahead of it.
- **Storing.** A truck is told `stored` only once its file is durably in the folder, and only that reply
  makes `truck send` say so. The file's size and SHA-256 are checked against the hello each time. What a
  turn teaches is saved before the next is granted, or, if a save has failed, is part of each later one.
- **What's owed.** A truck that's told to wait or is refused owes its file, unless it's in the folder
  already, and saving that is tried before the answer. A file stops being owed just when it's stored, is
  found in the folder or is written off. A page of the listing skips no owed file. A write-off removes just
  the named files that were left unfinished, only once that's saved, and nothing more if it's repeated
  while the server runs. Neither listing nor writing off changes the line, the map or a stored file.
- **Carrying on.** The server's rounds end only if it's told to stop or its socket really fails. A truck
  that has read its file gives up only when it's time to leave, its socket really fails, or the depot asks
  for more than the file has. Neither program's own code can panic, except by overflowing a counter or at
  one of the three `panic` calls in the truck's.

## What's only tested
The radios in every test are models. The program hasn't been tried on real ones.

- The tests show that real conflicts are found, that weak or fading bays get nobody blamed, and that a bay
  which keeps losing is kept apart and later let back. These results are statistical.
- They check that a due retest or turn alone is given, that no retest comes early without cause, what a
  retest adds to the evidence for a conflict, and that a mended bay is no longer called weak.
- They check that a hello leads to a place in line, that an unheard truck gets a roll call, and that uploads
  finish. With any round trip below `--turn-ms`, answers count, no truck sends in the next turn, and lateness
  isn't taken for loss. Up to 254 trucks that leave together are out of line within ten seconds.
- They check that the options and the time reach the rules, that a refused hello's departure is noted, and how
  ties are broken. Of a last call, they check its log line, when an untested pair keeps a truck out, and that
  turns are as usual while nobody is on it.
- They check that stored files, the map, what's owed and write-offs outlast kills, power cuts and a full disk,
  that a failed save is tried again, that no stored file is replaced by another, and that earlier releases'
  data opens.
- They check the messages' bytes and tokens, the files' paths, the tables, `--fleet`, the rest of the client,
  and most exit codes. They also run all 255 bays, the largest file, 10,000 owed files and a flood
  of datagrams.

## Working on it
`stet test` runs the tests, and `--scripts` adds those in test/, which use the built programs.

| To change | Look in src/ at |
|-|-|
| What's learned from losses | history, links and radio_map |
| Who sends in a round | line, planner and group |
| Who has a place, and who loses it | depot, depot/roll and visit |
| The server's loop and its answers | station, the files in station/, desk and gate |
| What's owed, and what's saved | ledger, books, archive, map_saver and state |
| The client | truck/ |

A test of the whole server starts it with `with_depot`, from src/harness/scene.tests. It then plays trucks
in one of three ways, whose helpers are in the same folder. The scripts share test/harness.py.

| Use | When the test needs |
|-|-|
| `send`, `office` and `owed`, in commands.tests | The real `truck` program |
| `Radio`, in radio.tests | To write each datagram, or to step through the rounds |
| `Shift`, in shift.tests | Many trucks that act by themselves, and lose what it says |

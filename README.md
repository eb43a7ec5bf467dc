# Trucks That Drown Each Other

A UDP server that collects files from waste collection trucks at a depot whose radios interfere. It
grants short turns, learns which bays drown each other, and lets compatible bays send together. A
client, `truck`, uploads a file, shows which bays are troublesome, or lists the files still owed.

## Running it
Build the two programs, and start the server:

    stet build -o tmp/depot
    stet build src/truck/main.stet -o tmp/truck
    tmp/depot --listen 127.0.0.1:7300 --data data/map --files data/files

In another terminal:

    tmp/truck send SPEC.md --depot 127.0.0.1:7300 --truck t12 --bay 4 --leaves-in 45m
    tmp/truck bays --depot 127.0.0.1:7300

The file arrives as `data/files/t12_HASH_SPEC.md`. `tmp/depot --help` has the options for the length
of a turn (100 ms), the size of a group (8) and the time between retests (an hour). There's no
sign-in, so listen only on the depot's own network.

To watch it learn, run six trucks through simulated bad radios. That takes about 20 seconds, and
prints a table like this one:

    PROGRAM=tmp/depot BIN=tmp PORT=7301 test/drowning.py

    Bay  Lost alone  In company  Missed  Trouble
      1          2%          1%       0  conflicts with 2
      2          2%          4%       0  conflicts with 1
      3          4%          2%       0  conflicts with 4
      4           -          1%       0  conflicts with 3
      6         51%         48%       0  weak by itself
      5           -          2%       0

## Last call
    tmp/depot --listen 127.0.0.1:7300 --data data/map --files data/files --last-call 5m

A truck is *on last call* while it's in line and its departure, by its latest answered hello, is still
to come and at most that far off. That's decided as each round begins. Without the option, or with
`0s`, nobody ever is. A value that isn't a length of time makes the server exit with 2.

Trucks on last call are chosen ahead of those with time to spare, the soonest first, and take the round
that would have gone to a test, unless every truck in the test is on last call. Others fill the rest of
the turn, up to `--max-group`. Two trucks still come before them, so that nobody starves: the one that
has waited longest, in every fourth round, and the one that leaves soonest, in every second, even if its
departure has passed. A truck on last call sits a round out only for such a test, or if it can't share
with those chosen before it, or they fill the turn.

The server logs `last call for FILE from TRUCK in bay N` once each time that an upload comes onto last
call. `truck owed` still shows it as `in line`.

## What's still owed
A file is owed from when the depot first tells its truck to wait, or refuses it, until it's stored or
written off. A newer file of the same name doesn't settle an older one.

    tmp/truck owed --depot 127.0.0.1:7300 --fleet fleet.txt

    Truck  File      Bay  Received  Leaves  State
    t7     day.csv     3       32%  3h ago  left unfinished
    t2     bins.csv    4        0%  in 10m  bay taken
    t1     day.csv     4       80%  in 30m  in line
    t4     -           -         -       -  nothing received

The earliest departure comes first. *Bay* and *Leaves* are from the file's latest answered hello, and
*Received* is what the depot holds now, which a restart loses. *State* is the first that applies:

| State | Meaning |
|-|-|
| `in line` | The file is getting its turns |
| `left unfinished` | Its departure has passed |
| `bay taken`, `no room`, `damaged`, `couldn't save` | That refusal was its last answer since the server started |
| `out of touch` | None of those |

`--fleet` is optional, and names a file with one expected truck on each line. A truck that has no row,
and has had no file stored within `--since` (24h), gets a row that says `nothing received`. The exit
code is 3 if any row says that or `left unfinished`, 2 for a bad option or fleet file, 1 if the depot
doesn't answer, and otherwise 0.

    tmp/truck write-off --depot 127.0.0.1:7300 --truck t7 --file day.csv

That removes t7's rows for day.csv which are `left unfinished`, and prints how many there were. It
exits with 1 if there were none, or if it couldn't be saved. The server logs each one.

## How it works
- **Turns.** In each round, every truck in the chosen group sends 32 datagrams, with just the chunks
  that are still missing. One that isn't heard is asked afterward whether it sent, so that a lost
  grant isn't taken for drowning, and has a whole turn to answer. One that's heard to have begun late
  is waited for. PROTOCOL.md has the messages.
- **Leaving.** A truck loses its place after eight silent turns in a row. Past its departure it's also
  asked whether it's still there, even when it has no turn, and loses its place after about four seconds
  of silence (40 turns' time). One that stays and answers keeps it.
- **Blame** (src/history.stet, src/links.stet, src/radio_map.stet). A bay is *drowned* in a turn if it
  loses at least 8 datagrams more than in the worst of its last eight turns alone. That only raises a
  suspicion. The pair conflicts once the bay has been drowned in three turns with just that neighbor,
  each followed by a good turn alone.
- **Keeping apart.** One fade alone excuses any loss from blame, so a bay that fades has another rule.
  If it loses at least 8 more than its usual loss (see Clearing) in a shared turn, and has in six of its
  last eight, it's kept from the others in that turn. `truck bays` says `being tested with` them. Each
  pair shares again after a test of just the two in which the bay loses less than that, or once its
  usual loss has risen to match. None of this counts toward a conflict.
- **Retests.** A conflict rests on the least that its drowned bay lost in the turns that showed it,
  which include any retest that drowned it. If that bay later has a turn alone, and that least loss
  isn't at least 8 more than it lost in this turn, the pair is due a retest at once, even after a
  restart. Otherwise it's due after `--retest-after`. If a retest keeps the conflict, the next waits
  for `--retest-after`, or for another such turn alone.
- **Clearing.** A bay's *usual loss* is the middle one, by size, of its last eight turns alone, or of
  as many as it has had. Of two middle ones it's the lower, and with none it's 0. A retest, early or
  ordinary, drowns a bay if it loses at least 8 more than its usual loss, and is *good* if it drowns
  neither. The pair is kept apart until two good retests in a row clear it.
- **Bad luck** can still keep or clear a conflict wrongly, since no rule can always tell it from
  drowning. A fade during a retest keeps a conflict that isn't real, and fades in five of a bay's last
  eight turns alone can clear one that is.
- **Order** (src/line.stet, src/planner.stet). Of every four rounds, two are led by the truck that
  leaves soonest and one by the truck that has waited longest. The other goes to a test, if the map
  needs one, or else to the soonest again. The bays have first call on that test in rotation.
  Compatible bays join the leader, with at most one untested newcomer. Trucks on last call are the
  first to join, and one of them leads in place of any test that has other trucks.

src/depot.stet ties those rules together, src/ledger.stet keeps what's owed, and src/station.stet
runs both on the network and the disk.

## Limits
- **A full depot makes no room for an urgent truck.** With 512 MiB under way, a truck is refused
  however soon it leaves, and can leave without a turn. Keep files small, or have the trucks with
  large files and time to spare start later.
- **A very weak bay's conflicts aren't found.** One that loses about 70% alone can't lose 8 more of
  32, so a neighbor that drowns it is called compatible, and its uploads are slow. `truck bays` calls
  it weak by itself. Mend its radio or park elsewhere, and until then use `--max-group 1`. Every turn
  then has one bay, so no pair is tested or retested, and known conflicts stay on the map.
- **Fading can't always be told from drowning.** A bay that fades isn't kept from a neighbor that spoils
  five or fewer of every eight of its shared turns, or while it has faded in more than half of its
  recent turns alone, even if it has had just one. A bay that fades in many turns is at times kept from
  harmless neighbors: in simulations of 12 bays, one that faded in half its turns cost the depot a tenth
  of what it carried. And while a bay keeps fading, its real conflict may never be found. The pair then
  stays `being tested`, which can take every fourth round.
- **A grant doesn't say when it expires.** One that's held up for longer than a turn can make a truck
  send in a conflicting bay's turn, or upload nothing. Set `--turn-ms` above the network's longest
  round trip.
- **The map isn't saved once more at a stop.** If a save has failed in the last ten seconds, what was
  learned since the last good one is lost, and has to be found again. So is the record of an owed file
  that the disk refused. After mending the disk, wait twenty seconds, and see that "couldn't save" is
  no longer logged, before you stop the server.
- **`--files` isn't made again if it's moved away,** since that could hide a disk that's no longer
  mounted. Every truck is told that its file couldn't be saved. Put the folder back, or make a new
  one. To collect the files, move them and leave the folder.
- **Strangers aren't held off.** There's no sign-in, and 255 hellos for a stored file of 16 MiB hold
  up all turns for over three seconds, since it's read and hashed for each. Anyone can also add owed
  files, or write them off, and the depot remembers each without limit. Listen only on the depot's own
  network, or keep others from the port with a firewall.
- **A retest that's due waits among the other tests,** even if it's due early, and that wait has no
  bound. In simulations of 40 busy bays it was under 100 rounds. The pair still has its turns apart
  meanwhile. To hurry it, upload from just those two bays at a quiet time.
- **During a last call, only the trucks on it are tested.** Other suspicions aren't followed up, other
  conflicts aren't retested, and those pairs stay apart. Other bays aren't measured alone. Keep
  `--last-call` short enough that the depot has busy times with nobody on it.
- **An overdue truck can hold up one on last call.** It leaves soonest, so it leads every second round,
  and if the two conflict, the one on last call is sure of only one round in four. Have the overdue
  truck send again with its real departure, or park them apart.
- **Earlier releases may not open this one's `--data`.** Copy the folder before you upgrade, if you may
  want to go back.

## What's proved
The proofs about the server begin with the requests that it has decoded and let in, and end with
the replies that it encodes and the calls that it makes to save. They're about who is given a turn, and
what the map says. None says that the map is right about the radios, or that a turn gets any of a file
through.

**Turns**
- Bays known to conflict are never planned into one turn, unless it's marked as a retest, has nobody
  else, and is due. A regular turn has only bays that are known to be compatible. A pair that's kept
  apart for fading shares only a trial of just the two. No turn has more than `--max-group` bays.
- The trucks in the plan are sent a grant with its mark, and nobody else is. The next turn isn't
  granted until this one's time is up.
- `truck send` sends only for a grant, ignores one for a round that it knows to be past, stops when
  the turn's time is up by its own clock, and tells a roll call whether it began that round's burst.

**Learning**
- A chunk or an answer counts only for its own truck's burst, in its own round. Each bay that sent
  is measured once, by how many of its 32 datagrams weren't heard, and no other bay is. If it isn't
  known who sent, nobody is measured. Only the end of a round changes the map, by those measurements.
- What a bay loses alone is judged by just its last eight turns alone.
- A pair is never found to conflict unless one of the two lost at least 8 datagrams more, in each of
  three turns with just the other, than in a later turn alone and in all of its recent ones.
- A pair is found compatible only in a turn that it shared, in which neither bay lost 8 or more
  above the worst of its last eight turns alone. So while one of those lost 25 or more of 32, the bay
  can be called compatible with a neighbor that drowns it completely.
- If the bay that got a pair blamed later loses about as much alone, the pair is due a retest until it
  has had one. "About as much" is at most 7 fewer than in the best of those three turns.
- While a waiting pair is due a retest, under suspicion or kept apart, or a waiting bay is due a turn
  alone, every fourth round goes to a test, though it may be another. During a last call that holds
  among the trucks on it, and with `--max-group 1` it doesn't hold.
- A conflict is cleared by two retests in a row in which neither bay lost 8 or more above its usual
  loss, and by nothing else.

**Waiting**
- A truck that joins the line, or has had a turn, is promised its next within four rounds for each
  truck then in line, and no promise is put off or overdue.
- A truck loses its place only by finishing, moving to another bay, being silent for eight turns in a
  row, or leaving a roll call unanswered when 40 turns' time has passed since both its departure and
  the last round that heard it. The others keep their places when it does, and when a truck arrives or
  is refused.
- From 20 turns' time it's in every round's roll, and from 40 it does lose its place if it isn't heard.
  How long those rounds take is only tested.
- The line refuses a truck only if another upload has its bay, or its file would take those under
  way past 512 MiB. One that's refused is promised nothing, however soon it leaves.
- Every second round includes a truck that leaves no later than any other in line, by the hellos that
  were let in.

**Last call**
- A truck is on last call only if it's in line, and its departure is still to come and within the last
  call's time. With `0s`, nobody is. Every such truck is on last call, unless a later hello, which
  wasn't let in, gave a departure outside that time.
- During a last call, a truck on it loses a round to a test only if it's the one round in four, and
  every truck in the test is on last call. A retest never has any other truck.
- In any other round, only these can come ahead of a truck on last call: others on last call that leave
  no later, and the round's *leader*. That's the truck that has waited longest in every fourth round,
  and the one that leaves soonest in every second.
- It sits such a round out only if they fill the turn, or one of them isn't known to be compatible with
  it. With room for two, the soonest on last call sits out only if the leader conflicts with it, is
  suspected to, or is kept apart from it.
- All that's proved of turns and waiting holds during a last call too.

**Saving**
- A caller is told "stored" only after the file that it offered has been saved durably under that
  offer's path, or has been found there and its folder synced. The file's size and SHA-256 are
  checked against the offer each time. `truck send` takes a file for stored only on that reply, in
  its own session.
- Whatever a turn teaches is saved before the next is granted, unless a save has failed. It's then
  part of each later save, until one succeeds. A save puts just what the map says in the store's
  rows, and the server starts with just what the rows say. The store is trusted to keep them. A
  conflict that couldn't be saved is forgotten at a restart, and has to be found again.

**What's owed**
- A truck whose hello is answered with a wait or a refusal has its file in the ledger, unless it's
  refused while a whole copy is in the folder. Saving a newly owed file is tried before that answer.
- A file leaves the ledger only once it has been saved durably, or found in the folder and synced, or
  written off. One that's saved or found does leave, and takes no other with it.
- A change to an owed file's record is part of each save until one succeeds, and the server starts
  with just the owed files that the store's rows have. The store is trusted to keep them.
- A page of the listing has only owed files, in order, and skips none between its start and its end.
- A write-off removes just the files of that truck and name whose departure has passed and that aren't
  in line, and only once that's saved. While the server runs, a repeat gets the same outcome and
  removes nothing.
- Answering a request for a listing, or carrying out a write-off, doesn't change the line, the uploads
  or the map, and touches no file but the store's.

**Carrying on**
- Once it's listening, the server's rounds end only if it's told to stop or its socket really fails.
  Once a truck has read its file, it gives up only when it's time to leave, its socket really
  fails, or the depot asks for more than the file has. The depot plans no such request.
- Neither program's own code can panic, except by overflowing a counter, or at one of the three
  `panic` calls that are written in the truck's.

## What's only tested
- That real conflicts are found, and that bays which are weak, or fade at random, get nobody blamed.
  This is statistical: a run of bad luck can blame a pair, until its retests clear it. So is the test
  that a real conflict stands when its drowned bay also fades. A conflict isn't found if its drowned
  bay loses about 70% or more by itself, or during a last call unless both trucks are on it.
- That a bay which keeps losing in company is kept apart, when that ends, and that it then has turns
  away from the neighbor that drowns it.
- That a retest which is due gets a turn, which has no bound (see Limits). That no pair is put in
  doubt without cause, and what a retest adds to the losses that a conflict rests on.
- That `--last-call` and the time reach the planner, that turns are chosen as before while nobody is on
  last call, and the line in the log. That a refused hello's departure is noted, and how ties are
  broken. That an untested pair keeps a truck on last call out only if its turn would need two newcomers.
- That a hello leads to a place in line, that an unheard truck gets a roll call, and that uploads
  finish and are confirmed.
- That an answer counts with any round trip below `--turn-ms`, so that conflicts are still found. That
  at the default turn, up to 254 trucks that leave together are out of line within ten seconds, while
  one that stays and answers isn't. That the time and `--turn-ms` reach the rules for leaving.
- That a truck whose grants are up to a turn late doesn't send in the next turn, and that its
  lateness isn't counted as loss.
- That a bay which is due a turn alone gets it within four rounds for each truck, while the same
  trucks wait, and that the table stops calling a bay weak once its radio is mended. Both need nobody
  to be on last call.
- The messages' bytes, the tokens, the rest of the client and the table.
- How a file's path is spelled, and that a stored file isn't replaced by another with the same path.
- That the map and confirmed files outlast crashes, power cuts and a full disk, and that maps which
  earlier releases saved open with their conflicts, and still need two good retests.
- That owed files outlast kills and power cuts, that a failed save is tried again, and that a file
  which reached the folder just as the server was killed is found when it starts.
- That `truck owed` joins the pages so that each file appears once, and lists 10,000 within ten
  seconds. Its departures, percentages, states, order and exit codes, and all of `--fleet`.
- That a write-off's outcome is the same after a lost reply or a restart, and that it's logged.
- All 255 bays at once, the largest file, and uploading and stopping during a flood of datagrams.

The radios in every test are models. It hasn't been tried on real ones.

# Notes

## Open questions
None.

## Rules that must always hold
1. Bays known to conflict never share a turn, except in a marked retest.
2. A bay that loses just as much when alone doesn't get its neighbors blamed. If it does so only after
   they were, the pair doesn't wait for `--retest-after` to be tested again.
3. A conflict is cleared only by two retests in a row in which neither bay lost 8 or more above its
   usual loss.
4. A bay that keeps losing far more beside a neighbor than it usually does alone gets turns away from
   that neighbor. That isn't blame, and counts toward no conflict.
5. Every waiting truck receives a turn within a bounded number of rounds.
6. The truck that leaves soonest is favored.
7. A truck is on last call only within `--last-call` before its departure. While any truck is, a round
   goes to a test only if every truck in that test is on last call. A last call yields to rules 1, 5 and 6.
8. A truck whose answers reach the depot in time keeps its place, even after its departure. One that
   no longer answers has its eight turns before its departure. After it, at the default turn, it's out
   of line within ten seconds, however many left with it.
9. A truck is told that its file is stored only once the whole file is safely on disk, exactly as it
   was offered.
10. An owed file stays listed until it's safely stored or written off, through kills and power cuts,
    unless the disk refused its record. Once it's stored it isn't listed, even if the server is killed
    just then, so long as it stays in the folder.
11. Listing and writing off never change who gets a turn, what's known of the bays, or any stored file.
12. Neither program gives up, or reports a failed socket, unless its socket has really failed. The
    server goes on until it's told to stop, and an upload until it's time to leave.

## Other rules
**Uploads**
- A truck's bay and departure are believed. A hello gives the departure in whole seconds from now, so of
  two trucks that leave within a second of each other, either may be the one that's favored.
- A second upload in a bay waits until the bay is free.
- A file is at most 16 MiB. A truck's name and a file's are 1 to 100 of `A-Z a-z 0-9 . _ -`, and don't
  begin with a dot. In the log, a name is in quotes if it's longer than 63 characters.
- A file with the same name and new contents is stored beside the old one. One that's still in the
  folder unchanged is confirmed without being sent again. If two different files' trucks, hashes and
  names spell the same path, the one that's stored stays, and the other's truck is told that it couldn't
  be saved.
- `truck send` keeps trying until it's time to leave, even with no route to the depot or no address
  for its name, and then exits with 1. `truck bays` has no such time, so it says at once that the
  depot can't be reached, or after ten tries that it doesn't answer.

**Turns**
- The bays have first call on the round for tests in rotation. If no test is needed, the truck that leaves
  soonest leads it. A turn has one newcomer at most that's untested with the others.
- A truck that's heard to have begun its burst late is waited for.
- A roll call is sent three times at most, and the round waits a whole turn for an answer to the last.
  A turn teaches nothing about conflicts if one of its trucks is neither heard nor answers.
- A truck loses its place when it's silent for eight of its turns in a row. Past its departure, by its
  latest answered hello, it's also in every roll call once it has been silent for 20 turns' time, and from
  40 the first that it doesn't answer ends its place. A roll call outside its own turn never counts as a
  missed turn, and its answer starts the eight again. If it offers the same file again, from any bay, it
  carries on, unless the server has restarted or needed the room.
- Who is on last call is decided as each round begins, and with `--last-call 0s` nobody is. Those trucks
  join the leader first, the soonest first, and one of them leads in place of any test that has other
  trucks, or that would put an untested pair together. They're kept from bays under suspicion too, but
  any bay can be the turn's newcomer if that lets one more of them in. A refused hello can end a last call
  but never begins one, since both its departure and the one that the truck is in line by must be near
  enough. An upload's last call is logged if it wasn't on last call as the round before began, so a move
  to another bay doesn't log it again, but a restart does.
- A retest that's due, even by rule 2, waits while a last call leaves out one of its trucks, or while
  `--max-group` is 1. It then doesn't wait for `--retest-after`.

**The map**
- The map belongs to the bays and not the trucks, and is saved after each turn. If it can't be, turns
  go on, and saving is tried again every ten seconds.
- Only pairs are learned, so three bays that drown each other, though no two of them do, aren't found.
- A bay is *drowned* in a turn if it loses at least 8 more than in the worst of its last eight turns alone,
  which raises a suspicion. The pair conflicts once the bay has been drowned in three turns with just that
  neighbor, each followed by a good turn alone. Until it's settled, the pair shares only its tests.
- A bay's *usual loss* is the middle one, by size, of its last eight turns alone, or of as many as it has
  had. Of two middle ones it's the lower, and with none it's 0.
- By rule 4, a bay is kept from the others in a turn if it loses at least 8 more than its usual loss in
  that turn, and has in six of its last eight shared ones. Each pair shares again after a test of just the
  two in which the bay loses less than that, or once its usual loss has risen to match.
- A conflict rests on the least that its bay lost in the turns that showed it. At first those are the three
  that got the pair blamed, and only that bay counts, even if both were drowned. A retest joins them for
  each bay that loses 8 or more above its usual loss in it. If that least loss isn't at least 8 more than
  the bay loses in a later turn alone, the pair is due a retest at once, even after a restart. If a retest
  keeps the conflict, the next waits for `--retest-after`, or for another such turn alone.
- A good retest that was saved by a release which didn't judge by the usual loss doesn't count toward
  the two. The pair is due another at once.
- `truck bays` calls a bay weak if it lost 25% or more in its last eight turns alone, and says that it
  misses its turns if it missed 12 or more of its last 32. Bays with the most troubles come first. A weak
  bay that loses fewer than 8 datagrams in each of 32 turns in a row is given turns alone, until it's no
  longer weak or loses 8 again.

**What's owed**
- A file is its truck, name, size and hash. One that's offered again after a write-off is owed again,
  and one that's owed throughout a listing appears in it exactly once.
- That a file is owed is saved before its truck is answered. If it can't be, uploads go on, and saving
  is tried again every ten seconds, and whenever another file becomes owed or is stored.
- A stored file that's offered again while the folder can't be synced is refused, but isn't owed, by
  rule 10. If it can't even be read, the depot can't tell, so it's owed until the depot can read it.
- A row's bay and departure are from the file's latest answered hello, and what's received is what the depot
  holds now, which a restart loses.
- Departures are kept by the depot's clock, to the microsecond, and one has passed from its very moment.
- A truck's files count against `nothing received` from when the depot saved them, even if it was
  killed just then. Confirming a file doesn't count, and nor does one that an earlier release stored.
- A line of the fleet file that has only spaces is blank. One with spaces around a name is refused.
- A write-off waits for the turn under way to end, and is logged. The depot remembers its answer, so a
  request that's repeated gets the same one and removes no more. If it can't be saved, its files stay owed.
  A disk that reported a failure may still have kept it, so they can be gone if the server stops before
  its next good save.

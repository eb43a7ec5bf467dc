# Notes

## Open questions
None.

## Rules that must always hold
1. Bays known to conflict never share a turn, except in a marked retest.
2. A bay that loses just as much when alone doesn't get its neighbors blamed.
3. Every waiting truck receives a turn within a bounded number of rounds.
4. The truck that leaves soonest is favored.
5. A truck is told that its file is stored only once the whole file is safely on disk, exactly as it
   was offered.
6. Neither program gives up, or reports a failed socket, unless its socket has really failed. The
   server goes on until it's told to stop, and an upload until it's time to leave.
7. Once a blamed pair's drowned bay has lost just as much alone, the pair doesn't wait for
   `--retest-after` to be tested again.
8. A conflict is cleared only by two retests in a row in which neither bay lost 8 or more above its
   usual loss.
9. An owed file stays listed until it's safely stored or written off, through kills and power cuts,
   unless the disk refused its record.
10. A file isn't listed as owed once it's stored, even if the server is killed just then, so long as
    it stays in the folder.
11. Listing and writing off never change who gets a turn, what's known of the bays, or any stored file.
12. While no truck is on last call, turns are chosen just as they are without `--last-call`.
13. A truck is on last call only within `--last-call` before its departure.
14. A truck whose answers reach the depot in time isn't put out of line, even after its departure.
15. At the default turn, a truck that no longer answers is out of line within ten seconds after its
    departure, however many left with it. Before its departure, it has its eight turns.
16. During a last call, a round goes to a test only if every truck in that test is on last call.
17. A bay that keeps losing far more beside a neighbor than it usually does alone gets turns away from
    that neighbor. That isn't blame, and counts toward no conflict.

## Other rules
- There's no sign-in. Anyone who can reach the port can upload under any truck's name, occupy bays,
  fill the disk and the list of owed files, read the reports and write files off.
- A truck's bay and departure are believed.
- Only pairs are learned, so three bays that drown each other, though no two of them do, aren't
  found. The operator can limit how many bays share a turn, to 1 to 255.
- With `--max-group 1`, no round goes to a test. A retest that's due, even by rule 7, waits for a start
  with a larger group.
- A retest is one of the turns that showed a conflict, for each bay that it drowned. So it can lower
  that bay's least loss, and make either bay's turns alone count. Until then only the bay whose three
  turns got the pair blamed counts, even if both were drowned in them.
- Bays are numbered from 1 to 255, and each has one upload at a time. A second waits until it's free.
- A file is at most 16 MiB, and those under way add up to at most 512 MiB. Past that, a truck waits.
- A truck's name and a file's are 1 to 100 of `A-Z a-z 0-9 . _ -`, and don't begin with a dot.
- A file with the same name and new contents is stored beside the old one. One that's still in the
  folder unchanged is confirmed without being sent again.
- If two different files' trucks, hashes and names spell the same path, the one that's stored stays,
  and the other's truck is told that it couldn't be saved.
- A truck that's silent for eight of its turns in a row loses its place. If it offers the same file
  again, from any bay, it carries on, unless the server has restarted or needed the room.
- Past its departure, by its latest answered hello, a truck is in every roll call once it has been silent
  for 20 turns' time (2 seconds by default). From 40, the first that it doesn't answer ends its place.
  A roll call outside its own turn never counts as a missed turn, and its answer starts the eight again.
- A hello gives its departure in whole seconds from now, so of two trucks that leave within a second
  of each other, either may be the one that's favored.
- `truck send` keeps trying until it's time to leave, even with no route to the depot or no address
  for its name, and then exits with 1. `truck bays` has no such time, so it says at once that the
  depot can't be reached, or after ten tries that it doesn't answer.
- Bays under suspicion are kept apart, except in the turns that test them. A pair that's kept apart by
  rule 17 is treated the same, during a last call too, and is saved with the map.
- A conflict that was saved without the losses that it rests on waits for its ordinary retest.
- A good retest that was saved by a release which didn't judge by the usual loss doesn't count toward
  the two. The pair is due another at once.
- A roll call is sent three times at most, and the round waits a whole turn for an answer to the last.
- A turn teaches nothing about conflicts if one of its trucks is neither heard nor answers the roll call.
- A last call yields to rules 1, 3 and 4. The truck that has waited longest still leads every fourth
  round, and the one that leaves soonest every second, even if it's overdue. Trucks on last call come
  next.
- A refused hello can end a last call, but never begins one. The departure that was refused and the one
  that the truck is in line by must both be near enough.
- Trucks on last call are kept from bays under suspicion too, and their turn has one untested newcomer
  at most. That can be any of its bays, if it lets one more of them in.
- During a last call, a pair is tested, with its turns alone, only if both trucks are on it, and no round
  goes to putting an untested pair together. Any other retest that's due, even by rule 7, waits for the
  last calls to end, but not for `--retest-after`.
- An upload's last call is logged if it wasn't on last call as the round before began. So moving to
  another bay doesn't log it again, but a restart of the server does.
- In the log, a truck's name or a file's is in quotes if it's longer than 63 characters.
- The map belongs to the bays and not the trucks, and is saved after each turn. If it can't be, turns
  go on, and saving is tried again every ten seconds.
- The table calls a bay weak if it lost 25% or more in its last eight turns alone, and says that it
  misses its turns if it missed 12 or more of its last 32. Bays with the most troubles come first.
- A weak bay that loses fewer than 8 datagrams in each of 32 turns in a row is given turns alone,
  until it's no longer weak or loses 8 again.
- A file is its truck, name, size and hash. It's owed from when its truck is first told to wait or is
  refused, until it's stored or written off. One that's offered again after a write-off is owed again.
- That a file is owed is saved before its truck is answered. If it can't be, uploads go on, and saving
  is tried again every ten seconds, and whenever another file becomes owed or is stored.
- A stored file that's offered again while the folder can't be synced is refused, but isn't owed, by
  rule 10. If it can't even be read, the depot can't tell, so it's owed until the depot can read it.
- A file that's owed throughout a listing appears in it exactly once.
- Departures are kept by the depot's clock, to the microsecond, and one has passed from its very moment.
- A truck's files count against `nothing received` from when the depot saved them, even if it was
  killed just then. Confirming a file doesn't count, and nor does one that an earlier release stored.
- A line of the fleet file that has only spaces is blank. One with spaces around a name is refused.
- A write-off removes only rows that are `left unfinished`, and waits for the turn under way to end.
  The depot remembers its answer, so a request that's repeated gets the same one and removes no more.
- If a write-off can't be saved, its files stay owed. A disk that reported a failure may still have
  kept it, so they can be gone if the server stops before its next good save.

# Notes

## Open questions
None.

## Rules that must always hold
1. Bays known to conflict never share a turn, except in a marked retest.
2. A bay that loses just as much when alone doesn't get its neighbors blamed.
3. Every waiting truck receives a turn within a bounded number of rounds.
4. The truck that leaves soonest is favored.
5. A truck is told that its file is stored only once the whole file is safely on disk, exactly as it
   was offered.
6. Neither program gives up, or reports a failed socket, unless its socket has really failed. The
   server goes on until it's told to stop, and an upload until it's time to leave.
7. Once a blamed pair's drowned bay has lost just as much alone, the pair doesn't wait for
   `--retest-after` to be tested again.
8. A conflict is cleared only by two retests in a row in which neither bay lost 8 or more above its
   usual loss.

## Other rules
- There's no sign-in. Anyone who can reach the port can upload under any truck's name, occupy bays,
  fill the disk and read the report.
- A truck's bay and departure are believed.
- Only pairs are learned, so three bays that drown each other, though no two of them do, aren't
  found. The operator can limit how many bays share a turn.
- A retest is one of the turns that showed a conflict, for each bay that it drowned. So it can lower
  that bay's least loss, and make either bay's turns alone count. Until then only the bay whose three
  turns got the pair blamed counts, even if both were drowned in them.
- Bays are numbered from 1 to 255, and each has one upload at a time. A second waits until it's free.
- A file is at most 16 MiB, and those under way add up to at most 512 MiB. Past that, a truck waits.
- A truck's name and a file's are 1 to 100 of `A-Z a-z 0-9 . _ -`, and don't begin with a dot.
- A file with the same name and new contents is stored beside the old one. One that's still in the
  folder unchanged is confirmed without being sent again.
- If two different files' trucks, hashes and names spell the same path, the one that's stored stays,
  and the other's truck is told that it couldn't be saved.
- A truck that's silent for eight of its turns in a row loses its place. If it offers the same file
  again, from any bay, it carries on, unless the server has restarted or needed the room.
- A hello gives its departure in whole seconds from now, so of two trucks that leave within a second
  of each other, either may be the one that's favored.
- `truck send` keeps trying until it's time to leave, even with no route to the depot or no address
  for its name, and then exits with 1. `truck bays` has no such time, so it says at once that the
  depot can't be reached, or after ten tries that it doesn't answer.
- Bays under suspicion are kept apart, except in the turns that test them.
- A conflict that was saved without the losses that it rests on waits for its ordinary retest.
- A good retest that was saved by a release which didn't judge by the usual loss doesn't count toward
  the two. The pair is due another at once.
- A turn teaches nothing about conflicts if one of its trucks is neither heard nor answers the roll call.
- The map belongs to the bays and not the trucks, and is saved after each turn. If it can't be, turns
  go on, and saving is tried again every ten seconds.
- The table calls a bay weak if it lost 25% or more in its last eight turns alone, and says that it
  misses its turns if it missed 12 or more of its last 32. Bays with the most troubles come first.
- A weak bay that loses fewer than 8 datagrams in each of 32 turns in a row is given turns alone,
  until it's no longer weak or loses 8 again.

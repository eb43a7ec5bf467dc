# Notes

## Open questions
- **Who may upload?** The spec names no sign-in, so there is none. Anyone who can reach the port can
  upload under any truck's name, occupy bays, fill the disk and read the report.
- **How does the server know a truck's bay and departure?** It believes what the truck says.
- **What if three bays drown each other, though no two of them do?** The spec's map holds pairs, so
  this isn't learned. The operator can limit how many bays share a turn.

## Rules that must always hold
1. Bays known to conflict never share a turn, except in a marked retest.
2. A bay that loses just as much when alone doesn't get its neighbors blamed.
3. Every waiting truck receives a turn within a bounded number of rounds.
4. The truck that leaves soonest is favored.
5. A truck is told that its file is stored only once the whole file is safely on disk, exactly as it
   was offered.

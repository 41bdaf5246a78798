# Notes

## Open questions
- **Which approved file is the "latest"?** We take the one from the visit that happened last, and
  not the one that was approved last, so that approving a late upload can't bring back old
  settings. To go back on purpose, an engineer revokes the newer approval.
- **What if the controller is dead on arrival?** The spec has both files uploaded, so a visit with
  no "before" file is refused. The next visit is then compared with the last one that was recorded.
- **Do ignored regions belong to a model or to an intersection?** We assume a controller model,
  since that's what fixes a file's layout.

## Rules that must always hold
1. A difference that lies only in ignored regions never raises a finding.
2. Every other difference between what one technician left and the next one found raises a finding,
   with exactly the bytes that differ.
3. Visits are compared in the order they happened, whatever order they were uploaded in.
4. A finding is called a return to older settings, or another intersection's file, only if that
   file really was seen there earlier.
5. A replacement file is offered only if an engineer approved it for that intersection and that
   controller model, and it's the latest such file.
6. An upload that was acknowledged is never lost or altered, and sending it again doesn't record a
   second visit.
7. Only engineers decide what's ignored and what's approved, and nobody who isn't signed in sees
   anything.

# Notes

## Open questions about the spec

- **Does silence end "active"?** The spec gives no time limit, so it doesn't. A laptop that's offline
  may still be editing, and counts until an administrator retires or removes it.
- **Does checking in undo retirement?** Only if the installation has been upgraded, which means that
  it reports a behavior that it didn't have before. Otherwise a straggler that's still running would
  undo its own retirement. An administrator can also reinstate it.
- **May a requirement be lowered at all?** "Never silently" is taken to allow it in the open: an
  administrator releases a workbook's use and gives a reason, which is kept. Without that, no old
  behavior could ever stop being needed.
- **Does a correction stand in for the behavior that it corrects?** No. They give different answers,
  so a workbook that uses `ROUND@1` needs `ROUND@1`, even from an installation that has `ROUND@2`.

## Rules that must always hold

1. Nobody is told to write a formula that another active editor of the workspace can't calculate in
   the same way.
2. Once a workbook uses a behavior, its workspace requires it, until one of the customer's
   administrators releases it and leaves a record of who did so and why.
3. An installation that lacks something that a workspace requires is read-only there, and is told
   exactly what it lacks.
4. Starting to use a formula never locks an active editor out.
5. Those who are named as holding a function back are exactly the active editors who lack it.
6. The formula team is never told that a behavior is no longer needed while a workbook uses it, or
   while installations have no newer one to agree on.
7. No customer sees or changes another's data, and no installation speaks for another.

# Notes

## Rules that must always hold

1. Nobody is told to write a formula that another active editor of the workspace can't calculate in
   the same way.
2. Once a workbook uses a behavior, its workspace requires it, until one of the customer's
   administrators releases it and leaves a record of who did so and why.
3. An installation that lacks something that a workspace requires is read-only there, and is told
   exactly what it lacks.
4. Starting to use a formula never locks an active editor out.
5. Those who are named as holding a function back are exactly the active editors who lack it.
6. The formula team is never told that a behavior is no longer needed while a workbook uses it,
   while an open rollout names it, or while installations have no newer one to agree on.
7. No customer sees or changes another's data, and no installation speaks for another.
8. Only the formula team changes a quota, and doing so changes no use, no release and no other
   customer.
9. A check-in's `sequence` has to be higher than every one accepted from that installation, even
   before a restart, or it gets 409 `stale` and changes nothing. A refused check-in doesn't use up
   its number. One whose `sequence` is missing or null is never stale, and the highest stays.
10. The check-in that ends a retirement takes no function's newest enabled revision away from the
    other editors.
11. Enforcing a rollout, or adding workspaces to it afterwards, takes editing only from its
    stragglers, and only in workspaces that it covers. A change that would take editing away is
    refused if the whole rollout would have more stragglers than its `max_stragglers`. That isn't a
    running total: one that has upgraded or left makes room, and later arrivals may pass it.
12. While a rollout is enforced, every active editor of a covered workspace supports all its
    behaviors, whoever joins, rolls back or is reinstated.
13. A rollout's requirement ends only by a withdrawal that records who and why. So an enforced
    rollout can't drop a workspace, even one that's empty or has the same floor without it, and
    can't go from all workspaces back to a list. A withdrawal never lowers what a workbook or
    another enforced rollout requires.
14. Announcing a rollout, or changing its workspaces while it's only announced, changes nothing that
    anyone may write.
15. A rollout's id, name and behaviors never change, and a withdrawn rollout never changes at all.
16. No customer has more than 600 builds. A check-in that isn't stale gets 409 `quota` exactly if it
    would raise that number, and leave more than 600 for a rollback, or more than 500 for any other.
    It then changes nothing, and is still told exactly what the build that it sent `lacks` in each
    workspace that it named. Each has `read_only` as true, an empty `writable`, and nothing else.
17. A summary, in a check-in's answer or of a workspace, counts all the holdouts. It names the first
    ten of the full list, or all of them if there are fewer.

## Other rules

### Behaviors and workspaces

- A behavior is a name of up to 64 capitals, digits, dots and underscores that begins with a letter,
  then `@`, then a revision from 1 to 999999. A higher revision is newer.
- A correction doesn't stand in for the behavior that it corrects. A workbook that uses `ROUND@1`
  needs `ROUND@1`, even from an installation that has `ROUND@2`.
- A behavior that's sent in a check-in before it's published is remembered, and counts once it is.
- Every revision that all active editors share is writable, so an old workbook can keep its own.
- An editor that's offline stays active until an administrator retires or removes it.
- A workspace with no active editor has nothing enabled, and keeps its floor.
- Workspaces and workbooks need no creating, and belong to one customer. Any of its installations
  may join any workspace, since sharing is decided elsewhere.

### Check-ins and retirement

- A check-in replaces the last one, so leaving a workspace out leaves it.
- A check-in and a use ignore `idempotency-key`, and are judged afresh each time.
- An upgrade has a published behavior whose function the installation didn't have when it was
  retired, or had only in earlier revisions. One that had never checked in is compared with its
  first check-in.
- Whether a check-in ends a retirement goes by what's enabled with the installation still retired.
- `would_disable` is in the same order as `lacks`, and may be empty. `upcoming` is never empty.
  Each is left out where it doesn't apply.

### Rollouts

- A rollout takes 1 to 100 behaviors and 1 to 1,000 workspaces, counted before repeats are dropped.
  A null `workspaces` is the same as none. An unpublished behavior gets 409 `not_published`, which
  comes before `quota`.
- A straggler counts even if it's already read-only, and stays one after the rollout is enforced. A
  withdrawn rollout has no stragglers.
- Enforcing a rollout that isn't `announced` gets 409 `wrong_status`, however many stragglers it
  has. So does withdrawing a withdrawn one, or sending it any list of workspaces.
- Sending an open rollout the workspaces that it has, in any order, gets 200 and changes nothing.
  For any other list, `would_lower_floor` comes before `too_many_stragglers`.
- A rollout that was enforced before `max_stragglers` was stored counts as enforced with 0.

### Lists

- Installations, administrators and rollouts are listed in the order they were added, and so is
  `upcoming`. So are holdouts and stragglers, where a change of build between pages moves nobody.
- A rollout's behaviors and workspaces, and a straggler's, are in byte order.
- A list of uses or releases is saved whole or not at all. Releasing what isn't in use gets 409.
- The team's report counts viewers, and installations in no workspace, but not the retired. It's as
  of now, so a behavior can become needed again. It names no customer.

### Sizes and quotas

- Ids of customers, workspaces and workbooks have 1 to 100 letters, digits, dashes, dots and
  underscores, don't begin with a dot, and are compared exactly. A name has up to 200 bytes, and a
  reason up to 500.
- A request has at most 2,000 behaviors, and a check-in 100 workspaces, or it gets 400.
- The catalog holds 2,000 behaviors. A customer has up to 100,000 installations, 20 open rollouts,
  and 10,000 rollouts in all. Adding one past those gets 409 `quota`.
- A customer's builds are the different sets of supported behaviors among its installations,
  published or not. The set that a retired installation had when it was retired counts too.
- A customer's quota of uses is 1,000,000 until the formula team sets it, which it may do before the
  customer has an administrator, and to less than what's spent. It refuses only a list that would
  add a use, with 409 `quota` and word that the vendor can raise it.

# Notes

## Rules that must always hold

1. Nobody is told to write a formula that another active editor of the workspace can't calculate in
   the same way.
2. Once a workbook uses a behavior, its workspace requires it, until one of the customer's
   administrators releases it and leaves a record of who did so and why.
3. An installation that lacks something that a workspace requires is read-only there, and is told
   exactly what it lacks.
4. Starting to use a formula never locks an active editor out.
5. Those who are named as holding a function back are exactly the active editors who lack it.
6. The formula team is never told that a behavior is no longer needed while a workbook uses it, while
   an open rollout names it, or while installations have no newer one to agree on.
7. No customer sees or changes another's data, and no installation speaks for another.
8. Only the formula team changes a quota, and doing so changes no use, no release and no other
   customer.
9. A numbered check-in never replaces one from the same installation with a number as high, even
   after a restart.
10. The check-in that ends a retirement takes no function's newest enabled revision away from the
    other editors.
11. Announcing a rollout changes nothing that anyone may write. Enforcing one, or adding workspaces
    to it afterwards, takes editing only from its stragglers, and only in workspaces that it covers.
    Its `max_stragglers` limits the stragglers at each change that takes editing away. It isn't a
    running total, so one that has since upgraded or left makes room for another.
12. While a rollout is enforced, every active editor of a covered workspace supports all its
    behaviors, whoever joins, rolls back or is reinstated.
13. A rollout's requirement ends only by a withdrawal that records who and why, so an enforced
    rollout can't drop a workspace. A withdrawal never lowers what a workbook or another enforced
    rollout requires.
14. Changing the workspaces of a rollout that's only announced changes nothing that anyone may
    write.
15. A rollout's id, name and behaviors never change, and a withdrawn rollout never changes at all.
16. No customer has more than 600 builds, and while it has fewer, no rollback is refused for that
    quota.
17. A check-in that's refused for that quota changes nothing, and is still told exactly what it
    lacks.
18. A summary's holdouts are the first ten of the full list, or all of them if there are fewer.

## Other rules

- A behavior is a name of up to 64 capitals, digits, dots and underscores that begins with a letter,
  then `@`, then a revision from 1 to 999999. A higher revision is newer.
- A correction doesn't stand in for the behavior that it corrects. A workbook that uses `ROUND@1`
  needs `ROUND@1`, even from an installation that has `ROUND@2`.
- Silence doesn't end "active". An editor that's offline counts until an administrator retires or
  removes it.
- A workspace's floor is what its workbooks use, and the behaviors of each enforced rollout that
  covers it. It's lowered only in the open, when an administrator releases a workbook's use or
  withdraws a rollout, and gives a reason, which is kept.
- Only a published behavior is enabled. One that's reported earlier is remembered, and counts from
  when it's published. Nothing is ever unpublished.
- Every revision that all active editors share is writable, so an old workbook can keep its own.
- A workspace with no active editor has nothing enabled, and keeps its floor.
- An editor that meets the floor may join at any time, and so disable what no workbook uses yet.
- What's held back is, for each function, the newest published behavior that any active editor has,
  unless they all have it.
- A check-in or a workspace's summary counts all the holdouts, and names the first ten in order.
- A check-in replaces the last one, so leaving a workspace out leaves it.
- A check-in's `sequence` has to be higher than every one accepted from that installation, or it
  gets 409 `stale` and changes nothing. A refused check-in doesn't use up its number. One whose
  `sequence` is missing or null is taken whenever it arrives, and the highest stays.
- A check-in ends retirement exactly if it's an upgrade, asks to edit at least one workspace, and
  has the newest enabled revision of each enabled function in every one that it asks to edit. That's
  judged with it still retired. An administrator can also reinstate it.
- An upgrade has a published behavior whose function the installation didn't have when it was
  retired, or had only in earlier revisions. One that had never checked in is compared with its
  first check-in. Publishing ends no retirement by itself.
- While it stays retired, a check-in's answer has `would_disable` for each workspace that it asks to
  edit. That's the newest enabled revisions that it doesn't support, in the order of `lacks`, and
  may be empty. The field is absent everywhere else.
- Workspaces and workbooks need no creating, and belong to one customer. Any of its installations
  may join any workspace, since sharing is decided elsewhere.
- Ids of customers, workspaces and workbooks have 1 to 100 letters, digits, dashes, dots and
  underscores, don't begin with a dot, and are compared exactly. A name has up to 200 bytes, and a
  reason up to 500.
- Installations, administrators and rollouts are listed in the order they were added. So are
  holdouts and stragglers, where a change of build between two pages moves nobody.
- A list of uses or releases is saved whole or not at all. Releasing what isn't in use gets 409.
- The team's report counts viewers, and installations in no workspace, but not the retired. It's as
  of now, so a behavior can become needed again. It names no customer.
- A check-in and a use ignore `idempotency-key`, and are judged afresh each time.
- A request has at most 2,000 behaviors, and a check-in 100 workspaces, or it gets 400.
- The catalog holds 2,000 behaviors, and a customer has up to 100,000 installations. Past those, a
  write gets 409 `quota`.
- A customer's builds are the different sets of supported behaviors among its installations,
  published or not. The set that a retired installation had when it was retired counts too.
- A rollback is a check-in that leaves out a published behavior that the installation's last
  accepted one had. A check-in gets 409 `quota` exactly if it would raise its customer's number of
  builds, and leave more than 600 for a rollback, or more than 500 for any other. `stale` comes
  first.
- That refusal has `workspaces`, with each that the check-in named. Each has just `read_only` as
  true, an empty `writable`, and what the build just sent `lacks` there, so it has no `reason`.
- A customer's quota of uses is 1,000,000 until the formula team sets it, which it may do before the
  customer has an administrator. Released uses go on counting, so only the team can make room.
- That quota may be set below what's spent. It refuses only a list that would add a use, with 409
  `quota` and word that the vendor can raise it. Saving what's recorded, and releasing, still work.
- A rollout takes 1 to 100 behaviors and 1 to 1,000 workspaces, counted before repeats are dropped.
  If `workspaces` is missing or null, it covers all the customer's, present and future. Its lists,
  and a straggler's, are in byte order.
- A rollout is open until it's withdrawn, which it may be before it's enforced. A customer has up to
  20 open and 10,000 in all, and past those gets 409 `quota`. An unpublished behavior gets 409
  `not_published` first. Rollouts spend no uses.
- A straggler counts towards `max_stragglers` even if it's already read-only, and stays one after
  the rollout is enforced. The limit holds for that moment, so later arrivals may pass it. A
  withdrawn rollout has no stragglers.
- Enforcing a rollout that isn't `announced`, or withdrawing one twice, gets 409 `wrong_status`,
  however many stragglers it has.
- An open rollout's workspaces can be replaced, by a list that follows the rules for announcing. It
  keeps its status and its place, and counts towards no quota. The list that it already has, in any
  order, gets 200 and changes nothing. A withdrawn one gets 409 `wrong_status`, whatever the list.
- An enforced rollout has to keep every workspace that it covers, even one that's empty or has the
  same floor without it, or it gets 409 `would_lower_floor`. So one that covers all can't go back to
  a list. That comes before `too_many_stragglers`.
- Adding workspaces to an enforced rollout gets 409 `too_many_stragglers` exactly if an active editor
  would lose editing, and the whole new list has more stragglers than it was enforced with. A
  rollout that was enforced before that number was kept counts as enforced with 0.
- Only `GET /rollouts/:id` and `too_many_stragglers` have `straggler_count`.
- `upcoming` has just the rollouts that are still `announced` and have the installation as a
  straggler, oldest first. It's absent if there are none, so a retired installation never gets it.

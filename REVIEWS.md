# Reviews

## 2027-01-08, of 4aa9e24

I ran the built server against a model that I wrote for this review, for 48,000 random steps with
two customers and kills. I also tried odd bodies, names and cursors, strangers, repeats, 900 races
(a use with a join, and new workspaces with enforcing or withdrawing), data from two earlier
commits, a journal cut short, 3,000 installations checking in up to 64 at a time, and the team's
report for 10,000 customers under traffic. I saw no wrong floor or instruction, no leak between
customers, no panic, and no data lost without a warning.

### Bugs

1. **Adding 99 workspaces to an enforced rollout can fail every time, and stall all customers.**
   - Input: publish `F0000@1` to `F1997@1`, `XLOOKUP@1` and `XMATCH@1`. An editor with all of them
     records the last two in each of `w0` to `w99`. Enforce a rollout of those two in `w0`, with
     `max_stragglers` 0. Then 200 installations in turn ask to edit all 100. Number n supports just
     the nth `F`, and `XMATCH@1` if n is even or `XLOOKUP@1` if it's odd. Set the rollout's
     workspaces to all 100.
   - Right answer: 200, since they're all read-only already, and nobody loses editing. It takes
     0.05 s if they have just the `F`. README.md gives 1.3 s for 1,000 workspaces and 499 builds,
     and warns of `over_cpu` only for going to all workspaces.
   - It did: 422 `over_cpu` after 3 s, on every try. Another customer's `POST /installations` waited
     3 s behind it. The same happened with 499 builds that each have half the catalog, an add-in,
     and one of the two at random. It takes an unusual fleet: with 600 behaviors, and 100 builds
     that each edit 20 of 200 workspaces, it took 0.02 s. But any customer can set it up.
2. **A summary names holdouts out of order** (minor).
   - Input: enroll A, B, C and N in that order, and check them in as editors of `w`. A and C have
     `SUM@1`, B has `ROUND@1` too, and N also has `ROUND@2` and `XLOOKUP@1`.
   - Right answer: A, B, C, since NOTES.md says that holdouts are listed in the order they were
     added. `GET /workspaces/w/holdouts` gives that.
   - It did: `holdouts` is A, C, B in N's check-in and in `GET /workspaces/w`. If the rule is meant
     only for the paged list, NOTES.md should say so.

### For the owner to decide

README.md or NOTES.md allows each of these. I saw each, and it could hurt a user.

- **A rollout that was allowed one straggler can take editing from any number.** Three old machines
  each edit one of `w0`, `w1` and `w2`. Enforce in `w0` with 1. Adding `w1` is refused, until the
  first machine, which was told that it's read-only, checks in as a viewer. Then it gets 200, and
  `w2` goes the same way. All three lost editing, none had upgraded, and once they asked to edit
  again, `straggler_count` was 3. Rule 11 reads as if that couldn't happen.
- **Widening an enforced rollout warns nobody, and can't be taken back.** With one enforced in
  `bugdet` with 1, `{}` got 200. An old machine that had never been sent `upcoming` was then
  read-only everywhere, and going back to a list got 409 `would_lower_floor`.
- **A misspelled workspace can't be taken off an enforced rollout,** though the ticket replaces any
  open one's list. The refusal says to enforce a narrower one first, but with 20 open, announcing
  that gets 409 `quota`.
- **At 500 builds, a rolled-back machine gets no instructions, and is still counted with its newer
  build.** Builds that differ only by an unpublished add-in fill that quota. The machine's check-in
  without `XLOOKUP@1` got 409 `quota` with no `lacks`, and a colleague's use of `XLOOKUP@1` then got
  204. SPEC.md promises it the exact list of what it lacks. No route raises this quota.
- **A late check-in still undoes a rollback that had no `sequence`.** A colleague's use of what the
  machine can no longer calculate then got 204.
- **A straggler can undo its retirement in two check-ins.** One retired with `SUM@1` added
  `ROUND@1`, and asked to edit only an empty workspace. That brought it back. It then joined
  `budget`, which disabled `ROUND@2` and `XLOOKUP@1` there again.
- **A rollout that an earlier release enforced with 50 counts as enforced with 0.** Widening it,
  with its one straggler, got 409 and "the 0 that this rollout allows".
- **One installation spent its customer's 1,000,000 uses in 12 s.** Only the vendor can make room.
- **The largest check-in took 8 s,** and of 16 at once, two got 500.

## 2027-01-08, of b7d39b8

The code is the same as above, so I looked elsewhere. I tried the team's report with many different
builds, up to 600 check-ins or 300 saves at once, the largest check-in from a retired machine,
`idempotency-key` across routes, customers and a restart, bodies that might be taken for "all
workspaces", odd `TEAM_TOKENS`, and README.md's examples. For the data, I tried 55 kills and stops
during writes, 60 flipped bits, nearly full memory, a journal that can't grow, a folder replaced in
use, a second server through a link, and going back to the release before rollouts. I saw no wrong
floor or instruction, no panic, no acknowledged write lost, and no key in the data or the log.

### Bugs

1. **With many different builds, the team's report can't be read at all.**
   - Input: publish `F000` to `F499`, each in revisions 1 to 4. Give 10,000 customers 14
     installations each, and number those from 0 across all customers. Number n checks in with no
     workspace, revision 1 of every function, and revision 2 of the ith for each bit i that's set in
     n. Ask for `GET /behaviors?limit=1`.
   - Right answer: 200, with `F000@1` as `needed`. SPEC.md has the team see when a behavior is no
     longer needed, and each customer has just 14 of its 500 builds. README.md says that the report
     gets slower with more builds, but not that it stops.
   - It did: 507 `over_memory`, "ask for less at a time", with or without `limit` and `status`, and
     again after a restart. The server was idle, and held 4.7 GB of the machine's 24. With 9,000 of
     those customers it answered in 3 s. With 7,000, `?status=current&limit=200` already got 504
     after 30 s. It takes a very varied fleet: with 20,000 different builds of 20 behaviors each, no
     page that I tried took over 2.2 s.

### For the owner to decide

I saw each of these, and it could hurt a user. The first five follow from NOTES.md or README.md.

- **A dismissed administrator can still stop colleagues from saving.** Eve enrolled an installation,
  kept its key, and was dismissed. With that key she joined a workspace that had no floor, as an
  editor that supports nothing, and a colleague's use of `SUM@1` got 409. She also recorded uses in
  an empty workspace, which made the next editor read-only. `GET /installations` doesn't say who
  enrolled each, so the other administrators can't tell which to remove.
- **A slip in publishing is permanent, and can mark the real correction `no_longer_needed`.** With
  `TRIM@2` published and not yet installed, I published `TRIM@22`. The report then called `TRIM@2`
  `no_longer_needed`, while it was the `successor` that `TRIM@1` was waiting for.
- **A full catalog is a dead end.** At 2,000 behaviors, a correction gets 409 `quota`, and nothing
  makes room. A machine that supports all 2,000 and one add-in gets 400, so it's read-only.
- **One machine that drops an old revision takes the function from everyone, and they're blamed.**
  Three editors had `ROUND@1`, which no workbook used yet. One with just `ROUND@2` joined. No
  `ROUND` was then enabled, and the holdouts were the three, and not the newcomer.
- **A burst of ordinary check-ins leaves a quarter of the machines read-only until they retry.** I
  sent 600, 300 at a time, with 20 builds of 580 behaviors, and 20 workspaces that each require 100.
  One alone takes 0.02 s. In six runs, 126 to 178 were saved and then got 504. With 200 at a time,
  none failed. That's the server library holding off callers, but README.md warns of it only for the
  largest check-ins.
- **One customer's saves hold up everyone's.** With 498 builds editing a workspace that requires
  1,900 behaviors, saving one use took 0.02 to 0.06 s. With 300 at once, another customer's save
  waited 3 to 25 s. With 100 builds and a floor of 200, it waited 0.3 s at most. README.md gives no
  time for saves.
- **`/healthz` says `ok` while no machine can check in or save.** After I replaced the data folder
  with a copy, those got 503 for the 80 s that I watched, and it stayed at 200.

# Formula Engine Capability Floor

A spreadsheet vendor ships new functions and corrects old ones, but its customers don't upgrade all
their machines at once. If one person writes a formula that a colleague's machine can't calculate,
their shared workbook breaks. This HTTP service prevents that. It tells each installation which
formulas it may write in each shared workspace, and shows the customer's administrators who is
holding the rest back. It also tells the vendor's formula team when an old behavior can be dropped.

## How it works

A **behavior** is one revision of a function, such as `ROUND@2`, and the formula team publishes each
one. A **build** is the set of behaviors that an installation supports. An installation **checks
in** with its build and the workspaces that it edits or views.

A published behavior is **enabled** in a workspace once every active editor there supports it. When
a workbook uses it, it becomes part of the workspace's **floor**, and an installation that lacks it
is read-only there. An **active editor** is an installation that asks to edit, isn't retired, and
meets the floor.

For each function, the newest published behavior that any active editor has is **held back** until
they all have it. The active editors who lack it are **holdouts**. An administrator can **retire** a
holdout, which makes it read-only, or can raise the floor for everyone with a **rollout**.

## Running it

Build the server and start it:

    stet build
    export TEAM_TOKEN=$(python3 -c 'import secrets; print(secrets.token_hex(16))')
    TEAM_TOKENS=fran:$TEAM_TOKEN tmp/main 2> server.log &
    curl -s --retry 10 --retry-connrefused 127.0.0.1:8080/healthz; echo

`TEAM_TOKENS` lists the formula team as `name:token` pairs, with commas between them. The server
listens on `HOST` and `PORT` (127.0.0.1 and 8080), and keeps its data in the folder `DATA` (data).
It speaks plain HTTP, so put TLS in front of it, and list the names that it answers to in `HOSTS`.

Go on in the same shell. The team publishes two behaviors and appoints a customer's administrator,
who enrolls two machines:

    post() { curl -s "127.0.0.1:8080$2" -H "Authorization: Bearer $1" --json "$3"; echo; }
    field() { python3 -c "import json, sys; print(json.load(sys.stdin)['$1'])"; }

    post $TEAM_TOKEN /behaviors '{"behaviors": ["SUM@1", "XLOOKUP@1"]}'
    admin=$(post $TEAM_TOKEN /customers/acme/administrators '{"name": "Ann"}' | field key)
    new=$(post $admin /installations '{"name": "New laptop"}' | field key)
    enrolled=$(post $admin /installations '{"name": "Old desktop"}')
    old=$(echo "$enrolled" | field key)
    old_id=$(echo "$enrolled" | field id)

Both ask to edit the workspace `budget`. The laptop is told not to write `XLOOKUP@1` yet:

    post $old /check-in '{"supports": ["SUM@1"], "workspaces": {"budget": "editor"}}'
    post $new /check-in '{"supports": ["SUM@1", "XLOOKUP@1"], "workspaces": {"budget": "editor"}}'
    # "writable":["SUM@1"],"held_back":["XLOOKUP@1"], and the old desktop is in "holdouts"

Once the desktop is retired, the laptop can use `XLOOKUP@1` in a workbook. When the desktop checks
in again, it's told that it's read-only, and what it lacks:

    post $admin /installations/$old_id/retire ''
    post $new /workspaces/budget/workbooks/q1/uses '{"behaviors": ["XLOOKUP@1"]}'
    post $old /check-in '{"supports": ["SUM@1"], "workspaces": {"budget": "editor"}}'
    # "read_only":true,"reason":"retired","lacks":["XLOOKUP@1"],"writable":[]

A rollout is gentler. It warns the desktop first, and then makes it read-only in just the workspaces
that it names:

    post $admin /installations/$old_id/reinstate ''
    lookups='{"name": "Lookups", "behaviors": ["XLOOKUP@1"], "workspaces": ["sales"]}'
    rollout=$(post $admin /rollouts "$lookups" | field id)
    post $old /check-in '{"supports": ["SUM@1"], "workspaces": {"sales": "editor"}}'
    # "writable":["SUM@1"], and the rollout is in "upcoming"

    post $admin /rollouts/$rollout/enforce '{"max_stragglers": 1}'
    post $old /check-in '{"supports": ["SUM@1"], "workspaces": {"sales": "editor"}}'
    # "read_only":true,"reason":"lacks_behaviors","lacks":["XLOOKUP@1"]

Stop the server with `kill $!`.

## Routes

Every route but `GET /healthz` takes a bearer token, which is a team member's token or a `key`. A
`key` is shown only once. NOTES.md has the sizes, the quotas and the finer rules.

| Caller | Route | What it does |
|-|-|-|
| Team | `POST /behaviors` | Publishes `{behaviors}` |
| Team | `GET /behaviors?status=` | Lists each as `current`, `needed` or `no_longer_needed`, with how many `workbooks` use it, how many open `rollouts` name it, and how many installations are `waiting` for its `successor` |
| Team | `POST /customers/:customer/administrators` | Takes `{name}`, and returns an `id` and a `key`. `GET` lists them, and `DELETE …/:id` dismisses one |
| Team | `PUT /customers/:customer/quota` | Takes `{uses}`, from 1 to 10,000,000, and returns `{uses, spent}`, as `GET` does. `spent` includes released uses |
| Administrator | `GET /quota` | Returns its own customer's `{uses, spent}` |
| Administrator | `POST /installations` | Takes `{name}`, and returns an `id` and a `key`. `GET` lists them, and `DELETE …/:id` removes one for good |
| Administrator | `POST /installations/:id/retire` | Makes it read-only, so that it holds nothing back. `…/reinstate` undoes that, and so can an upgrade |
| Administrator | `POST /workspaces/:workspace/workbooks/:workbook/releases` | Takes `{behaviors, reason}` that the workbook no longer uses |
| Administrator | `GET /uses?workspace=`, `GET /releases?workspace=` | Lists what workbooks use, and what has been released, by whom and why |
| Administrator | `POST /rollouts` | Takes `{name, behaviors, workspaces}`, and returns those with an `id` and the `status` `announced`. Without `workspaces` it covers them all, present and future. `GET` lists them, and `GET …/:id` shows one with its `straggler_count` |
| Administrator | `GET /rollouts/:id/stragglers` | Lists each straggler, what it `lacks`, and the covered `workspaces` that it asks to edit |
| Administrator | `POST /rollouts/:id/enforce` | Takes `{max_stragglers}`, from 0 to 100,000, and adds the behaviors to each covered floor. If there are more, it returns 409 `too_many_stragglers` with the `straggler_count` |
| Administrator | `PUT /rollouts/:id/workspaces` | Takes `{workspaces}` as announcing does, replaces an open rollout's list, and returns the rollout. An enforced one gets 409 `would_lower_floor` if it would drop a workspace, and 409 `too_many_stragglers` if someone would lose editing and it would have more than its `max_stragglers` |
| Administrator | `POST /rollouts/:id/withdraw` | Takes `{reason}`, and ends the rollout for good. It keeps `withdrawal: {by, by_name, at, reason}` |
| Installation | `POST /check-in` | Takes `{supports, workspaces}`, each workspace as `editor` or `viewer`, and an optional `sequence`. Returns instructions for each workspace and any `upcoming` rollouts that it isn't ready for, or 409 `stale` with the highest `sequence` so far. If it would add a build past its customer's quota, it returns 409 `quota` with read-only instructions for each of the `workspaces` |
| Installation | `POST /workspaces/:workspace/workbooks/:workbook/uses` | Records `{behaviors}` and returns 204, or 409 with those `refused` and fresh instructions |
| Administrator, or one of its installations | `GET /workspaces/:workspace` | Shows what it `requires`, what's `enabled`, and what's `held_back` |
| The same | `GET /workspaces/:workspace/holdouts` | Lists every holdout, and what it `lacks` |

A list is `{items, next}`. Pass `next` as `?from=` for the following page, and `?limit=` for up to
200 items. An error is `{error, message}`.

### What each installation has to do

The service never sees a workbook, so it relies on each installation to do these things:

- It checks in before it edits, and again after its build changes, and sends one check-in at a time.
- It gives each check-in, even a retry, a higher `sequence` than the last, from 1 to
  9,007,199,254,740,991. If it loses count, `stale` tells it where to go on from.
- It stays read-only where it's told to, or if that check-in fails.
- It sends a workbook's uses **before** each save, and saves only after a 204. `writable` was true
  when it was sent, but an older editor may have joined since.

An installation that lies about what it supports has to be removed.

### Coming back from retirement

A retired installation comes back by itself when it checks in with a published behavior that's newer
than it was retired with, asks to edit somewhere, and has the newest enabled revision of each
function wherever it asks to edit. Until then, each workspace that it asks to edit has
`would_disable`, which lists those that it's missing.

### Rollouts

A rollout's **stragglers** are the unretired installations that ask to edit a workspace that it
covers, and lack any of its behaviors. While it's only announced, their check-ins list it as
`upcoming`. Enforcing it adds its behaviors to the floor of each covered workspace. It's **open**
until it's withdrawn, which can happen before or after it's enforced.

Its workspaces can be replaced freely while it's only announced. Once it's enforced they can only be
added to. That's refused if someone would lose editing, and it would have more stragglers than the
`max_stragglers` that it was enforced with. To cover fewer, enforce a narrower rollout, and then
withdraw this one.

## What's proved, and what's only tested

`stet prove --thorough` checks the proofs, and `stet test --thorough --scripts` runs the tests. The
scripts in slow/ try the largest sizes, and are run by hand. The numbers below are those of the
rules in NOTES.md, and `stet prove --list-claims` prints every claim exactly.

### Proved

The proofs take the store library at its word, and say nothing of a request that panics or runs out
of time. They go by each installation's last accepted check-in.

- **Nobody is told to write what another active editor can't calculate.** An active editor may write
  exactly what's enabled, and anyone else is read-only. Each is told exactly what it lacks from the
  floor. A list of uses is accepted exactly if it comes from an active editor, is all enabled, and
  adds none past the quota. It never locks an active editor out (1, 3, 4).
- **A floor is never silently lowered.** It's exactly what workbooks use and enforced rollouts
  require. It falls only by a release or a withdrawal, whose record of who and why is never changed
  or erased. Nothing is ever unpublished (2, 12, 13).
- **The right installations are named.** A summary shows exactly what's held back, counts all the
  holdouts, and names the first ten by id. Everyone who is listed as a holdout or a straggler is
  one, and is shown with exactly what it lacks. An accepted check-in is warned of just the announced
  rollouts that have it as a straggler (5, 17).
- **A rollout takes editing only from its stragglers.** Announcing one, or changing its workspaces
  before it's enforced, changes nothing that anyone may write. Enforcing it or adding workspaces is
  refused only for the reasons given here and in NOTES.md. Its name and behaviors never change, and
  a withdrawn one never changes at all (11, 14, 15).
- **A valid check-in is saved as it was sent,** unless it's stale or over the quota of builds. A
  stale one changes nothing, and one that's over the quota is still told exactly what it lacks. A
  check-in ends a retirement exactly as described above, and that disables no function's newest
  enabled revision (9, 10, 16).
- **The team is told `no_longer_needed` only when it's true.** That's exactly when no workbook uses
  the behavior, no open rollout names it, and all the unretired installations that have it share one
  published correction (6).
- **Customers are kept apart.** None changes another's installations, builds, uses or rollouts, and
  no installation changes another's record. Each row in a customer's list is its own. Other
  customers' rows make no difference to what a workspace requires, enables or holds back, to who its
  holdouts are, or to who may see it (7).
- **No use is added past its customer's quota, and no build past 600.** Setting a quota changes
  nothing else (8, 16).

### Checked as it runs

These aren't proved, but the server fails a request that would break one. The proofs about
retirement and the team's report rely on the last two.

- Only the formula team publishes, changes a quota (8), and gives out or revokes administrators'
  keys. Only a customer's administrators give out or revoke its installations' keys.
- A build is kept while an installation has it.
- The team's `waiting` is at least 1 if any build lacks the `successor` of a behavior that it has.

### Only tested

- A key signs in the right caller, and the routes pass the proved functions the right values and
  send their answers.
- Retiring, reinstating, removing, releasing and announcing do what was asked. src/model.tests
  compares the server with a plain model of two customers, through late publishing and crashes.
- A list's pages leave nobody out, follow its filter, and come in the right order. That includes
  that ids are in the order of enrollment, and that the full list of holdouts goes by them (17).
- The details of an answer are right: its `reason`, a refused use's body, the `straggler_count`
  that's shown, the team's counts, and the `successor` of a behavior that's still needed.
- The quotas have their stated sizes, `spent` is counted correctly, and a check-in that's over the
  quota saves nothing (16).
- No id, cursor, quota or refusal gives away another customer's data. src/access.tests compares
  every byte that a customer is sent, with and without another's action. Nothing checks how long a
  reply takes, or what the shared disk and memory show when they fill.
- An acknowledged use, `sequence` or change to a rollout survives crashes, disk faults and races.
- The largest requests finish in time, and every check-in in a burst is answered.

## Known limits

- `/healthz` says `ok` even while a failed data folder makes every write get 503.
- Installations keep their keys when the administrator who enrolled them is dismissed, and no list
  says who that was.
- Adding workspaces to an enforced rollout warns nobody first.
- Each change to a rollout is judged alone, so over several, more than `max_stragglers` can lose
  editing.
- One installation can spend its customer's whole quota of uses in seconds. Only the team can then
  make room.
- A customer has room for 500 builds, and for up to 600 through rollbacks. A **rollback** is a
  check-in that leaves out a published behavior that the installation's last accepted one had. If
  one is refused, the machine still counts as having its newer build, so a colleague can start to
  use something that it can't calculate.
- A check-in without a `sequence` is always taken as the latest, since a rolled-back machine may not
  send any. So a late check-in can replace a newer one if either has no number.
- An editor that meets the floor may join at any time, and so disable what no workbook there uses
  yet. That includes one that has just come back from retirement.

### Speed

One customer's saves can hold up another's. With 300 at once, in a workspace with 498 builds and a
floor of 1,900 behaviors, the wait was 8 to 21 s.

The following times were measured on four cores.

- A check-in with 2,000 behaviors and 100 workspaces took 8 to 27 s when each workspace had about
  500 different builds among its editors, and 16 of those at once took 43 s. Deciding whether such a
  check-in ends a retirement held up every other write for up to 1 s.
- In a burst, check-ins wait their turn. With 600 behaviors and 20 workspaces, 600 at once were all
  answered in 2 s, and 2,700 in 9 s. One that waits 30 s to start gets 503, and isn't saved.
- A page of the team's report took about 2 s with 10,000 customers who shared ten builds, and
  4.5 s when all 140,000 of their builds were different, with or without a filter. It reads every
  customer's builds, so at about a million it would pass a request's 30 s.
- A customer with 10,000,000 uses took 2.4 GB of memory, and the server then took 50 s to start.
- Enforcing a rollout, or refusing to, held up every other write for 0.9 s when it had 100,000
  stragglers that each edit 100 workspaces, and under 0.1 s when most edit one. Adding a workspace
  to it took up to 1.5 s in the larger case.
- Adding workspaces where about 500 old builds were already read-only took 0.04 s for 10,000 that
  each had two uses, and under 0.5 s for 1,000 to 50,000 that had 1,000,000 uses between them.
- **A larger change of an enforced rollout's workspaces can still run out of time.** The work grows
  with the stragglers, the workspaces in which they're already read-only, and the uses there. Going
  by the times above, a change to all workspaces can pass the route's 3 s of CPU time if there are
  hundreds of thousands of those, or if a raised quota lets them have several million uses. So can a
  list of 1,000 that each have thousands of uses, with nearly 100,000 stragglers that each edit 100.
  It then gets 422 `over_cpu`, or 413 if it runs out of memory first, and changes nothing. A new
  rollout does the job.

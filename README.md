# Formula Engine Capability Floor

An HTTP service that decides when a customer's spreadsheet installations can start using new
formulas, based on what everyone sharing their workbooks can calculate.

A **behavior** is one revision of a function, such as `ROUND@2`. The vendor's formula team publishes
them. Installations check in with the behaviors that they support and the workspaces that they use.
A behavior may be written in a workspace once every **active editor** there supports it. When a
workbook uses it, it becomes part of the workspace's **floor**, and an installation that lacks it is
read-only there. An active editor is one that asks to edit, isn't retired, and meets the floor. A
**build** is the set of behaviors that an installation supports.

An administrator can also raise floors, by announcing a **rollout** of some behaviors and later
enforcing it. Its **stragglers** are the unretired installations that ask to edit a workspace that
it covers, and lack any of those behaviors. Its workspaces can be replaced freely while it's only
announced. Once it's enforced they can only be added to, and that takes editing from nobody unless
its stragglers stay within the number that it was enforced with. To cover fewer, enforce a narrower
rollout, and then withdraw this one.

## Running it

    stet build
    export TEAM_TOKEN=$(python3 -c 'import secrets; print(secrets.token_hex(16))')
    TEAM_TOKENS=fran:$TEAM_TOKEN tmp/main &

`TEAM_TOKENS` lists the formula team as `name:token` pairs, with commas between them. It listens on
`HOST` and `PORT` (127.0.0.1 and 8080), and keeps its data in the folder `DATA` (data). It speaks
plain HTTP, so put TLS in front of it, and list the names that it answers to in `HOSTS`.

Once it's listening, this retires an old machine, which then comes back:

    post() { curl -s "127.0.0.1:8080$2" -H "Authorization: Bearer $1" --json "$3"; echo; }
    field() { python3 -c "import json, sys; print(json.load(sys.stdin)['$1'])"; }

    post $TEAM_TOKEN /behaviors '{"behaviors": ["SUM@1", "XLOOKUP@1"]}'
    admin=$(post $TEAM_TOKEN /customers/acme/administrators '{"name": "Ann"}' | field key)
    new=$(post $admin /installations '{"name": "New laptop"}' | field key)
    enrolled=$(post $admin /installations '{"name": "Old desktop"}')
    old=$(echo "$enrolled" | field key)

    post $old /check-in '{"supports": ["SUM@1"], "workspaces": {"budget": "editor"}}'
    post $new /check-in '{"supports": ["SUM@1", "XLOOKUP@1"], "workspaces": {"budget": "editor"}}'
    # "writable":["SUM@1"],"held_back":["XLOOKUP@1"], and the old desktop is in "holdouts"

    post $admin /installations/$(echo "$enrolled" | field id)/retire ''
    post $new /workspaces/budget/workbooks/q1/uses '{"behaviors": ["XLOOKUP@1"]}'
    post $old /check-in '{"supports": ["SUM@1"], "workspaces": {"budget": "editor"}}'
    # "read_only":true,"reason":"retired","lacks":["XLOOKUP@1"],"writable":[],
    # "would_disable":["XLOOKUP@1"]

A rollout warns it first, and then makes it read-only in just the workspaces named:

    post $admin /installations/$(echo "$enrolled" | field id)/reinstate ''
    lookups='{"name": "Lookups", "behaviors": ["XLOOKUP@1"], "workspaces": ["sales"]}'
    rollout=$(post $admin /rollouts "$lookups" | field id)
    post $old /check-in '{"supports": ["SUM@1"], "workspaces": {"sales": "editor"}}'
    # "writable":["SUM@1"], and the rollout is in "upcoming"

    post $admin /rollouts/$rollout/enforce '{"max_stragglers": 1}'
    post $old /check-in '{"supports": ["SUM@1"], "workspaces": {"sales": "editor"}}'
    # "read_only":true,"reason":"lacks_behaviors","lacks":["XLOOKUP@1"]

## Routes

Each but `GET /healthz` takes a bearer token. A `key` is shown only once.

| Caller | Route | What it does |
|-|-|-|
| Team | `POST /behaviors` | Publishes `{behaviors}` |
| Team | `GET /behaviors?status=` | Lists each as `current`, `needed` or `no_longer_needed`, with how many `workbooks` use it, how many open `rollouts` name it, and how many installations are `waiting` for its `successor` |
| Team | `POST /customers/:customer/administrators` | Takes `{name}`, and returns an `id` and a `key`. `GET` lists them, and `DELETE …/:id` dismisses one |
| Team | `PUT /customers/:customer/quota` | Takes `{uses}`, from 1 to 10,000,000, and returns `{uses, spent}`, as `GET` does. `spent` includes released uses |
| Administrator | `GET /quota` | Returns its own customer's `{uses, spent}` |
| Administrator | `POST /installations` | Takes `{name}`, and returns an `id` and a `key`. `GET` lists them, and `DELETE …/:id` removes one for good |
| Administrator | `POST /installations/:id/retire` | Makes it read-only, so that it holds nothing back. `…/reinstate` undoes that, and so can an upgrade (below) |
| Administrator | `POST /workspaces/:workspace/workbooks/:workbook/releases` | Takes `{behaviors, reason}` that the workbook no longer uses |
| Administrator | `GET /uses?workspace=`, `GET /releases?workspace=` | Lists what workbooks use, and what has been released, by whom and why |
| Administrator | `POST /rollouts` | Takes `{name, behaviors, workspaces}`, and returns those with an `id` and the `status` `announced`. Without `workspaces` it covers them all. `GET` lists them, and `GET …/:id` shows one with its `straggler_count` |
| Administrator | `GET /rollouts/:id/stragglers` | Lists each straggler, what it `lacks`, and the covered `workspaces` that it asks to edit |
| Administrator | `POST /rollouts/:id/enforce` | Takes `{max_stragglers}`, from 0 to 100,000, and adds the behaviors to each covered floor. If there are more, it returns 409 `too_many_stragglers` with the `straggler_count` |
| Administrator | `PUT /rollouts/:id/workspaces` | Takes `{workspaces}` as announcing does, replaces an open rollout's list, and returns the rollout. An enforced one gets 409 `would_lower_floor` if it would drop a workspace, and 409 `too_many_stragglers` if someone would lose editing and it would have more than its `max_stragglers` |
| Administrator | `POST /rollouts/:id/withdraw` | Takes `{reason}`, and ends the rollout for good. It keeps `withdrawal: {by, by_name, at, reason}` |
| Installation | `POST /check-in` | Takes `{supports, workspaces}`, each workspace as `editor` or `viewer`, and an optional `sequence`. Returns instructions for each workspace and any `upcoming` rollouts that it isn't ready for, or 409 `stale` with the highest `sequence` so far. If it would add a build past its customer's 500, or 600 for a rollback, it returns 409 `quota` with read-only instructions for each of the `workspaces` |
| Installation | `POST /workspaces/:workspace/workbooks/:workbook/uses` | Records `{behaviors}` and returns 204, or 409 with those `refused` and fresh instructions |
| Administrator, or one of its installations | `GET /workspaces/:workspace` | Shows what it `requires`, what's `enabled`, and what's `held_back` |
| The same | `GET /workspaces/:workspace/holdouts` | Lists every holdout, and what it `lacks` |

A list is `{items, next}`. Pass `next` as `?from=` for the following page, and `?limit=` for up to
200 items. An error is `{error, message}`.

The service never sees a workbook, so it relies on each installation to do these things:

- Check in before it edits, and again after its build changes. It sends one check-in at a time.
- Give each check-in, even a retry, a higher `sequence` than the last, from 1 to
  9,007,199,254,740,991. If it loses count, `stale` tells it where to go on from. A check-in without
  one is never stale, since a rolled-back machine may not send any. So a late one can still replace
  a newer one if either has no number.
- Stay read-only where it's told to, or if that check-in fails.
- Send a workbook's uses **before** each save, and save only after a 204. `writable` was true when
  it was sent, but an older editor may have joined since.

A retired installation comes back by itself when it checks in with a published behavior that's newer
than it was retired with, asks to edit somewhere, and has the newest enabled revision of each
function wherever it asks to edit. Until then, `would_disable` lists those that it's missing. Once
back, it may join other workspaces as any editor may, and so disable what no workbook there uses
yet. One that lies about what it supports has to be removed.

## What's proved

The numbers are those of the rules in NOTES.md. The proofs take the store library at its word, and
say nothing of a request that panics or runs out of time. Two more limits apply throughout:

- The rules go by each installation's last **accepted** check-in. If a machine is rolled back and
  its check-in is refused, as it can be at 600 builds, it still counts as having its newer build. A
  colleague can then start to use something that it can't calculate.
- For a list that comes in pages, the proofs cover the rows that it shows. That it leaves none out
  is only tested.

**Of every change that any route saves,** including a route that's added later:

- A new use is of a published behavior that every active editor of the workspace supports. It's
  recorded by one of those editors, in its own name (1). No change to the uses locks an active
  editor out (4).
- No use ends without a release that has the id and name of the customer's administrator who made
  it, and a reason. No release is changed or erased, and nothing is unpublished (2).
- An installation's record is changed only by itself or by its customer's administrators. No
  customer changes another's builds, and no installation or administrator moves to another customer
  (7).
- No use is added past its customer's quota, and no build past 600 (16). An installation's highest
  `sequence` never falls (9).
- A rollout is changed only by its customer's administrators (7). It begins as announced, with
  published behaviors. It's never erased, and its id, name and behaviors never change. A withdrawn
  one never changes at all (15).
- An enforced rollout never drops a workspace, and keeps its `max_stragglers`. It ends only by a
  withdrawal, which has a reason and the id and name of whoever made it (13).

**Of the functions that today's routes call,** for any stored rows:

- A workspace's floor is exactly the published behaviors that its workbooks have on record (2), and
  those of the enforced rollouts that cover it. So every active editor supports those (12).
- Announcing a rollout changes no workspace's active editors, and nothing that they may write (14).
  Nor does enforcing one, in a workspace that it doesn't cover. Whoever loses editing is one of its
  stragglers. It's enforced exactly if it's announced and has no more of those than were allowed,
  and otherwise nothing changes (11).
- An announced rollout takes any new workspaces, and that changes no workspace's active editors, and
  nothing that they may write (14).
- An enforced rollout takes a new list exactly if that keeps all its workspaces, and either nobody
  would lose editing, or its stragglers would be within its `max_stragglers`. Only those stragglers
  lose editing (11). Each change is judged alone, so over several, more than `max_stragglers` can
  lose editing.
- Changing a rollout's workspaces lowers no floor (13), and changes nothing else that's stored. A
  refusal changes nothing.
- Any open rollout can be withdrawn, and that lowers nothing that a workbook or another enforced
  rollout requires (13).
- Everyone in a rollout's list of stragglers is one, and is shown with exactly what it lacks and
  where. A check-in's `upcoming` gives the same for exactly the announced rollouts that have it as a
  straggler, and is absent if there are none.
- A check-in that's accepted is saved as it was sent. It ends retirement exactly as described
  above, going by the build on record from the retirement. While the installation stays retired, no
  check-in changes that record.
- A check-in is refused as `stale`, with the highest number on record and nothing changed, exactly
  if it has a number that's no higher. An accepted one's number goes on record, and one without a
  number leaves the record as it was (9).
- Any other check-in is refused exactly if it raises its customer's number of builds, and leaves
  more than the quota for rollbacks if it's one, or than the usual quota if it isn't (16). The
  refusal covers just the workspaces that were named. In each it's read-only with nothing writable,
  and `lacks` is exactly what the build just sent is missing from the floor (16).
- After a retired installation's check-in, each function's newest enabled revision is still enabled,
  in every workspace (10). That takes it as given that each installation's build is stored, which is
  checked on every change.
- A check-in's answer covers just the workspaces that the installation has joined. In each, it's
  read-only exactly if it isn't an active editor, and `lacks` is exactly what it's missing from the
  floor (3). An active editor's `writable` is exactly the published behaviors that all active
  editors support, and anyone else's is empty (1). `would_disable` is there exactly if it's retired
  and asks to edit, and has just the newest enabled revisions that it doesn't support.
- A list of uses passes its check exactly if it comes from an active editor and all of it is
  enabled. Each is then recorded, and no other use is. The quota refuses the whole list exactly if
  it adds a use, and leaves more spent than the quota allows.
- Setting a quota changes that customer's quota and nothing else that's stored (8).
- What's held back is exactly each function's newest published behavior that some active editors
  have, unless they all do. A holdout is an active editor who lacks one of those. A summary counts
  exactly the holdouts, and names the first ten in the order of their ids, or all if there are fewer
  (17). Everyone in the full list of holdouts is one, and is shown with exactly what it lacks (5).
- A row of the team's report says `no_longer_needed` exactly if no customer's workbook uses the
  behavior, no open rollout names it, and there's one published correction that every unretired
  installation with it also has. Its `successor` is then such a correction. It says `current`
  exactly if no correction is published (6). That takes it as given that `waiting` comes to at least
  1 when a build is waiting, which is checked on every call.
- Each row in a list of installations, uses, releases, rollouts or holdouts is the customer's own.
  Other customers' rows make no difference to what a workspace requires, enables or holds back, to
  who its holdouts are, or to whether and in what words a caller is refused a look at it (7).

## What's checked on every change

These aren't proved, but the store refuses a change that breaks one:

- Only the formula team publishes, changes a quota (8), and gives out or revokes administrators'
  keys. Only a customer's administrators do so for its installations.
- A build is kept while an installation has it.

## What's only tested

- That a key signs in the right caller, and that the routes pass those functions the right values
  and send their answers.
- That a valid rollout is accepted, and that it and its new workspaces are saved and shown as they
  were sent.
- That a list's pages leave nobody out, even if builds change between them, that its filter is
  followed, and the order of everything but a summary's holdouts. That includes that ids are in the
  order of enrollment, and that the full list of holdouts goes by them (17).
- An answer's `reason`, a refused use's body, the `straggler_count` that's shown, and the team's
  `workbooks`, `rollouts`, `waiting` and other `successor`s.
- That retiring, reinstating, removing and releasing do what was asked. src/model.tests compares
  these and the answers with a plain model of two customers, through late publishing and crashes.
- That nothing else gives away another customer's data, such as an id, a cursor, a quota or a
  write's refusal. src/access.tests compares every byte that a customer is sent, with and without
  another's action. Nothing checks how long a reply takes, or what the shared disk and memory show
  when they fill.
- The quotas, at small sizes by src/quotas.tests and at their default ones by slow/limits.sh and
  slow/rollouts.sh. That includes the default of 1,000,000 uses, how `spent` is counted, and that a
  refused check-in saves nothing (16).
- That an acknowledged use, `sequence` or change to a rollout survives crashes, disk faults and
  races.
- Speed, and that a burst of check-ins is answered, by the scripts in test/ and slow/.

## Speed

These were measured on four cores.

- A check-in with 2,000 behaviors and 100 workspaces took 8 to 27 s when each workspace had about
  500 different builds among its editors, and 16 of those at once took 43 s. Deciding whether such a
  check-in ends a retirement held up every other write for up to 1 s.
- In a burst, check-ins wait their turn. With 600 behaviors and 20 workspaces, 600 at once were all
  answered in 2 s, and 2,700 in 9 s. One that waits 30 s to start gets 503, and isn't saved.
- A page of the team's report took about 2 s with 10,000 customers who shared ten builds, and
  4.5 s when all 140,000 of their builds were different, with or without a filter. It reads every
  customer's builds, so at about a million it would pass a request's 30 s.
- A customer with 10,000,000 uses took 2.4 GB of memory, and the server then took 50 s to start.
- Enforcing a rollout, or refusing to, held up every other write for 0.9 s when it had 100,000
  stragglers that each edit 100 workspaces, and under 0.1 s when most edit one. Adding a workspace
  to it took up to 1.5 s in the larger case.
- Adding workspaces where about 500 old builds were already read-only took 0.04 s for 10,000 that
  each had two uses, and under 0.5 s for 1,000 to 50,000 that had 1,000,000 uses between them.
- **A larger change of an enforced rollout's workspaces can still run out of time.** The work grows
  with the stragglers, the workspaces in which they're already read-only, and the uses there. Going
  by the times above, a change to all workspaces can pass the route's 3 s of CPU time if there are
  hundreds of thousands of those, or if a raised quota lets them have several million uses. So can a
  list of 1,000 that each have thousands of uses, with nearly 100,000 stragglers that each edit 100.
  It then gets 422 `over_cpu`, or 413 if it runs out of memory first, and changes nothing. A new
  rollout does the job.

# Formula Engine Capability Floor

An HTTP service that decides when a customer's spreadsheet installations can start using new
formulas, based on what everyone sharing their workbooks can calculate.

A **behavior** is one revision of a function, such as `ROUND@2`. The vendor's formula team publishes
them. Installations check in with the behaviors that they support and the workspaces that they use.
A behavior may be written in a workspace once every **active editor** there supports it. When a
workbook uses it, it becomes part of the workspace's **floor**, and an installation that lacks it is
read-only there. An active editor is one that asks to edit, isn't retired, and meets the floor.

## Running it

    stet build
    export TEAM_TOKEN=$(python3 -c 'import secrets; print(secrets.token_hex(16))')
    TEAM_TOKENS=fran:$TEAM_TOKEN tmp/main &

`TEAM_TOKENS` lists the formula team as `name:token` pairs, with commas between them. It listens on
`HOST` and `PORT` (127.0.0.1 and 8080), and keeps its data in the folder `DATA` (data). It speaks
plain HTTP, so put TLS in front of it, and list the names that it answers to in `HOSTS`.

Once it's listening, this retires a straggler, which then comes back:

    post() { curl -s "127.0.0.1:8080$2" -H "Authorization: Bearer $1" --json "$3"; echo; }
    field() { python3 -c "import json, sys; print(json.load(sys.stdin)['$1'])"; }

    post $TEAM_TOKEN /behaviors '{"behaviors": ["SUM@1", "XLOOKUP@1"]}'
    admin=$(post $TEAM_TOKEN /customers/acme/administrators '{"name": "Ann"}' | field key)
    new=$(post $admin /installations '{"name": "New laptop"}' | field key)
    enrolled=$(post $admin /installations '{"name": "Old desktop"}')
    old=$(echo "$enrolled" | field key)

    post $old /check-in '{"supports": ["SUM@1"], "workspaces": {"budget": "editor"}}'
    post $new /check-in '{"supports": ["SUM@1", "XLOOKUP@1"], "workspaces": {"budget": "editor"}}'
    # "writable":["SUM@1"],"held_back":["XLOOKUP@1"], and the old desktop is in "holdouts"

    post $admin /installations/$(echo "$enrolled" | field id)/retire ''
    post $new /workspaces/budget/workbooks/q1/uses '{"behaviors": ["XLOOKUP@1"]}'
    post $old /check-in '{"supports": ["SUM@1"], "workspaces": {"budget": "editor"}}'
    # "read_only":true,"reason":"retired","lacks":["XLOOKUP@1"],"writable":[]

## Routes

Each but `GET /healthz` takes a bearer token. A `key` is shown only once.

| Caller | Route | What it does |
|-|-|-|
| Team | `POST /behaviors` | Publishes `{behaviors}` |
| Team | `GET /behaviors?status=` | Lists each as `current`, `needed` or `no_longer_needed`, with how many `workbooks` use it, and how many installations are `waiting` for its `successor` |
| Team | `POST /customers/:customer/administrators` | Takes `{name}`, and returns an `id` and a `key`. `GET` lists them, and `DELETE …/:id` dismisses one |
| Administrator | `POST /installations` | Takes `{name}`, and returns an `id` and a `key`. `GET` lists them, and `DELETE …/:id` removes one for good |
| Administrator | `POST /installations/:id/retire` | Makes it read-only, so that it holds nothing back. `…/reinstate` undoes that, and so does an upgrade |
| Administrator | `POST /workspaces/:workspace/workbooks/:workbook/releases` | Takes `{behaviors, reason}` that the workbook no longer uses |
| Administrator | `GET /uses?workspace=`, `GET /releases?workspace=` | Lists what workbooks use, and what has been released, by whom and why |
| Installation | `POST /check-in` | Takes `{supports, workspaces}`, each workspace as `editor` or `viewer`, and returns instructions for each |
| Installation | `POST /workspaces/:workspace/workbooks/:workbook/uses` | Records `{behaviors}` and returns 204, or 409 with those `refused` and fresh instructions |
| Administrator, or one of its installations | `GET /workspaces/:workspace` | Shows what it `requires`, what's `enabled`, and what's `held_back` |
| The same | `GET /workspaces/:workspace/holdouts` | Lists every holdout, and what it `lacks` |

A list is `{items, next}`. Pass `next` as `?from=` for the following page, and `?limit=` for up to
200 items. An error is `{error, message}`.

The service never sees a workbook, so it relies on each installation to do these things:

- Check in before it edits, and again after its build changes. It sends one check-in at a time.
- Stay read-only where it's told to, or if that check-in fails.
- Send a workbook's uses **before** each save, and save only after a 204. `writable` was true when
  it was sent, but an older editor may have joined since.

## What's proved

These hold for all data, taking the store library at its word.

- A workspace's floor is exactly the published behaviors that its workbooks have on record.
- Given a workspace and an installation, the instructions are read-only exactly if it's retired, is a
  viewer or is below the floor, and `lacks` is exactly what it's missing from the floor. All that's
  `writable` is supported by every active editor, and no stored active editor is overlooked.
- The check on a new use passes only if every active editor supports it, so it locks nobody out.
- No route ends a use without saving a release that names one of the customer's administrators, and
  no route changes or erases a release.
- An installation's row is changed only by itself or by its customer's administrators, and a
  customer's uses are recorded only by its own installations.
- Given the counts, the builds and a list of newer behaviors, one is `no_longer_needed` exactly if no
  workbook uses it and all the builds that have it share one of those.

Who may publish, and who may give out or revoke keys, is checked on every change.

## What's only tested

- That the routes pass those functions the right values and send their answers, that a check-in is
  saved as it was sent, and that nothing is refused or held back without cause.
- Which behaviors are held back, who is named for it, how retirement ends, and gathering the counts
  and newer behaviors for the team. These and the above are compared with a plain model.
- That no customer can read another's data.
- That an acknowledged use survives crashes and disk faults, and a race with an older editor.
- Speed, by test/sizes.py and slow/limits.sh. On four cores, a check-in with 2,000 behaviors and 100
  workspaces took about 8 s when each workspace had 498 different builds among its editors.

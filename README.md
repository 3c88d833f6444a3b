# Peat Fire Patrol Map

An HTTP service that merges patrols' late, out-of-order observations into one grid map. It works out
each square's state, groups touching squares into named fires, and records when fires join and split.
Patrols download what has changed in their district, along with the places that are due for another
look. SPEC.md is the brief, and NOTES.md has the open questions and the rules.

## Run it

    stet build
    COMMANDER_NAME=dewi COMMANDER_PASSWORD='a long password' tmp/main

It listens on `HOST` and `PORT` (127.0.0.1:8080), and saves its data in `DATA` (data/). Set `HOSTS` to
the names that it's reached by. Starting it with a new `COMMANDER_NAME` adds another commander.

In another shell, draw a district, add a patrol, and report a fire:

    api=127.0.0.1:8080
    log_in() { curl -s $api/login --json "$1" | sed 's/.*"token":"\([^"]*\)".*/Authorization: Bearer \1/'; }

    dewi=$(log_in '{"name":"dewi","password":"a long password"}')
    curl -H "$dewi" -X PUT $api/districts/siak --json '{"min_x":0,"min_y":0,"max_x":499,"max_y":499}'
    curl -H "$dewi" -X PATCH $api/policy --json '{"required_checks":2}'
    curl -H "$dewi" $api/patrols --json '{"name":"ani","password":"another password","district":"siak"}'

    ani=$(log_in '{"name":"ani","password":"another password"}')
    curl -H "$ani" $api/observations --json '{"observations":[
      {"x":10,"y":20,"seen_at":"2026-09-03T09:00:00+07:00","finding":"clear"},
      {"x":10,"y":20,"seen_at":"2026-09-01T14:30:00+07:00","finding":"burning"},
      {"x":11,"y":21,"seen_at":"2026-09-01T14:45:00+07:00","finding":"smoldering"}]}'
    curl -H "$ani" $api/updates

That shows two squares of the fire "Ramin 1", one cooling and one smoldering. Both are due.

## Squares and fires

A square is an `x` and a `y` from 0 to 999,999. A finding is `burning` (flames), `smoldering` (any
other sign, such as smoke or hot ground) or `clear`. Only `seen_at` orders the observations.

| State | Meaning |
|-|-|
| `unvisited` | Nobody has reported on it |
| `clear` | It has been visited, and has never shown a sign of burning |
| `burning`, `smoldering` | That was its last sign, and it has had no clear check since |
| `cooling` | It has had clear checks since its last sign, but not enough |
| `out` | It has had the required clear checks, all later than its last sign |

A fire is a group of burning, smoldering or cooling squares that touch, by a side or a corner. When
fires join, the largest keeps its name. When one splits, its largest piece does. If a fire is out and
its ground turns out to be burning again, it's rekindled under the same name.

## API

Send the token from `POST /login` as a bearer token. A list takes `limit` (500, and 5,000 at most) and
`from`, which is the previous page's `next`. An error is `{"error", "message"}`, with a `field` if one
was at fault.

| Patrols and commanders | |
|-|-|
| `POST /login`, `POST /logout` | Logging in takes `{name, password}` |
| `PUT /password` | `{old_password, password}`. The reply has a new token |
| `POST /observations` | Up to 1,000, saved all or none. It's safe to send them again |
| `GET /updates?cursor=&limit=` | The district's changed `squares`, and the first page of what's `due` |
| `GET /due` | Squares on fire that haven't been seen for `revisit_hours`, longest overdue first |
| `GET /squares/:x/:y`, `…/observations` | One square, and its observations, newest first |
| `GET /fires?status=` | Fires, or just those that are `active`, `out` or `joined` |
| `GET /fires/:id`, `…/squares`, `…/events` | One fire, its squares and its history |
| `GET /events` | Newest first: a fire `started`, `joined`, `split`, `went_out` or `rekindled`. `other_fire` is the one that it joined or split from |
| `GET /policy`, `GET /districts` | What commanders have set |

| Commanders only | |
|-|-|
| `PATCH /policy` | `required_checks` (1 to 100, at first 3) and `revisit_hours` (1 to 8,760, at first 24) |
| `PUT /districts/:name` | `{min_x, min_y, max_x, max_y}`, edges included |
| `POST /patrols`, `GET /patrols` | A new one is `{name, password, district}` |
| `PUT /patrols/:id/district`, `…/password` | `{district}` moves a patrol, and `{password}` resets its password |
| `DELETE /patrols/:id` | Dismisses a patrol. Its observations stay |

`/updates` and `/due` are for the caller's district, or the one in `?district=`, which a commander has
to give. `GET /healthz` needs no login.

**To keep a copy of a district,** call `/updates` with the last reply's `cursor` until `has_more` is
false. If `is_fresh_start` is true, drop the old copy first. Ground that's never listed is unvisited.
After restoring the server from a backup, draw each district again, so that every patrol starts afresh.

## How sure it is

**Proved,** for any list of one square's observations:
- It's out exactly when it has burned and has the required clear checks, at different times, all later
  than every sign of burning. With fewer, it's still on fire.
- It's unvisited exactly when it has no observations, and clear exactly when it has some and all are clear.
- Reordering or repeating the observations doesn't change its state.

It's also proved that dividing a set of squares into groups puts each in exactly one, with just the
squares that it's connected to. Storing the observations, and giving those functions the right ones and
the right squares, is only tested.

**Checked on every change,** which is refused otherwise: observations and history are never altered, a
square is in a fire exactly while it's on fire, touching squares share a fire, a fire that starts, joins
or ends gets an event, a changed square is after every cursor, and only a commander changes the policy,
districts or patrols.

**Only tested:** random uploads and policies against a slow model, for states, upload order, fires,
history, downloads and due places. Examples cover names, rekindling, who may call each route,
simultaneous uploads, and crashes and disk faults during an upload.

## Size

Everything is kept in memory as well as on disk, and nothing expires. Each change to the map is one
transaction, which other writes wait for. These were measured on four cores:

| With one fire of | 100,000 squares | 1,000,000 squares |
|-|-|-|
| An upload of 1,000 observations | 25 ms, and 50 ms more if any square goes out | 25 ms, and 0.5 s more |
| Cutting it in half, or joining the halves | 1 s | 11 s |
| A policy that ends or reopens all of it | 2.5 s | 26 s |
| Peak memory | 150 MB | 1.1 GB |

A change that needs over a minute of CPU or 1 GiB, or writes over 64 MiB, is refused and saves nothing.

# Peat Fire Patrol Map

An HTTP service that merges patrols' late, out-of-order observations into one grid map. It works out
each square's state, groups touching squares into named fires, and records when fires join and split.
Patrols download what has changed in their district, along with the places that are due for another
look. SPEC.md is the brief, and NOTES.md has the open questions and the rules.

## Run it

    stet build
    COMMANDER_NAME=dewi COMMANDER_PASSWORD='a long password' tmp/main

It listens on `HOST` and `PORT` (127.0.0.1:8080), and saves its data in `DATA` (data/). Set `HOSTS` to
the names that it's reached by. Starting it with a new `COMMANDER_NAME` adds another commander, whose
rank is `COMMANDER_RANK`: 1 to 100, or 1 if it's not set. Any other value, even a blank, stops the start.
Nothing changes a rank later.

In another shell, draw a district, add a patrol, and report a fire:

    api=127.0.0.1:8080
    log_in() { curl -s $api/login --json "$1" | sed 's/.*"token":"\([^"]*\)".*/Authorization: Bearer \1/'; }

    dewi=$(log_in '{"name":"dewi","password":"a long password"}')
    curl -H "$dewi" -X PUT $api/districts/siak --json '{"min_x":0,"min_y":0,"max_x":499,"max_y":499}'
    curl -H "$dewi" -X PATCH $api/policy --json '{"required_checks":2}'
    curl -H "$dewi" $api/patrols --json '{"name":"ani","password":"another password","district":"siak"}'

    ani=$(log_in '{"name":"ani","password":"another password"}')
    curl -H "$ani" $api/observations --json '{"observations":[
      {"x":10,"y":20,"seen_at":"2026-09-03T09:00:00+07:00","finding":"clear"},
      {"x":10,"y":20,"seen_at":"2026-09-01T14:30:00+07:00","finding":"burning"},
      {"x":11,"y":21,"seen_at":"2026-09-01T14:45:00+07:00","finding":"smoldering"}]}'
    curl -H "$ani" $api/updates

That shows two squares of the fire "Ramin 1", one cooling and one smoldering. Both are due.

**Upgrading from a release without the five-minute rule** (below): the first start applies that rule to
every saved square, before it answers any request. That's one change to the map, with its events, and
phones download it like any other. Take a backup first, since the earlier release can't open the data
afterward.

**Upgrading from a release without the gap:** the gap starts at 0, no square changes, and download cursors
still work. So a phone gets a square's `next_check_at` and `earliest_out_at` when that square next
changes. Drawing a district again sends its phones everything. An old `from` for `/due` gives the first
page. Take a backup first here too, since the earlier release refuses data with the new fields.

**Upgrading from a release without light downloads:** no square changes, and cursors still work for full
downloads. Take a backup first, since the earlier release refuses the data once a square catches or goes out.

**Upgrading from the first release with light downloads:** each phone's next light download starts afresh.
Full cursors still work, and the data doesn't change.

## If a commander's password is stolen

1. Log in as a commander of higher rank. If there's none, start the server again with a name that has
   never been used, a password and a higher rank:

       COMMANDER_NAME=budi COMMANDER_PASSWORD='a new long password' COMMANDER_RANK=2 tmp/main

2. Find the stolen account's `id` with `GET /commanders`, and send `DELETE /commanders/:id`. Its tokens
   stop working at once, and it can never log in again. Add its owner back under a new name, as above,
   along with any commander whom the thief dismissed.
3. Whatever the thief did stays, so check `GET /policy`, `GET /districts` and `GET /patrols`. Dismiss
   the patrols that you don't know, and reset the others' passwords, since the thief could have set them.
4. Observations can't be withdrawn. Look at the fires that went out in `GET /events`, and have doubtful
   ground visited again. A square's observations say who sent each.

Nobody outranks 100, so keep ranks as low as you can. Keep a list of whom you dismiss, and whose passwords
change, since a restore undoes those (below).

## If a patrol's phone is lost

Act at once, since one upload of false checks can put out a fire.

1. Find the patrol's `id` with `GET /patrols`. Send `PUT /patrols/:id/password` with a new `password`, or
   `DELETE /patrols/:id` if the patrol is leaving. Either stops all of its tokens, and its old password.
2. Write down whose it was and when, somewhere outside the data folder. A restore would let that phone back in.
3. Observations can't be withdrawn. Look in `GET /events` for fires that have gone out or split since the loss,
   and at who sent their squares' checks. Have doubtful ground visited again, since a square that's out is
   never due. A sign of burning that's dated after the false checks reopens it.

If it was a commander's phone, they change their password with `PUT /password`, which stops their other tokens.
Then go on from step 3 of the section above, or start at its step 1 if they can't log in.

## After restoring a backup

**A restore undoes everything that came after the backup, and the server can't know what that was.** Dismissed
accounts, old passwords and the tokens on lost phones all work again, with no warning. So:

1. Start the server where no phone can reach it, as with `HOST=127.0.0.1` and a `PORT` that no proxy uses. Don't
   give it the `COMMANDER_NAME` of anyone who has been dismissed. Commanders have their old passwords for now.
2. Add again any commander who was added since and still serves, at the same rank.
3. **Repeat every dismissal** since the backup, with `DELETE /commanders/:id` and `DELETE /patrols/:id`.
4. **Repeat every change of password,** whoever made it. Reset a patrol's with `PUT /patrols/:id/password`, and have
   a commander use `PUT /password`. Do that too for anyone who has logged out since, as that token works again.
   If you aren't sure whose changed, change them all, and check `GET /patrols` and `GET /commanders` name by name.
5. Set the policy and the districts again, and add or move the patrols that were added or moved.
6. Start it at its usual address. Have patrols log in again, and send again all that they've uploaded since the
   backup, which is safe. Until then, ground that has caught since may be shown as clear or out.

## Squares and fires

A square is an `x` and a `y` from 0 to 999,999. A finding is `burning` (flames), `smoldering` (any
other sign, such as smoke or hot ground) or `clear`. Only `seen_at` orders the observations.

| State | Meaning |
|-|-|
| `unvisited` | Nobody has reported on it |
| `clear` | It has been visited, and has never shown a sign of burning |
| `burning`, `smoldering` | That was its last sign, and no clear check counts yet |
| `cooling` | It has clear checks that count, but not enough |
| `out` | It has the required clear checks |

A phone's clock may be up to five minutes fast. So on ground that has burned, a clear check counts only
if it's dated more than five minutes after the last sign of burning. One that doesn't count is still
kept and listed, and can be the square's `last_seen_at`. **A clock that's further wrong can still
mislead,** by dating a check after flames that really came later, so keep phones' clocks right.

A fire is a group of burning, smoldering or cooling squares that touch, by a side or a corner. When
fires join, the largest keeps its name. When one splits, its largest piece does. If a fire is out and
its ground turns out to be burning again, it's rekindled under the same name. If that ground becomes
part of another fire instead, the old fire is recorded as joining that one, which keeps its name. If a
fire's last squares go out just as its old ground catches by itself, it carries on there, with no event.

## The gap between checks

Peat can look cold for days and then smoke again, so commanders can set `check_gap_hours`. On ground that
has burned, the checks are taken in order of date. The first counts as above, and a later one counts if
it's at least the gap after the last one that counted. A check that's too early is kept and listed, with
`counts` false, and doesn't restart the wait. A late upload can change which checks count.

Say that the gap is 72 hours, three checks are required, and a square was smoldering on the 1st:

| Found clear at 09:00 on | `counts` | `clear_checks` | State | `next_check_at` | `earliest_out_at` |
|-|-|-|-|-|-|
| the 2nd | true | 1 | `cooling` | the 5th | the 8th |
| the 4th | false | 1 | `cooling` | the 5th | the 8th |
| the 6th | true | 2 | `cooling` | the 9th | the 9th |
| the 9th | true | 3 | `out` | null | null |

Squares and due places show those two times only while they're cooling. `next_check_at` is the last
counted check plus the gap, and `earliest_out_at` is that check plus a gap for each one that's still
needed. A fire's `earliest_out_at` is the latest of its squares', or null unless they're all cooling.

A cooling square is due `revisit_hours` after its last counted check, or the gap after it if that's
longer. A burning or smoldering one is due `revisit_hours` after it was last seen.

A new gap applies to the whole map at once. It can reopen a whole season's fires, and their events can't
be taken back, so preview it first:

    curl -H "$dewi" $api/policy/preview --json '{"check_gap_hours":72}'

## API

Send the token from `POST /login` as a bearer token. A list takes `limit` (500, and 5,000 at most) and
`from`, which is the previous page's `next`. An error is `{"error", "message"}`, with a `field` if one
was at fault.

| Patrols and commanders | |
|-|-|
| `POST /login`, `POST /logout` | Logging in takes `{name, password}` |
| `PUT /password` | `{old_password, password}`. The reply has a new token |
| `POST /observations` | Up to 1,000, saved all or none. It's safe to send them again |
| `GET /updates?cursor=&limit=&only=` | The district's changed `squares`, the first page of what's `due`, `required_checks` and `check_gap_hours`. `only=on_fire` makes it a light download (below) |
| `GET /due` | Squares on fire that are due for another look, longest overdue first |
| `GET /squares/:x/:y`, `…/observations` | One square, and its observations, newest first. `counts` is true of those that make up `clear_checks` |
| `GET /fires?status=` | Fires, or just those that are `active`, `out` or `joined` |
| `GET /fires/:id`, `…/squares`, `…/events` | One fire, its squares and its history |
| `GET /events` | Newest first: a fire `started`, `joined`, `split`, `went_out` or `rekindled`. `other_fire` is the one that it joined or split from |
| `GET /policy`, `GET /districts` | What commanders have set |

| Commanders only | |
|-|-|
| `PATCH /policy` | `required_checks` (1 to 100, at first 3), `revisit_hours` (1 to 8,760, at first 24) and `check_gap_hours` (0 to 720, at first 0) |
| `POST /policy/preview` | Takes the same, and changes nothing. It gives the `policy` as it would be, `squares_reopened` (out now, and would be on fire), `squares_put_out` (the reverse) and the number of `active_fires` there would be |
| `PUT /districts/:name` | `{min_x, min_y, max_x, max_y}`, edges included. A name is 1 to 64 lower-case letters (a to z), digits and hyphens, such as `ogan-ilir` |
| `POST /patrols`, `GET /patrols` | A new one is `{name, password, district}` |
| `PUT /patrols/:id/district`, `…/password` | `{district}` moves a patrol, and `{password}` resets its password |
| `DELETE /patrols/:id` | Dismisses a patrol. Its observations stay |
| `GET /commanders` | Those who haven't been dismissed, as `commanders` with `id`, `name` and `rank` |
| `DELETE /commanders/:id` | Dismisses a commander of lower rank. An equal or higher one, which includes oneself, gets 403 |

`/updates` and `/due` are for the caller's district, or the one in `?district=`, which a commander has
to give. `GET /healthz` needs no login.

**To keep a copy of a district,** call `/updates` with the last reply's `cursor` until `has_more` is
false. If `is_fresh_start` is true, drop the old copy first. Ground that's never listed is unvisited.
If the server is restored from a backup, a patrol that had downloaded from a later map starts afresh.

## A light download

For a map of just what's on fire, add `only=on_fire`. A blank `only` is the same as none, and any other
value gets 400.

    curl -H "$ani" "$api/updates?only=on_fire"
    curl -H "$ani" "$api/updates?only=on_fire&cursor=$cursor"  # later, with the last reply's cursor

The first lists just the squares that are `burning`, `smoldering` or `cooling`, with the same fields and
in the same order as a full download. Those that are left out don't use up `limit`. The district, the policy
and `due` are the same as ever, and a phone follows `cursor` in the same way.

- **When a square that the phone may have goes out, it's listed as `out`,** or the phone would show that
  fire forever. Drop it from the copy, since later checks of it aren't sent. It's listed again if it
  catches again. Now and then the phone won't have that square, and can ignore it.
- **If too many have gone out, the download starts afresh instead.** That's when the cursor's remaining pages
  would bring over 500 squares that are out, and more than the district has on fire. `limit` makes no
  difference. It can happen at any page if the map has changed, so always look at `is_fresh_start`.
- **Ground that isn't in a light copy may be unvisited,** so don't show it as clear.
- Adding or removing the option starts the download afresh, and so does a cursor that's cut short.

For a district with 100,000 squares that are out and 100 that are on fire, a new phone gets this much JSON,
with the default `limit` and all 100 due:

| | Pages | Size |
|-|-|-|
| Light | 1 | 39 KB, of which 17 KB is `due` |
| Full | 201 | 22.6 MB, of which 3.4 MB is `due`, since each page has it |

A light phone that had those 100,000 while they were on fire gets the same one page.

## How sure it is

**Proved,** for any observations of one square, and any policy:
- It's out exactly when it has burned and has the required clear checks. Those have to be at different
  times, all more than five minutes after every sign of burning, and each at least the gap after the one
  before. With fewer, it's still on fire.
- A check that's over five minutes after every sign always counts, unless it's too soon after one that
  does. One more clear check never lowers the count.
- It's burning or smoldering if it has a sign of burning, and nothing is dated over five minutes after that.
  So new flames aren't hidden by an earlier check from a phone that's up to five minutes fast.
- It's unvisited exactly when it has no observations, and clear exactly when it has some and all are clear.
- It has a `next_check_at` and an `earliest_out_at` exactly when it's cooling, and they're worked out as
  "The gap between checks" says.
- Reordering or repeating the observations doesn't change its state.

**Proved for every route,** including any that's added later:
- A square's state comes from all of its saved observations and the current policy, so the rules above
  hold on the map.
- A square is in a fire exactly while it's on fire.
- A square is put in line for download whenever its state, fire, count of checks or any of its times
  changes, even if only the policy changed.
- Observations and fire events are never altered or removed.
- Only a commander changes the policy, the districts or the patrols' assignments.

**Also proved:**
- Merging an upload saves each of its observations, and no others.
- Grouping squares puts each in exactly one group, with just the squares that it's connected to.
- Each square in a download, light or full, is in the district, and is as it's saved at that moment.
- The upgrade to the five-minute rule leaves each square with the right state, and in a fire exactly if
  it's on fire. It puts those that change in line for download, and keeps all observations and events.

**Where the proofs stop:**
- They don't say that a phone gets every square that it needs. Following a cursor from page to page, what
  a light download leaves out, and when it starts afresh, are only tested.
- They don't say that a request is accepted, and don't cover reading it or writing the reply. So it's only
  tested that an observation is refused if it's dated over five minutes ahead.
- Beyond the rules above, it's only tested whether a square on fire is burning, smoldering or cooling.
- They trust the store to keep what's saved, and sign-in to say who is a commander. A restore loses all
  that came after its backup, and a test follows the steps for shutting phones out again.
- They start from an empty server, or from that upgrade. They trust the earlier release to have saved its
  observations properly, and to have grouped its squares into the right fires. That the first start runs
  the upgrade is only tested, on files that the earlier release saved, and through crashes and disk faults.

**Checked on every change,** which is refused otherwise. These aren't proved:
- Touching squares share a fire, and each fire is in one piece.
- A square only passes from one fire to another by the joins and splits that the same change records.
- Fires that are recorded as joining end up as one, with ground from each, unless one had gone out. That
  one only joins a fire in which its old ground has just caught. A fire that hasn't joined another keeps
  its name on some of its own ground, if any of that is still on fire.
- When a square catches again, the fire that it's saved as last being in, or the one which that had
  joined, isn't left out. No fire goes out in the change in which another splits from it.
- A fire is active exactly while it has squares, keeps its name, and gets an event when its status
  changes. One that has joined another stays joined.
- A square has a row once it has been observed, and not before.

The rules that are proved for every route are checked then too, on the rows that a change affects.

**Left to the sign-in library:** comparing ranks, and shutting out whoever is dismissed. The limits in
package.stet keep any route from skipping that comparison, changing a rank or enabling an account again.
Tests try equal, higher and lower ranks, every route as a dismissed commander, and requests that race a
dismissal.

**Checked by the compiler:** a preview saves nothing, and a route can only write through src/writes.stet.
That writes then wait their turn is only tested. Scenes try each route's wait, test/long_change.stet writes
during a long change on the built server, and `slow/run.sh` does so on up to 1,000,000 squares.

**Only tested:** which fire keeps its name, rekindling, remembering the fire that a square was last in,
which fire an old one joins, that no other event is recorded without cause, paging, due places, a fire's
`earliest_out_at`, each listed observation's `counts`, and a preview's numbers. A preview runs the real
change on a copy of the map. Random uploads and policies are compared with a slow model that gives every
field of a square, the exact fires and events, the previews, and the due places in order. That's done on
the code itself, and through the HTTP API with crashes. There the lists of fires and events are read
back too, and so is each accepted observation, with who sent it first and when. The upgrade is compared
with the model too, and so are downloads through restored backups. Examples cover names, who may call
each route, simultaneous uploads, and crashes and disk faults during an upload. One starts on files that
the release before the gap saved. The random changes also count how often each square is written, since a
change that writes many twice takes quadratic time.

Light downloads are tested through random changes and pages. A phone that catches up has just the model's
squares on fire, and is never sent ground that stayed clear or out. Its copy is also compared through
crashes and restored backups. Each cursor is tried cut short at every length. Other random tests check how many
squares that are out it takes to catch up, and that a download starts afresh just when there'd be too many.

## Size

Everything is kept in memory as well as on disk, and nothing expires. Each change to the map is one
transaction, which other writes wait for. These were measured on four cores:

| With one fire of | 100,000 squares | 1,000,000 squares |
|-|-|-|
| An upload of 1,000 observations | 30 ms, and 50 ms more if any square goes out | 30 ms, and 0.5 s more |
| Cutting it in half, even if a half joins another fire, or joining the halves | 1 s | 14 s |
| A policy that ends or reopens all of it | 2.5 s | 33 s |
| A gap that changes only the planned times of all of it, or its preview | 1.2 s, or 0.6 s | 15 s, or 8 s |
| A gap that ends or reopens all of it, or its preview | 2 to 3 s, or 1.3 s | 25 to 40 s, or 15 to 22 s |
| A gap that changes every square's count and cuts it in half, or its preview | 3.5 s, or 1.8 s | 44 s, or 30 s |
| The first start with the five-minute rule, if it reopens all of it | 4 s | 41 s |
| A district's first download, or a later one, if that fire is overdue elsewhere | 0.1 s, or 0.05 s | 1 s, or 0.5 s |
| A new phone's light download, if all of it is out | 0.05 s | 0.5 s |
| A light phone's fresh start, if it had all of it and all is now out | 0.1 s | 1 s |
| Peak memory | 240 MB | 1.8 GB |

Most rows were measured before there were light downloads. With those, uploads and policies take about
as long, and a run of policies on 1,000,000 squares took 9% more memory.

**Writes take turns,** and that includes logging in. Each keeps its turn until it's on the disk, which allows
about 1,700 small uploads a second. Reads don't wait. These are the limits, apart from the upgrade's. A write
that goes over one saves nothing:

| A write that | Gets |
|-|-|
| Has waited a minute for its turn | 503, so send it again |
| Has run for two minutes by the clock, not counting that wait | 503 |
| Needs over 2 GiB to change the map, or writes over 96 MiB | 413 |

A login or a change of one's own password may then wait for one more change, if that starts while the password
is being checked. So a phone should allow about four minutes for a reply. A policy that would end a fire of
1,500,000 squares gets 413. A preview has the same two minutes and 2 GiB, but holds up no writes, and doesn't
say whether the change would be too large to save.

With 1,000,000 squares overdue elsewhere, about a quarter of 400 simultaneous requests for due places get
503. An upload reads the whole history of each square that it adds to, and so does a page of a square's
observations. Each takes about 0.15 s for 300,000 observations.

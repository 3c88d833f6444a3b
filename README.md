# Peat Fire Patrol Map

Peat can smolder underground long after the flames are gone, so patrols have to visit the same ground many
times. This HTTP service keeps their shared map. Patrols upload what they saw, often days late and out of
order, and the service works out which ground is still on fire. It names each fire, and records when fires
join and split. Patrols download the changes in their district, and the places that are due for another
look. Commanders draw the districts, add the patrols, and decide how many checks it takes to call ground out.

SPEC.md is the owner's brief, NOTES.md has the finer rules, and AGENTS.md is for those who change the code.

## Squares and fires

The map is a grid of squares, each with an `x` and a `y` from 0 to 999,999. An observation says what a patrol
found in one square, and when. The finding is `burning` for flames, `smoldering` for any other sign of burning,
such as smoke or hot ground, or `clear`. A clear finding is called a check. A square's state comes from the dates
of its observations, whatever order they arrive in.

| State | Meaning |
|-|-|
| `unvisited` | Nobody has reported on it |
| `clear` | It has been visited, and has never shown a sign of burning |
| `burning`, `smoldering` | That was its last sign, and no clear check counts yet |
| `cooling` | It has clear checks that count, but not enough |
| `out` | It has the required clear checks |

A phone's clock may be up to five minutes fast. So on ground that has burned, a check counts only if it's
dated more than five minutes after the last sign of burning. This is the five-minute rule.

A square is on fire while it's burning, smoldering or cooling. A fire is a group of such squares that touch, by
a side or a corner. When fires join, the largest keeps its name, and when one splits, its largest piece does. If
a fire is out and its ground burns again, it's rekindled under the same name, unless that ground is now part
of another fire. Then it's recorded as joining that one.

## Try it

Build the server, and start it with its first commander. It listens on 127.0.0.1:8080, and saves its data in data/.

    stet build
    COMMANDER_NAME=dewi COMMANDER_PASSWORD='a long password' tmp/main

In another shell, log in as that commander, draw a district, require two checks, and add a patrol:

    api=127.0.0.1:8080
    log_in() { curl -s $api/login --json "$1" | sed 's/.*"token":"\([^"]*\)".*/Authorization: Bearer \1/'; }

    dewi=$(log_in '{"name":"dewi","password":"a long password"}')
    curl -H "$dewi" -X PUT $api/districts/siak --json '{"min_x":0,"min_y":0,"max_x":499,"max_y":499}'
    curl -H "$dewi" -X PATCH $api/policy --json '{"required_checks":2}'
    curl -H "$dewi" $api/patrols --json '{"name":"ani","password":"another password","district":"siak"}'

Then, as the patrol, upload three observations and download the district:

    ani=$(log_in '{"name":"ani","password":"another password"}')
    curl -H "$ani" $api/observations --json '{"observations":[
      {"x":10,"y":20,"seen_at":"2026-09-03T09:00:00+07:00","finding":"clear"},
      {"x":10,"y":20,"seen_at":"2026-09-01T14:30:00+07:00","finding":"burning"},
      {"x":11,"y":21,"seen_at":"2026-09-01T14:45:00+07:00","finding":"smoldering"}]}'
    curl -H "$ani" $api/updates

The reply's `squares` has two squares of the fire "Ramin 1". The one at (10,20) is `cooling`, since it has one
of its two checks, and the one at (11,21) is `smoldering`. Both are also listed under `due`. A second check puts
the first one out:

    curl -H "$ani" $api/observations --json '{"observations":[
      {"x":10,"y":20,"seen_at":"2026-09-05T09:00:00+07:00","finding":"clear"}]}'
    curl -H "$ani" $api/squares/10/20

## What is proved, and what is only tested

The compiler proves the claims in the code for every input, when you run `stet prove`. The tests try examples and
random cases, when you run `stet test --scripts`. The gap that's mentioned here is the least time between two
checks, which commanders can set.

**These are proved for any observations of one square, and any policy:**
- A square is out exactly when it has burned and has the required checks. Those have to be at different times,
  all more than five minutes after every sign of burning, and each at least the gap after the one before. With
  fewer, it's still on fire.
- A check that's over five minutes after every sign always counts, unless it's too soon after one that does.
  One more check never lowers the count.
- A square is burning or smoldering if it has a sign of burning, and nothing is dated over five minutes after that.
- It's unvisited exactly when it has no observations, and clear exactly when it has some and all are clear.
- It has a `next_check_at` and an `earliest_out_at` exactly when it's cooling, and they're worked out as
  "The gap between checks" says.
- Reordering or repeating the observations doesn't change its state.

**These are proved for every route,** including any that's added later:
- A square's state comes from all of its saved observations and the current policy.
- A square is in a fire exactly while it's on fire.
- A square is put in line for download whenever its state, fire, count of checks or any of its times changes,
  even if only the policy changed.
- Observations and fire events are never altered or removed.
- Only a commander changes the policy, the districts or the patrols' assignments.

**These are proved too:**
- Merging an upload saves each of its observations, and no others.
- Grouping squares puts each in exactly one group, with just the squares that it's connected to.
- Each square in a download is in the district, and is as it's saved at that moment.
- Upgrading data to the five-minute rule gives each square the right state, and a fire exactly if it's on fire.
  It puts those that change in line for download, and keeps all observations and events.

The proofs trust the store to keep what's saved, and the sign-in library to say who is a commander. They start
from an empty server or from that upgrade, and trust the earlier release's observations and fires. The compiler
also checks that a preview saves nothing, and that no route changes a rank, skips the library's comparison of
ranks or brings back someone who was dismissed.

**These aren't proved, but are checked on every change,** which is refused if it breaks one:
- Touching squares share a fire, and each fire is in one piece.
- A square only passes from one fire to another by the joins and splits that the same change records.
- Fires that are recorded as joining end up as one. One that had gone out only joins a fire in which its old
  ground has just caught. One that has joined another stays joined.
- A fire that hasn't joined another keeps its name on some of its own ground, if any of that is still on fire.
- No fire goes out as another splits from it, or is left out when ground that's saved as its own catches again.
- A fire is active exactly while it has squares, keeps its name, and gets an event when its status changes.
- A square is saved once it has been observed, and not before.

**Everything else is only tested.** That includes these:
- Reading requests and writing replies are only tested, and so is whether a request is accepted or refused.
- It's only tested that a phone gets every square that it needs. That covers paging, cursors that are cut short,
  restored backups, what a light download leaves out and when it starts afresh.
- Which fire keeps its name, rekindling, which fire a square was last in, and that no event is recorded without
  cause are only tested.
- So are due places, a fire's `earliest_out_at`, each observation's `counts`, a preview's numbers, and whether a
  square is burning, smoldering or cooling where the rules above don't say.
- It's only tested that writes wait their turn, that ranks and dismissals work, and that the first start on old
  data runs the upgrade.

Random uploads and policies are compared with a slow model of the map, both in the code and through the HTTP API.
Other tests add crashes, disk faults and simultaneous requests, and start on files that earlier releases saved.

## API

Send the token from `POST /login` as a bearer token. A list takes `limit`, which is 500 by default and 5,000 at
most, and `from`, which is the previous page's `next`. An error is `{"error", "message"}`, with a `field` if one
was at fault.

| Patrols and commanders | |
|-|-|
| `POST /login`, `POST /logout` | Logging in takes `{name, password}` |
| `PUT /password` | `{old_password, password}`. The reply has a new token |
| `POST /observations` | Up to 1,000, saved all or none. It's safe to send them again |
| `GET /updates?cursor=&limit=&only=` | The district's changed `squares`, the first page of what's `due`, `required_checks` and `check_gap_hours`. `only=on_fire` makes it a light download (below) |
| `GET /due` | Squares on fire that are due for another look, longest overdue first |
| `GET /squares/:x/:y`, `…/observations` | One square, and its observations, newest first. `counts` is true of those that make up `clear_checks` |
| `GET /fires?status=` | Fires, or just those that are `active`, `out` or `joined` |
| `GET /fires/:id`, `…/squares`, `…/events` | One fire, its squares and its history |
| `GET /events` | Newest first: a fire `started`, `joined`, `split`, `went_out` or `rekindled`. `other_fire` is the one that it joined or split from |
| `GET /policy`, `GET /districts` | What commanders have set |

| Commanders only | |
|-|-|
| `PATCH /policy` | `required_checks` (1 to 100, at first 3), `revisit_hours` (1 to 8,760, at first 24) and `check_gap_hours` (0 to 720, at first 0) |
| `POST /policy/preview` | Takes the same, and changes nothing. It gives the `policy` as it would be, `squares_reopened` (out now, and would be on fire), `squares_put_out` (the reverse) and the number of `active_fires` there would be |
| `PUT /districts/:name` | `{min_x, min_y, max_x, max_y}`, edges included. A name is 1 to 64 lower-case letters (a to z), digits and hyphens, such as `ogan-ilir` |
| `POST /patrols`, `GET /patrols` | A new one is `{name, password, district}` |
| `PUT /patrols/:id/district`, `…/password` | `{district}` moves a patrol, and `{password}` resets its password |
| `DELETE /patrols/:id` | Dismisses a patrol. Its observations stay |
| `GET /commanders` | Those who haven't been dismissed, as `commanders` with `id`, `name` and `rank` |
| `DELETE /commanders/:id` | Dismisses a commander of lower rank. An equal or higher one, which includes oneself, gets 403 |

`/updates` and `/due` are for the caller's district, or the one in `?district=`, which a commander has
to give. `GET /healthz` needs no login.

### The gap between checks

Peat can look cold for days and then smoke again, so commanders can set `check_gap_hours`. On ground that has
burned, the checks are taken in order of date. The first that meets the five-minute rule counts, and a later one
counts if it's at least the gap after the last one that counted. A check that doesn't count is kept and listed,
and can be the square's `last_seen_at`, but doesn't restart the wait. A late upload can change which checks count.

Say that the gap is 72 hours, three checks are required, and a square was smoldering on the 1st:

| Found clear at 09:00 on | `counts` | `clear_checks` | State | `next_check_at` | `earliest_out_at` |
|-|-|-|-|-|-|
| the 2nd | true | 1 | `cooling` | the 5th | the 8th |
| the 4th | false | 1 | `cooling` | the 5th | the 8th |
| the 6th | true | 2 | `cooling` | the 9th | the 9th |
| the 9th | true | 3 | `out` | null | null |

Squares and due places show those two times only while they're cooling. `next_check_at` is the last
counted check plus the gap, and `earliest_out_at` is that check plus a gap for each one that's still
needed. A fire's `earliest_out_at` is the latest of its squares', or null unless they're all cooling.

A cooling square is due `revisit_hours` after its last counted check, or the gap after it if that's
longer. A burning or smoldering one is due `revisit_hours` after it was last seen.

A new gap or number of checks applies to the whole map at once. It can reopen a whole season's fires, and their
events can't be taken back, so preview it first:

    curl -H "$dewi" $api/policy/preview --json '{"check_gap_hours":72}'

### Keeping a copy of a district

Call `/updates` with the last reply's `cursor` until `has_more` is false. If `is_fresh_start` is true, drop the
old copy first. Ground that's never listed is unvisited. After a restore, a phone that had downloaded from a
later map starts afresh.

### Light downloads

For a map of just what's on fire, add `only=on_fire`. A blank `only` is the same as none, and any other value
gets 400.

    curl -H "$ani" "$api/updates?only=on_fire"

The squares have the same fields and order as in a full download, and those that are left out don't use up
`limit`. The rest of the reply is the same, and a phone follows `cursor` in the same way. For a district with
100,000 squares that are out and 100 on fire, a new phone gets one page of 39 KB, and not 201 pages and 22.6 MB.

- **When a square that the phone may have goes out, it's listed as `out`,** or the phone would show that
  fire forever. Drop it from the copy, since later checks of it aren't sent. It's listed again if it
  catches again. Now and then the phone won't have that square, and can ignore it.
- **If too many have gone out, the download starts afresh instead.** That's when the cursor's remaining pages
  would bring over 500 squares that are out, and more than the district has on fire. `limit` makes no
  difference. It can happen at any page if the map has changed, so always look at `is_fresh_start`.
- **Ground that isn't in a light copy may be unvisited,** so don't show it as clear.
- Adding or removing the option starts the download afresh, and so does a cursor that's cut short.

## Limits

**The map believes the dates that it's sent.** Any patrol can put out any fire in one upload, whatever the gap, by
backdating its checks. Observations can't be withdrawn, even if their sender is dismissed, so only a later sign of
burning undoes them. A clock that's over five minutes wrong can also date a check after flames that really came
later, so keep phones' clocks right.

**Everything is kept in memory** as well as on disk. Nothing expires and there are no quotas, so one patrol can
fill the server. The limit is the machine's memory, or `STET_MEMORY` if it's set, as in `STET_MEMORY=8G`. Once that
is three quarters full, uploads get 507, even if they report flames, and soon after that logins do too. Nothing
frees the room, so start the server again with more memory.

**Writes take turns,** and that includes logging in. Reads don't wait. A write that goes over one of these limits
saves nothing:

| A write that | Gets |
|-|-|
| Has waited a minute for its turn | 503, so send it again |
| Has run for two minutes by the clock, not counting that wait | 503 |
| Needs over 2 GiB to change the map, or writes over 96 MiB | 413 |

A login or a change of one's own password may then wait for one more change, so a phone should allow about four
minutes for a reply. A preview has the same two minutes and 2 GiB, but holds up no writes.

**A huge change can be too large to save.** A policy that would end a fire of 1,500,000 squares gets 413, and its
preview doesn't warn of that. An upload of flames that join two fires of that size gets 413 every time that it's
sent. Its other observations are refused with it, so send those separately.

On four cores, the server takes about 1,700 small uploads a second, and larger jobs take about this long:

| With one fire of | 100,000 squares | 1,000,000 squares |
|-|-|-|
| An upload of 1,000 observations | 30 ms, and 50 ms more if any square goes out | 30 ms, and 0.5 s more |
| Cutting it in half, even if a half joins another fire, or joining the halves | 1 s | 14 s |
| A policy that changes all of it | 1.2 to 3.5 s | 15 to 44 s |
| A preview of that policy | 0.6 to 1.8 s | 8 to 30 s |
| A page of a download, if all of it is out or is overdue in another district | up to 0.1 s | up to 1 s |
| Peak memory | 240 MB | 2 GB |

With 1,000,000 squares overdue elsewhere, about a quarter of 400 simultaneous requests for due places get
503. An upload reads the whole history of each square that it adds to, and so does a page of a square's
observations. Each takes about 0.15 s for 300,000 observations.

## Running a server

The server listens on `HOST` and `PORT`, and saves its data in the folder `DATA`. Set `HOSTS` to the names that
it's reached by. Starting it with a new `COMMANDER_NAME` and a `COMMANDER_PASSWORD` adds another commander, whose
rank is `COMMANDER_RANK`. That's from 1 to 100, or 1 if it's not set, and any other value, even a blank, stops the
start. Nothing changes a rank later, and nobody outranks 100, so keep ranks as low as you can.

### Taking a backup

Stop the server with Ctrl-C or SIGTERM, and wait for it to exit. Copy the whole data folder to a new place, and
then start the server again:

    cp -a data ../peat-backup

Keep the copy private, and on another machine. Outside the data folder, also keep a list of whom you dismiss and
whose passwords change, since a restore undoes those. The server can't see such a copy, so its log goes on warning
that it knows of no backup.

### Restoring a backup

Stop the server, set its data aside, and put the copy in its place:

    mv data ../peat-before-restore
    cp -a ../peat-backup data

**A restore undoes everything that came after the backup, and the server can't know what that was.** Dismissed
accounts, old passwords and the tokens on lost phones all work again, with no warning. So take these steps:

1. Start the server where no phone can reach it, as with `HOST=127.0.0.1` and a `PORT` that no proxy uses. Don't
   give it the `COMMANDER_NAME` of anyone who has been dismissed. Commanders have their old passwords for now.
2. Add again any commander who was added since and still serves, at the same rank.
3. **Repeat every dismissal** since the backup, with `DELETE /commanders/:id` and `DELETE /patrols/:id`.
4. **Repeat every change of password,** whoever made it. Reset a patrol's with `PUT /patrols/:id/password`, and have
   a commander use `PUT /password`. Do that too for anyone who has logged out since, as that token works again.
   If you aren't sure whose changed, change them all, and check `GET /patrols` and `GET /commanders` name by name.
5. Set the policy and the districts again, and add or move the patrols that were added or moved.
6. Start it at its usual address. Have patrols log in again, and send again all that they've uploaded since the
   backup, which is safe. Until then, ground that has caught since may be shown as clear or out.

### Upgrading

Stop the server, take a backup, and start the new build on the same data. An earlier release may refuse the data
afterward, so that backup is the way back. Full cursors keep working, though an old light cursor may start afresh
once, and an old `from` for `/due` may give the first page.

If the data is from before the five-minute rule, the first start applies that rule to every square before it answers
any request. That's one change to the map, with no limit on its size, and takes about 40 s to reopen 1,000,000
squares. If the data is from before the gap, the gap starts at 0, and a phone gets a square's `next_check_at` and
`earliest_out_at` when that square next changes. Drawing a district again sends its phones everything.

### If a patrol's phone is lost

Act at once, since one upload of false checks can put out a fire.

1. Find the patrol's `id` with `GET /patrols`. Send `PUT /patrols/:id/password` with a new `password`, or
   `DELETE /patrols/:id` if the patrol is leaving. Either stops all of its tokens, and its old password.
2. Write down whose it was and when, somewhere outside the data folder. A restore would let that phone back in.
3. Observations can't be withdrawn. Look in `GET /events` for fires that have gone out or split since the loss,
   and at who sent their squares' checks. Have doubtful ground visited again, since a square that's out is
   never due. A sign of burning that's dated after the false checks reopens it.

If it was a commander's phone, they change their password with `PUT /password`, which stops their other tokens.
Then go on from step 3 below, or start at step 1 if they can't log in.

### If a commander's password is stolen

1. Log in as a commander of higher rank. If there's none, start the server again with a name that has
   never been used, a password and a higher rank:

       COMMANDER_NAME=budi COMMANDER_PASSWORD='a new long password' COMMANDER_RANK=2 tmp/main

2. Find the stolen account's `id` with `GET /commanders`, and send `DELETE /commanders/:id`. Its tokens
   stop working at once, and it can never log in again. Add its owner back under a new name, as above,
   along with any commander whom the thief dismissed.
3. Whatever the thief did stays, so check `GET /policy`, `GET /districts` and `GET /patrols`. Dismiss
   the patrols that you don't know, and reset the others' passwords, since the thief could have set them.
4. Observations can't be withdrawn. Look at the fires that went out in `GET /events`, and have doubtful
   ground visited again. A square's observations say who sent each.

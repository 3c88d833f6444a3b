# Reviews

## 2027-01-07, of commit 1ee2668
I found two bugs, both on large maps, and no wrong answer on a small one. Everything was tried on the
built server, on four cores. Days are in September 2026, at 09:00 UTC.

### Bug 1: a change that takes over about ten seconds is thrown away if anyone else writes meanwhile
**Input.** Require one check. Report each square with x and y under 770, and `x % 11` and `y % 11` under
10, as burning on the 1st and clear on the 2nd. That's 490,000 squares that are out, in 4,900 patches.
Send `PATCH /policy` with `{"required_checks":2}`. A second later, on another connection, upload one
observation of (90000,0).

**Right answer.** Both get 200, and the 490,000 squares are `cooling`. README.md says "Each change to the
map is one transaction, which other writes wait for", and gives times of up to 44 s for such changes. It
lists the limits on CPU, memory and bytes, and this change is within them: alone, it gets 200 in 20 s.

**What it did.** The upload waited 10 s, and got 200. The policy ran for 17 s, and got 503, "it can't be
done now". The policy stayed as it was, and the squares stayed `out`. A second try went the same way. So
while patrols are at work, a commander can't raise the number of checks on a map of that size.

With one fire of 1,000 by 1,000 squares:
- One login during that policy was enough for 503, after 43 s.
- It happens to patrols too. An upload of the 1,000 checks that cut the fire in half got 503 after 18 s,
  when another upload came a second later. Alone, it got 200 in 19 s.

### Bug 2: an upload that splits a large fire, and joins the piece to another, takes minutes or is never accepted
**Input.** Require one check. Report x from 0 to 1001 and y from 0 to 999 as burning on the 1st, but in
column 501 only (501,0). That's one fire of 1,001,001 squares, with a neck. Report (1003,0) as burning on
the 1st, which is a second fire. Then, with nobody else on the server, send one upload of two
observations: (501,0) is clear on the 2nd, and (1002,0) is burning on the 2nd.

**Right answer.** 200, with a split and then a join, as NOTES.md says, in about the 14 s that README.md
gives for cutting such a fire. The same two observations take 13 s in all as two uploads.

**What it did.** 503 after 120 s, and the same when it was sent again. The flames weren't recorded, and
(1002,0) stayed `unvisited`. With the same shape, twice the squares take about four times as long:

| Squares in the fire | As two uploads | As one |
|-|-|-|
| 101,001 | 1.3 s | 3.5 s |
| 201,001 | 2.6 s | 11 s |
| 401,001 | 5.7 s | 44 s |
| 601,001 | not measured | 116 s |
| 1,001,001 | 13 s | 503 after 120 s |

README.md also says that a change which needs over a minute of CPU is refused. The one that took 116 s
was saved.

### For the owner to decide
README.md or NOTES.md names each of these gaps. I tried them, and they could hurt a user.
- **A light download can cost as much as a full one.** 100,000 squares were cooling, a policy put them all
  out, and 100 others caught. A new phone got 39 KB. A phone that had the fire got 22.6 MB in 201 pages,
  and so did one that had only its first 500 squares. That one was sent 99,500 out squares that it never
  had, where README.md says "now and then". This bears on the open question in NOTES.md.
- **A light cursor that's cut short can leave fires on a phone for good.** Between two pages, I dropped
  the last character of a cursor that ended `-65_80_40`. The reply had no squares, and `is_fresh_start`
  and `has_more` were false, though 15 of the phone's squares had gone out.
- **A clock that's over five minutes wrong can leave burning ground `out`.** Flames dated 09:50 came after
  three checks dated 10:00, and the square stayed `out`. Those checks were a millisecond apart, which is
  enough with the default gap of 0.
- **A preview can promise a policy that can't be set.** Ending a fire of 1,500,000 squares previewed with
  200 after 65 s. The change itself got 413 after 81 s.

### What else I tried
- 22,000 random steps on small maps, against a model of my own: late uploads, ties at five minutes and at
  the gap, policies, kills, restores and the grid's corners. I compared squares, groups, planned times,
  previews, paged due places, and the copies of one full and four light phones. All agreed, no upload was
  refused, and no light phone was sent ground that had stayed clear or out. My model doesn't cover which
  fire keeps its name, or the events.
- Odd dates, numbers, names, cursors, `from` and `only`. A stranger and a patrol on commanders' routes, a
  dismissed commander, repeated uploads, and 12 callers uploading the same squares at once.
- A data file cut in half. After a clean stop, the server refuses to start. After a kill, it logs that it's
  dropping a torn end, and starts without the lost uploads, which is the store's way.
- README.md's sizes for a light and a full download hold. A preview on 1,000,000 squares held up no upload.
- I didn't try the upgrades from earlier releases' data.

## 2027-01-07, a second review, of commit 757a962
I found no new bug. The code is the same as in the review above, so its two bugs are still open. I looked
where that one didn't, on the built server.

### For the owner to decide
README.md or NOTES.md names each of these gaps. I tried them, and they could hurt a user.
- **Any one patrol can put out any fire at once, whatever the gap.** With a gap of 72 hours, 100 squares
  were burning on the 1st. A patrol of another district sent one upload, with checks of them all dated the
  2nd, 5th and 8th. The fire went out, and left its own patrol's due places. It stayed out when the sender
  was dismissed. So a patrol's stolen phone is enough, and README.md only has steps for a commander's password.
- **A restore lets a lost phone back in.** I copied the data folder, dismissed one patrol, reset another's
  password, and put the copy back. Both old tokens could upload again. README.md only says to dismiss
  commanders again.
- **Flames that join two huge fires can't be reported.** Two fires of 1,500,000 squares were one column
  apart. An upload of flames in that column got 413 after 39 s, and again when it was resent. Its other
  observation, of flames far away, was refused with it, and both squares stayed `unvisited`.
- **One patrol can fill the server, and nothing frees the room.** With `STET_MEMORY` at 256 MiB, it took
  2,327 uploads of 1,000 clear squares, in 49 s. Another patrol's report of flames was still saved, but its
  next one, after a restart, got 507. README.md's Size section doesn't mention that limit.
- **The upgrade to the five-minute rule takes quadratic time,** and the server is down meanwhile. Reopening
  100,000 squares took 5 s, 200,000 took 17 s, and 400,000 took 76 s.

### What else I tried
- Names and events: 18,000 random uploads and policies, against a model of my own of the rules in NOTES.md.
  They made over 6,000 splits, 6,000 joins and 2,000 rekindlings. The events and their order, each fire's
  status, size and `earliest_out_at`, and the paged lists all agreed, and no change was refused.
- Upgrades: I built commits 22f41ba, c1b54e1, e737e23 and 5c34dad, and had each save 100 random maps. After
  the upgrade, and through 30 more changes, squares, fires, events, due places and phones agreed with the
  model. Old cursors still worked. An upgrade that was killed partway finished at the next start. The
  last three of those builds refused data that this one had written to, and left it usable.
- Six uploaders, policies and four phones at once, through 20 restarts, most of them kills. All 519,661
  accepted observations were there, with no others, and the full and light copies were right.
- Policies that end, rekindle, split or join 80,000 small fires, or break one fire into 20,000. The time
  grew in line with the size, to 12 s at most.
- 30 new phones at once during uploads, with 3,000,000 squares burning in another district. None was
  refused, though the slowest waited 28 s. With 20,000 patrols, listing the commanders took 0.03 s.
- A data file that can't grow, a linked data folder, two servers on one folder, and an upload that took
  162 s to arrive.
- Times finer than a millisecond, odd policies, patrols' names, idempotency keys, one list's `from` given to
  another, changed passwords, and a `COMMANDER_NAME` that a patrol has.

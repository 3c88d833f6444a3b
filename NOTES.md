# Notes

## What must always hold
1. A square is never called out until it has the required clear checks, all dated more than five
   minutes after its last sign of burning, and each at least the gap after the one before. Sending a
   check twice doesn't make it two, and one more clear check never lowers the count.
2. Ground that nobody has visited is never shown as clear.
3. The same observations give the same square states, in whatever order and batches they arrive.
4. Every square that has burned and isn't out is in exactly one fire, along with just the squares
   that it's connected to. No fire joins or splits without a record of it. Fires are only recorded as
   joining if they become one, and a name never leaves its own burning ground for another's. No change
   sets a fire's old ground burning and leaves that fire shown as out.
5. A patrol that keeps downloading misses nothing in its district, even if the server is restored from a
   backup or its cursor is cut short. It gets every place that's due. Full downloads bring every changed
   square, and light ones every change in what's on fire, which includes a square going out.
6. A square in a light download is just as a full download would show it at that moment.
7. Light downloads stay small. Ground that was already clear or out, and stays so, adds nothing to a new
   phone's, however many pages that takes. While the map stands still, catching up sends a phone at most
   500 squares that are out, or as many as its district has on fire if that's more.
8. An observation that was accepted is never lost or altered.
9. No upload or policy that has begun to change the map is thrown away because someone else writes.
10. Only a commander decides how many checks are needed, and how far apart.
11. A preview changes nothing, and its numbers are what the same policy brings about if it's set next.
12. Only a commander of higher rank dismisses a commander, who then can do nothing.

## Other rules
These are the ones that neither SPEC.md nor README.md gives.

### Observations and squares
- An observation is refused, with the rest of its upload, if it's dated before 1990 or over five
  minutes ahead of the server's clock. A wrong date could leave burning ground shown as out.
- An observation that two patrols both send is kept once, under the name of the first.
- Flames outrank smoldering that's seen at the same time.
- Checks of one square at the very same time count as one, whoever made them. A square's checks go on
  being counted once it's out.
- Ground that has never shown a sign of burning is clear after one check. Its `clear_checks` counts all
  of its checks, whatever the gap, so each is listed with `counts` true.
- A square's `next_check_at` and `earliest_out_at` may be in the past.
- A request that sets both the number of checks and the gap is one change.

### Fires
- History isn't rewritten when a late observation arrives. It records what the map showed and when, so
  names and history depend on upload order, though square states and which squares share a fire don't.
- In a join, sizes are those from before the upload or change of policy, and every other fire is
  recorded as joining the largest. Between fires of one size, the oldest keeps its name.
- In a split, a piece's size is the squares that it has left of the fire. Between pieces of one size,
  the one with the lowest x, and then y, keeps the name.
- A name that's given up in a join is never used again, even if the fires separate.
- Joins and splits compare the maps before and after one upload or change of policy. So ground that goes
  out in it connects nothing, and a fire that's cut but reconnected in it hasn't split. A square that
  burns and goes out within one upload was never in a fire, and leaves no event.
- A piece that leaves one fire and reaches another in one change is recorded as a split and then a join.
  It counts as having no size, so the name that patrols already know is kept.
- A group that catches beside ground that goes out in the same change, and touches no other, is that
  ground's fire, or the largest of several. If that fire is burning elsewhere, this is a split from it.
- One change records its splits, its joins, the fires that appear, those that go out, and then the joins
  of fires that are out. Within each of those, older fires come first, and new groups or pieces go
  largest first, then by x and y.
- A square's old fire is the one that it was last in, or the one which that has since joined, however
  long ago that was.
- Ground that burns again joins any active fire that it touches. Otherwise it goes back to its old fire,
  or the oldest of several. If that fire is still active elsewhere, this is recorded as a split from it.
- If a group goes back to a fire that would otherwise go out in the same change, it keeps that fire's
  name, with no event. Of several, the largest does, then by x and y, and the others split from it. A
  fire that moves to a group beside it wouldn't go out, so that group keeps the name, whatever its size.
- If a square's old fire is out after the change that sets the square burning again, it joins the fire
  that now holds the square, or the oldest of several. That's so even if it went out in that same
  change. The active fire keeps its name, whatever its age or size.
- After a restore, the names of the fires that it lost are given out again.

### Downloads
- Squares are listed in the order that they last changed. Within one upload, those that catch, go out or
  change fires come last. Within one change of policy, they come first.
- Places that are due at the same time are listed by x and then y.
- A download starts afresh if its cursor can't be read or is from another district, or if the district
  has been drawn again, even with the same edges. A cursor has no checksum, so keep it as it's given.
  A full one that's cut short either starts afresh or repeats squares.
- The server keeps no record of what each phone has. So a light download lists a square that's out if it was
  on fire when the phone last finished a download, or has gone out twice since then. It may also list one
  that was on fire at some time from this download's first page to its previous one. All use up `limit`.
- So smaller pages can bring more squares that are out. To decide whether it starts afresh, a light
  download counts the most that any `limit` would bring.

### Districts and accounts
- Anyone who is signed in may report on, and read, any square. A patrol's district only chooses what it
  downloads.
- Districts may overlap, and can't be removed.
- A path that isn't UTF-8, or has a control byte or a segment of . or .., gets 400 before any route sees
  it. So for a district's name like that, the reply has no `field`.
- A commander chooses a patrol's first password, and can reset it, so could log in as that patrol.
- A commander's rank only decides whom they may dismiss. Those who were added before there were ranks
  have rank 1. `COMMANDER_RANK` is checked at every start, even one that adds nobody.
- The name of a dismissed patrol or commander can't be used again, even at startup.
- One account's waiting writes get their turns in order, but another account's may go between them.

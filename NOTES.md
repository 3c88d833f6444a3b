# Notes

## Open questions
Each says what the program does until the owner decides.
- **Which squares count toward a light download's fresh start, if small pages would bring more?** The most that
  any `limit` would bring. Ground that catches and goes out between two pages is only listed if a later page
  ends after it caught, so the number can depend on `limit`, which mustn't affect the decision. Counting
  fewer could break rule 15.

## What must always hold
1. A square is never called out until it has the required clear checks, all dated more than five
   minutes after its last sign of burning, and each at least the gap after the one before. Sending a
   check twice doesn't make it two.
2. Ground that nobody has visited is never shown as clear.
3. The same observations give the same square states, in whatever order and batches they arrive.
4. Every square that has burned and isn't out is in exactly one fire, along with just the squares
   that it's connected to. No fire joins or splits without a record of it. Fires are only recorded as
   joining if they become one, and a name never leaves its own burning ground for another's. No change
   sets a fire's old ground burning and leaves that fire shown as out.
5. A patrol that keeps downloading misses no change in its district, and no place that's due, even
   if the server is restored from a backup. With light downloads, that's no change in what's on fire,
   which includes a square going out. That holds even if its cursor is cut short.
6. An observation that was accepted is never lost or altered.
7. Only a commander decides how many checks are needed, and how far apart.
8. Only a commander of higher rank dismisses a commander, who then can do nothing.
9. One more clear check never lowers a square's count of checks.
10. A preview changes nothing, and its numbers are what the same policy brings about if it's set next.
11. Ground that was already clear or out, and stays so, adds nothing to a new phone's light download,
    however many pages that takes.
12. A square in a light download is just as a full download would show it at that moment.
13. A phone that never asks for a light download gets every changed square of its district.
14. No upload or policy that has begun to change the map is thrown away because someone else writes.
15. While the map stands still, catching up sends a light phone at most 500 squares that are out, or as many
    as its district has on fire if that's more.

## Other rules
- On ground that has burned, checks are taken in order of date. The first that's over five minutes after
  the last sign counts, and so does each that's at least the gap after the last one that counted, even
  once the square is out. Checks of one square at the very same time count as one, whoever made them.
- The number of checks and the gap apply to the whole map at once, so raising either reopens every
  square that then has too few, however old its fire is. One request is one change, even if it sets both.
- A cooling square is due `revisit_hours` after its last counted check, or the gap after it if that's
  longer. Places that are due at the same time are listed by x and then y.
- A cooling square's `next_check_at` is its last counted check plus the gap, and its `earliest_out_at`
  is that check plus a gap for each one that it still needs. Either may be in the past, and phones
  download a change in either. A fire's is the latest of its squares', if they're all cooling.
- History isn't rewritten when a late observation arrives. It records what the map showed and when, so
  names and history depend on upload order, though square states and which squares share a fire don't.
- An observation can't be withdrawn. A false sign of burning is cleared by checks, and a false check is
  undone by reporting a later sign of burning.
- Anyone who is signed in may report on, and read, any square. A patrol's district only chooses what it
  downloads.
- A district is one rectangle, and districts may overlap.
- One account's waiting writes get their turns in order, but another account's may go between them.
- There's no quota, and no bound on the map's size. README.md says what slows down or is refused.
- An observation is refused, with the rest of its upload, if it's dated before 1990 or over five
  minutes ahead of the server's clock. A wrong date could leave burning ground shown as out.
- Flames outrank smoldering that's seen at the same time.
- Ground that has never shown a sign of burning is clear after one check, and is never due. Its
  `clear_checks` counts all of its checks, whatever the gap, so each is listed with `counts` true.
- An observation that two patrols both send is kept once, under the name of the first.
- In a join, sizes are those from before the upload or change of policy, and every other fire is
  recorded as joining the largest. Between fires of one size, the oldest keeps its name.
- In a split, a piece's size is the squares that it has left of the fire. Between pieces of one size,
  the one with the lowest x, and then y, keeps the name.
- A name that's given up in a join is never used again, even if the fires separate.
- Joins and splits compare the maps before and after one upload or change of policy. So ground that goes
  out in it connects nothing, and a fire that's cut but reconnected in it hasn't split. A square that
  burns and goes out within one upload was never in a fire, and leaves no event.
- A piece that leaves one fire and reaches another in one change is recorded as a split and then a join.
  It counts as having no size, so the name that patrols already know is kept.
- A group that catches beside ground that goes out in the same change, and touches no other, is that
  ground's fire, or the largest of several. If that fire is burning elsewhere, this is a split from it.
- One change records its splits, its joins, the fires that appear, those that go out, and then the joins
  of fires that are out. Within each of those, older fires come first, and new groups or pieces go
  largest first, then by x and y.
- A square's old fire is the one that it was last in, or the one which that has since joined, however
  long ago that was.
- Ground that burns again joins any active fire that it touches. Otherwise it goes back to its old fire,
  or the oldest of several. If that fire is still active elsewhere, this is recorded as a split from it.
- If a group goes back to a fire that would otherwise go out in the same change, it keeps that fire's
  name, with no event. Of several, the largest does, then by x and y, and the others split from it. A
  fire that moves to a group beside it wouldn't go out, so that group keeps the name, whatever its size.
- If a square's old fire is out after the change that sets the square burning again, it joins the fire
  that now holds the square, or the oldest of several. That's so even if it went out in that same
  change. The active fire keeps its name, whatever its age or size. A fire that an earlier release left
  out isn't joined for ground that was already burning.
- A download starts afresh if its cursor can't be read or is from another district, or if the district
  has been drawn again, even with the same edges. A cursor has no checksum, so keep it as it's given.
  A light one that's cut short starts afresh, and a full one does that or repeats squares.
- A light download starts afresh from a full one's cursor, and a full download from a light one's.
- The server keeps no record of what each phone has. So a light download lists a square that's out if it was
  on fire when the phone last finished a download, or has gone out twice since then. It may also list one
  that was on fire at some time from this download's first page to its previous one. All use up `limit`.
- An upgrade doesn't send cooling squares to phones again just to fill in the two planning fields.
- A restore loses all that came after its backup, even a dismissal, a new password or a logout, and the names of later fires are given out again.
- A path that isn't UTF-8, or has a control byte or a segment of . or .., gets 400 before any route sees
  it. So for a district's name like that, the reply has no `field`.
- A district can't be removed, and a dismissed patrol's name can't be used again.
- A commander chooses a patrol's first password, and can reset it, so could log in as that patrol.
- A commander's rank, from 1 to 100, is set when they're added and never changes. Those who were added
  before there were ranks have rank 1. It only decides whom they may dismiss, and nobody can dismiss
  rank 100. `COMMANDER_RANK` is checked at every start, even one that adds nobody.
- A dismissed commander's name can't be used again, even at startup. Their observations, policy,
  districts and patrols stay.

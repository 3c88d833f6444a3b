# Notes

## Open questions
The brief is silent on these. Each says what the program does until the owner decides.
- **Should clear checks have to be some time apart?** Today any two at different times count as two,
  even a minute apart. Checks of one square at the very same time count as one, whoever made them.
- **Should a new number of checks apply to ground that's already out?** Today it applies to the whole
  map at once, so raising it reopens every square that has too few, however old its fire is.
- **Should fire history be rewritten when a late observation arrives?** Today it isn't. It records
  what the map showed and when, so a name that was given out keeps its meaning. Square states, and
  which squares share a fire, don't depend on upload order, but names and history do.
- **Should a mistaken observation be withdrawable?** Today none is. A false sign of burning is
  cleared by checks, and a false check is undone by reporting a later sign of burning.
- **Should a patrol be confined to its district?** Today anyone who is signed in may report on, and
  read, any square, since fires cross borders. A patrol's district chooses what it downloads.
- **Is a rectangle enough for a district?** Today each is one rectangle, and they may overlap.

## What must always hold
1. A square is never called out until it has the required clear checks, all later than its last sign
   of burning. Sending a check twice doesn't make it two.
2. Ground that nobody has visited is never shown as clear.
3. The same observations give the same square states, in whatever order and batches they arrive.
4. Every square that has burned and isn't out is in exactly one fire, along with just the squares
   that it's connected to. No fire joins or splits without a record of it.
5. A patrol that keeps downloading misses no change in its district, and no place that's due.
6. An observation that was accepted is never lost or altered.
7. Only a commander decides how many checks are needed.

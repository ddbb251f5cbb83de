# Notes

## Open questions
- **What is a scramble?** SPEC.md doesn't say. Here, a note is in a scramble while it still sounds, but one of its singers is gasping or more than half of them are away.
- **What is a lurch?** Here, it's any time when the whole chord is more than an eighth below its written volume. The review marks lurches as well as holes and scrambles.
- **Does the chord ever end?** The player reviews a trace afterward, so each piece has an end. No fault ends it early.

## Rules that must always hold
1. A note sounds only while at least one singer assigned to it has air, and it always sounds while one of them is singing.
2. A singer works harder only to cover a gap on their own note.
3. Air is counted in whole units. A singer spends exactly what they sing, never more than they have, and gains air only by breathing or gasping.
4. An empty singer always gasps, and no key gets them out of it.
5. Covering never makes a note louder than it's written.
6. The review marks every hole, scramble and lurch, and nothing that didn't happen.
7. Every piece can be sung without a fault, at a pace that a person can type.

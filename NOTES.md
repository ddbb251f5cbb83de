# Notes

## Open questions
- **What is a scramble?** SPEC.md doesn't say. Here, a note is in a scramble while it still sounds, but one of its singers is gasping or more than half of them are away.
- **What is a lurch?** Here, it's any time when the whole chord is more than an eighth below its written volume. The review marks lurches as well as holes and scrambles.
- **Does the chord ever end?** The player reviews a trace afterward, so each piece has an end. No fault ends it early.
- **Should the × allow for cover?** Here it assumes that the singer sings just what's written, even while a neighbor is away. So even in flawless play it can be a beat late, or missing near the end of a piece. It could instead count the cover for those who are already away, and would then jump at each cue.
- **Should First Breath's hint warn of lurches?** It says to "cue one of each three at a time", but pressing `1` `q` `a` `z` in the same tick is a lurch. It could say to space them out.
- **Should the colors suit a light background?** Here they assume a dark one: solos are yellow, and the lanes for B2, C4 and D5 are nearly white. Mid tones would suit both, but be harder to tell apart.
- **Should Esc ask first?** Here two presses abandon a piece, and a third quits and forgets the best results. Holding Esc does that, and Alt with a singer's key counts as an Esc.

## Rules that must always hold
1. A note sounds only while at least one singer assigned to it has air, and it always sounds while one of them is singing.
2. A singer works harder only to cover a gap on their own note.
3. Air is counted in whole units. A singer spends exactly what they sing, never more than they have, and gains air only by breathing or gasping.
4. An empty singer always gasps, and no key gets them out of it.
5. Covering never makes a note louder than it's written.
6. The review marks every hole, scramble and lurch, and nothing that didn't happen.
7. Every piece can be sung without a fault, at a pace that a person can type.

## Other rules
- A beat is 10 ticks. A tick lasts 160, 100 or 75 ms, by the tempo, which changes nothing else.
- Lungs hold 1,000 to 1,400 units, by the singer, and start full. Singing costs from 4 units a tick at pp to 14 at ff.
- A breath takes 12 ticks, however much air is left, and fills the lungs. Another cue during it is ignored, and so is a cue during a pause.
- The sound that's missing from a note is shared evenly among those who still hold it. Odd units go to those who are highest on the screen.
- A singer's cover grows by one unit a tick, up to twice the written level and never past 20 in all. It stops at once when the gap closes. So breaths that start together, or that span a division, can cause a lurch.
- The score says "divide" wherever the chord gains notes, or two singers of one section stop sharing a note. Otherwise it says "join" if the chord loses notes.
- A fault that carries on from one tick to the next, on the same note, is counted once.
- "% clean" is the share of ticks with no fault, rounded down. The best result for each piece and tempo is the cleanest, and then the one with the fewest cued breaths. It's kept until the program ends.
- A singer's key lights up when they're singing with less than 400 units, and their gauge turns red below 200.
- Where a column of a volume trace stands for several ticks, it shows the one that fell furthest short.
- A × is drawn over any label that it falls on, so it's never hidden.
- Capital letters cue singers too.
- A window that's smaller than 80 by 24 pauses the piece.

# Notes

## Rules that must always hold
1. A note sounds only while at least one singer assigned to it has air, and it always sounds while one of them is singing.
2. A singer works harder only to cover a gap on their own note, and that never makes the note louder than it's written.
3. Air is counted in whole units. A singer spends exactly what they sing and never more than they have, and gains air only by breathing or gasping. Bringing them in neither gives air nor takes any.
4. An empty singer always gasps, and no key gets them out of it.
5. If no more cues come, each singer next gasps exactly where their × stands.
6. The review marks every hole, scramble and lurch, and nothing that didn't happen.
7. A lurch's explanation counts everyone who sang less than is written in its worst tick, and nobody else, so it always gives a cause.
8. Every piece can be sung without a fault, at a pace that a person can type.
9. However often Esc is pressed, that alone never loses a review, a piece that's under way or a best result.
10. Looking back changes nothing until the player sings on. However often they go back, what they see, sing on from and review is exactly what one unbroken performance with the kept cues would give.
11. A best result only ever comes from a piece that was sung from start to end with nothing retaken.

## Other rules
These are the ones that neither SPEC.md nor README.md gives.

### Singing
- A tick lasts 160, 100 or 75 ms, by the tempo, which changes nothing else.
- Lungs hold 1,000 to 1,400 units, by the singer, and start full. Singing costs from 4 units a tick at pp to 14 at ff.
- A whole breath takes 12 ticks, however much air is left, and a gasp takes 24. The singer's own key is ignored during either, and so is any cue during a pause.
- Keys in one tick act in the order that they were pressed.
- A singer who is brought in starts their cover from nothing, and can at once be cued again. Their breath still counts as one, even in the tick that it was cued. `b` counts as none, and doesn't rule out a best result.
- The sound that's missing from a note is shared evenly among those who still hold it. Odd units go to those who are highest on the screen.
- A singer's cover grows by one unit a tick, up to twice the written level and never past 20 in all. It stops at once when the gap closes. So breaths that start together, or that span a division, can cause a lurch.
- Every piece ends, and no fault ends it early.

### What the screens show
- The score says "divide" wherever the chord gains notes, or two singers of one section stop sharing a note. Otherwise it says "join" if the chord loses notes.
- A singer's key lights up when they're singing with less than 400 units, and their gauge turns red below 200.
- For a singer who is gasping, the × marks the gasp after this one. Someone whose air would last to the end of the piece's last tick has no ×.
- The line after a × is dashed. A `v` is drawn over a note's label, and a × over both, so it's never hidden.
- A fault that carries on from one tick to the next, on the same note, is counted once.
- A lurch is described at its worst tick, which is the first if several have the same percentage. Those who breathe or gasp in it are "away", and the others who sing less than is written are "short of air". A count of 0 is left out. The stage uses the same words as the review, for the worst tick so far.
- Where a column of a volume trace stands for several ticks, it shows the one that fell furthest short.

### Looking back
- Left and Right move to the nearest start of a beat. Looking stops at tick 0 and at the furthest tick reached, or in a finished piece with one tick left to sing. The key help offers it once there's another tick to look at.
- The furthest tick shows the pause as it was left, with its own cues, which have a `v` at any earlier tick. The last tick of a finished piece counts as an earlier one.
- A `b` is one of its tick's cues, but has no mark, and a breath that it cut short keeps its `v`. The × ignores the cues that are still to come.
- `r` opens the stage at the start of a beat, or at tick 0 if the fault is in the first four beats or there's no fault.
- Singing on drops the cues of the tick that's shown too. It makes a rehearsal even from tick 0, and the stage then says so at whichever tick it shows.
- A rehearsal's review counts only the breaths that were kept or are new, and takes the place of the review that it came from.

### Questions and other keys
- A piece is under way once a tick has been sung since the player came to the stage, even if they've since gone back and dropped it. A piece that's left sets no result.
- Esc asks "Leave this piece?" in a pause of such a piece, "Leave this review?" in any review, and "Quit, and lose your best results?" in the menu if there's one for any piece at any tempo.
- The review's question covers the last row of the list of faults, and nothing else but the key help.
- While a question shows, the game's keys other than `y` and `n` do nothing. `n` leaves the pause, the review or the menu just as it was.
- A window that's too small pauses the piece, and none of the game's keys work in it, so its message names Ctrl-C. A question waits until the window is large enough again.
- Ctrl-Z works even in such a window, and a signal ends the program at once from anywhere. Unless the choir was singing, `fg` shows the screen as it was.
- Capital letters cue singers, bring them in, answer questions and open a rehearsal too.
- Alt with a letter or a digit counts as Esc and then that key, except for capital `O`. Alt-`O`, Alt-`[` and Alt with an arrow may be ignored, and so needn't pause the piece.

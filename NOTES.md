# Notes

## Rules that must always hold
1. A note sounds only while at least one singer assigned to it has air, and it always sounds while one of them is singing.
2. A singer works harder only to cover a gap on their own note.
3. Air is counted in whole units. A singer spends exactly what they sing, never more than they have, and gains air only by breathing or gasping.
4. An empty singer always gasps, and no key gets them out of it.
5. Covering never makes a note louder than it's written.
6. The review marks every hole, scramble and lurch, and nothing that didn't happen.
7. Every piece can be sung without a fault, at a pace that a person can type.
8. If no more cues come, each singer next gasps exactly where their × stands.
9. However often Esc is pressed, that alone never loses a review, a piece that's under way or a best result.
10. However often the player goes back, what they see, sing on from and review is exactly what one unbroken performance with the kept cues would give.
11. Looking back loses nothing and changes nothing until they sing on.
12. A best result only ever comes from a piece that was sung from start to end with nothing retaken.
13. Bringing a singer in neither gives them air nor takes any.
14. If `b` is never pressed, every piece is sung and scored exactly as it was before there was such a key.
15. A lurch's explanation counts everyone who sang less than is written in its worst tick, and nobody else, so it always gives a cause.

## Other rules
- A beat is 10 ticks. A tick lasts 160, 100 or 75 ms, by the tempo, which changes nothing else.
- Lungs hold 1,000 to 1,400 units, by the singer, and start full. Singing costs from 4 units a tick at pp to 14 at ff.
- Unless `b` cuts it short, a breath takes 12 ticks, however much air is left, and fills the lungs. The singer's own key is ignored during it, and so is any cue during a pause.
- While the choir is singing, `b` brings in everyone who is breathing. They sing from the tick that's about to be sung, with the air that they have so far. Their cover starts from nothing, and they can at once be cued for a new breath. `b` does nothing at any other time, or if nobody is breathing.
- A breath that's cut short counts as one, even in the tick that it was cued, and `b` counts as none. A performance that uses `b` can set a best result.
- Keys in one tick act in the order that they were pressed. For looking back and rehearsing, a `b` is one of its tick's cues.
- The sound that's missing from a note is shared evenly among those who still hold it. Odd units go to those who are highest on the screen.
- A singer's cover grows by one unit a tick, up to twice the written level and never past 20 in all. It stops at once when the gap closes. So breaths that start together, or that span a division, can cause a lurch.
- A note is in a scramble while it still sounds, but one of its singers is gasping or more than half of them are away.
- A lurch is any time when the whole chord is more than an eighth below its written volume.
- A lurch is described at its worst tick, which is the first if several have the same percentage. Those who breathe or gasp in it are "away", and those who sing less than is written are "short of air". A count of 0 is left out. The stage uses the same words as the review, for the worst tick so far.
- Every piece ends, and no fault ends it early.
- The score says "divide" wherever the chord gains notes, or two singers of one section stop sharing a note. Otherwise it says "join" if the chord loses notes.
- A fault that carries on from one tick to the next, on the same note, is counted once.
- "% clean" is the share of ticks with no fault, rounded down. The best result for each piece and tempo is the cleanest, and then the one with the fewest cued breaths. It's kept until the program ends.
- A singer's key lights up when they're singing with less than 400 units, and their gauge turns red below 200.
- Where a column of a volume trace stands for several ticks, it shows the one that fell furthest short.
- A × stands at the first tick of the singer's next gasp, which for a singer who is gasping is the one after this. It counts all their cover, for breaths and gasps that are under way and for gasps that would come first. Someone whose air would last to the end of the piece's last tick has no ×.
- The line after a × is dashed. A × is drawn over any label that it falls on, so it's never hidden.
- In a pause, Left and Right move to the nearest start of a beat before or after the tick shown, and `,` and `.` move by a tick. They stop at tick 0 and at the furthest tick reached, or in a finished piece with one tick left to sing. The key help offers them once there's another tick to look at.
- An earlier tick shows the stage before that tick's own cues, and the furthest shows the pause as it was left. The last tick of a finished piece counts as an earlier one.
- At an earlier tick, a `v` marks each cue still to come that started a breath, including any given just before the pause and any whose breath was cut short. A `b` has no mark. A `v` is drawn over a label, and under a ×, which ignores those cues.
- `r` in a review opens the stage at the start of the beat four before the selected fault's, or at tick 0 if there's no such beat or no fault.
- Singing on from an earlier tick at once drops the later ticks and faults, and the cues from that tick on. The piece is then a rehearsal, even from tick 0, and its stage says so at whichever tick it shows. Its review counts only the breaths that were kept or are new.
- A piece is under way once a tick has been sung since the player came to the stage, even if they've since gone back and dropped it. Esc in a pause then asks "Leave this piece?", and a piece that's left sets no result.
- Leaving a stage that was opened by `r` returns to that review, as it was. Once a rehearsal is finished, its review takes that one's place. Leaving any other stage, or a review, goes to the menu.
- Esc in any review asks "Leave this review?". The question covers the last row of the list of faults, and nothing else but the key help.
- Esc in the menu asks "Quit, and lose your best results?" if there's one for any piece at any tempo.
- Only `y` and `n` answer a question, and the game's other keys do nothing while it shows. `n` leaves the pause, the review or the menu just as it was. Ctrl-C and signals end the program at once, from anywhere.
- Ctrl-Z suspends the game from anywhere, even in a window that's too small. If the choir was singing, `fg` shows an ordinary pause at that tick, and otherwise the screen as it was.
- Capital letters cue singers, bring them in, answer questions and open a rehearsal too.
- Alt with a letter or a digit counts as Esc and then that key, except for capital `O`. Alt-`O`, Alt-`[` and Alt with an arrow may be ignored, and so needn't pause the piece.
- A window that's smaller than 80 by 24 pauses the piece, and none of the game's keys work in it, so its message names Ctrl-C. A question waits until the window is large enough again.
- First Breath's hint gives an order of keys and a pace, and following it is flawless at every tempo.
- The colors are for a dark background.

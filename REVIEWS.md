# Reviews

## 2027-01-08, of 57538bf
No bug found.

### What I tried
- Random play through the real keys and screens, compared with a separate model in Python: 100 runs of 5,000 steps, which finished over 500 performances. They mixed cues, `b`, pauses, looking back, retakes, `r`, both questions, and windows from 1 by 1 to 200 by 30. Four more runs could go up to 1,000 by 200. The gauges, each +N, × and `v`, the tallies, the explanations, the review's marks and the best results all agreed. I only looked at the volume bars, and didn't check the colors.
- The built program in tmux: a whole piece by its hint, several keys in one write, a burst of Esc, Esc with another key, a paste, non-ASCII keys, shrinking the window while singing and during a question, Ctrl-Z and `fg`, signals, closing the terminal, and having no terminal.
- Every singer's key and then `b`, three times in every tick of First Breath, for 11,640 breaths.

### For the owner to decide
1. **`b` doesn't end a gasp.** This is the open question in NOTES.md. In First Breath, give no cues, and press `b` at tick 215. Bea goes on gasping, though the ticket has `b` bring in "everyone who is away".
2. **An Esc that was meant as a pause can lose the review.** If it comes just after the last tick, it goes to the menu without asking. The best result is kept, but there's no way back to the volume trace or its faults, or to rehearse that performance.
3. **One stray Left in a pause can cost a best result.** In First Breath, pause at tick 355, and press Left and then Space. The piece is now a rehearsal, which can't be undone, and it sets no result. The pause does warn of this, but doesn't ask.
4. **First Breath's hint has little slack at the brisk tempo.** One key a second is flawless, as promised. But at one key in 1.05 seconds, Ada gasps in beat 34, for 93% clean. In my model, the other two tempos were still flawless at 1.1 seconds.
5. **After Ctrl-Z and `fg`, the choir sings on at once.** No ticks are lost, but the piece isn't paused, as it is after a window that's too small.
6. **Alt with an arrow can be ignored.** NOTES.md says that Alt with a key counts as Esc and then that key. That holds of the letters and `,` that I tried, except for `O`. But Alt-`O`, Alt-`[` and xterm's Alt-Left (`ESC [1;3D`) don't pause the piece. The game offers none of these keys, so the note may just say too much.

## 2027-01-08, of 28bcedd
One small bug found, in the wording of the review. I looked where the review above didn't.

### What I tried
- The volume bars, the colors and the score's labels, compared with a separate model in Python: 100 random performances, 20 of each piece, through the real keys and screens. That was about 9,000 screens of the stage and 2,500 of the review, in windows from 80 by 24 to about 1,000 by 70. The height, shading and color of what was sung, the written bars, the fault marks, both axes, the markings, the notes, brackets and solos, the gauges' colors and the lit keys all agreed.
- The built program on odd terminals: `NO_COLOR`, 16 colors, `TERM=dumb` or unset, a size of 0 by 0, and 1,000 by 300. It didn't cope with 5,000 by 2,000, where it took 1 GB and Ctrl-C didn't end it within a second, but no real window is that large.
- Function keys, control keys, focus and mouse reports, bytes that aren't UTF-8, and arrows that are split or sent as `ESC O D`.
- Its timing with a key held, and with hundreds of keys a second: First Breath took its 27.0 seconds at the brisk tempo each time. Also SIGSTOP, a terminal that stalls, and a slow line.
- In the model, First Breath's hint when it's begun late. It stays flawless at every tempo if the first key comes within 4.6 seconds.

### Bugs
1. **A lurch can be explained as having "0 singers away".**
   - Input: in Thin Air, press `2` once, at about tick 110 (beat 12), and give no other cue. Read the first fault in the review.
   - Right answer: an explanation that gives the cause, since README.md says that every lurch is "marked and explained". This one covers ticks 183 and 184, both at 83%. Ada, Fay and Gil sing their last 2 units in the first, and all three are gasping in the second. So "with 3 singers away" would do, or saying that they ran out of air.
   - What it did: `▼ beat 19  Lurch to 83% volume, with 0 singers away`. That's true of tick 183 alone, but it tells the player that the chord sagged with nobody missing. The mark, the volume and the result are right.

### For the owner to decide
1. **The choir sings on while the terminal is stalled.** Start First Breath, and have the terminal take no output for 15 seconds, as when a connection hangs. The piece has gone from beat 3 to beat 18 unseen, and going back makes it a rehearsal. A window that's too small does pause it.
2. **A slow line makes the stage lag.** It draws about 24 KB a second at 80 by 24. After 10 seconds on a line of 12 KB a second, a pause took 1.7 seconds to show, so cues would land later than they look.
3. **An arrow that arrives in two parts can lose the review.** Press Down in the review, with 80 ms between its `ESC` and its `[B`, as on a poor connection. It counts as Esc, and goes to the menu without asking. This is another way into item 2 of the review above.

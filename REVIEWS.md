# Reviews

## 2027-01-08, of 57538bf
No bug found.

### What I tried
- Random play through the real keys and screens, compared with a separate model in Python: 100 runs of 5,000 steps, which finished over 500 performances. They mixed cues, `b`, pauses, looking back, retakes, `r`, both questions, and windows from 1 by 1 to 200 by 30. Four more runs could go up to 1,000 by 200. The gauges, each +N, × and `v`, the tallies, the explanations, the review's marks and the best results all agreed. I only looked at the volume bars, and didn't check the colors.
- The built program in tmux: a whole piece by its hint, several keys in one write, a burst of Esc, Esc with another key, a paste, non-ASCII keys, shrinking the window while singing and during a question, Ctrl-Z and `fg`, signals, closing the terminal, and having no terminal.
- Every singer's key and then `b`, three times in every tick of First Breath, for 11,640 breaths.

### For the owner to decide
1. **`b` doesn't end a gasp.** This is the open question in NOTES.md. In First Breath, give no cues, and press `b` at tick 215. Bea goes on gasping, though the ticket has `b` bring in "everyone who is away".
2. **An Esc that was meant as a pause can lose the review.** If it comes just after the last tick, it goes to the menu without asking. The best result is kept, but there's no way back to the volume trace or its faults, or to rehearse that performance.
3. **One stray Left in a pause can cost a best result.** In First Breath, pause at tick 355, and press Left and then Space. The piece is now a rehearsal, which can't be undone, and it sets no result. The pause does warn of this, but doesn't ask.
4. **First Breath's hint has little slack at the brisk tempo.** One key a second is flawless, as promised. But at one key in 1.05 seconds, Ada gasps in beat 34, for 93% clean. In my model, the other two tempos were still flawless at 1.1 seconds.
5. **After Ctrl-Z and `fg`, the choir sings on at once.** No ticks are lost, but the piece isn't paused, as it is after a window that's too small.
6. **Alt with an arrow can be ignored.** NOTES.md says that Alt with a key counts as Esc and then that key. That holds of the letters and `,` that I tried, except for `O`. But Alt-`O`, Alt-`[` and xterm's Alt-Left (`ESC [1;3D`) don't pause the piece. The game offers none of these keys, so the note may just say too much.

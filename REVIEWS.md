# Reviews
The bugs in both reviews of 2027-01-08 have since been fixed, and their questions settled.

## 2027-01-08, at 3ca8573
Two small bugs. Both need two games open on one save, and neither loses a saved day.

### Bugs
Both were seen on the built game. To ride out a day, keep pressing `f` until its report, and then press Enter.

1. **A finished week comes back, and its days can be replayed.**
   - Input: in game A, with `--route 1 --save new.json`, press `w` and ride out Monday. Open game B on the same save, and leave it on the title. Finish the week in A, with one swim on Wednesday, and quit. In B, press `c`, ride out Tuesday and quit. Start again.
   - Right: B says that another game has saved, and goes on unsaved, and the fresh start has no `c`. README.md says that a finished day can't be replayed, and NOTES.md that neither game overwrites a week that the other has saved since.
   - Did: B gave no warning, and the fresh start offered "c Continue route 1's Wednesday". Riding out those three days again changed the best from 1 fished out to 0.
2. **The title calls a worse week the best.**
   - Input: open game A with `--route 1` and game B with `--route 2`, on one new save. Ride out a week in A, and quit. Then ride out a week in B, with one swim, and go back to the title.
   - Right: "0 fished out, route 1", as in the file that B has just saved. README.md says that the title shows your best week.
   - Did: "Best week: 0 delivered, 0 on time, 0 collected, 1 fished out, route 2", with no warning. A restart shows the right one.

### For the owner to decide
- **`f` beside a pier**, which is the open question in NOTES.md. On route 1's weekday round, with Lindgren's parcel packed, `f` at column 61 goes to 103, though that pier runs to 63. This lasts 0.6 seconds at each pace, and every jump in that time ends in the lake, so it costs no delivery. Is that within "never carries me past a pier that's still due"?
- **A failed save isn't tried again on quitting.** I spoiled the save during Friday, and put it back at the report, which gave its warning. After Enter and `q`, the finished week was gone, and `c` offered Friday. Should quitting try once more?
- **The usual `week.json` can't be a link to another folder.** A good save that's linked there gets "The save can't be read", and play goes on unsaved. Linking the whole `mailboat` folder works, and so does `--save` with a link that's outside it. Should this work too?

### Also tried, with nothing wrong
- 400 weeks with stray keys and skips, with no panic. From 101,360 spots ashore, obeying the hints always led back aboard, even with up to 0.4 seconds between presses. Each of 11,261 offers of "Space leaps for the deck!" found the deck, and no line ran into the countdown.
- The countdown at each of route 1's piers, at each pace. It ends at most 0.75 seconds early in a turn, as the owner has settled, and 0.1 elsewhere.
- Saves that are empty, too large, someone else's JSON, a folder, in a missing folder, behind dangling or looping links, or cut short during a day. `HOME` and `XDG_STATE_HOME` unset or odd. A named pipe as the save leaves the game waiting before its title, which I don't count.
- A whole week on the highest route, with all of its mail left until Friday, at 80 by 24.
- Shrinking the window twice, down to 1 by 1, and stray keys at the question and in a pause.
- A held key in large windows. A jump and a swim take their 3.1 seconds up to 320 by 90, and 3.3 at 480 by 135.

### What's called proved
In a copy, three slips left the claims of `App.tick`, `App.skip`, `Logbook.end_day` and `play` proved: entering an unplayed day in the logbook, entering Friday's week with the wrong route and no swims, and having `f` skip, tick and skip again. The committed code does none of these. README.md now says that those jobs are only tested.

## 2027-01-08, a second look, at 1a937ce
One small bug, in steering. It costs a swim, and loses no mail. The code hasn't changed since the review above, so its bugs and questions stand, and I didn't try them again.

### Bug
Seen on the built game.

1. **A sideways arrow on the way down a dry pier is obeyed at its end, so the leap for the deck goes into the lake.**
   - Input: with `--route 1`, press `2`, `3` and `f`, and Space 3 seconds later. Press Enter at Lindgren's box, and ↓ once the swap is over. About 0.3 seconds into that run, tap → once. Press Space 0.4 seconds after "Space leaps for the deck!" appears.
   - Right: the carrier stops at the pier's end, still facing the boat, and Space lands aboard, as it does without the tap. NOTES.md says that "a sideways turn at a run waits for the lane", and that a dry edge stops a run.
   - Did: the tap did nothing for a second. Then, a quarter of a second after the offer appeared, the carrier turned and ran east along the last plank, and the offer went. Space gave "SPLASH!" and Fished out 1, with 2 seconds still on the countdown. ← does the same to the west.
   - The same line of NOTES.md says that an early turn "waits until there's a way to take it". If that's meant to include a pier's end, then it's the note that needs mending.

### Also tried, with nothing wrong
- 336,000 frames of the view in a `Session`, over 169 reports and 12 finished weeks, with wrong deliveries, stray keys, skips, pauses, restarts and resizing. In play, the hint, the satchel and the counts of deliveries and swims were always on screen, and so were the carrier and any box in reach once the view had caught up. Each report fitted, and an unfinished week changed only at a day's end.
- Closing the terminal, SIGTERM, SIGQUIT and Ctrl-C, each on the title, in play, in a pause and at the question. Ctrl-Z and `fg`, after which the boat hadn't jumped ahead. A terminal that takes no output for 12 seconds, and one that gives its size as 0 by 0.
- `NO_COLOR`, 16 colors, and `TERM` dumb or unset. Odd values of `--route`.
- Saves that are reformatted, have a byte-order mark, are doubled, are padded with zeros or are deeply nested, and ones with a repeated key, a copied letter, the wrong day or extreme counts. The first two were read, and the rest were refused and left alone.
- Save names that are 250 bytes long, aren't UTF-8 or have punctuation, and `--save=FILE`. A linked `HOME`. The save's folder removed, replaced or first made while the game is open, and the save deleted during a day.
- 60 kills within 4 ms of asking for a save. Each left the old week or the new one, and the next save cleared away the temporary file. With no room to write, the game said so and kept the old week.

### Not tried
- A save that an ordinary user has made read-only. I could only play as root, for whom it's replaced without a word.

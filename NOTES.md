# Notes

## Rules that must always hold
1. The boat never stops or waits for me, whatever I press.
2. When I jump from the boat, I keep its speed until I come down.
3. I land aboard exactly when the deck is under me on the tick that I come down.
4. No letter is lost, copied or counted twice, across swims, nights, restarts and quitting. Each is aboard, in the satchel or in a box, until it leaves the game overnight, counted.
5. A letter earns a point only in the box that it's addressed to, and only one.
6. Each time I'm fished out is counted once, and nothing else is.
7. Every route can be finished with all of its mail and without a swim, and every week with all 50 on time, all 35 collected and no swim.
8. Pressing Enter when the game offers it always works, and never puts a parcel in the wrong box. A parcel that I left in the wrong box comes back with one swap, and costs me no other.
9. Following the hint's arrows and keys never leaves me stuck, even once I've missed the boat.
10. A sideways arrow that I pressed on the way down never turns me away from the boat at a pier's end.
11. A skip never carries me past a pier that's still due a parcel. By itself it moves no letter and changes no count, short of ending the day.
12. However the game is stopped, I keep my best week and every day that was saved. If the save can be read and written when I quit, I also keep a best week that wasn't saved yet, and every finished day that another game hasn't overtaken.
13. A week that one game has finished and saved isn't brought back by another that was playing it.
14. Every line fits 80 columns, whatever is in the satchel.

## Other rules

### The mail
- The rules for a parcel hold for a bundle.
- Coming aboard empties the satchel, and undelivered parcels go back to their pigeonholes. Every morning begins at the bow with an empty satchel, even if the carrier came home aboard with it packed.
- A box is reached only on foot: a pier's from its top plank and the lane above that, and a lighthouse's from the last two rows of its path.
- A swap takes out whatever isn't addressed to that box. A box with no parcel in it takes the one in hand, right or wrong, and any other box takes only its own. No key only collects. A swap takes 0.4 seconds, and Enter does nothing, and isn't offered, until it's over.
- A parcel that's taken back goes last in the satchel, even if there are three there already, unless it joins a bundle there, which keeps its place. The message says whose it is, unless the same swap made a delivery.

### Moving
- A tick is a twentieth of a second, and every jump lasts 0.6 seconds.
- The only way off the boat is a jump from the bow. The carrier walks there unprompted after coming aboard.
- The carrier lands running, and a dry edge stops a run. A leap into a bush or a wall is refused, and one into the lake isn't.
- A turn that's asked for early waits until there's a way to take it, and a sideways turn at a run waits for the lane. If a run down ends first, that sideways turn is forgotten, and the carrier stands facing down. A run down ends at a pier's end or at the lighthouse, and Enter at the lighthouse ends one too.
- A dog that's tripped over costs 0.8 seconds, and then stays out of the way.
- A swim takes 2.5 seconds however far off the boat is, and ends at the stern.
- A carrier who misses the boat and stays ashore is left behind, with what's in the satchel, and isn't counted as fished out.
- A skip leaves the game just as waiting would, so the satchel stays packed, the walk to the bow goes on, and news ages by the time that's skipped.
- The route ends at the post office, once any jump or swim that's under way is over.

### Hints and news
- The hints lead to the next house whose parcel is in the satchel, and never back to one that's been passed.
- At a box, the hint offers Enter if its parcel is in hand, and names that parcel's key if it's elsewhere in the satchel. Failing that, it offers Enter to take back someone else's parcel, or gives the way onward.
- On foot, a hint's first arrow gets the carrier on their way from that spot. Off the lane, when the way is by the lane, that's ↑. Someone who faces the boat at a pier's end is told only to leap, and someone sliding down wet planks is never told to turn back.
- A jump that won't end ashore has no directions and no countdown, and its hint doesn't give away whether it will find the deck. A jump from the bow to wet planks is warned of the skid.
- The countdown goes by a boat that runs straight, so it may end up to about 0.75 seconds early in a turn.
- News stays up for 1.5 seconds, in place of the hint, unless it stops being true before then. As soon as the carrier runs, the hint comes back and the news moves to the last row, in place of the list of keys. The news of a wrong delivery offers Enter only while the carrier is at that box.

### The screen
- "Next:" moves on from a pier once no jump can reach it, though the bow may be alongside for up to 0.6 seconds more. It also drops a house that has had a parcel that day, once no more of its own are aboard or in the satchel.
- A pigeonhole shows `*` if any of its house's parcels are in the satchel, or else the bundle that's in it. An empty one shows `?` while any are in a wrong box. It and the chart show `✓` only once all are delivered, and a box does as soon as it has one of its own.
- A satchel that doesn't fit its row goes on to a second, which the lake gives up.
- Tuesday's dogs and Wednesday's rain come on top of the route's own dogs and wet piers, and no pier has two dogs. Rain falls only where it hides nothing. Fog hides the boat's wake too.
- A pause stops the whole game, boat included. A window smaller than 80 by 24 pauses it too.
- In its first second, an evening's report, Friday's too, doesn't offer Enter, and doesn't remember a press of it. Its other keys work at once. If the window gets too small during that second, it begins again when the report is back.
- On Friday's report, Enter goes back to the title. Only `y` replaces an unfinished week.

### Saves
- A save can't be read if it's empty, is over 100,000 bytes, has a field that this version doesn't know, or has mail that doesn't add up.
- The game makes its own folder when it first saves. A save that's been deleted is made afresh at the next save, even by a game that was overtaken.
- After a save fails, each later one is still tried, and meanwhile the title offers the unsaved week and shows the unsaved best. The last try comes with `q`, Ctrl-C, SIGTERM or closing the terminal, and changes neither the exit code nor what's printed. Quitting writes nothing unless the latest save failed. A save that finds another game's week hasn't failed, and the read at the start isn't a save.
- After each save, even one that finds another game's week, the title shows the best that's now in the file. It doesn't watch the file between saves.
- Finishing a week overtakes any other game that's in the middle of one, whichever week that is. So a week that never got into the save, because another game's was there, stays unsaved once that one is finished, even on another route. An overtaken game's Friday has no warning unless the file holds an unfinished week.

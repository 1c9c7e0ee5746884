# Notes

## Open questions
- Does Enter at the lighthouse end a run down? It can be pressed two rows before the path ends. Today it does, so a ← or → that's waiting is forgotten then too.
- Should a week that never got into the save, because another game's was there, be saved once that one is finished? Today it isn't, even on another route, since finishing counts as saving.

## Rules that must always hold
1. The boat never stops or waits for me, whatever I press.
2. When I jump from the boat, I keep its speed until I come down.
3. I land aboard exactly when the deck is under me on the tick that I come down.
4. No letter is lost, copied or counted twice, across swims, nights, restarts and quitting. Each is aboard, in the satchel or in a box, until it leaves the game overnight, counted.
5. A letter earns a point only in the box that it's addressed to, and only one.
6. Each time I'm fished out is counted once, and nothing else is.
7. Every route can be finished with all of its mail and without a swim, and every week with all 50 on time, all 35 collected and no swim.
8. A parcel that I left in the wrong box comes back with one swap, and costs me no other.
9. Pressing Enter when the game offers it always works, and never puts a parcel in the wrong box.
10. Following the hint's arrows and keys never leaves me stuck, even once I've missed the boat.
11. However the game is stopped, I keep my best week and every day that was saved.
12. Every line fits 80 columns, whatever is in the satchel.
13. A skip never carries me past a pier that's still due a parcel.
14. A skip by itself moves no letter and changes no count, short of ending the day.
15. A sideways arrow that I pressed on the way down never turns me away from the boat at a pier's end.
16. A week that one game has finished and saved isn't brought back by another that was playing it.
17. If the save can be read and written when I quit, I keep my best week, and every finished day that another game hasn't overtaken.

## Other rules
- Only deliveries are points. Outgoing mail is a count of its own, and a letter counts once it's aboard.
- A carrier who misses the boat and stays ashore is left behind, with what's in the satchel, and isn't counted as fished out.
- A pause stops the whole game, boat included. A window smaller than 80 by 24 pauses it too.
- The rules for a parcel hold for a bundle, which is all of one house's parcels in one place. Each parcel in it earns its own point.
- The satchel can be packed with three parcels. The first one packed is in hand.
- Coming aboard empties the satchel, and undelivered parcels go back to their pigeonholes.
- A swap takes out whatever isn't addressed to that box. A box with no parcel in it takes the one in hand, right or wrong, and a box that has its own takes only more of its own. No key only collects.
- A swap that takes a wrong parcel back leaves the one in hand only if it's addressed to that box. Otherwise that stays in hand, and the message says whose was taken back. The parcel that's taken back goes last in the satchel, even if there are three there already, unless it joins a bundle there, which keeps its place.
- At a box, the hint offers Enter if its parcel is in hand, and names that parcel's key if it's elsewhere in the satchel. Failing that, it offers Enter to take back someone else's parcel, or gives the way onward.
- On foot, a hint's first arrow gets the carrier on their way from that spot. Off the lane, when the way is by the lane, that's ↑. Someone who faces the boat at a pier's end is told only to leap, and someone sliding down wet planks is never told to turn back.
- A jump that won't end ashore has no directions and no countdown, and its hint doesn't give away whether it will find the deck. A jump from the bow to wet planks is warned of the skid.
- The countdown goes by a boat that runs straight, so it may end up to about 0.75 seconds early in a turn.
- News stays up for 1.5 seconds, in place of the hint, unless it stops being true before then. As soon as the carrier runs, the hint comes back and the news moves to the last row, in place of the list of keys.
- The news of a wrong delivery offers Enter only while the carrier is at that box. A swap takes 0.4 seconds, and Enter does nothing, and isn't offered, until it's over.
- The hints lead to the next house whose parcel is in the satchel, and never back to one that's been passed.
- Only the bow can be jumped from. The carrier walks there unprompted after coming aboard.
- A pier has been passed once no jump can reach it, though the bow may be alongside for up to 0.6 seconds more. "Next:" moves on then, and `f` goes by "Next:".
- A skip leaves the game just as waiting would, on the first tick that the bow is 15 columns west of the next pier. News ages by the time that's skipped. From there until "Next:" moves on, `f` does nothing.
- The carrier lands running. A turn that's asked for early waits until there's a way to take it, and a sideways turn at a run waits for the lane.
- A sideways turn that's still waiting when a run down ends, at a pier's end or the lighthouse, is forgotten, and the carrier stands facing down. That includes a run that ends with a swap at the lighthouse.
- A dry edge stops a run. A leap into a bush or a wall is refused, and one into the lake isn't.
- A dog that's tripped over costs 0.8 seconds, and then stays out of the way.
- A swim takes 2.5 seconds however far off the boat is, and ends at the stern.
- The route ends at the post office, once any jump or swim that's under way is over. A single route saves nothing.
- Tuesday's dogs and Wednesday's rain come on top of the route's own dogs and wet piers, and no pier has two dogs. Rain falls only where it hides nothing. Fog hides the boat's wake too.
- Every morning begins with an empty satchel, even if the carrier came home aboard with it packed.
- A pigeonhole shows `*` if any of its house's parcels are in the satchel, or else the bundle that's in it. An empty one shows `?` while any are in a wrong box. It and the chart show `✓` only once all are delivered, and a box does as soon as it has one of its own.
- A house stops being "Next" once it has had a parcel that day, and no more of its own are aboard or in the satchel.
- A satchel that doesn't fit its row goes on to a second, which the lake gives up.
- For its first second, an evening's report, Friday's too, neither offers Enter nor takes it, and a press in that second isn't remembered. Its other keys work at once. If the window gets too small during that second, it begins again when the report is back.
- On Friday's report, Enter goes back to the title. Only `y` replaces an unfinished week.
- A save can't be read if it's empty, has a field that this version doesn't know, or has mail that doesn't add up. The game makes its own folder when it first saves, but not a folder that `--save` names.
- After a save fails, each later one is still tried. Meanwhile the title offers the unsaved week and shows the unsaved best.
- If the latest save failed, it's tried once more as the game ends, by `q`, Ctrl-C, SIGTERM or closing the terminal. That changes neither the exit code nor what's printed. Otherwise quitting writes nothing. A save that finds another game's week hasn't failed, and the read at the start isn't a save.
- After each save, even one that finds another game's week, the title shows the best that's now in the file. It doesn't watch the file between saves.
- If two games share a save, neither overwrites a week that the other has saved since. The later one says so and goes on unsaved, but its finished week still counts for the best.
- Finishing a week counts as saving it, whichever week the other game is playing. The rest of that game's week goes unsaved, and one that's begun there afterwards is saved as usual. Its Friday has no warning unless the file holds an unfinished week.
- A save that's been deleted is made afresh at the next save, even by a game that was overtaken.

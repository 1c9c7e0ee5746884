# Notes

## Open questions
- Should the countdown allow for the boat's turn? At a headland's first pier it goes by a boat that runs straight, so the game says that the stern has passed while a leap could still find the swinging deck for up to about 0.75 seconds. Elsewhere it's at most 0.1 seconds early. The alternative is to count down to the last leap that works, which leaves no margin on wet planks.
- Should outgoing mail be collectable while holding someone else's parcel? Today that swap leaves the parcel, a second one takes it back, and the hint never offers a swap just to collect. The alternative is a key that only collects.

## Rules that must always hold
1. The boat never stops or waits for me, whatever I press.
2. When I jump from the boat, I keep its speed until I come down.
3. I land aboard exactly when the deck is under me on the tick that I come down.
4. No letter is lost or copied. Each is aboard, in the satchel or in a box, even after a swim.
5. A letter earns a point only in the box that it's addressed to, and only one.
6. Each time I'm fished out is counted once, and nothing else is.
7. Every route can be finished with all of its mail and without a swim.
8. A parcel that I left in the wrong box comes back with one swap, and costs me no other.
9. Pressing Enter when the game offers it always works, and never puts a parcel in the wrong box.
10. Following the hint's arrows and keys never leaves me stuck, even once I've missed the boat.

## Other rules
- Only deliveries are points. Outgoing mail is a count of its own, and a letter counts once it's aboard.
- A carrier who misses the boat and stays ashore is left behind, with what's in the satchel, and isn't counted as fished out.
- A pause stops the whole game, boat included. A window smaller than 80 by 24 pauses it too.
- The satchel can be packed with three parcels. The first one packed is in hand.
- Coming aboard empties the satchel, and undelivered parcels go back to their pigeonholes.
- A swap takes out whatever isn't addressed to that box. A box with no parcel in it takes the one in hand, right or wrong, and a box that has its own takes no other.
- A swap that takes a wrong parcel back leaves the one in hand only if it's addressed to that box. Otherwise that stays in hand, and the message says whose was taken back. The parcel that's taken back goes last in the satchel, even if there are three there already.
- At a box, the hint offers Enter if its parcel is in hand, and names that parcel's key if it's elsewhere in the satchel. Failing that, it offers Enter to take back someone else's parcel, or gives the way onward.
- On foot, a hint's first arrow gets the carrier on their way from that spot. Off the lane, when the way is by the lane, that's ↑. Someone who faces the boat at a pier's end is told only to leap, and someone sliding down wet planks is never told to turn back.
- A jump that won't end ashore has no directions and no countdown, and its hint doesn't give away whether it will find the deck. A jump from the bow to wet planks is warned of the skid.
- News stays up for 1.5 seconds, in place of the hint, unless it stops being true before then. As soon as the carrier runs, the hint comes back and the news moves to the last row, in place of the list of keys.
- The news of a wrong delivery offers Enter only while the carrier is at that box. A swap takes 0.4 seconds, and Enter does nothing, and isn't offered, until it's over.
- The hints lead to the next house whose parcel is in the satchel, and never back to one that's been passed.
- Only the bow can be jumped from. The carrier walks there unprompted after coming aboard.
- The carrier lands running. A turn that's asked for early waits until there's a way to take it, and a sideways turn at a run waits for the lane.
- A dry edge stops a run. A leap into a bush or a wall is refused, and one into the lake isn't.
- A dog that's tripped over costs 0.8 seconds, and then stays out of the way.
- A swim takes 2.5 seconds however far off the boat is, and ends at the stern.
- The route ends at the post office, once any jump or swim that's under way is over. Nothing is saved.

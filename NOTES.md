# Notes

## Open questions
- SPEC.md doesn't say whether outgoing mail scores. Here only deliveries are points. Outgoing mail is a count of its own, and a letter counts once it's aboard.
- SPEC.md doesn't say what becomes of a carrier who misses the boat and stays dry. Here they can jump in and be fished out, or stay ashore, and then the route ends without them and without what's in their satchel.

## Rules that must always hold
1. The boat never stops or waits for me, whatever I press.
2. When I jump from the boat, I keep its speed until I come down.
3. I land aboard exactly when the deck is under me on the tick that I come down.
4. No letter is lost or copied. Each is aboard, in the satchel or in a box, even after a swim.
5. A letter earns a point only in the box that it's addressed to, and only one.
6. Each time I'm fished out is counted once, and nothing else is.
7. Every route can be finished with all of its mail and without a swim.

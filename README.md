# The Mail Boat Jumper

A terminal game. Leap from a boat that never stops, run the mail up each pier, and get back aboard before the stern slides past. A route has ten houses and takes about two minutes. It ends with the letters delivered, the outgoing mail collected and the times that you were fished out.

    stet build
    tmp/main                # a route chosen at random
    tmp/main --route 1916   # the same route every time

It needs a UTF-8 terminal of at least 80 by 24, and looks best with 256 colors.

## How to play
Choose a pace on the title screen. The Sunday cruise is the slowest, and marks with `×` where a jump would land.

| Key | Does |
|-|-|
| `1` to `9`, `0` | Aboard, packs or unpacks that parcel. Ashore, takes a packed one in hand |
| Space | Springs from the bow, hops a dog, or leaps from a pier |
| Arrows | Runs until the way ends. The opposite arrow stops you |
| Enter or `e` | Swaps the mail at a box |
| `p` or Esc | Pauses. Then `r` starts again, and `n` draws a new route |
| `q` | Quits |

- Find the next house's name in the rack, and jump *before* its pier, since you keep the boat's speed.
- A parcel that's left in the wrong box earns nothing. Enter takes it back, and costs you no other.
- A box with a flag, `[ ]►`, has outgoing mail.
- A sleeping dog, `U-.-U`, trips you unless you hop it.
- Wet planks, `≈`, give no grip. You skid when you land on them, and slide off the end unless you leap.
- At a headland, pack all three parcels and stay ashore. The lighthouse has no pier, and the lane is quicker than the boat's way around.

## What's proved
**The boat**
- Every tick of a run takes the boat the same distance along its course, and no command moves it or holds it back. Its bow moves by exactly its velocity, and at least three fifths of its speed is always to the east.
- The hull lies along the line from where the bow was a boat's length ago, and keeps its size in a turn to within 0.2%.
- At any heading the deck is the hull's outline, measured between whole tiles, to within a fiftieth of one. When the boat is running straight past the piers, the deck covers three rows from the bow to the stern, and nothing behind the stern.

**Jumps and swims**
- A jump from the bow starts with the boat's velocity plus a spring towards the shore, and nothing changes that velocity in the air. Only the player starts a jump, and each lasts 12 ticks, which is 0.6 seconds.
- A leap on foot starts where the carrier is, and goes the way that they face.
- A jump ends aboard exactly when the deck covers that spot after the boat has moved on that tick. It ends in a swim exactly when there's neither deck nor footing, and only piers and lanes are footing.
- The only way off the boat is a jump from the bow. The only ways aboard are to land on the deck and to be fished out.
- A swim begins only where there's no footing, and lasts 50 ticks. Every swim ends aboard and is counted once, and nothing else is counted. The route doesn't end during a jump or a swim.

**The mail**
- Every letter is in exactly one place: aboard, in the satchel or in a box.
- The score is the number of houses that have their own parcels. A parcel gets there only from the satchel, while that box is in reach, and is never taken out again.
- A box is in reach only on foot, and within three columns and two rows. A pier's box is reached from just its top plank and the lane above that, and a lighthouse's can be reached from the last two rows of its path.
- Coming aboard, even from a swim, empties the satchel onto the boat. "Collected" is the number of houses whose outgoing letter is aboard, and changes only then.
- The swap command takes out all that isn't addressed to the box in reach, delivers its parcel if that's in hand, and touches no other box. So a parcel in the wrong box comes back with one swap. Nothing else leaves the satchel in that swap, except that box's own parcel.

**The words and the timer**
- While the hint or the news has the word "Enter" in it, the swap command delivers a parcel or takes a wrong one back, and no command puts a letter in the wrong box.
- The hint has that word exactly when a box is in reach and its parcel is in hand, or it holds someone else's and its own isn't in the satchel.
- News never takes the hint's place while the carrier is running.
- During a run in a large enough window, the view always asks for a 50 ms timer, and each beat is one tick, whatever is pressed short of a pause. Each command reaches the game once, and a tick gives none. A tick on any other screen moves nothing.

## What's only tested
The proofs begin at commands and timer beats, and end at numbers and lines of text. They say nothing of a call that panics.

- Which key gives which command, and everything that's drawn, including that the hint, the news and the counts reach the screen.
- That the terminal library runs the view and keeps the beat. Keys are held down against the timer in the view, in `main` and in the built game.
- That routes can be finished dry and with all their mail. A scripted player does so on all 9999 that the game draws, at every pace. Higher numbers, which only `--route` gives, are sampled.
- The shape of a detour, the boat's speed across the water there, and that it clears the shore.
- The hints' arrows and keys. The first arrow is tried from every spot on route 1's first headland, and the keys at its three boxes, with each order of packing. On drawn routes, a player who presses stray keys and then only obeys the line that's shown, be it news or a hint, gets back aboard, by way of the lake if need be, unless the route ends first.
- That what's said in the air is true of where the jump ends. Space is tried on every tick of scripted runs of route 1.
- That news is shown only while it's true.
- Running, dogs, wet planks, packing, and where the route ends.
- That nothing panics. Arithmetic, indexes and the rule that detours don't overlap are checked at run time.

## The code
`src/game.stet` joins the rules in `mail`, `boat`, `route` and `carrier`, none of which knows about the screen. `scene` draws the lake, `advice` and `panels` make the text around it, and `app` and `view` have the screens and the keys. `src/proofs` has the lemmas that the claims in `boat` and `mail` need.

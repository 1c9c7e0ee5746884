# The Mail Boat Jumper

A terminal game. Leap from a boat that never stops, run the mail up each pier, and get back aboard before the stern slides past. A route has ten houses and takes about two minutes. It ends with the letters delivered, the outgoing mail collected and the times that you were fished out.

    stet build
    tmp/main                # a route chosen at random
    tmp/main --route 1916   # the same route every time

It needs a UTF-8 terminal of at least 80 by 24, and looks best with 256 colors.

## How to play
Choose a pace on the title screen. The Sunday cruise is the slowest, and marks with `×` where a jump would land.

| Key | Does |
|-|-|
| `1` to `9`, `0` | Aboard, packs or unpacks that parcel. Ashore, takes a packed one in hand |
| Space | Springs from the bow, hops a dog, or leaps from a pier |
| Arrows | Runs until the way ends. The opposite arrow stops you |
| Enter or `e` | Swaps the mail at a box |
| `p` or Esc | Pauses. Then `r` starts again, and `n` draws a new route |
| `q` | Quits |

- Find the next house's name in the rack, and jump *before* its pier, since you keep the boat's speed.
- A parcel that's left in the wrong box earns nothing. Enter takes it back, and costs you no other.
- A box with a flag, `[ ]►`, has outgoing mail.
- A sleeping dog, `U-.-U`, trips you unless you hop it.
- Wet planks, `≈`, give no grip. You skid when you land on them, and slide off the end unless you leap.
- At a headland, pack all three parcels and stay ashore. The lighthouse has no pier, and the lane is quicker than the boat's way around.

## What's proved
- Every tick of a run takes the boat the same distance along its course, and no command moves it or holds it back.
- A jump from the bow starts with the boat's velocity plus a spring towards the shore, and nothing changes that velocity in the air.
- A jump ends aboard exactly when the deck covers that spot after the boat has moved on that tick. It ends in a swim exactly when there's neither deck nor footing. When the boat is running straight past the piers, the deck covers three rows from the bow to the stern, and nothing behind the stern.
- Every letter is in exactly one place: aboard, in the satchel or in a box.
- The score is the number of parcels in their own boxes. A parcel gets there only from the satchel, while that box is in reach, and is never taken out again.
- A parcel in the wrong box comes back to the satchel with one swap there. Nothing else leaves the satchel in that swap, except that box's own parcel.
- When the advice at a box is to deliver or to take a parcel back, a swap leaves nobody else's mail in that box. That the words on the screen follow that advice is only tested.
- Every swim ends aboard and is counted once, and nothing else is counted.

## What's only tested
- The course itself: that the boat's velocity is how it really moves, the deck's outline in a turn, and that it clears the shore.
- That routes can be finished dry and with all their mail. A scripted player does so on routes 1 to 60, at every pace.
- The hints. The first arrow is tried from every spot on route 1's first headland, and every offer of Enter at its three boxes, with each order of packing. On drawn routes, a player who presses stray keys and then only obeys the hints gets back aboard, unless the boat has been missed.
- Running, dogs, wet planks, which box is in reach, the keys, the timer and everything that's drawn.
- That nothing panics. Arithmetic and indexes are checked at run time.

## The code
`src/game.stet` joins the rules in `mail`, `boat`, `route` and `carrier`, none of which knows about the screen. `scene` draws the lake, `advice` and `panels` make the text around it, and `app` and `view` have the screens and the keys.

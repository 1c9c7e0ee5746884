# The Mail Boat Jumper

A terminal game. Leap from a boat that never stops, run the mail up each pier, and get back aboard before the stern slides past. A route has ten houses and takes about two minutes. It ends with the letters delivered, the outgoing mail collected and the times that you were fished out. Or work a week, in which today's mistakes are tomorrow's mail.

    stet build
    tmp/main                # a route chosen at random
    tmp/main --route 1916   # the same route every time
    tmp/main --save FILE    # keep the week somewhere else

It needs a UTF-8 terminal of at least 80 by 24, and looks best with 256 colors.

## How to play
Choose a pace on the title screen. The Sunday cruise is the slowest, and marks with `×` where a jump would land.

| Key | Does |
|-|-|
| `1` to `9`, `0` | Aboard, packs or unpacks that parcel. Ashore, takes a packed one in hand |
| Space | Springs from the bow, hops a dog, or leaps from a pier |
| Arrows | Runs until the way ends. The opposite arrow stops you |
| Enter or `e` | Swaps the mail at a box |
| `f` | Aboard, skips the ride to the next pier |
| `p` or Esc | Pauses. Then `r` starts the route or the day again, and `n` draws a new route |
| `q` | Quits |

- Find the next house's name in the rack, and jump *before* its pier, since you keep the boat's speed.
- `f` skips to where the bow is 15 columns short of the pier of the first house after "Next:", and does nothing once you're that near. What you've packed stays packed, and you go on walking to the bow. When no pier is left, it skips to the post office.
- A parcel that's left in the wrong box earns nothing. Enter takes it back, and costs you no other.
- A box with a flag, `[ ]►`, has outgoing mail.
- A sleeping dog, `U-.-U`, trips you unless you hop it.
- Wet planks, `≈`, give no grip. You skid when you land on them, and slide off the end unless you leap.
- At a headland, pack all three parcels and stay ashore. The lighthouse has no pier, and the lane is quicker than the boat's way around.

## A week
On the title, `w` begins a week on the route shown, and `c` continues an unfinished one.

| Day | Pace | Weather |
|-|-|-|
| Monday | Sunday cruise | The route as it is |
| Tuesday | Weekday | A dog on every pier |
| Wednesday | Weekday | Rain, and every pier wet |
| Thursday | Weekday | Fog, beyond 12 columns |
| Friday | Express | Tuesday's dogs and Wednesday's rain |

- Each morning brings a parcel for every house, and seven outgoing letters. What you don't deliver or collect stays where it is, and what's in the satchel goes back to the rack or to its sender's box.
- One house's parcels in one place are a bundle, such as `Holt ×2`, which takes one key, one place in the satchel and one swap. Each parcel earns a point, and is on time if it's delivered on the day that it came aboard.
- Each evening has a report, and Enter casts off again, though not in the report's first second. A finished day can't be replayed.
- The title shows your best week: most delivered, then most on time, then most collected, then fewest swims.

The week and the best are saved when a week begins and as each day ends, in `$XDG_STATE_HOME/mailboat/week.json`, or else `~/.local/state/mailboat/week.json`. `--save FILE` chooses another file, in a folder that exists. Quitting mid-day goes back to that morning. If the save can't be read or written, the game says so, leaves it alone and goes on unsaved. If the latest save failed, it's tried once more as the game ends, so put the trouble right before you quit. A single route saves nothing.

The usual `week.json` can't be a link to a file in another folder, since the game has no access there. Use `--save` with that file, or link the whole `mailboat` folder.

Two games can share a save. Once one has saved a day or finished a week, the other says so, and the rest of its week goes unsaved, though it still counts for the best. A week that's begun there after the first is finished is saved as usual.

A game goes only by what's in the save, which doesn't say who wrote it. So two weeks are the same week whenever they have the same route, day, counts and leftover mail. If one game finishes a week and then plays a new one to the very morning that the other game last saved or loaded, the other takes it for its own and saves over it. And a game whose saves have all failed since its week began may not notice that a week was finished meanwhile.

## What's proved
A tick is a twentieth of a second. A command is picking a parcel, steering, jumping or swapping. The logbook is what's saved: the unfinished week and the best one.

**The boat**
- Every tick of a run takes the boat the same distance along its course, and no command moves it or holds it back. Its bow moves by exactly its velocity, and at least three fifths of its speed is always to the east.
- The hull lies along the line from where the bow was a boat's length ago, and keeps its size in a turn to within 0.2%.
- At any heading the deck is the hull's outline, measured between whole tiles, to within a fiftieth of one. When the boat is running straight past the piers, the deck covers three rows from the bow to the stern, and nothing behind the stern.

**Jumps and swims**
- A jump from the bow starts with the boat's velocity plus a spring towards the shore, and nothing changes that velocity in the air. Only the player starts a jump, and each lasts 12 ticks, which is 0.6 seconds.
- A leap on foot starts where the carrier is, and goes the way that they face.
- A jump ends aboard exactly when the deck covers that spot after the boat has moved on that tick. It ends in a swim exactly when there's neither deck nor footing, and only piers and lanes are footing.
- The only way off the boat is a jump from the bow. The only ways aboard are to land on the deck and to be fished out.
- A swim begins only where there's no footing, and lasts 50 ticks. Every swim ends aboard and is counted once, and nothing else is counted. The route doesn't end during a jump or a swim.

**Skips**
- A skip from the boat ends with the bow 15 columns west of the pier of the first house that's listed as next, or changes nothing if it's that near already. With no house listed, it ends on the tick that the route does. Off the boat or on any other screen, it changes nothing.
- If a pier is due a parcel and the bow isn't yet beyond its first plank, a skip stops at least 15 columns short of it. Which houses are due, and how soon after that plank "Next:" moves on, are only tested.
- A skip moves no letter, keeps the satchel's order and changes no count. The logbook changes only if it ends a week's day, which is then entered once, and a save is asked for.

**The mail**
- Every letter is in exactly one place: aboard, in the satchel or in a box.
- The day's score is the number of parcels in their own boxes, each counted once. A parcel gets there only from the satchel, while that box is in reach, and no command takes it out again.
- A box is in reach only on foot, and within three columns and two rows. A pier's box is reached from just its top plank and the lane above that, and a lighthouse's can be reached from the last two rows of its path.
- Coming aboard, even from a swim, empties the satchel onto the boat. "Collected" is the number of outgoing letters aboard, and changes only then.
- The swap command takes out all that isn't addressed to the box in reach, delivers the whole of its bundle if that's in hand, and touches no other box.
- A parcel in the wrong box comes back with one swap, in which only that box's own parcels can leave the satchel.

**The week**
- At night, each of the day's letters is left over exactly if it wasn't delivered or collected. A parcel in a wrong box stays in that box.
- A morning's mail is just the leftovers that it's given, a new parcel for each house and a new letter for each sender. The day begins at the bow, with nothing counted.
- A day's end makes one entry in the logbook, and asks for a save. An entry moves the week on to the next morning, with that day's leftovers, and Friday's leaves nothing to continue. That the day entered is the one that you just played is only tested.
- No command, and no other tick or skip, changes the logbook. Nor does starting again, going to the title or playing a single route.
- Weeks are ranked in the order above, and a tie keeps the older. Entering a day never makes the best worse, and entering Friday leaves it at least as good as that week. That a week is ranked and kept with its true counts and route is only tested.
- The logbook reads back from its JSON unchanged. Merging it with a save keeps the better of the two best weeks, and any unfinished week that's another game's. Where the save's week has been finished, it takes a new week, and never one that had already been loaded, saved or overtaken. A fresh save takes any. Keeping track of which weeks are this game's, and which are new, is only tested.

**The words and the timer**
- While the hint or the news has the word "Enter" in it, the swap command delivers a parcel or takes a wrong one back, and no command puts a letter in the wrong box.
- The hint has that word exactly when a box is in reach and its parcel is in hand, or it holds someone else's and its own isn't in the satchel.
- News never takes the hint's place while the carrier is running.
- During a run in a large enough window, the view always asks for a 50 ms timer, and each beat is one tick, whatever is pressed short of a pause. Only `f` moves the boat any further. Each command reaches the game once, and a tick gives none. A tick on any other screen moves nothing.

## What's only tested
The proofs begin at commands and timer beats, and end at numbers and lines of text. They say nothing of a call that panics.

- Which key gives which command, that `f` gives just one skip, and everything that's drawn, including that the hint, the news and the counts reach the screen.
- That the terminal library runs the view and keeps the beat. Keys are held down against the timer in the view, in `main` and in the built game.
- That a skip leaves the game just as waiting would, including the walk to the bow, and leaves time for every jump. Both are tried on sampled routes.
- That a report ignores Enter for its first second, even after a slow save.
- That routes can be finished dry and with all their mail. A scripted player does so on all 9999 that the game draws, at every pace and on every day of the week. Higher numbers, which only `--route` gives, are sampled.
- That each morning is given the leftovers of the night before, and the week's four counts, including what's on time. Weeks with stray keys are compared with a ledger of every letter. That the counts and the leftovers add up is also checked at every day's end but Friday's, and whenever a save is read.
- The file itself: that a day is on the disk before its report shows, that it's there after a restart, and that a bad save is left alone. Tests use kills, power cuts, a failing disk and two games at once. Two games' drawn turns are compared with a model of whose week is saved.
- That a failed save is tried again however the game ends, short of a kill, and that the title has the file's best after each save.
- That routes vary, both at the start and with `n`.
- Each day's dogs, rain and fog, whom the reports name, that bundles are packed whole, and that every line fits.
- The shape of a detour, the boat's speed across the water there, and that it clears the shore.
- The hints' arrows and keys. The first arrow is tried from every spot on route 1's first headland, and the keys at its three boxes, with each order of packing. On drawn routes and on any day of a week, a player who presses stray keys and then only obeys the line that's shown, be it news or a hint, gets back aboard, by way of the lake if need be, unless the route ends first.
- That what's said in the air is true of where the jump ends. Space is tried on every tick of scripted runs of route 1.
- That news is shown only while it's true.
- That sideways arrows change nothing on the way down a pier or a lighthouse's path.
- Running, dogs, wet planks, packing, and where the route ends.
- That nothing panics. Arithmetic, indexes and the rule that detours don't overlap are checked at run time.

## The code
`src/game.stet` joins the rules in `mail`, `boat`, `route` and `carrier`, none of which knows about the screen. `day` lists the weather, `week` joins the days and has the logbook, and `save` keeps that in a file. `scene` draws the lake, `advice`, `panels` and `report` make the text around it, and `app` and `view` have the screens and the keys. `src/proofs` has the lemmas that the claims in `boat` and `mail` need.

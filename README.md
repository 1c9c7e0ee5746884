# The Mail Boat Jumper

This is a game for the terminal. You leap from a boat that never stops, run the mail up each pier, and get back aboard before the stern slides past. A route has ten houses and takes about two minutes. At the end you're told how many letters you delivered, how many you collected and how often you were fished out. You can also work a week, in which today's mistakes are tomorrow's mail.

## Your first delivery
You need Stet, and a UTF-8 terminal of at least 80 by 24. The game looks best with 256 colors. Run these commands in the project's folder:

    stet build
    tmp/main --route 1

1. Press `1` for the Sunday cruise, which is the slowest pace. You're the `@` at the bow, and the line under the lake is a hint about what to do next.
2. Press `3` to pack Lindgren's parcel, and `f` to skip the ride to Lindgren's pier.
3. The `×` marks where a jump would land. Press Space when it's over the middle of the pier, about four seconds later.
4. You land running, and stop at the mailbox. Press Enter, and the game says "Delivered to Lindgren!"
5. Press ↓ to run back down the pier. Press Space when the hint says "Space leaps for the deck!"

If you miss, the crew fishes you out and the route goes on. Press `q` to quit. The same number always gives the same route, and without `--route` the game chooses one at random.

## How to play
On the title screen, `1`, `2` or `3` chooses a pace and begins a single route. Only the Sunday cruise shows the `×`.

| Key | What it does |
|-|-|
| `1` to `9`, `0` | Aboard, it packs or unpacks that parcel. Ashore, it takes a packed one in hand. |
| Space | It jumps from the bow, hops a dog, or leaps from a pier. |
| Arrows | You run until the way ends. The opposite arrow stops you. |
| Enter or `e` | It swaps the mail at a box. |
| `f` | Aboard, it skips the ride to the next pier. |
| `p` or Esc | It pauses. Then `r` starts the route or the day again, and `n` chooses a new route. |
| `q` | It quits. |

- Find the house that's named after "Next:" in the rack at the bottom of the screen, and press its number. Your satchel can be packed with three parcels, and the first one is in hand.
- Jump *before* the pier, since you keep the boat's speed.
- Only deliveries are points. A parcel that's left in the wrong box earns nothing, but Enter takes it back.
- A box with a flag, `[ ]►`, has outgoing mail. A swap picks it up, and it counts as collected once it's aboard.
- A sleeping dog, `U-.-U`, trips you unless you hop it.
- Wet planks, `≈`, give no grip. You skid when you land on them, and slide off the end unless you leap.
- At a headland, pack all three parcels and stay ashore. The lighthouse has no pier, and the lane is quicker than the boat's way around.
- A skip stops 15 columns short of the pier of the first house after "Next:", and does nothing once you're that near. When no pier is left, it goes to the post office.

## A week
On the title screen, `w` begins a week on the route that's shown, and `c` continues an unfinished one.

| Day | Pace | Weather |
|-|-|-|
| Monday | Sunday cruise | The route as it is |
| Tuesday | Weekday | A dog on every pier |
| Wednesday | Weekday | Rain, and every pier wet |
| Thursday | Weekday | Fog, beyond 12 columns |
| Friday | Express | Tuesday's dogs and Wednesday's rain |

- Each morning brings a parcel for every house, and seven outgoing letters. What you don't deliver or collect stays where it is, and what's in the satchel goes back to the rack or to its sender's box.
- One house's parcels in one place are a bundle, such as `Holt ×2`, which takes one key, one place in the satchel and one swap. Each parcel earns a point, and is on time if it's delivered on the day that it came aboard.
- Each evening has a report, and Enter casts off again, though not in the report's first second. A finished day can't be replayed.
- The title shows your best week. That's the one with the most delivered, then the most on time, then the most collected, and then the fewest swims. A tie keeps the older week.

## Saves
Your week and your best are saved when a week begins and as each day ends. Quitting in the middle of a day goes back to that morning, and a single route saves nothing.

The save is `$XDG_STATE_HOME/mailboat/week.json`, or else `~/.local/state/mailboat/week.json`. `--save FILE` chooses another file, in a folder that exists. The usual `week.json` can't be a link to a file in another folder, since the game has no access there. Use `--save` with that file, or link the whole `mailboat` folder.

If the save can't be read or written, the game says so, leaves it alone and goes on unsaved. If the latest save failed, it's tried once more as the game ends, so put the trouble right before you quit.

Two games can share a save. Once one has saved a day or finished a week, the other is overtaken. It says so, and the rest of its week goes unsaved, though that week still counts for the best. A week that's begun there after the first is finished is saved as usual.

Sharing has limits, because the save doesn't say who wrote it. Two weeks count as one if they have the same route, day, counts and leftover mail. So if one game finishes a week, and then plays a new one to the very morning that the other last saved or loaded, the other takes it for its own and saves over it. And a game whose saves have all failed since its week began may not notice that a week was finished meanwhile.

## What's proved
Stet's prover checks these rules for every route and every way of playing. The proofs cover the game's rules, and not the keyboard, the screen or the disk. They say nothing of a game that crashes.

- The boat keeps moving at its own pace. Short of a pause, nothing that you do holds it back, and only a skip moves it further.
- A jump from the bow keeps the boat's speed until you come down. You land aboard exactly when the deck is under you at that moment, and in the lake exactly when there's no deck, pier or lane there.
- Every swim ends aboard and is counted once, and nothing else counts as one.
- Each of the day's letters is in exactly one place: aboard, in the satchel or in a box. At night, it's left over exactly if it wasn't delivered or collected.
- A parcel earns one point, in its own box alone, and only if you bring it there on foot. An outgoing letter counts once, when it reaches the boat.
- A parcel in the wrong box comes back with one swap, and costs you no other. Whenever the hint or the news offers Enter, a swap delivers a parcel or takes a wrong one back, and puts none in the wrong box.
- A skip moves no letter and changes none of the day's counts. It stops at least 15 columns short of every pier ahead that's due a parcel. Which piers are due is only tested.
- In a week, the end of a day is recorded once and asks for a save, and it never makes your best week worse. That the week gets the right day's mail and counts is only tested.
- The text of a save reads back as the same week and the same best. Combining it with what's already in the file keeps the better of the two best weeks, and any unfinished week that the game doesn't take for its own. Telling whose week that is, and writing the file, are only tested.

`stet prove --list-claims` lists all that's proved, in exact terms.

## What's only tested
- Each key does what this page says, and the screen shows the game as it is, in 80 columns. The first delivery above is a test too.
- The game keeps time, even with a key held down.
- A route can be finished dry and with all of its mail. A scripted player does so on all 9999 routes that the game chooses from, at every pace and on every day. Higher numbers, which only `--route` gives, are sampled.
- Running, turning, dogs, wet planks, packing, bundles, the weather and the boat's way around a headland work as this page and NOTES.md say.
- The hints, the news and the reports are true, and someone who only obeys the hints gets back aboard, unless the route ends first.
- A skip leaves the game just as waiting would, and leaves time for the jump.
- Each morning has the mail that was left the night before, and a week's counts are right.
- A report ignores Enter for its first second, even after a slow save.
- Saves survive kills, power cuts, a failing disk and a second game. A bad save is left alone, and a failed one is tried again.
- Routes vary from one game to the next.
- The game doesn't crash.

To check all of this yourself, run `stet prove --thorough` and then `stet test --thorough --scripts`. AGENTS.md is a map of the code and the tests, and NOTES.md has the finer rules.

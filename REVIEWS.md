# Reviews

## 2027-01-09, of b47cb7b

The built page was driven in Chromium with mouse, keys and touch. On 60 random stores, each device's
time, 210 swaps, 61 refused loops and 29 recorded moves agreed with a separate second-by-second model.
Nothing was wrong with double clicks, odd numbers and names, the CSV report, backups that are cut short
or repeat a store's number, item numbers past 2^53, a chain of 40 of the largest batteries, or a full
storage, which gets a warning. Two tabs and large registers were tried too.

### Bugs, worst first

Batteries have 100 Wh and full health and are rated 600 W, unless it says otherwise. The target is
30 minutes.

1. **The best move can trip a battery in the first second of a cut.**
   - Input: Wall (3 outlets) feeds three batteries: Dead (0% health, 1 outlet), UPS (2 outlets) and
     Small (rated 200 W, 2 outlets). None has a surge-only outlet. Till (100 W) is on UPS, Fridge
     monitor (8 W) is on Small, and Server (240 W) has cord A in Dead and cord B in UPS. Checkout needs
     Till, and lasts 17 min.
   - Right: "Move Till to Small outlet 2", for 55 min. README.md says that no move takes a battery
     that's in service above its rating at the start of a cut.
   - Seen: the first move is "Move Server cord B to Small outlet 2 → 1 h", and the list of stores
     gives no cost for it. Its card does say "Cuts Server to 0 min and Fridge monitor to 0 min". Once
     it's recorded, the log says at 0:00:00 "Small shuts down, overloaded at 248 W. Server and Fridge
     monitor go off."

2. **The first screen freezes for minutes for a chain of large stores, on every visit.**
   - Input: 50 stores of 30 lanes, 4 needed, which is 1.9 MB saved. Each lane has a wall socket
     (2 outlets), a 70 Wh battery (6 outlets, health drawn from 40 to 90%) and five devices on it (85,
     15, 10, 12 and 14 W). Each store also has two 400 Wh rack batteries (900 W, 6 outlets), a 240 W
     server on both, a 45 W switch on one and an 18 W router on the other. Checkout's own list has the
     server and the switch. Every store misses the target.
   - Right: the list within seconds. README.md gives a wait only for opening a store, which is 3 s
     here. With a target of 10 minutes, which they all meet, the same list opens in 0.4 s.
   - Seen: the page took 125 s to open. Opening a store and pressing "All stores", with nothing
     changed, took 131 s more. 100 stores of 20 lanes took 45 s, and 150 of 12 lanes took 10 s.

3. **Restore's question erases a store that another tab added while it was open.**
   - Input: with one store, choose a backup, and leave "The 1 store here will be replaced by 1" open.
     In a second tab, add a store. Press Replace in the first.
   - Right: the new store isn't erased without being asked about. README.md says that a question left
     open erases nothing else that another tab saved meanwhile.
   - Seen: the question still said 1 store, and both were erased. Undo in the first tab brings them
     back, but only until it's reloaded.

4. **After a key is pressed, the line above the board is about another outlet than the one that's
   clicked.**
   - Input: in Harbour Road, pick up Network switch by clicking Office wall outlet 3. Point at Rack
     strip outlet 2, press and release Shift, and click.
   - Right: the line goes on saying "Swaps with Router. With this one, checkout lasts 48 min." The
     ticket says that after a swap, checkout lasts just as long as the line said.
   - Seen: it changes to "With this one, checkout lasts 0 min.", and names no swap. The click then
     swaps with Router, for 48 min. The reverse happens too: Tab to one outlet, move the mouse onto
     another, and press Enter. The line gave the mouse's swap, and the keyboard's was made.

5. **Saving an item's form untouched counts as a change to what's saved.**
   - Input: swap two plugs in one tab. In a second, open a plugged-in device's form and press Save.
     Or, with a saved register that can't be read, do that to Router in Harbour Road.
   - Right: nothing happens. README.md keeps Undo until another tab makes a change, and keeps the
     unreadable register's warning and download until the next change.
   - Seen: no change is announced, but the first tab loses its Undo. In the other case the samples
     replace the register, the warning and "Download what was saved" go for good, and there's nothing
     to undo.

### Gaps for the owner to decide

Each was tried, and is deliberate or within what README.md says.

- **A swap's costs aren't told.** In Harbour Road, swapping Network switch with Router says just
  "checkout lasts 48 min", and takes Fridge alarms from 1 h 3 min to 0 min. Swapping Till UPS with
  Camera recorder runs one battery from another, with no warning. On a phone, the second tap makes the
  swap before the line has named the other plug or given a time.
- **A dead or small battery counts as a second one.** A 240 W server's cord is moved from a good
  battery to one with 0% health, or one rated 150 W. The card doesn't say "Leaves Server on one
  battery", and for the 150 W one it has no caution at all.
- **A battery's rating is ignored while it passes on power.** A 300 W server on a 100 W battery that's
  plugged into a larger one reads "0 of 100 W", and checkout lasts 1 h. If the real one trips on that
  load, a store that's said to meet the target doesn't.
- **"No single move would add a minute" can be untrue.** It's also said when the only such move would
  overload a battery, while the board gives that same move 1 h in place of 15 min.
- **The list and the report leave out a move's cost to unlisted devices.** Mill Lane's row doesn't say
  that Label printer loses its backup.
- **A version from before lanes drops them.** After it changed just the target, a store that lasted
  23 min had no lanes, and was said to last 2 h 25 min.
- **A killed browser loses recent changes.** A move recorded 2 s before was gone, with no notice.

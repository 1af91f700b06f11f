# Reviews

## 2027-01-09, of b47cb7b

The built page was driven in Chromium with mouse, keys and touch. On 60 random stores, each device's
time, 210 swaps, 61 refused loops and 29 recorded moves agreed with a separate second-by-second model.
Nothing was wrong with double clicks, odd numbers and names, the CSV report, backups that are cut short
or repeat a store's number, item numbers past 2^53, a chain of 40 of the largest batteries, or a full
storage, which gets a warning. Two tabs and large registers were tried too.

### Bugs, worst first

Batteries have 100 Wh and full health and are rated 600 W, unless it says otherwise. The target is
30 minutes.

1. **The best move can trip a battery in the first second of a cut.**
   - Input: Wall (3 outlets) feeds three batteries: Dead (0% health, 1 outlet), UPS (2 outlets) and
     Small (rated 200 W, 2 outlets). None has a surge-only outlet. Till (100 W) is on UPS, Fridge
     monitor (8 W) is on Small, and Server (240 W) has cord A in Dead and cord B in UPS. Checkout needs
     Till, and lasts 17 min.
   - Right: "Move Till to Small outlet 2", for 55 min. README.md says that no move takes a battery
     that's in service above its rating at the start of a cut.
   - Seen: the first move is "Move Server cord B to Small outlet 2 → 1 h", and the list of stores
     gives no cost for it. Its card does say "Cuts Server to 0 min and Fridge monitor to 0 min". Once
     it's recorded, the log says at 0:00:00 "Small shuts down, overloaded at 248 W. Server and Fridge
     monitor go off."

2. **The first screen freezes for minutes for a chain of large stores, on every visit.**
   - Input: 50 stores of 30 lanes, 4 needed, which is 1.9 MB saved. Each lane has a wall socket
     (2 outlets), a 70 Wh battery (6 outlets, health drawn from 40 to 90%) and five devices on it (85,
     15, 10, 12 and 14 W). Each store also has two 400 Wh rack batteries (900 W, 6 outlets), a 240 W
     server on both, a 45 W switch on one and an 18 W router on the other. Checkout's own list has the
     server and the switch. Every store misses the target.
   - Right: the list within seconds. README.md gives a wait only for opening a store, which is 3 s
     here. With a target of 10 minutes, which they all meet, the same list opens in 0.4 s.
   - Seen: the page took 125 s to open. Opening a store and pressing "All stores", with nothing
     changed, took 131 s more. 100 stores of 20 lanes took 45 s, and 150 of 12 lanes took 10 s.

3. **Restore's question erases a store that another tab added while it was open.**
   - Input: with one store, choose a backup, and leave "The 1 store here will be replaced by 1" open.
     In a second tab, add a store. Press Replace in the first.
   - Right: the new store isn't erased without being asked about. README.md says that a question left
     open erases nothing else that another tab saved meanwhile.
   - Seen: the question still said 1 store, and both were erased. Undo in the first tab brings them
     back, but only until it's reloaded.

4. **After a key is pressed, the line above the board is about another outlet than the one that's
   clicked.**
   - Input: in Harbour Road, pick up Network switch by clicking Office wall outlet 3. Point at Rack
     strip outlet 2, press and release Shift, and click.
   - Right: the line goes on saying "Swaps with Router. With this one, checkout lasts 48 min." The
     ticket says that after a swap, checkout lasts just as long as the line said.
   - Seen: it changes to "With this one, checkout lasts 0 min.", and names no swap. The click then
     swaps with Router, for 48 min. The reverse happens too: Tab to one outlet, move the mouse onto
     another, and press Enter. The line gave the mouse's swap, and the keyboard's was made.

5. **Saving an item's form untouched counts as a change to what's saved.**
   - Input: swap two plugs in one tab. In a second, open a plugged-in device's form and press Save.
     Or, with a saved register that can't be read, do that to Router in Harbour Road.
   - Right: nothing happens. README.md keeps Undo until another tab makes a change, and keeps the
     unreadable register's warning and download until the next change.
   - Seen: no change is announced, but the first tab loses its Undo. In the other case the samples
     replace the register, the warning and "Download what was saved" go for good, and there's nothing
     to undo.

### Gaps for the owner to decide

Each was tried, and is deliberate or within what README.md says.

- **A swap's costs aren't told.** In Harbour Road, swapping Network switch with Router says just
  "checkout lasts 48 min", and takes Fridge alarms from 1 h 3 min to 0 min. Swapping Till UPS with
  Camera recorder runs one battery from another, with no warning. On a phone, the second tap makes the
  swap before the line has named the other plug or given a time.
- **A dead or small battery counts as a second one.** A 240 W server's cord is moved from a good
  battery to one with 0% health, or one rated 150 W. The card doesn't say "Leaves Server on one
  battery", and for the 150 W one it has no caution at all.
- **A battery's rating is ignored while it passes on power.** A 300 W server on a 100 W battery that's
  plugged into a larger one reads "0 of 100 W", and checkout lasts 1 h. If the real one trips on that
  load, a store that's said to meet the target doesn't.
- **"No single move would add a minute" can be untrue.** It's also said when the only such move would
  overload a battery, while the board gives that same move 1 h in place of 15 min.
- **The list and the report leave out a move's cost to unlisted devices.** Mill Lane's row doesn't say
  that Label printer loses its backup.
- **A version from before lanes drops them.** After it changed just the target, a store that lasted
  23 min had no lanes, and was said to last 2 h 25 min.
- **A killed browser loses recent changes.** A move recorded 2 s before was gone, with no notice.

## 2027-01-09, of ce675c8

A second review of the same code, which looked where the first didn't. Its bugs are numbered on from
the first's, which weren't tried again.

The built page was driven in Chromium. On 250 random stores, about half with lanes, the moves and their
order agreed with a separate model that tries every plug in every outlet. So did the words on 488
cards, apart from "Restarts", and the gauges and the log's stops at 690 moments of a cut. About 3,500
random clicks and keys in two tabs caused no crash. Nothing was wrong with Back to a cached page, a
suspended tab, Ctrl+Z in a form, held keys, numbers such as "1.000" and "0,500", restoring a file
twice, Back up while the storage is full, or playing a cut in a store of 30 lanes.

### Bugs, worst first

Batteries have full health and four outlets and are rated 600 W, unless it says otherwise. The target
is 30 minutes.

6. **Undo, pressed while the page is busy, erases for good what another tab saves meanwhile.**
   - Input: two stores, of which one has 30 lanes as in bug 2. Open that one, and in a second tab open
     the other's Services. In the first tab press "Record this move", which freezes it for about 4 s,
     and a second later press Undo. A second after that, add a service called Phones in the second
     tab. The freeze is longer in a larger store: README.md gives 53 s for 60 lanes.
   - Right: Phones is kept. README.md says that Undo ends once another tab makes a change.
   - Seen, four times in four: the second tab said "Added Phones." and saved it. When the first tab
     woke, Phones went from both, with no warning. The second tab's Undo was disabled, and Redo in the
     first didn't bring it back. Without the press on Undo, it's kept.

7. **A double click on "Record this move" can record a second move that nobody made.**
   - Input: Wall (2 outlets) feeds UPS (100 Wh) and Till (100 W). UPS feeds Monitor (10 W) and Recorder
     (20 W). Office wall (2 outlets) feeds Rack UPS (300 Wh). No battery has a surge-only outlet.
     Checkout needs Till, Fridge alarms needs Monitor, and Security cameras needs Recorder. In a window
     1,400 px wide, double-click the button of the only move, "Move Till to UPS outlet 3".
   - Right: that move alone is recorded, for 46 min. A test says so too: "a double click records one
     move, and not the next that takes its place".
   - Seen: it then also announces "Plugged Till into Rack UPS outlet 1.", and says that checkout lasts
     3 h. So the register has Till on a battery that it isn't on, and one Undo only takes back the
     second move. It happened with 80 to 300 ms between the clicks, and with a double tap on a phone.
     No move in the untouched samples does it.

8. **A drag is silently dropped when the pointer crosses an outlet's tooltip.**
   - Input: in Harbour Road, drag Network switch's plug to Rack UPS B outlet 3, and rest there to read
     the line above the board. A third of a second is enough. With the button still down, move
     straight on to Rack strip outlet 2, and let go.
   - Right: "Swapped Network switch and Router.", as happens without the rest. The ticket and README.md
     say that dragging a plug to an outlet moves or swaps it.
   - Seen: the plug leaves the hand as the pointer passes over the tooltip "Free". Letting go saves
     nothing and says nothing. It's the same for a free outlet, as from Office wall outlet 4 on to Rack
     UPS B outlet 3. So comparing outlets in one drag fails whenever the way leads over a tooltip.

9. **A question or a form that's left open can change a different store.**
   - Input: add a store with a typical store's equipment. Under Equipment, press Remove on Network
     switch, and leave the question open. In a second tab, delete that store, and add Quay Street as a
     copy of Harbour Road. Press Remove in the first tab.
   - Right: it's refused, since the store that was asked about has gone. README.md says that a question
     left open erases nothing else that another tab saved meanwhile.
   - Seen: Quay Street loses its Network switch, and goes from 0 min to 48 min and "Meets target".
     Only the page behind the question had changed to Quay Street. Likewise, "Add a device" was left
     open in High Street while a second tab restored a backup in which Quay Street had High Street's
     number. Save put the device in Quay Street.

### Gaps for the owner to decide

Each was tried, and is deliberate or within what README.md says.

- **A move can take all backup from a listed device without saying so.** Fridge alarms needs Fridge
  monitor, which is on the till's battery, and Router, which is on the wall. The only move puts Fridge
  monitor on the wall, from 27 min to 0 min, and its card has no "Cuts …", since the service was
  already at 0 min. An unlisted device would have been named.
- **Backspace in "Add a device" removes devices, and each removal is saved.** In Harbour Road's
  Checkout, typing "ro" and pressing Backspace five times removed three, and the store then met the
  target at 1 h 3 min. The messages say only "Changed what Checkout needs." Holding the key is safe.
- **"Clear them and record your own" doesn't ask, even for a sample that you've worked on.** A device
  added to Harbour Road went with it, and after a reload there was no Undo.
- **The headline counts unassessed stores as if they passed.** With one store that misses the target
  and two that aren't assessed, it says only "1 of 3 stores would stop selling".
- **Rounding can fail a store that's sized exactly to the target.** A 140 W server on a 30 Wh and a
  40 Wh battery has just 30 minutes of energy. It stops at 0:29:59, and "Misses target".

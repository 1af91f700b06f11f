# Store Backup Power Register

This web page works out how long each supermarket can keep selling after the power fails. A store's
server may have an hour of battery while the network switch that it needs has none. You record each
store's equipment and what checkout needs, and the page lists the stores that miss your target and
says which plug to move.

It has no server, and keeps the register in your browser. It's written in Stet, whose pages are
experimental.

## An example

1. Run `stet run` in this folder, and open http://127.0.0.1:8080. A first visit has seven sample
   stores, and says "5 of 7 stores would stop selling in under 30 min".
2. Click Harbour Road, at the top of the list. It says "Checkout stops the moment the power fails",
   and gives the reason: "Network switch has no battery. The target is 30 min."
3. Press "Cut the power" to watch the batteries drain and the loads shift. Store server runs for
   1 h 3 min, but Checkout is "Down at 0 min".
4. Read the first card under "Plug moves that would help":

       Move Network switch to Rack UPS B outlet 3
       Checkout: 0 min → 48 min
       Cuts Fridge alarms to 54 min.
       Restarts Network switch.

5. Press "Preview" to see the store after that move, with nothing saved. In a real store, you would
   now move the plug.
6. Press "Record this move". The page says "Plugged Network switch into Rack UPS B outlet 3.", and
   "Checkout keeps going for 48 min".
7. Click "All stores". It now says "4 of 7 stores would stop selling in under 30 min".

To record a store of your own, press "Add store", and then "Add equipment" for each wall socket,
battery, strip and device. Click an item's card on the wiring board to edit it. Under Services, list
the devices that checkout needs, and its lanes if it has any. The first screen is where you set the
target, back up and restore the register, and download a CSV report.

## What's proved and what's tested

The proofs cover how each answer is worked out, for every store. That the page asks about the right
store, outlet and target, and then shows and saves that answer, is only tested. "The rules", further
down, has the details that this section refers to.

### Proved

**Plugs**

- An outlet holds one plug, and power never loops back to its source. That's true of every store that
  the page can hold, including one restored from a file.
- A move is only refused if the plug or the outlet doesn't exist, the outlet is taken, or it would loop
  the power.
- A swap moves both plugs or neither, each to the other's outlet, and changes nothing else. It's
  refused just when one of them is in no outlet, or it would loop the power.
- The time that's worked out for a move or a swap on the board is how long checkout then lasts.

**The forecast**

- It uses every recorded device, every recorded battery that reaches a wall socket, and nothing else.
  Working it out never goes on forever.
- A device runs for as long as a battery behind either of its cords is working, and no longer.
- A device's load is counted once. Each cord's share falls on the working battery behind it that's
  nearest the wall, and the batteries together give just what the running devices use.
- No battery gives more of its own energy than it holds, or gives it faster than its rating allows. It
  goes just when it can't carry its load for another second.

**Services and lanes**

- A service or a lane stops when the first device that it lists does, and just the devices that stop
  then are named as "First to stop". Checkout differs only in a store with lanes.
- There, Checkout runs just as long as all its own devices and the needed number of whole lanes do.
- Whether a store is "Not assessed" and why, Checkout's "First to stop", and "Lanes at target" are
  worked out as "The target, services and lanes" says.
- A lane lists only devices that the store has, each once, and its name is never a taken one.

**Suggested moves**

- A move can be made, moves only its own plug, and leaves that connected to a wall socket. Checkout
  then stops just when the move says, and no sooner than before.
- A move is worth making or is a first step, and names just the devices that are left in the way.
- A move keeps to the ban on overloads, so none makes a battery that's in service newly shut down from
  overload at 0:00:00.
- A move's cuts and their times are right, and so are the devices that it leaves on one battery, and
  whether it goes to another wall socket.

**The list and the samples**

- Working out the rows, apart from their best moves, never searches for a move. A row is only given
  the move that's kept for an equal store, at the same target.
- The stores for the headline and the report are picked as "Samples" says, and a sample loses its mark
  just when that says it does. Neither renaming nor "Add store" makes a sample.
- Removing the samples removes them all, and leaves your own stores and the target as they were.

**Changes and files**

- Moving a plug, saving an item, or changing a service or a lane leaves the rest of the store alone.
- Removing an item also removes the cords to and from it, and its place in each service and lane, and
  nothing else.
- Saving a form only moves a plug if you changed that plug's field or took that cord off the item,
  whatever happened while the form was open.
- A new store or item never takes the place of another, whatever a restored file held. A copy of a
  store has its equipment, services and lanes, and needs as many lanes.
- Restore never brings in two stores with the same name, or two items or two services of one store.
  Back up never writes such a file.

The proofs don't say that any move is suggested, or that any form or file is accepted. They don't rule
out a crash, except in numbering a new store or item. They take on trust which cords and outlets each
kind of item has, and which names are the same. Those on Restore, Back up and "Add store" also trust
Stet's experimental model of a page.

### Checked as the page runs

A backup, or the register saved in the browser, is rebuilt one plug and one lane at a time, and isn't
loaded if a step is refused. A number's limits are checked as it's typed or read. A report is checked
to have no best move still to come.

### Only tested

- **The choice of moves** is compared with trying every plug in every outlet, on random stores with
  lanes and without. That tests that no helpful move is missed, that each plug gets its best outlet,
  and that the best move comes first. It also tests that each move saves a weak device, makes no new
  chain of batteries, and takes mains power from nothing. The samples' moves are written out.
- **The devices that a move restarts** are compared with a model, on random wirings.
- **The order of names** is tested for "First to stop", and for a move's services and lanes.
- **Everything that the page shows and saves** is tested through the page. That includes the board,
  the timeline, the cards, the forms and their refusals, the samples' marks, the list and the report.
  It also includes that each row gets the right rule, Checkout's or the plain one, and that a row's
  best move is the first on its store's own screen.
- **Dragging, swapping and double clicks** are tested on the board and the cards, and the last two on
  random stores too. So is when a row of the list waits for its move.
- **A store reads back as it was saved,** after random edits, and Restore accepts a good file,
  including one from the page's first version.
- **Another tab's change** isn't erased by an item's or a lane's form, or by a question about removing
  something, apart from the bugs under Limits. Undo and Redo are compared with a model on random
  steps, and a script tries two real tabs, one of which is frozen by a large store.
- **Speed** is tested by a limit on steps, for thirty identical lanes and for sixty tills on batteries
  of their own. Scripts time the list of fifty large stores, and its report.

Some proved answers are also compared with separate models, on random stores. Those are the stopping
times, second by second, checkout's time and blame, each move's costs, and each swap.

## The rules

SPEC.md is a short brief, and leaves these open. The basic rules are under "Proved", above.

### Batteries and loads

- A battery starts full, with its usable watt-hours times its health, and drains in proportion to its
  load. Real ones do worse at high loads, and use some power themselves. So take the watt-hours from
  the maker's runtime chart near the real load, and treat each time as an estimate.
- A battery shuts down as soon as it has to give more than its rating. Its surge-only outlets get no
  backup from it, and one that doesn't reach a wall socket counts as flat.
- A battery that's plugged into another passes the power through, and takes over when that one goes.
- Two live cords carry half of a load each, and cord A takes an odd watt.

### The target, services and lanes

- There's one target for all stores, and lasting exactly that long meets it. Times are shown rounded
  down.
- Every device that a service or a lane lists is indispensable to it. A device may be in several.
- Only Checkout has lanes, and beside them its own list may be empty. A lane with no devices is never
  counted.
- "Lanes needed" is from 1 to 99. It starts at 1, and only you change it. It's kept even when the last
  lane is removed, and applies again once one is added.
- A store is "Not assessed" if its checkout has no devices and no lanes, or has lanes but too few that
  count. Such a store says why, and never meets the target.
- Checkout's "First to stop" names the devices on its own list that stop in its last second. If the
  lanes run short then, it also names the devices that stop then in the lanes that stop then.
- "Lanes at target" is how many lanes' own devices last to the target, of the lanes that count. It's
  blank without lanes, or when the store isn't assessed.
- A device's card on the board names its lanes. If they don't all fit, its tooltip and the Equipment
  list have them.

### Which moves are offered

- A suggested move takes one plug to a free outlet, and each plug is offered just its best one.
- A move is **worth making** if it gains checkout a minute, or reaches the target. A device is **weak**
  if it stops too soon for that.
- The devices **in the way** are the weak ones on Checkout's own list and in its best lanes, each
  counted once. The best lanes are the needed number with the fewest weak devices, and ties go to the
  lane added first. They're chosen afresh after the move.
- Where several devices stop together, no one move may be enough. A move that leaves fewer devices in
  the way is then offered as a **first step**.
- Every move has to save a weak device. One that only does harm is never offered, even if it changes
  which lanes are best and so leaves fewer devices in the way.
- **Overloads are banned.** No move asks a battery that's in service for more than its rating at
  0:00:00, unless it was already asked for at least as much then. That counts any load that it takes
  over from batteries that go at once, dead or overloaded. A battery is in service if it reaches a wall
  socket before the move. An overload later in the cut is allowed, and the card gives its cost.
- **New chains are banned.** No move leaves a battery running from one that it didn't run from before.
- Moves are ranked by how long checkout lasts, up to the target. Ties go to the one that leaves the
  fewest devices in the way, then that cuts the fewest services and lanes to below the target, then
  that stays on its wall socket, and then that lasts longest.

### What a move's card says

- "Cuts …" names each service that would stop sooner, then each lane, and then each device that no
  service or lane lists, in the order they were recorded. It's coloured if any of them would miss the
  target. A listed device is only reported through its services and lanes.
- "Leaves … on one battery" names each device that's on two batteries before the move, and not after
  it. A device is on two when each of its cords has a battery behind it, as the forecast sees it, and
  no battery is behind both. That counts a battery that's worn out, or too small to carry it alone.
- "Restarts …" names each device that would go dark while the plug is out. A battery only prevents that
  if it has charge, and is rated for all the load that could fall on it.
- The register doesn't know how long a cord is, so the card warns when a plug that's in use would go
  to another wall socket.
- What a move costs single devices never changes which moves are offered, their order, or the list.
- A double click or a double tap on "Record this move" records just the move that it began on.

### Moving plugs on the board

- To move a plug, drag it to an outlet, or click one and then the other. A dragged plug stays in hand
  until you let go, even off the board, and letting go anywhere but on an outlet changes nothing.
- Putting a plug on a taken outlet swaps the two, as one change. That goes for strips and batteries
  too, and for the two cords of one device. Only the board swaps plugs, and an item's form offers free
  outlets.
- Free outlets have a solid ring, and those that the plug can swap with a dashed one. At either, the
  line above the board names any other plug, and says how long checkout would last if the store is
  assessed.
- An outlet that would loop the power isn't marked. Choosing it says why, moves nothing, and leaves a
  clicked plug in hand.
- On a phone, the board opens on the devices, and scrolls sideways to the wall sockets.

### The list and the report

- The list has every store, worst first. A store that misses the target has its best single move, with
  "at a cost to" each service and lane that it cuts to below the target.
- The best moves are found in the background, three at a time with the worst store first, and that
  goes on while you're in a store. Until its move comes, a row says "Working it out…".
- The moves are kept until the page is reloaded. Only a store that has changed waits again, or all of
  them if the target has.
- The CSV report has every best move. If you ask for it early, a notice says that it's being prepared,
  and has a Cancel button. It downloads once it's complete, on any screen, with the register as it is
  then.

### Samples

- Each sample is marked "Sample" in the list and on its own screen. The mark lasts through changes to
  the store, reloads, and Back up and Restore, and Undo brings it back with the rest.
- Giving a sample another name makes it your own, but changing just its case doesn't. A store made by
  "Add store" is always your own.
- While you have a store of your own, the headline and the report leave the samples out. With samples
  alone both count them, and the report puts " (sample)" after each name.
- The question before a restore counts the two kinds apart, and the Status filter shows no tallies
  while there are both. The list's "1–8 of 8" is for paging, and numbers all its rows.
- The first screen's notice stays while any sample does. Its link removes the samples, as one change.

### Names

- Names that differ only in case or in their outer spaces are the same name.
- A form drops a name's outer spaces, takes up to 60 characters, and refuses a name that's blank or
  taken. A store's name is taken if another store has it, and an item's if another item of its store
  does. A service's or a lane's is taken if another service or lane of its store has it.

### Saving, Undo and backups

- Undo takes back the last hundred changes, until the page is reloaded or another tab makes one. After
  another tab's change, Undo and Redo change nothing, and say so if they're pressed. Each waits a tenth
  of a second to hear from the other tabs, and is called off if you make another change in that time.
- An item's form isn't saved if another tab has changed that item since it was opened.
- Restore refuses lanes that the page couldn't have recorded, which includes a name with outer spaces
  or over 60 characters.
- An older register or backup still opens. If it has no lanes its stores have none, like the samples,
  and if it has no marks its stores are your own.
- If the saved register can't be read, every screen says so and offers its text as a download, until
  the next save replaces it. That warning stands in place of the samples' notice, whose link would
  replace what was saved.

## Limits

- A battery's rating counts only once it takes over, and not while it passes on another's power. So
  300 W on a 100 W battery that's plugged into a larger one lasts as long as the larger does.
- The register stays in the browser's ordinary storage, so a browser that's killed may lose the last
  minute of changes.
- A browser has no lock on its storage. If two tabs save within a few milliseconds of each other, one
  change may be lost, even if the other is an Undo or a Redo.
- Only Undo and Redo wait to hear from the other tabs. Any other change that's pressed for while a
  large store has frozen the page can erase what another tab saves during the freeze.
- A register that's already saved with a repeated name still opens, but can't be backed up until the
  name is changed.
- An old copy of the page that has no lanes ignores them, and drops them if it saves the register.

### Known bugs

- If Restore's question is left open while another tab adds a store, "Replace" erases that store too,
  though the question didn't count it. Undo brings it back, until a reload.
- With a plug in hand, the line above the board follows the last key or the mouse, whichever came
  later. So if you point at an outlet and tap Shift, the line may be about another outlet than the one
  that you then click. If you tab to an outlet and move the mouse, it may be about another than the
  one that Enter chooses.
- Saving a plugged-in item's form untouched can count as a change to what's saved. Other tabs then lose
  their Undo, and a register that can't be read is replaced by the samples, with nothing to undo.
- A question or a form that's left open acts on a different store, if another tab has meanwhile given
  that store its number, by a restore or by deleting one and adding another. So "Remove Network
  switch?" can remove the switch of a store that it didn't ask about.

### Large stores

Opening a store searches for its moves, and the page waits for that. These times were measured in
Chromium, with five devices and a battery in each lane.

| Store | Opens in |
|-|-|
| 30 identical lanes, all needed | 0.9 s |
| 30 identical lanes, 1 or 15 needed | 1.2 to 1.3 s |
| 30 lanes whose batteries all differ, 4 needed | 3 s |
| 60 identical lanes, all or 4 needed | 6 s or 9 s |
| 60 lanes whose batteries all differ, 4 needed | 53 s |

It's slowest when few of many lanes are needed, since saving any of the others could help, and when
their batteries go one by one, since each move's forecast is then longer.

The list doesn't wait for those searches. These times were measured in Chromium on four cores, for 50
stores that miss the target, each of 30 lanes whose batteries all differ, 4 needed.

| The list | Takes |
|-|-|
| The headline and the rows, apart from the best moves | 0.4 s |
| A search, while the moves are still to come | under 0.1 s |
| The first best moves | 3 s |
| All fifty, and so a report that's asked for at once | 48 s |
| Coming back from a store | 0.1 s |

With fewer cores, a store is slower to open while moves are still to come. If the script for the
background work can't be loaded, the page does it itself, and freezes for a few stores at a time.

## The code

    stet test       # runs the tests, some of which need Chromium; --scripts adds those in test/
    stet prove      # proves the claims
    stet release    # writes site/dist, whose host has to answer /stores/… with index.html

The program is in site/src.

- rules/ has the rules, with no vars or views, and their lemmas are in rules/lemmas. forecast.stet and
  checkout.stet say when things stop, and outlook.stet picks the rule for a service or a lane.
- rules/moves.stet searches for moves, bans.stet has what no move may do, and costs.stet has what one
  costs single devices. promise.stet is the spec that the search is proved against. Keep it, and every
  other spec function and slow model, apart from the code that it checks.
- saved.stet holds the register and its history.
- summary.stet makes each store's row, listing.stet finds and keeps the rows' best moves, and
  report.stet writes the CSV report.
- naming.stet accepts or refuses a name, for every form.
- app.stet and views/ draw the page, and the other files lay it out and put it into words.

A new test builds its store with rules/bench.tests, or takes one from rules/shops.tests, and works the
page with the helpers in browsing.tests. The scripts in test/ and slow/ drive the built page in
Chromium, and need Python. The one in slow/ is run by hand, as its first lines say.

The page uses Stet's look, icons, data table, dialogs, toasts, tabs, menus, tooltips, shortcuts,
MultiSelect, file button and undo. It leaves out three parts that might have fitted:

- extra/tree_view doesn't fit, since a device with two cords has two parents.
- extra/zoomable pans on a drag, which is how a plug is moved. The board scrolls instead.
- extra/sortable moves a thing to a place in a list, while a plug goes to one numbered outlet.

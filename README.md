# Store Backup Power Register

A web page that works out how long each supermarket can keep selling after the power fails. A
store's server may have an hour of battery while the switch that it needs has none. This finds that
before a power cut does, and says which plug to move.

It's written in Stet, whose pages are experimental. It has no server, and keeps the register in the
browser.

    stet run        # serves it at http://127.0.0.1:8080
    stet test       # runs the tests, some of which need Chromium; --scripts adds those in test/
    stet prove      # proves the claims
    stet release    # writes site/dist, whose host has to answer /stores/… with index.html

## Using it

- **The first screen** lists every store against the target, worst first, with its best single move.
  It starts with seven samples. Back up and restore the register there, or download a CSV report.
- **Open a store and press "Cut the power"** to watch the batteries drain and the loads shift.
- **Preview a suggested move, and record it** once the plug has really been moved. To try your own,
  drag a plug to an outlet, or click one and then the other. If the outlet is taken, the two plugs
  swap. Click a card to edit it. On a phone, the board opens on the devices, and scrolls sideways to
  the wall sockets.
- **Record a new store** with "Add equipment", and then list what checkout needs under Services,
  with its lanes if it has any.
- A dragged plug stays in hand until you let go, whatever it passes over, even off the board. Letting
  go anywhere but on an outlet changes nothing.
- A double click or a double tap on "Record this move" records just the move that it began on.
- Undo takes back the last hundred changes, until the page is reloaded or another tab makes one. After
  that, Undo and Redo change nothing, and say so if they're pressed. Each waits a tenth of a second to
  hear from the other tabs, and is called off if you make another change in that time.
- An item's form isn't saved if another tab has changed that item since it was opened, though see
  Limits for what another tab's change can still lose.
- If the saved register can't be read, every screen says so and offers its text as a download, until
  the next save replaces it.

## The list's best moves

- The list shows at once, apart from the best moves. Those are found in the background, three at a
  time with the worst store first, and that goes on while you're in a store. Until its move comes, a
  row says "Working it out…". It never shows one for an earlier wiring or target.
- The moves are kept until the page is reloaded. Only a store that has changed waits again, or all of
  them if the target has.
- The CSV report has every best move. If you ask for it early, a notice says that it's being prepared,
  and has a Cancel button. It downloads once it's complete, on any screen, with the register as it is
  then.

## Swapping two plugs

- When the plug in hand comes from an outlet, putting it on a taken one swaps the two: it goes there,
  and the other plug goes to the outlet that it left. That goes for strips and batteries too, and for
  the two cords of one device. A plug that's in no outlet is refused at a taken one.
- The outlets that it can swap with have a dashed ring, and the free ones a solid one. At one of them,
  the line above the board names the other plug, and says how long checkout would last if the store
  is assessed. Limits says when mixing the mouse and the keys makes that line wrong.
- Two plugs can't swap if one's power comes through the other, since that would loop it back. Such an
  outlet isn't marked. Choosing it says why, moves neither plug, and leaves a clicked plug in hand.
- A swap is one change, which one Undo takes back. It's only made on the board: an item's form and
  the suggested moves offer free outlets.

## Lanes

- Under Services, Checkout can have lanes, each of which lists the devices that it can't do without.
  A device may be in several lanes and services. No lane has the name of another, or of a service.
- "Lanes needed" is from 1 to 99. It starts at 1, and only you change it: it's kept even when the last
  lane is removed, and applies again once one is added.
- A lane stops when the first of its own devices does. Checkout stops when the first device on its own
  list does, or when fewer lanes than needed are running. That list may be empty beside lanes.
- A lane with no devices is never counted. A store with lanes, but too few that count, is "Not
  assessed", and says why.
- "First to stop" names the devices on Checkout's own list that stop in that second. If the lanes run
  short then, it also names the devices that stop then in the lanes that stop then.
- "Lanes at target" is how many lanes' own devices last to the target, of the lanes that count. It's
  blank without lanes, or when the store isn't assessed.
- A device is weak if it stops too soon for checkout to gain a minute or reach the target. Those in a
  move's way are the weak ones on Checkout's own list and in its best lanes, each counted once. The
  best lanes are the needed number with the fewest weak devices, and ties go to the lane added first.
  They're chosen afresh after the move.
- A move has to save at least one weak device. One that only does harm is never a first step, even if
  it changes which lanes are best and so leaves fewer devices in the way.
- A device's card on the board names its lanes. If they don't all fit, its tooltip and the Equipment
  list have them.
- Restore refuses lanes that the page couldn't have recorded, which includes a name with outer spaces
  or over 60 characters. Older registers and backups have none, and nor do the samples.

## What a move costs

- A move's card says "Cuts …" of each service that would stop sooner, then of each lane that would,
  and then of each device that would and that no service or lane lists, in the order they were
  recorded. The sentence is coloured if any of them would miss the target. A device that's listed is
  only reported through its services and lanes.
- A lane that's cut counts as a service does, in the ranking and in "at a cost to".
- A device is on two batteries when each of its two cords has a battery behind it, and no battery is
  behind both. The card names every device for which that's so before the move and not after it.
  As in the forecast, a cord that doesn't reach a wall socket has no battery behind it, and a
  surge-only outlet gets none from its own. A worn battery counts, whatever its health.
- Neither of those two costs of a device changes which moves are offered, their order, or the "Best
  single move" column.

## Samples

- Each sample is marked "Sample" in the list and on its own screen. The mark lasts through changes to
  the store, reloads, and Back up and Restore, and Undo brings it back with the rest.
- Giving a sample another name makes it your own, but changing just its case doesn't, since that's
  the same name. A store made by "Add store" is always your own, and so is every store in a register
  or a backup that was saved before samples were marked.
- While you have a store of your own, the headline and the CSV report leave the samples out. With
  samples alone both count them, and the report puts " (sample)" after each name.
- The question before a restore counts the two kinds apart, and the Status filter shows no tallies
  while there are both. The list's "1–8 of 8" is for paging, and numbers all its rows.
- The first screen's notice stays while any sample does. Its link removes just the samples, as one
  change that can be undone. While the saved register can't be read, that warning stands in its
  place, since the link would replace what was saved.

## Limits

- A battery's rating counts only once it takes over, and not while it passes on another's power. So
  300 W on a 100 W battery that's plugged into a larger one lasts as long as the larger does.
- The register stays in the browser's ordinary storage, so a browser that's killed may lose the last
  minute of changes.
- A register already saved with a repeated name still opens, and can't be backed up until the name is
  changed.
- A version of the page from before lanes ignores them, and drops them if it saves the register.
- Opening a store searches for its moves, and the page waits for that. These times were measured in
  Chromium, with five devices and a battery in each lane:

  | Store | Opens in |
  |-|-|
  | 30 identical lanes' devices all on Checkout's own list, before there were lanes | 1.0 s |
  | 30 identical lanes, all needed | 0.9 s |
  | 30 identical lanes, 1 or 15 needed | 1.2 to 1.3 s |
  | 30 lanes whose batteries all differ, 4 needed | 3 s |
  | 60 identical lanes, all or 4 needed | 6 s or 9 s |
  | 60 lanes whose batteries all differ, 4 needed | 53 s |

  It's slowest when few of many lanes are needed, since saving any of the others could help, and when
  their batteries go one by one, since each move's forecast is then longer.
- The list doesn't wait for those searches. These times were measured in Chromium on four cores, for 50
  stores that miss the target, each of 30 lanes whose batteries all differ, 4 needed:

  | The list | Takes |
  |-|-|
  | The headline and the rows, apart from the best moves | 0.4 s |
  | A search, while the moves are still to come | under 0.1 s |
  | The first best moves | 3 s |
  | All fifty, and so a report that's asked for at once | 48 s |
  | Coming back from a store | 0.1 s |

  With fewer cores, a store is slower to open while moves are still to come. If the script for the
  background work can't be loaded, the page does it itself, and freezes for a few stores at a time.
- A browser has no lock on its storage. If two tabs save within a few milliseconds of each other, one
  change may be lost, even if the other is an Undo or a Redo.
- Only Undo and Redo wait to hear from the other tabs. Any other change that's pressed for while a
  large store has frozen the page can erase what another tab saves during the freeze.

These bugs remain, and REVIEWS.md has their inputs:

- Restore's question, left open, also replaces a store that another tab has added meanwhile. Undo
  brings it back, until a reload (bug 3).
- With a plug in hand, the line above the board follows the last key or the mouse, whichever came
  later. So after a key it may be about another outlet than the one that's clicked, and after the mouse
  has moved, another than the one that Enter chooses (bug 4).
- Saving an item's form untouched counts as a change to what's saved. Other tabs lose their Undo, and a
  register that can't be read is replaced by the samples, with nothing to undo (bug 5).
- A question or a form that's left open acts on a different store, if another tab has meanwhile given
  that store its number, by a restore or by deleting one and adding another (bug 9).

## The rules

### Proved

Plugs:

- An outlet holds one plug, and power never loops back to its source. That's true of every store
  that the page can hold, including one restored from a file.
- A plug is only refused if it or the outlet doesn't exist, the outlet is taken, or it would loop the
  power.
- A swap moves both plugs or neither, each to the other's outlet, and changes nothing else in the
  store. It's refused just when one of them is in no outlet, or it would loop the power.
- The time that's worked out for putting a plug in an outlet is how long checkout lasts once it's
  there, whether that's a move or a swap.

The forecast:

- It uses every recorded device, every recorded battery that reaches a wall socket, and nothing else.
- A device runs for as long as a battery behind either of its cords is working, and no longer.
- A device's load is counted once. Each cord's share falls on the working battery behind it that's
  nearest the wall, and the batteries together give just what the running devices use.
- No battery gives more of its own energy than it holds, or gives it faster than its rating allows.
  It goes just when it can't carry its load for another second.
- Working out a forecast never goes on forever.

Services and lanes:

- A service or a lane stops when the first device that it lists does, and just the devices that stop
  then are named as "First to stop". Checkout differs only in a store with lanes.
- There, Checkout runs just as long as all its own devices and the needed number of whole lanes do.
  A lane with no devices never counts, and the store is "Not assessed" just when too few count.
- Checkout's "First to stop", "Lanes at target" and the devices in a move's way are worked out as
  "Lanes" above says.
- A lane lists only devices that the store has, each once. Its name is no other lane's or service's.

Suggested moves:

- A move can be made, moves only its own plug, and leaves that connected to a wall socket. Checkout
  then stops just when the move says, and no sooner than before.
- A move gains a minute, reaches the target, or is a first step. A first step leaves fewer devices in
  the way, and names just those that are left.
- No move asks a battery that's in service for more than its rating at 0:00:00, unless it was already
  asked for at least as much then. So none makes one newly shut down from overload at 0:00:00.
- A move names just the services, lanes and unlisted devices that would stop sooner, with their new
  times. It also says rightly whether a plug that's in use goes to another wall socket.
- A move names just the devices that go from two batteries to fewer. One that was on two and isn't
  named is still wired to two, but either may be worn out, or too small to carry it alone.

The list:

- Working out its rows, apart from their best moves, never searches for a move.
- A row is only given the answer that's kept for an equal store, at the same target. That this answer
  is the first move on the store's own screen is only tested.

Changes and files:

- Moving a plug, saving an item, or changing a service or a lane leaves the rest of the store alone.
- Removing an item also removes the cords to and from it, and its place in each service and lane, and
  nothing else.
- Saving a form only moves a plug if you changed that plug's field or took that cord off the item,
  whatever happened while the form was open.
- A new store or item never takes the place of another, whatever a restored file held. A copy of a
  store has its equipment, services and lanes, and needs as many lanes.
- Restore never brings in two stores with the same name, or two items or two services of one store.
  Back up never writes such a file.

Samples:

- A sample loses its mark just when it's given another name. Neither renaming nor "Add store" makes
  a sample.
- The stores that are picked for the headline and the report are all of your own and no sample, or
  all the samples if you have none of your own.
- Removing the samples removes them all, and leaves your own stores and the target as they were.

### Where the proofs stop

- They cover how each answer is worked out. That the page asks about the right store, outlet and
  target, and shows and saves that answer, is only tested. That includes each store's status, times,
  "First to stop", "Lanes at target" and best move in the list and the report.
- They don't say that any move is suggested, or that any form or file is accepted.
- They don't rule out a crash, except in numbering a new store or item.
- They take on trust which cords and outlets each kind of item has, and which names are the same.
  Those on Restore, Back up and "Add store" also trust Stet's experimental model of a page.

### Checked or tested

**Checked at run time:** a backup, or the register saved in the browser, is rebuilt one plug and one
lane at a time, and isn't loaded if a step is refused. A number's limits are checked as it's typed or
read. A report is checked to have no best move still to come.

**Only tested:**

- That no helpful move is missed, that each plug gets its best outlet, that the best move comes
  first, and that none makes a new chain of batteries or takes mains power from anything. On random
  stores, with lanes and without, they're compared with trying every plug in every outlet, at and just
  past each time that a move reaches.
- That a move saves at least one weak device, and that the samples get the moves that they got before
  there were lanes.
- That the moves are found within a test's limit on steps for thirty identical lanes, and for sixty
  tills on batteries of their own in a store that records no lanes.
- That "First to stop" is in recorded order, and that a move's lanes come after its services.
- That each row under Services and on the timeline is given the right rule: Checkout's for Checkout,
  and the plain one for a lane or another service.
- Which devices a move would restart, against a model, on random wirings.
- That the board marks the outlets that a plug can swap with, that the line above it shows the time
  that was worked out, and that choosing the outlet saves that swap, as one change. The line and the
  saved store are also compared on random stores.
- That a dragged plug stays in hand over every outlet, tooltip and card, until it's let go.
- That a double click records one move, on random stores, and that a double tap does.
- That a move's card gives its costs, with the devices in the order they were recorded.
- That the samples start out marked, that the mark is shown and reported, and that it lasts through
  reloads, backups and Undo.
- That the headline and the report use just the stores that are picked for them.
- That a store reads back as it was saved, with its lanes, after random edits, and that Restore
  accepts a good file, including one from the page's first version.
- That an item's or a lane's form, or a question about removing something, erases nothing else that
  another tab saved meanwhile, so long as the store keeps its number.
- That Undo and Redo never go past another tab's change, against a model, on random steps. A script
  also tries two real tabs, one of which is frozen by a large store.
- That a row waits just when its store or the target is new, on random registers, and that an early
  report comes once and is complete. Scripts time the list of fifty large stores, and the one for its
  report is in slow/, to be run by hand.
- That the forms refuse a name that's taken, and that a refused form saves nothing.
- All that the page shows and saves: the board, the timeline, the words, the forms, Undo and files.

Stopping times are also compared, on random wirings, with a separate model that steps through every
second. Checkout's time and blame are compared with one that watches the board, and a move's costs
with another, for every plug in every outlet. A swap is compared with the three changes that it
replaces, for every two plugs.

## What it assumes

The brief leaves these open.

- A battery starts full, with its usable watt-hours times its health, and drains in proportion to
  its load. Real ones do worse at high loads, and use some power themselves. So take the watt-hours
  from the maker's runtime chart near the real load, and treat each time as an estimate.
- A battery shuts down as soon as it has to give more than its rating. Its surge-only outlets get no
  backup from it.
- One that doesn't reach a wall socket counts as flat. One that's plugged into another passes the
  power through, and takes over when that one goes.
- Two live cords carry half of a load each, and cord A takes an odd watt.
- There's one target for all stores, and lasting exactly that long meets it. Times are shown rounded
  down. A store whose checkout has no devices and no lanes is "Not assessed", which never meets it.
- Every device that a service or a lane lists is indispensable to it. Only Checkout has lanes.
- A move is suggested if it gains checkout a minute or reaches the target. Where several devices
  stop together, saving one is offered as a first step. No move leaves a battery running from one
  that it didn't run from before. The register doesn't know how long a cord is, so it warns of a
  move to another wall socket.
- No move asks a battery that's in service for more than its rating at 0:00:00, unless it was already
  asked for at least as much then. That counts any load that it takes over from batteries that go at
  once, dead or overloaded. A battery is in service if it reaches a wall socket before the move. An
  overload later in the cut doesn't rule a move out, and the card gives its cost.
- Moves are ranked by how long checkout lasts, up to the target. Ties go to the one that leaves the
  fewest devices in the way, then that cuts the fewest services and lanes to below the target, then
  that stays on its wall socket, and then that lasts longest.
- A move warns of each device that would go dark while the plug is out. A battery only prevents that
  if it has charge, and is rated for all the load that could fall on it.
- Names that differ only in case or in their outer spaces are the same.

## The code

site/src/rules has the rules, with no vars or views, and their lemmas are in its lemmas folder.
site/src/saved.stet holds the register and its history, and site/src/listing.stet finds and keeps the
list's best moves. site/src/views draws them, and the other files lay them out and put them into
words. The scripts in test/ and slow/ drive the built page in Chromium, and need Python.

It uses Stet's look, icons, data table, dialogs, toasts, tabs, menus, tooltips, shortcuts,
MultiSelect, file button and undo. Three parts that might have fitted were left:

- extra/tree_view, since a device with two cords has two parents.
- extra/zoomable, since it pans on a drag, which is how a plug is moved. The board scrolls instead.
- extra/sortable, since a plug goes to one numbered outlet, and not to a place in a list.

# Store Backup Power Register

A web page that works out how long each supermarket can keep selling after the power fails. A
store's server may have an hour of battery while the switch that it needs has none. This finds that
before a power cut does, and says which plug to move.

It's written in Stet, whose pages are experimental. It has no server, and keeps the register in the
browser.

    stet run        # serves it at http://127.0.0.1:8080
    stet test       # runs the tests, some of which need Chromium
    stet prove      # proves the claims
    stet release    # writes site/dist, whose host has to answer /stores/… with index.html

## Using it

- **The first screen** lists every store against the target, worst first, with its best single move.
  It starts with seven samples. Back up and restore the register there, or download a CSV report.
- **Open a store and press "Cut the power"** to watch the batteries drain and the loads shift.
- **Preview a suggested move, and record it** once the plug has really been moved. To try your own,
  drag a plug to an outlet, or click one and then the other. Click a card to edit it.
- **Record a new store** with "Add equipment", and then list what checkout needs under Services.
- Undo takes back the last hundred changes, until the page is reloaded or another tab makes one.

## The rules

**Proved**, in site/src/rules, for calls that return:

- An outlet holds one plug, and power never loops back to its source. That's true of every store
  that the page can hold, including one restored from a file.
- A device runs for as long as a battery behind either of its cords is working, and no longer.
- Each device has one load. At each stage of a cut, the batteries together give just what the
  running devices use.
- No battery gives more energy than it holds, or runs above its rating. One only goes when it can't
  carry its load for another second.
- A service stops when its first indispensable device does.
- A suggested move can be made, and leaves its plug connected to a wall socket. Checkout then stops
  just when the suggestion says, and no sooner than before.

**Only tested:**

- Which batteries reach a wall socket, which stand behind a cord, and how a load is split between
  two. The proofs above take those as given. Stopping times are compared, on random wirings, with a
  separate model that steps through every second.
- That a plug is accepted by any outlet that's free and makes no loop.
- That the suggestions help, and don't miss a better move. They're compared with trying every plug
  in every outlet. Their order and their cautions have example tests.
- All that the page shows and saves: the board, the timeline, the words, the forms, Undo and files.

## What it assumes

The brief leaves these open.

- A battery starts full, with its usable watt-hours times its health, and drains in proportion to
  its load. Real ones do worse at high loads, and use some power themselves. So take the watt-hours
  from the maker's runtime chart near the real load, and treat each time as an estimate.
- A battery shuts down at once above its rating. Its surge-only outlets get no backup from it.
- One that doesn't reach a wall socket counts as flat. One that's plugged into another passes the
  power through, and takes over when that one goes.
- Two live cords carry half of a load each, and cord A takes an odd watt.
- There's one target for all stores, and lasting exactly that long meets it. Times are shown rounded
  down. A store whose checkout lists no devices is "Not assessed", and never counts as meeting it.
- Every device that a service lists is indispensable. There's no "any one of these tills".
- A move is suggested if it gains checkout a minute or reaches the target. Where several devices
  stop together, saving one is offered as a first step. No move adds to the number of batteries that
  run from another. The register doesn't know how long a cord is, so it warns of a move to another
  wall socket.

## The code

site/src/rules has the rules, with no vars or views. site/src/saved.stet holds the register and its
history, site/src/views draws it, and the files between them lay it out and put it into words.

It uses Stet's look, icons, data table, dialogs, toasts, tabs, menus, tooltips, shortcuts,
MultiSelect, file button and undo. Three parts that might have fitted were left:

- extra/tree_view, since a device with two cords has two parents.
- extra/zoomable, since it pans on a drag, which is how a plug is moved. The board scrolls instead.
- extra/sortable, since a plug goes to one numbered outlet, and not to a place in a list.

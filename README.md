# Leave Some for Later

A game about a century of digging at one Roman villa, drawn on a 2D canvas. Digging wins grants today, and destroys what later methods could have read.

You have ten seasons, from 1926 to 2016. Choose a square with the pointer or the arrow keys, and survey around it or dig its top layer. A shovel is cheap and finds only large things. A trowel finds small ones too, and can keep a jar of earth for pollen, radiocarbon, seeds, soil and DNA, as each method arrives. Publish conclusions to pay for more. In 2026 the villa is drawn from your records: in color where a laboratory found something in the floor, in sepia where you troweled it, and blank where you shoveled it. The game is saved in your browser.

It's written in Stet, whose pages are experimental. It has been tried only in Chromium. Running it needs Node 22.15 or later, and the page's tests need Chromium.

    stet run --watch    # serves it on port 8080
    stet prove          # proves the rules
    stet test           # runs the tests
    stet release        # writes the site to site/dist

## The rules, and what's proved

These are proved of the game in site/src/rules, for any moves in any order.

- **A dug layer never returns.** It can't be dug again, and the record of how it was dug never changes. Layers come off from the top.
- **Only a stored sample can be reexamined,** and only by a method whose year has come. Every find was really buried where it's recorded. A small find never comes from a shovel, and a trace only comes from reading a jar. A dig or a reading misses nothing that it's able to see.
- **Grants reward new conclusions, once each.** Until the century ends, a conclusion can be published exactly when it's new and all of its evidence has been found, and it pays exactly its grant. The only other income is the top-up described below. Funds and weeks never go below zero.
- **The site is fixed.** No move changes what's buried.
- A move that's refused changes nothing.
- A square counts as blank in the reconstruction exactly when its villa layer was shoveled.

## What's only tested

- That the page makes the move that you chose, in the right year, and that its figures, lists and pictures match the game. The pictures are checked at chosen pixels, and otherwise by eye.
- That a reload or a second tab gets the same site and the same dug layers. A save is the field's number and the moves, which are played again on loading. Nothing stops someone from editing their own save.
- That each of the 999 fields has every room and clue, with no rooms overlapping.
- Prices, shelf space, what surveys show, that DNA needs the freezer, which rooms are in color or sepia, and the report's account of what was lost.
- The balance, by scripted players on five fields. Shoveling everything gets 13 of the 40 conclusions, following the surveys gets at least 25, waiting until 1996 gets at most 15, and perfect foresight gets them all.

## Choices that the brief left open

- So that nobody is stuck for a century, a county society tops up each new season's funds to eight weeks' wages. It gives nothing to a dig that has that much.
- Money carries over between seasons, and weeks don't. More weeks can be bought, at a rising price.
- Each method can read a jar once, and doesn't use it up. A jar keeps its shelf for good. DNA lasts only in jars filled from 2006 on, so some answers need ground that was left alone.
- The reconstruction shows the villa in its prime, so it goes by the middle layer. Hurrying through the other two leaves gaps in the written story instead.
- There's no undo, and "New field" always moves to a different villa from the one that you're on.

## The code

In site/src, rules/ has the game, with no vars or views, and art/ has the painting. state.stet holds the saved game, and the other files are the views. A change to the prices or to how a site is laid out changes how old saves replay, so it needs a new storage key.

The page uses Stet's look, dialogs, tabs, toasts, icons, data table and zoomable picture. It leaves out widgets/shortcuts, since its only keys are the arrows on the field, and a dig that can't be undone shouldn't be one keystroke away. It leaves out widgets/tooltips, since prices and reasons are written on the buttons, where a phone shows them too.

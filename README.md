# Leave Some for Later

A game about a century of digging at one Roman villa, drawn on a 2D canvas. Digging wins grants today, and destroys what later methods could have read.

You have ten seasons, from 1926 to 2016. Choose a square with the pointer or the arrow keys, and survey around it or dig its top layer. A shovel is cheap and finds only large things. A trowel finds small ones too, and can keep a jar of earth for pollen, radiocarbon, seeds, soil and DNA, as each method arrives. Publish conclusions to pay for more. A plow, a gas main and a bypass are coming, so dig what lies in their paths, protect it or lose it. In 2026 the villa is drawn from your records: in color where a laboratory found something in the floor, in sepia where you troweled it, and blank where you shoveled it or a threat took it unrecorded. The game is saved in your browser, and outlasts a crash.

It's written in Stet, whose pages are experimental. It has been tried only in Chromium. Running it needs Node 22.15 or later, and the page's tests need Chromium. The crash tests need Python 3.10 or later too.

    stet run --watch    # serves it on port 8080
    stet prove          # proves the rules
    stet test           # runs the tests, and with --scripts the crash tests too
    stet release        # writes the site to site/dist

## Threats

Three threats come to each dig. N is the field's number, and column A is column 1.

| Threat | Announced | Strikes | Path | Layers |
|-|-|-|-|-|
| The plow | 1936 | 1946 | three rows, from row 1 + (N mod 4) | ruin |
| The gas main | 1956 | 1966 | two columns, from column 2 + (N mod 7) | ruin and villa |
| The bypass | 1986 | 1996 | two rows, from row 1 + (N mod 5) | all three |

- A threat is announced in its season's news, and its path isn't shown sooner. It strikes as the later season ends, and destroys those of its layers that are still in the ground, in every unprotected square of its path. Ending that season asks first if it would destroy any, and the next news says how many it did.
- A destroyed layer gives nothing, can't be dug, shows in no survey, and isn't among the layers thrown away. The next one that's left is on top. A strike names no room, and draws no remains.
- A strike can lose a conclusion, and the blame goes to whatever took the last of the clue. In the reconstruction, a room's square is blank if its villa layer was destroyed and none of that room's floor was troweled.
- A square can be protected when an announced threat would take a layer from it. A game's first costs 3 weeks' wages, its second 6, and so on, and none takes any weeks. It's then spared by every threat, but can't be dug before 2006. There's no undo or refund.
- A game that was saved before there were threats has none. Every dig that's begun now has them.

## Choosing a field

"Choose a field" opens a box for a field's number, so that friends can dig the same villa. "New field" and "Dig another" pick at random.

- A number is from 1 to 999, in the digits 0 to 9 alone. Spaces around it and leading zeros are ignored. A refused entry gets its reason in the box, which stays open, and nothing else changes.
- An accepted entry closes the box, and leads to the same question as "New field", which names the field. No dig or finished villa is given up unless the player says yes, to the game that they saw.
- The dig then begins in 1926, with the same villa and the same threats as when that field comes up by chance.
- The field that you're on is refused once a layer there has been dug or destroyed, or a square protected, since beginning it again would undo that. Until then it's accepted like any other.

## The rules, and what's proved

These are proved of the rules in site/src/rules, for any moves in any order. They hold within one game: someone who leaves a field and chooses it again finds it undug.

- **A dug layer never returns.** It can't be dug again, and the record of how it was dug never changes. A layer can be dug exactly when it's on top, the money and weeks are there, a sample would have a shelf, and the square isn't protected or it's 2006 or later. It's recorded with the chosen technique and the season's year, and no other move digs a layer.
- **A threat takes nothing but undug, unprotected layers in the path that was announced.** It takes all of those, down to its depth, as its season ends, and nothing else destroys a layer. The paths and depths are those in the table above, and the field is given a path to draw only from its announcement until its strike. A destroyed layer never returns, can't be dug, gives no find or jar, and shows in no survey.
- **A protected square loses nothing before 2006,** to a threat or to a dig. It stays protected. A square can be protected exactly when an announced threat would take a layer from it, and the money is there.
- **A game without threats** never has a layer destroyed or a square protected, and no move gives it threats or takes them away. That an earlier version's save is read as such a game is only tested.
- **Only a stored sample can be reexamined.** A jar can be read exactly when the method has arrived by the season's year, hasn't read that jar yet, and can be paid for. DNA also needs a jar from 2006 or later. The list of waiting tests has just those readings, whether or not they can be paid for.
- **Every find was earned.** It was really buried where it's recorded. A small find never comes from a shovel, and a trace only comes from reading a jar. A dig or a reading misses nothing that it's able to see.
- **Grants reward new conclusions, once each.** A conclusion can be published exactly when it's new and all of its evidence has been found. It then goes in the journal, and pays exactly its grant. The only other income is the top-up described below.
- **The site is fixed.** No move changes what's buried. A survey waits for its instrument's year, and what it says of a layer agrees with what was buried there.
- **Replaying a save undoes nothing.** A save holds the field's number, whether it has threats, and the moves, which are all replayed in order. A later save of the same game has the same site, and every dug or destroyed layer, protected square, reading, find and paper of an earlier one. That the replay starts from an undug field in 1926 is only tested.
- **A choice counts only in the game where it was made.** A move is added to a save exactly when the rules accept it and the save is still the one that the player saw. Starting over needs that same save too, whether the field is chosen or picked at random. That the page passes on what it showed is only tested.
- A move costs exactly its price and its weeks, and one that's refused changes nothing. Funds and weeks never go below zero, and there are never more jars than shelves.
- Only ending a season moves time on, by ten years, and that's always allowed until the century ends. It ends with the 2016 season, and after that every move is refused.
- Leftover weeks count as usable exactly when the funds would buy a week's shoveling, or a paper is ready. If they aren't usable, the only move left is to end the season. That the page asks before usable weeks are thrown away is only tested.
- A save still counts as the same game after a move, and never after starting over, unless it had no moves. What the page does with that is only tested.
- Starting over at random gives a different field's number, with threats and no moves.
- **A chosen field is the same as it is by chance.** Either way the save is that number, with threats and no moves, and the number alone decides the villa and the paths.
- **Choosing the field that you're on undoes no digging.** It's refused exactly when a layer has been dug or destroyed, or a square protected, so it never takes back one of those, a find or a paper. It can take back surveys, their cost and the seasons that have passed. Any other field is accepted.
- An entry is read as a field's number exactly when it's a number from 1 to 999 in digits alone, apart from spaces around it. It then means that number. What counts as a space is only tested.
- A clue is lost exactly when every layer that held it was destroyed, or dug in a way that neither saw it nor kept it. No later move can find it. The blame goes to the last of those digs and strikes, going by season, and a strike comes after its own season's digs.
- A conclusion is lost exactly when one of its clues is, and what lost that clue is blamed. If several are lost, the one that went first counts. That choice can decide the verdict, and is only tested.
- A square counts as blank in the reconstruction exactly when its villa layer was shoveled, or was destroyed in a room that has had none of its floor troweled. The rest of a room counts as drawn once any of its floor has been troweled, and as in color once a trace from that floor has been found too.

Two things are proved of the page itself. It writes its save only as it opens, to make a move or to start over. And "New field", "Dig another" and "Choose a field" start over only after the player has said yes to a question. What the question says is only tested. So is the rule that opening the page keeps a saved game, and begins a new one only if there's none that it can read.

## Where the proofs stop

- They're about calls that return, and don't rule out a panic. That a field has space for all its rooms is checked each time one is laid out.
- Apart from those two about the page, they stop at the rules. They say nothing of the views, the canvas, JSON or the browser's storage, so a move that the browser fails to keep is still undone.
- They take the tables as they stand: prices (a protection's too), the weeks that each move takes, years (the threats' too), shelves, clues, evidence and grants. They share some helpers with the code too: which room a square is in, and what a survey covers, detects and adds to earlier ones.
- They're about one version of the game, so only tests say that an old save means what it did.

## What's only tested

- That the page makes the move that you chose, and that its figures, lists and pictures match the game. The pictures are checked at chosen pixels, and otherwise by eye.
- That a reload or a second tab gets the same site and the same dug layers, and that a button or a question in a tab that's behind does nothing, and says why.
- That the box for a field's number gives its reasons and leaves the save alone, and that the field that's entered is the one that the question names and the page begins.
- That a game outlasts a killed browser, which test/crash.py tries for real, and that a game saved by an earlier version is carried over.
- That the pictures come back as they were after the browser's graphics crash, which test/graphics.py and test/graphics_at_random.py try for real, without a hardware GPU.
- That the news announces each threat, that ending a season asks before a strike, and the numbers of layers that they give.
- That a game's news, dust and laboratory result go when another tab gives that game up.
- That a strike names no room, on the field or in the reconstruction, and draws no remains.
- That a first dig has threats, and that a game saved before there were any plays out as it did. Twelve careless games were recorded from the last version without them, season by season.
- That the player is told when a save can't be read, in the tab that loads it and in an open one that saw the damage and lost its game, and at no other time.
- That no message hides a square or a button, at 1366 × 800 and 390 × 800.
- That at 390 × 800 the lettering is large enough and clear of the hedge, the box for a field's number fits, and the field, the dig buttons and "Protect" are in view together.
- That the square that the arrow keys choose is in view, in short windows from 273 to 1366 pixels wide.
- That looking back from the report offers no move, leaves the save alone, and shows nothing that wasn't found or surveyed.
- That three saves, kept as text in site/src/rules/saves, still play out as they did, and that no field's layout, and no clue's kind, evidence or grant, has changed. Those answers were recorded from the game, so they show a change and not a mistake.
- That each of the 999 fields has every room and clue, with no rooms overlapping.
- Each season's prices and shelves, each move's weeks, each method's, instrument's and threat's years, the shared helpers above, the reason that a refusal gives, and the report's totals and verdict.
- The balance, by scripted players on fields 1 to 5. These are their scores, out of 40 conclusions. Only the last answers a threat, by digging first and by protecting.

| Player | With threats, on each field | Without |
|-|-|-|
| Shovels everything | 13, 11, 12, 11, 11 | 13 |
| Follows the surveys | 26, 27, 28, 26, 28 | at least 25 |
| Waits until 1996, and then follows them | 3, 4, 5, 7, 9 | at most 15 |
| Has perfect foresight | 40, 40, 40, 40, 40 | 40 |

Foresight has to reach 40 only on those five fields.

## Choices that the brief left open

- So that nobody is stuck for a century, a county society tops up each new season's funds to eight weeks' wages. It goes by funds alone, even when a paper is held back, and gives nothing to a dig that has that much.
- Money carries over between seasons, and weeks don't. More weeks can be bought, at a rising price. Ending a season asks first if its weeks are usable, and always in 2016. The question counts the papers that are ready, and ending the season publishes none of them.
- Each method can read a jar once, and doesn't use it up. A jar keeps its shelf for good. DNA lasts only in jars filled from 2006 on, so some answers need ground that was left alone.
- A survey names the rooms that it covers, even where a threat has left nothing of them, and a name that's known stays. If several digs in one season took the last of a clue, any one of them may be blamed.
- The reconstruction shows the villa in its prime, so it goes by the middle layer. Hurrying through the other two leaves gaps in the written story instead.
- A save that can't be read gives a new dig, and a message that stays until it's dismissed, a move is made or another field is begun. Its text is kept in storage. A page that's open when the save is damaged keeps its game, and saves it again at the next move. If a new dig from another tab takes that game's place first, the page shows the same message.
- Apart from dialogs, a message takes up room of its own, and covers nothing. A refusal stays until it's dismissed or a move is made. Only the newest laboratory result shows, in the store by the button that asked for it, until the next move or a turn to another leaf.
- There's no undo, and "New field" always moves to a different villa from the one that you're on. It, "Dig another" and "Choose a field" always ask first, with the focus on the answer that keeps the villa.
- Play goes on when the browser can't save, and the page says so. A reload or a second tab then has the unsaved layers undug.

## Limits

- Two tabs get no lock. If both move within a few milliseconds, one move is lost, and its layer is undug again.
- An open page keeps a game whose save is damaged only until another tab loads, or begins a field. It then has that tab's new dig, and says why if it had seen the damage. A frozen tab may not have, and nor has one whose own console did the damage.
- A version from before there were threats doesn't know of them. If a tab that still runs one makes a move in a newer game, it saves that game without its threats. It can't read a save that has a protected square.
- Games are told apart by their field, threats and moves. So a tab that's frozen while its game is begun again, and all of the same moves are made, takes it for the same game.
- Only the current game is remembered. Someone who gives it up for another field can then choose the first one again, and gets a new, undug game there.
- Editing one's own save isn't prevented. Deleting moves from it undoes them, though a move that breaks a rule is skipped.

## What the page shows

- On a phone, the field's room names and grid letters are at least 10 pixels high. The column letters are clear of the hedge. The chosen square's dig buttons and "Protect" are just under the field, so that all are in view together.
- The page scrolls so that a square that's chosen by the arrow keys is wholly in view, and clear of the funds.
- A season's news shows in the tab that ended the season before, and belongs to that game. It stays open while another tab plays on in the season, and closes for good once the season ends or the game is given up.
- When the browser restarts its graphics, every picture is painted again as it was, with no move or reload. The villa doesn't rise a second time.
- A dash on an undug square says that a survey looked there for that kind of thing. Only a card's ■, ▲ and ● say that something is there.
- A coming threat's path is outlined in red, with its name and year at one end, and a square is hatched if it stands to lose a layer. "Protect" is offered on the path's unprotected squares. The news gives the warning again in the season of the strike.
- A protected square has a fence. A square that lost a layer has that threat's scar: furrows, a pipe or a road. Where there's a trench too, whichever went deeper is on top.
- A game without threats says nothing of them, in its legend, its guide or its report.
- Where the report would say "The story went on the spoil heap.", and it blames a threat for more than half of the lost conclusions, it says "The machines got there first."
- In a game with threats, the picture's key calls its wheat "in wheat, where no floor was dug", since a threat may have been through it.
- Papers groups its open questions under the report's chapters, and leaves out a chapter that has none.
- From the report, you can look back at the dug field, each square's record and the finds. That offers no move, changes nothing, and shows only what you found or surveyed.

## The code

In site/src, rules/ has the game, with no vars or views, and art/ has the painting. state.stet holds the saved game, and the other files are the views. A change to the prices, the threats or how a site is laid out changes how old saves replay, so it needs a new storage key, and must stop carrying over earlier versions' saves. rules/saves.tests, rules/threats.tests, story.tests and the price list in rules/game.tests are there to catch one.

The page uses Stet's look, dialogs, tabs, icons, data table and zoomable picture. It leaves out widgets/toasts, since they float over the squares and buttons, and stack up. It leaves out widgets/shortcuts, since its only keys are the arrows on the field, and a dig that can't be undone shouldn't be one keystroke away. It leaves out widgets/tooltips, since prices and reasons are written on the buttons, where a phone shows them too. It leaves out widgets/combobox, since a field's number is typed as a friend gave it, and a list of 999 numbers has nothing to pick by.

# Leave Some for Later

This is a game about a century of digging at one Roman villa, drawn on a 2D canvas. Digging wins grants today, and destroys what later methods could have read.

You have ten seasons, from 1926 to 2016. You choose a square with the pointer or the arrow keys, and survey around it or dig its top layer. A shovel is cheap, and finds only large things. A trowel finds small ones too, and can keep a jar of earth for pollen, radiocarbon, seeds, soil and DNA, as each method arrives. You publish conclusions to pay for more. A plow, a gas main and a bypass are coming, so you must dig what lies in their paths, protect it or lose it. In 2026 the villa is drawn from your records.

## Running it

The game is written in Stet, whose pages are experimental, and it has been tried only in Chromium. It needs Node 22.15 or later. From the project's top folder, run this:

    stet run --watch

Then win a first grant:

1. Open http://127.0.0.1:8080. A dig begins on a random field.
2. Click "Choose a field", type 7, and click "Dig there" and then "Abandon it". You're on field 7 in 1926, with £80 and 10 weeks.
3. Click square E1, in column E of the top row, and then "Probe". It shows large finds in the ruin and villa layers, and leaves you £70.
4. Click "Shovel" to find a fallen wall painting. Click "Shovel" in the layer below to find a mosaic floor, which leaves £60.
5. Click "Publish for £130", under the field. You now have £190 and 7 weeks.

These commands check the game and ship it. The page's tests need Chromium, and the scripts need Python 3.10 or later too.

    stet prove             # proves the claims
    stet test              # runs the tests
    stet test --scripts    # also runs the scripts, which crash a real browser
    stet release           # writes the site to site/dist

## What's proved, and what's only tested

The brief, SPEC.md, has four rules. Each is proved for any moves in any order, within one game.

- **A dug layer never returns.** It can't be dug again, and the record of how it was dug never changes. A dig is recorded with the chosen technique and the season's year, and no other move digs a layer.
- **Only a stored sample can be reexamined.** Until the century ends, a jar can be read exactly when the method has arrived, hasn't read that jar yet, and can be paid for. DNA also needs a jar from 2006 or later. The list of waiting tests has just those readings, whether or not they can be paid for.
- **Grants reward new conclusions, once each.** Until the century ends, a conclusion can be published exactly when it's new and all of its evidence has been found. It then goes in the journal, and pays exactly its grant.
- **The site is fixed.** The field's number alone decides what's buried, and no move changes it. That the page picks and saves the number before the first survey is only tested.

More is proved of digging, money, threats, the report, starting over and saves. **In the subjects below, only the paragraphs that are marked so are proved.** The other rules rest on tests, and the limits are known gaps. The proofs stop at these points:

- They're about calls that return, and don't rule out a panic.
- They cover the rules in site/src/rules, and only two things about the page: when it starts over, and when it writes its save. They say nothing of the views, the canvas, JSON or the browser's storage. So only tests say that the page makes the move that you chose, and that its words, figures and pictures match the game. The pictures are tested at chosen pixels, and otherwise checked by eye.
- They take the tables as they stand, so only tests check the prices, weeks, years, shelves, clues, evidence and grants. The same goes for the reason that a refusal gives, and for the helpers that the claims share with the code. Those say which room a square is in, what a survey covers, detects and adds to earlier ones, and whether two saves are of one game.
- They're about one version of the game, so only tests say that an old save means what it did. Those replay three saves that are kept as text, and twelve careless games from the last version without threats. They also check that no field's layout, and no clue's kind, evidence or grant, has changed. Their answers were recorded from the game, so they show a change and not a mistake.

## Digging and surveying

**Proved.** Until the century ends, a layer can be dug exactly when it's on top, the money and weeks are there, a sample would have a shelf, and no protection forbids it. There are never more jars than shelves. Every find was buried where it's recorded. A small find never comes from a shovel, a trace comes only from reading a jar, and a dig or a reading misses nothing that it's able to see. A survey waits for its instrument's year, and what it says of a layer agrees with what was buried there.

There's no undo. A jar keeps its shelf for good, and a reading doesn't use it up. A survey names the rooms that it covers, even where a threat has left nothing of them, and a name that's known stays. A dash on an undug square says that a survey looked there for that kind of thing, and only a card's ■, ▲ and ● say that something is there. Papers groups its open questions under the report's chapters, and leaves out a chapter that has none.

Each of the 999 fields has every room and clue, with no rooms overlapping. That a field has space for its rooms is also checked each time one is laid out.

## Money and time

**Proved.** A move costs exactly its price and its weeks, and one that's refused changes nothing. Funds and weeks never go below zero. Only ending a season moves time on, by ten years, and that's always allowed until the century ends. It ends with the 2016 season, and after that every move is refused. Money carries over between seasons, and weeks don't. The only income besides grants is a top-up, which raises a new season's funds to a floor if they're below it. Leftover weeks count as usable exactly when the funds would buy a week's shoveling, or a paper is ready. If some are left and aren't usable, the only move left is to end the season.

The top-up comes from a county society, so that nobody is stuck for a century, and its floor is eight weeks' wages. It goes by funds alone, even when a paper is held back. More weeks can be bought, at a rising price.

Ending a season asks first if its weeks are usable, if a strike would destroy any layers, and always in 2016. The question counts those layers and the papers that are ready, and ending the season publishes none of them.

## Threats

Three threats come to every dig that's begun now. N is the field's number, and column A is column 1.

| Threat | Announced | Strikes | Path | Layers |
|-|-|-|-|-|
| The plow | 1936 | 1946 | three rows, from row 1 + (N mod 4) | ruin |
| The gas main | 1956 | 1966 | two columns, from column 2 + (N mod 7) | ruin and villa |
| The bypass | 1986 | 1996 | two rows, from row 1 + (N mod 5) | all three |

**Proved.** A threat has the path and the layers in that table, and the field is given its path to draw only from its announcement until its strike. As the later season ends, it destroys those of its layers that are still in the ground, in every unprotected square of its path. Nothing else destroys a layer. A destroyed layer never returns, can't be dug, gives no find or jar, and shows in no survey. The next one that's left is on top.

**Also proved.** A square can be protected exactly when an announced threat would take a layer from it, and the money is there. It then stays protected, is spared by every threat, and can't be dug before 2006. A game without threats never has a layer destroyed or a square protected, and no move gives a game threats or takes them away.

A game's first protection costs 3 weeks' wages, its second 6, and so on. It takes no weeks, and there's no refund. "Protect" is offered on the unprotected squares of a coming threat's path.

The news announces a threat, and warns again in the season of its strike. The next news says how many layers it destroyed, and doesn't count them among those thrown away. On the field, the path is outlined in red, with its name and year at one end, and a square is hatched if it stands to lose a layer. A protected square has a fence, and one that lost a layer has that threat's scar: furrows, a pipe or a road. Where there's a trench too, whichever went deeper is on top. A strike names no room, on the field or in the reconstruction, and draws no remains.

A game that was saved before there were threats has none, and says nothing of them in its legend, its guide or its report.

## The report

**Proved.** A clue is lost exactly when every layer that held it was destroyed, or dug in a way that neither saw it nor kept it, and no later move can find it. The blame goes to the last of those digs and strikes, going by season, and a strike comes after its own season's digs. A conclusion is lost exactly when one of its clues is, and what lost that clue is blamed.

**Also proved.** A square counts as blank in the reconstruction exactly when its villa layer was shoveled, or was destroyed in a room that has had none of its floor troweled. The rest of a room counts as drawn, in sepia, once any of its floor has been troweled, and as in color once a trace from that floor has been found too.

If several digs in one season took the last of a clue, any one of them may be blamed. If a conclusion has lost several clues, the one that went first counts, which can decide the verdict. Where that would be "The story went on the spoil heap.", and threats are blamed for more than half of the lost conclusions, it's "The machines got there first."

The reconstruction shows the villa in its prime, so hurrying through the other two layers leaves gaps in the written story instead. In a game with threats, the picture's key calls its wheat "in wheat, where no floor was dug", since a threat may have been through it. From the report you can look back at the dug field, each square's record and the finds. That offers no move, changes nothing, and shows only what you found or surveyed.

## Starting over

"New field" and "Dig another" pick a field at random. "Choose a field" opens a box for a number, so that friends can dig the same villa.

**Proved.** The page starts over only after the player has said yes to a question. Whether the field is chosen or picked at random, the new save has threats and no moves, and its number alone decides the villa and the paths. A field that's picked at random is never the one that you're on. Choosing the one that you're on is refused exactly when a layer there has been dug or destroyed, or a square protected, so it never takes back one of those, a find or a paper. Any other field is accepted. An entry is read as a field's number exactly when it's a number from 1 to 999 in the digits 0 to 9 alone, apart from spaces around it. It then means that number, whatever leading zeros it has. What counts as a space is only tested.

A refused entry gets its reason in the box, which stays open, and nothing else changes. An accepted one closes the box, and the question names its field. The question always has the focus on the answer that keeps the villa. The new dig begins in 1926.

**Limits.** Choosing the field that you're on can take back surveys, their cost and the seasons that have passed. Only the current game is remembered, so someone who leaves a field and chooses it again finds it undug.

## Saves and tabs

**Proved.** A save holds the field's number, whether it has threats, and the moves, which are all replayed in order. A later save of the same game has the same site, and every dug or destroyed layer, protected square, reading, find and paper of an earlier one. That the replay starts from an undug field in 1926 is only tested. A save still counts as the same game after a move, and never after starting over, unless it had no moves.

**Also proved.** A move is added exactly when the rules accept it and the save is still the one that the player saw, and starting over needs that same save. That the page passes on what it showed is only tested. The page writes its save only as it opens, to make a move or to start over.

The game is saved in your browser, and outlasts a killed browser, which a script tries for real. A reload or a second tab gets the same game, and a game that an earlier version saved is carried over. In a tab that's behind, a button or a question does nothing, and says why. When the browser can't save, play goes on, and the page says so.

The page begins a new dig as it opens only if there's no save that it can read. If there was one that it couldn't, its text is kept in storage, and a message says so until it's dismissed, a move is made or this tab begins another field. A page that's open when the save is damaged keeps its game, and saves it again at the next move. If another tab's new dig takes that game's place first, however that dig began, the page follows it and shows the same message. The message shows at no other time.

**Limits.**

- A move that the browser failed to save is undone in a second tab or after a reload.
- Two tabs get no lock. If both move within a few milliseconds, one move is lost, and its layer is undug again.
- A tab gives the message about a damaged save only if it saw the damage. A frozen tab may not have, and nor has one whose own console did it.
- Games are told apart by their field, threats and moves. So a tab that's frozen while its game is begun again, and all of the same moves are made, takes it for the same game.
- A tab that still runs a version from before threats saves a newer game without its threats, if it makes a move there. It can't read a save that has a protected square.
- Editing one's own save isn't prevented. Deleting moves from it undoes them, though a move that breaks a rule is skipped.

## Messages and the screen

Apart from dialogs, a message takes up room of its own, and hides no square or button at 1366 × 800 or 390 × 800. A refusal stays until it's dismissed or a move is made. Only the newest laboratory result shows, in the store by the button that asked for it, until the next move or a turn to another leaf. A season's news shows in the tab that ended the season before. It stays open while another tab plays on in that season, and closes once the season ends. A game's news, dust and laboratory result go for good when any tab gives that game up.

On a phone of 390 × 800, the field's room names and grid letters are at least 10 pixels high, the column letters are clear of the hedge, and the box for a field's number fits. The chosen square's dig buttons and "Protect" are just under the field, so that all are in view together.

The page scrolls so that a square that's chosen by the arrow keys is wholly in view, and clear of the funds. That's tested in short windows from 273 to 1366 pixels wide.

When the browser restarts its graphics, every picture is painted again as it was, with no move or reload, and the villa doesn't rise a second time. Two scripts try that for real, without a hardware GPU.

## Balance

The balance is only tested, by scripted players on fields 1 to 5. These are their scores, out of 40 conclusions. Only the last player answers a threat, by digging first and by protecting, and it has to reach 40 only on those five fields.

| Player | With threats, on each field | Without |
|-|-|-|
| Shovels everything | 13, 11, 12, 11, 11 | 13 |
| Follows the surveys | 26, 27, 28, 26, 28 | at least 25 |
| Waits until 1996, and then follows them | 3, 4, 5, 7, 9 | at most 15 |
| Has perfect foresight | 40, 40, 40, 40, 40 | 40 |

## The code

The program is in site/src, and each file begins by saying what it's for.

| Where | What it has |
|-|-|
| rules/ | It has the game and its claims, with no vars or views. game.stet has the moves, its parts in game/ answer questions about a game, and diary.stet is the save. |
| art/ | It paints the field and the villa. |
| state.stet | It holds the save, which every tab shares, and makes the moves. |
| loading.stet | It carries over an earlier version's save, or begins a first dig. |
| lost_save.stet | It decides when the message about a damaged save shows. |
| selection.stet, layout.stet | They hold this tab's chosen square and leaf, and whether its window is narrow. |
| memory.stet | It holds a value until its game is given up. news.stet, dust.stet and laboratory.stet use it. |
| app.stet | It has the page, and the two claims about it. The other files are its views and their words. |

A file's tests are beside it. Those whose subject spans several files are in behind.tests, phone.tests, strikes.tests and old_saves.tests. rules/helpers.tests builds moves, and helpers.tests drives the page. There, `open_game` gives a game with threats, as a new player gets, and `open_each_game` runs a test both with them and without. The scripts are in test/, where they share chromium.py, which drives the browser, and game_page.py, which plays the game.

A change to the prices, the threats or how a site is laid out changes how old saves replay. So it needs a new storage key in state.stet, and loading.stet must stop carrying over earlier versions' saves. old_saves.tests, rules/saves.tests, rules/threats.tests and the price list in rules/game.tests are there to catch such a change.

The page uses Stet's look, dialogs, tabs, icons, data table and zoomable picture. It leaves out widgets/toasts, since they float over the squares and buttons, and stack up. It leaves out widgets/shortcuts, since its only keys are the arrows on the field, and a dig that can't be undone shouldn't be one keystroke away. It leaves out widgets/tooltips, since prices and reasons are written on the buttons, where a phone shows them too. It leaves out widgets/combobox, since a field's number is typed as a friend gave it, and a list of 999 numbers has nothing to pick by.

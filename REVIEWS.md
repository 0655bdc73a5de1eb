# Reviews

## 2027-01-08, of 64ace68

**No bug was found.** The built page was tried in Chromium, by mouse, touch and keyboard.

- Twelve random centuries on chosen fields, at 1366 × 800 and 390 × 800, with reloads. A separate model of the rules agreed on the dig, Protect, Buy, Run and Publish buttons, the accounts, the questions, the strikes, the report's totals and the picture's key. It took the layouts and tables from the game, and made no surveys.
- Eighteen entries for a field's number, such as full-width digits, 2^64 + 1, and 7 after 5,000 zeros.
- Double clicks and taps on each kind of move, double taps on the field at seven sizes of window, and a held Enter. None made a second move, though two taps half a second apart dig two layers.
- A killed browser, reopened with one tab and with two. Storage that's full, blocked, cleared or cut short. The Back button, and a question left open while another tab digs.
- Running 65 tests at once at the end of a perfect century, which took 0.2 seconds. Saving the picture twice, and looking back.

### For the owner to decide

1. **Should the field that you're on be refused?** Finish field 140, and enter 140 to dig it again with a friend. The box says "You're on that field, and what's been done to it can't be undone." The ticket has no such exception. It also stops someone whose game there has no threats from joining friends who have them.
2. **Or should a dug field stay dug?** Shovel E2 on field 1, choose field 2, and choose field 1. E2 is undug, with £80 and 10 weeks. So the refusal above takes one more step to get around, and a friend's report may be a second try.
3. **Should a survey count as touching a field?** Probe E2 on field 1, which leaves £70 and 9 weeks, and choose field 1. It's accepted, with £80 and 10 weeks, so the probe's answers were free.
4. **Should a second tab replace a damaged save while the first still has the game?** With field 140 open and E1 dug, I cut the save short by script, and opened a second tab. That began a new field and said why, but the first tab switched to it too, with no message, and its dig was gone. README.md says that an open page keeps its game, which holds only until another tab loads.

### Limits that the owner has already accepted

- Two tabs that dug in the same millisecond lost one of the digs, with no message, ten times in ten. That took a script.
- With storage full, the page says that it can't save, and a second tab has the unsaved layers undug.
- A tab of the version before threats (e640cf2) did less harm than README.md says. In both of two tries, its move got "Your changes couldn't be saved on this device.", and the newer game kept its threats.

## 2027-01-08, a second review, of 2a352c4

**Two small bugs were found.** Neither loses a game or changes a score. The built page was tried in Chromium, where the first review hadn't looked.

### Bugs

1. **The field and the villa go blank when the browser restarts its graphics.**
   - Input: on field 1 in 1936, shovel E2. Then crash Chromium's GPU process, which it restarts by itself. I used the DevTools call `Browser.crashGpuProcess`, in a Chromium that was started with `--enable-gpu --use-angle=swiftshader --enable-unsafe-swiftshader --ignore-gpu-blocklist --enable-gpu-rasterization`. A graphics driver's reset should do the same to a player, but I had no real GPU to try.
   - Right answer: the field is drawn again. SPEC.md has the walls show as pale lines in the wheat, and they're how a player knows where to dig.
   - What it did: the whole field was an empty box, with no message. Shoveling F3 brought back the trenches and the plow's path, but not the wheat, the walls or the grid, while the advice said "Choose a square among the pale walls". On the report, the villa's picture went blank in the same way, and a reload brought it back.
2. **A tab can announce a gift that was made in another game.**
   - Input: on field 1 in 1926, buy weeks twice, end the season, and leave the news open. It says that the county society has collected £43. In a second tab, begin a new field and end 1926 with the £80 unspent. Go back to the first tab.
   - Right answer: no gift. README.md says that the society gives nothing to a dig that has eight weeks' wages, which is £48. The second tab's news rightly has none.
   - What it did: the first tab's news, which had closed, opened again for the new field. It said "The county society has collected £43 to keep you going." The funds were right, at £80.

### For the owner to decide

1. **Should holding a paper back pay?** README.md says that the top-up ignores it, but friends now compare their reports. On field 1, shovel E2 twice, buy weeks once, and trowel A6 three times, which leaves £0. Publishing the mosaic and then ending the season gives £130. The other order gives £178, though the question before it points out the ready paper.
2. **Should a short window follow the chosen square?** At 683 × 400, which is a laptop at 200% zoom, press the down arrow four times on the field. E6 is chosen, but it's below the window's edge, and the page doesn't scroll to it.

### What held

- Eight random centuries, at 1366 × 800 and 390 × 800, with 101 surveys and 93 laboratory tests. A separate model agreed on the survey buttons and answers, the cards' symbols on the canvas, the rooms' names, the funds and weeks, the laboratory's messages, the finds, the leads, and the reason under each line of the report. It took the layouts and tables from the game, and protected nothing.
- All 999 fields, drawn once with a threat's path and once as the report of an idle century. None gave an error, or blamed the spoil heap.
- Killing the browser four times in one game, just after choosing a field, and again as the page reopened. Reloading or closing the tab as it reopened, and killing the tab's process alone. The game came back each time.
- Two quick presses of Enter or Space on Shovel, Protect, Probe, Publish, "On to" and "New field" made no second move. On "Buy" they buy twice, where a double click buys once.
- Double clicks and taps on "Dig there", on the buttons that close a dialog, and outside a dialog over the dig buttons, at four sizes of window. None reached what was underneath.
- Widths on each side of 900, a phone on its side, dark mode, German and Arabic locales, and sorting the finds.

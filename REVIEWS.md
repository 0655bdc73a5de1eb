# Reviews

## 2027-01-08, of 64ace68

**No bug was found.** The built page was tried in Chromium, by mouse, touch and keyboard.

- Twelve random centuries on chosen fields, at 1366 × 800 and 390 × 800, with reloads. A separate model of the rules agreed on the dig, Protect, Buy, Run and Publish buttons, the accounts, the questions, the strikes, the report's totals and the picture's key. It took the layouts and tables from the game, and made no surveys.
- Eighteen entries for a field's number, such as full-width digits, 2^64 + 1, and 7 after 5,000 zeros.
- Double clicks and taps on each kind of move, double taps on the field at seven sizes of window, and a held Enter. None made a second move, though two taps half a second apart dig two layers.
- A killed browser, reopened with one tab and with two. Storage that's full, blocked, cleared or cut short. The Back button, and a question left open while another tab digs.
- Running 65 tests at once at the end of a perfect century, which took 0.2 seconds. Saving the picture twice, and looking back.

### For the owner to decide

1. **Should the field that you're on be refused?** Finish field 140, and enter 140 to dig it again with a friend. The box says "You're on that field, and what's been done to it can't be undone." The ticket has no such exception. It also stops someone whose game there has no threats from joining friends who have them.
2. **Or should a dug field stay dug?** Shovel E2 on field 1, choose field 2, and choose field 1. E2 is undug, with £80 and 10 weeks. So the refusal above takes one more step to get around, and a friend's report may be a second try.
3. **Should a survey count as touching a field?** Probe E2 on field 1, which leaves £70 and 9 weeks, and choose field 1. It's accepted, with £80 and 10 weeks, so the probe's answers were free.
4. **Should a second tab replace a damaged save while the first still has the game?** With field 140 open and E1 dug, I cut the save short by script, and opened a second tab. That began a new field and said why, but the first tab switched to it too, with no message, and its dig was gone. README.md says that an open page keeps its game, which holds only until another tab loads.

### Limits that the owner has already accepted

- Two tabs that dug in the same millisecond lost one of the digs, with no message, ten times in ten. That took a script.
- With storage full, the page says that it can't save, and a second tab has the unsaved layers undug.
- A tab of the version before threats (e640cf2) did less harm than README.md says. In both of two tries, its move got "Your changes couldn't be saved on this device.", and the newer game kept its threats.

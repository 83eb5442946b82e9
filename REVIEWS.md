# Reviews

## 2027-01-07, of bbac130
Two small bugs, and both need an unusual edit. In the cases below, `<…>` marks Ana's highlight h1.

### Bugs
**1. A dropped highlight stays on the server, with exit code 0.**
- Input: offline, a is "Seas rise. `<Cities flood>`. Act now.", and the answers file has `h1: drop`. On
  the server, a is "Seas rise.", split into d, "Cities flood. Act now.", where h1 is saved at 0 to 12.
  After the GET of a and before the GET of d, a teammate moves the split: a becomes "Seas rise. Cities
  flood.", with h1 at 11 to 23, and d becomes "Act now.", with no highlights. Both get new versions.
- Right answer: h1 comes off a, or else she's told that it didn't. README.md says that a drop treats it
  as erased, and that 0 means that every highlight is saved or dropped. NOTES.md lets such an edit send a
  highlight to review or throw off a time, but not undo a drop.
- What it did: sent no save, printed "Saved 0 of 1 highlight, and dropped 1." and exited with 0. h1 was
  on the server throughout, and still is. A second run removes it, but nothing tells her to run one.

**2. With some apostrophes, "we can" is saved on "we can't".**
- Input: offline, "Experts say `<we can>` win the war." On the server, "Experts say we can‘t win the
  war.", where the apostrophe is ‘ (U+2018), as text from scans and PDFs can have it. The fullwidth
  apostrophe ＇ (U+FF07) does the same.
- Right answer: h1 is set aside, and the exit code is 1, as with ' and ’. NOTES.md says that an
  apostrophe inside a word is part of it, and SPEC.md that a moved highlight covers the same words.
- What it did: saved h1 at 12 to 18, printed "Saved 1 of 1 highlight." and exited with 0. She would read
  the opposite of what the card says.

### For the owner to decide
Each of these was seen. The first five follow README.md or NOTES.md, and exit with 0.
- **An edit beside a highlight can reverse it.** "The reactor is `<safe>` to run." is saved on the "safe"
  of "is [un]safe to run", since a bracket ends a word, and also of "is not safe to run".
- **Four words or more can land in another sentence.** "Wheat `<yields will soon collapse>`" is saved in
  "Wheat may recover. Only cranks say yields will soon collapse".
- **A final minus is lost.** On an edited card, `<rated BBB->` is saved as "rated BBB".
- **A highlight can step over a part that's listed or missing.** If a is "Seas will", split into d, "not",
  and e, "rise fast.", and d has its own entry, `<Seas will rise>` is saved on a and e. So it is if d gets
  a 404, and the report doesn't mention d.
- **A shared part changes a speech's time,** as the open question in NOTES.md says. `--speech A` gave
  0:03, and then 0:05 once `--speech B` had run.
- **The saved copy of a highlight that's set aside counts as time,** even if it now covers "yields will
  not collapse". The report says that it's still to place, but not that a copy is on the card.
- **A reply that takes over 10 seconds never arrives.** A card sent steadily over 12 seconds failed on all
  three tries, with exit code 3, and no setting allows longer. A server that hangs on reads costs 91
  seconds before any report, and one that hangs on saves 165, of the few minutes between rounds.
- **Any 2xx counts as saved,** even a login page in HTML, as a proxy might send. The exit code is 0.
- The report's first line groups only one number's digits: "Saved 7500 of 7,500 highlights."

### What else was tried, with no bug found
- Odd card ids, speech names that look like options, options in any order, and odd settings.
- Answers files with a byte-order mark, CR LF or no last line break, in UTF-16, behind a link, in a missing
  folder, and the offline file given as its own answers.
- About 50 edits to words, signs, brackets and splits, with quotes to answer them.
- Error statuses, malformed replies, long waits asked for, lost replies and a refused connection.
- 700 random files with edits and splits, a tenth of them uploaded by three runs at once. Each highlight
  was saved or else asked about once, no text or teammate's highlight changed, and a second run sent no
  save. Of 347 places pasted from the report, none was saved elsewhere. Two weren't found, since the card's
  own last "…" came right after part of a word, and README.md's rule takes that for a cut.
- Cards of 15,000 words: wholly marked, all one word, doubled, in 500 parts, and with 7,500 highlights,
  which was the slowest at 13 seconds. A file of 5,000 small cards took 4 seconds.

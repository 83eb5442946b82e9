# Reviews

## 2027-01-07, of bbac130
Two small bugs, and both need an unusual edit. In the cases below, `<…>` marks Ana's highlight h1.

### Bugs
**1. A dropped highlight stays on the server, with exit code 0.**
- Input: offline, a is "Seas rise. `<Cities flood>`. Act now.", and the answers file has `h1: drop`. On
  the server, a is "Seas rise.", split into d, "Cities flood. Act now.", where h1 is saved at 0 to 12.
  After the GET of a and before the GET of d, a teammate moves the split: a becomes "Seas rise. Cities
  flood.", with h1 at 11 to 23, and d becomes "Act now.", with no highlights. Both get new versions.
- Right answer: h1 comes off a, or else she's told that it didn't. README.md says that a drop treats it
  as erased, and that 0 means that every highlight is saved or dropped. NOTES.md lets such an edit send a
  highlight to review or throw off a time, but not undo a drop.
- What it did: sent no save, printed "Saved 0 of 1 highlight, and dropped 1." and exited with 0. h1 was
  on the server throughout, and still is. A second run removes it, but nothing tells her to run one.

**2. With some apostrophes, "we can" is saved on "we can't".**
- Input: offline, "Experts say `<we can>` win the war." On the server, "Experts say we can‘t win the
  war.", where the apostrophe is ‘ (U+2018), as text from scans and PDFs can have it. The fullwidth
  apostrophe ＇ (U+FF07) does the same.
- Right answer: h1 is set aside, and the exit code is 1, as with ' and ’. NOTES.md says that an
  apostrophe inside a word is part of it, and SPEC.md that a moved highlight covers the same words.
- What it did: saved h1 at 12 to 18, printed "Saved 1 of 1 highlight." and exited with 0. She would read
  the opposite of what the card says.

### For the owner to decide
Each of these was seen. The first five follow README.md or NOTES.md, and exit with 0.
- **An edit beside a highlight can reverse it.** "The reactor is `<safe>` to run." is saved on the "safe"
  of "is [un]safe to run", since a bracket ends a word, and also of "is not safe to run".
- **Four words or more can land in another sentence.** "Wheat `<yields will soon collapse>`" is saved in
  "Wheat may recover. Only cranks say yields will soon collapse".
- **A final minus is lost.** On an edited card, `<rated BBB->` is saved as "rated BBB".
- **A highlight can step over a part that's listed or missing.** If a is "Seas will", split into d, "not",
  and e, "rise fast.", and d has its own entry, `<Seas will rise>` is saved on a and e. So it is if d gets
  a 404, and the report doesn't mention d.
- **A shared part changes a speech's time,** as the open question in NOTES.md says. `--speech A` gave
  0:03, and then 0:05 once `--speech B` had run.
- **The saved copy of a highlight that's set aside counts as time,** even if it now covers "yields will
  not collapse". The report says that it's still to place, but not that a copy is on the card.
- **A reply that takes over 10 seconds never arrives.** A card sent steadily over 12 seconds failed on all
  three tries, with exit code 3, and no setting allows longer. A server that hangs on reads costs 91
  seconds before any report, and one that hangs on saves 165, of the few minutes between rounds.
- **Any 2xx counts as saved,** even a login page in HTML, as a proxy might send. The exit code is 0.
- The report's first line groups only one number's digits: "Saved 7500 of 7,500 highlights."

### What else was tried, with no bug found
- Odd card ids, speech names that look like options, options in any order, and odd settings.
- Answers files with a byte-order mark, CR LF or no last line break, in UTF-16, behind a link, in a missing
  folder, and the offline file given as its own answers.
- About 50 edits to words, signs, brackets and splits, with quotes to answer them.
- Error statuses, malformed replies, long waits asked for, lost replies and a refused connection.
- 700 random files with edits and splits, a tenth of them uploaded by three runs at once. Each highlight
  was saved or else asked about once, no text or teammate's highlight changed, and a second run sent no
  save. Of 347 places pasted from the report, none was saved elsewhere. Two weren't found, since the card's
  own last "…" came right after part of a word, and README.md's rule takes that for a cut.
- Cards of 15,000 words: wholly marked, all one word, doubled, in 500 parts, and with 7,500 highlights,
  which was the slowest at 13 seconds. A file of 5,000 small cards took 4 seconds.

## 2027-01-07, of 71f0504
A second look at the same code, so the two bugs above still stand. It found three more.

### Bugs
**1. "the U.S." is saved on "the U.S.-backed rebels".**
- Input: offline, "Monitors say `<the U.S.>` bombed the school." On the server, "Monitors say the
  U.S.-backed rebels bombed the school." The same happens with "the U.S.'s enemies", and with
  `<Apple Inc.>` on "Apple Inc.’s rivals".
- Right answer: h1 is set aside, and the exit code is 1, as when `<the US>` becomes "the US-backed" or
  "the US's". NOTES.md says that a period, hyphen or apostrophe inside a word is part of it, and SPEC.md
  that a moved highlight covers the same words.
- What it did: saved h1 at 13 to 20, printed "Saved 1 of 1 highlight." and exited with 0. She would blame
  the wrong party. It also times "U.S.-China war" as three words, and "US-China war" as two.

**2. A minus that's put before a currency's code goes unnoticed.**
- Input: offline, "The balance was `<USD5bn last year>`." On the server, "The balance was -USD5bn last
  year." The same happens with "EUR 5bn" and "-EUR 5bn".
- Right answer: h1 is set aside, and the exit code is 1, as with "-US$5bn". NOTES.md says that a hyphen
  straight before a currency is its sign.
- What it did: saved h1 at 17 to 33, without the minus, and exited with 0. She would read a deficit as a
  surplus.

**3. If the server limits its rate, a large file never finishes, however often it's run.**
- Input: 300 unedited cards with one highlight each. The server allows 100 requests a minute, and answers
  the rest with 429 and a `Retry-After` of the seconds that are left, at most 60. Ana runs the command
  eight times, and waits 61 seconds after each.
- Right answer: all 300 are saved in the end, since the server never refuses one for good or asks for a
  wait of over a minute, and README.md's cure for exit code 3 is to run again. README.md's API doesn't
  mention a limit, so this matters only if the team's server has one.
- What it did: reported 50, 75 and 137 saved, and then "Saved 100 of 300 highlights." on all five later
  runs, always with exit code 3. Each of those five sent 199 more requests straight after it was told to
  wait. The last 163 cards were never uploaded, though `--speech` can reach them. With a limit of one
  request a second, even a file of one card failed on each of three runs.

### For the owner to decide
Each of these was seen, and none breaks a rule in README.md or NOTES.md. The first six exit with 0.
- **A mistyped answers path undoes her drops.** After a run with `h1: drop` in a.txt, `--answers a.tx`
  saved h1, and didn't say that the file was missing.
- **An old answer can move a highlight to another sentence.** `h1: [will collapse]` was saved on "Wheat
  will collapse." Once the card read "Wheat may collapse. Rice will collapse.", the next run put it on
  the rice.
- **"Dropped" can leave the highlight in her speech.** If a split took the saved h1 to a card with its own
  entry, `h1: drop` prints "dropped 1", but h1 stays there and is timed.
- **A wrong name goes unnoticed if there's nothing to put.** With "Ana" for "ana" in the file, `h1: drop`
  prints "dropped 1", and h1 stays on the server.
- **Spaces and punctuation can change what she reads.** `<500 died>` is saved in "12 500 died", written
  with a narrow no-break space, and `<safe to run>` after "un-" and a line break. `<No, war is coming>`
  is saved on "No war is coming".
- **Marks that aren't read are timed.** A lone "|", "■" or zero-width space counts as a word.
- **A server that reads but can't save is slow to report.** With 503 for every save, 18 cards took 90
  seconds and 60 took 5 minutes, so 300 would take 25. With `Retry-After: 30`, each card took 2 minutes.
  Nothing is printed meanwhile, and Ctrl-C gives no report or questions for the cards that were done.
- **One part that hangs can block the rest of the file.** If three entries in a row share it, the later
  cards are "not tried, as the server had stopped answering" on each run, though it hadn't.
- **A lock on the answers file holds back the report.** It said that it was waiting, and had printed no
  report when it was stopped after 40 seconds.
- **Two tied places can be shown alike,** if they agree for 24 characters on each side. Pasting either
  gives "its answer fits more than one place".

### What else was tried, with no bug found
- Offline files that are cut short, doubled or piped in, or have a byte-order mark or a repeated field.
- Answers files that are replaced or removed during the run, can't grow, or are a pipe, a device or a
  dangling link. The command lost no line, and left no part of one.
- Replies with gzip, null lists, half a surrogate pair, huge positions, or versions that are negative or
  over 2^53.
- 300 cards with a tenth and then a quarter of the connections dropped, some just after a save, and a
  server that closes each connection without saying so.
- A card of 15,000 words with 7,500 quotes, with over 7,000 questions, and with 150,000 highlights by
  teammates. None took over 9 seconds or 110 MB.

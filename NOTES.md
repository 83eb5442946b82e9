# Notes

## Open questions about the spec
- **Which server?** SPEC.md names no API and no file format, so README.md defines both. The save
  covers all the parts of a split card at once, so that half of a highlight is never saved.
- **Is "The" the same word as "the"?** Here it isn't, since "US" isn't "us". A teammate who
  capitalizes a highlighted word sends that highlight to review.
- **May a highlight step over a word that a teammate put inside it?** Here it may not, or "will not
  collapse" would be read as "will collapse". It goes to review.
- **Should a highlight follow a passage that was moved past others?** Here it doesn't, since the
  speech would be read in another order. It goes to review, with the places where its words are.

## Rules that must always hold
1. A moved highlight covers exactly the words that I marked, in the same order, and no others.
2. If two places fit a highlight equally well, I'm asked. The command doesn't guess.
3. My upload never changes a quotation or a teammate's highlights.
4. Nothing is saved on a card that has changed since the command read it.
5. None of my highlights goes missing silently. Each is saved, or I'm told that it needs review, or
   I'm told that its card's upload failed.
6. Uploading again is harmless. It never doubles a highlight.
7. A speech's reading time is long enough for every word that I have highlighted on the server, and
   says so if it leaves out a highlight that still needs a place.

## Other rules
- Spaces and punctuation separate words, and a change to them alone doesn't disturb a highlight. But
  an apostrophe, hyphen, period, comma or colon inside a word is part of it, and so are a number's
  sign and symbols such as $ and %. In a script without spaces, a whole clause is one word.
- A highlight on part of a word stays on the same letters, and is read as the whole word.
- On an edited card, a highlight loses any spaces and punctuation at its two ends.
- A highlight with no word in it is set aside.
- The debater's highlights on the server that the file doesn't name are kept, and count toward the
  reading time. So is the saved copy of one that's now set aside.
- The file wins over a change that the debater made online to a highlight with the same id.
- A word under two highlights is counted once. A card that a speech lists twice is counted twice.
- A speech has no time while one of its cards has failed to upload. A card that the server no longer
  has takes no time, and a missing part of a split card counts as trimmed.
- A save is tried up to five times, each from a new reading of the card. It isn't tried again if the
  server refuses it for good, or asks for a wait of over a minute.
- Once three cards in a row get no answer, the rest are reported as not tried.
- The report shows at most five places for a highlight that was set aside.
- A field that the file's format doesn't have is an error. One in the server's reply is ignored.

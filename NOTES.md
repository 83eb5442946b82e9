# Notes

## Open questions about the spec
- **Which server?** SPEC.md names no API and no file format, so README.md defines both. The save
  covers all the parts of a split card at once, so that half of a highlight is never saved.
- **Is "The" the same word as "the"?** Here it isn't, since "US" isn't "us". A teammate who
  capitalizes a highlighted word sends that highlight to review.
- **May a highlight step over a word that a teammate put inside it?** Here it may not, or "will not
  collapse" would be read as "will collapse". It goes to review.
- **Should a highlight follow a passage that was moved past others?** Here it doesn't, since the
  speech would be read in another order. It goes to review, with the places where its words are.

## Rules that must always hold
1. A moved highlight covers exactly the words that I marked, in the same order, and no others.
2. If two places fit a highlight equally well, I'm asked. The command doesn't guess.
3. My upload never changes a quotation or a teammate's highlights.
4. Nothing is saved on a card that has changed since the command read it.
5. None of my highlights goes missing silently. Each is saved, or I'm told that it needs review, or
   I'm told that its card's upload failed.
6. Uploading again is harmless. It never doubles a highlight.
7. A speech's reading time counts each word that I'll read once, and is never too short.

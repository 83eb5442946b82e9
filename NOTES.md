# Notes

## Open questions about the spec
- Should a card whose saves got only web pages count toward the three in a row that stop the upload? For
  now it does, as one whose replies were lost does. So a proxy that takes every save costs about 15
  seconds, and not 5 for each card, but the later cards are "not tried" although reads still work.

## Rules that must always hold
1. A moved highlight covers exactly the words that I marked, each with its sign, in the same order, and no
   others. The rules for words are below, and hold for quotes and times too.
2. If two places fit a highlight equally well, I'm asked. The command doesn't guess.
3. My upload never changes a quotation or a teammate's highlights.
4. Nothing is saved on a card that has changed since the command read it.
5. None of my highlights goes missing silently. Each is saved, or dropped by my answer, or I'm told
   that it needs review, or I'm told that its card's upload failed, or its card is counted as left out
   by `--speech`.
6. Uploading again is harmless. It never doubles a highlight.
7. A speech's reading time counts every word that I have highlighted on its cards on the server, once
   for each time that it lists the card, and says so if it leaves out a highlight that still needs a
   place.
8. With no edits or failures in between, each speech's time is the same on every upload of a file,
   whatever the order of its cards.
9. Uploading one entry never changes my highlights on another entry's card.
10. A highlight of three words or fewer is never saved without one of its old neighbors, unless the
    card was only trimmed, or I marked it anew with a quote.
11. If the server has none of the cards that I'm uploading, I'm told that the upload failed, and I'm
    given no time for a speech that lists one.
12. A highlight that I answered with a quote is saved only where that quote fits, and only if it fits
    nowhere else. None is dropped unless I said so.
13. Nothing that's already in my answers file is ever lost or changed.
14. With the same answers, and no edits or failures in between, uploading again sends no save and adds
    no question.
15. With `--speech`, each highlight on the speech's cards is saved, or dropped by my answer, or reported
    to me.
16. If I mistype the speech's name, nothing is sent or written.
17. A web page in reply to my save is never why I'm told that it's saved.
18. If I give `--speech` or `--answers` twice, nothing is sent or written.

## Other rules
- Spaces and punctuation separate words, and a change to them alone doesn't disturb a highlight. But
  an apostrophe, hyphen, period, raised point, comma or colon inside a word is part of it, and so are
  symbols such as $, % and ′. A hyphen or short dash straight before a number or a currency is its
  sign, as in -$5 and -USD5. In a script without spaces, a whole clause is one word.
- Inside a word, ', ’, ‘, ‛ and ＇ are all apostrophes. At its ends they're punctuation.
- Between two letters or digits, a period and then one hyphen, short dash or apostrophe are part of the
  word, as in "U.S.-backed" and "U.S.'s". A symbol on either side won't do, so "fell.-$5" is two words.
- A hyphen at the end of a word isn't part of it, since it's usually a dash. So the rating "BBB-" is
  the same word as "BBB", and a highlight that ends with it can lose the minus.
- "The" isn't the same word as "the", since "US" isn't "us". A teammate who capitalizes a highlighted
  word sends that highlight to review. So does one who curls its apostrophe, encodes its accent another
  way or takes an invisible character out of it.
- A highlight never steps over a word that a teammate put inside it, or "will not collapse" would be
  read as "will collapse". It goes to review.
- A highlight doesn't follow a passage that was moved past others, since the speech would be read in
  another order. It goes to review, with the places where its words are.
- A highlight on part of a word stays on the same letters, and is read as the whole word.
  If it's set aside for having neither neighbor, the place that's listed has just those letters too.
- On an edited card, a highlight loses any spaces and punctuation at its two ends.
- A highlight with no word in it is set aside.
- The debater's highlights on the server that the file doesn't name are kept, and count toward the
  reading time. So is the saved copy of one that's now set aside.
- The file wins over a change that the debater made online to a highlight with the same id.
- If the server has two copies of a highlight on one card, and either is in the wrong place, it's
  sent again.
- A word under two highlights is counted once.
- A speech has no time while one of its cards has failed to upload. Short of rule 11, a card that the
  server no longer has takes no time. A missing part of a split card counts as trimmed.
- Rule 11 takes a 404 for every read. A card that gets a 410, or that was read and then deleted before
  its save, shows that the address is right, and is reported as gone. A read that's tried again counts
  by its last answer.
- A part that two entries were both split into, where neither came from the other, is part of both,
  and is timed with both. A speech that lists both counts it twice.
- Erasing a highlight from both halves of a card takes two uploads if the file lists both, since an id
  can be in a file only once, and `erased` doesn't reach another entry's card.
- If a card was split into both a listed card and a part with no entry, its upload fails while the
  listed card can't be read, since the part may belong to that one.
- The server's API and the file's format are those in README.md. A save covers all the parts of a
  split card at once, so that half of a highlight is never saved.
- A save is tried up to five times, each from a new reading of the card. It isn't tried again if the
  server refuses it for good, or asks for a wait of over a minute.
- A 2xx whose headers can't be read doesn't confirm a save, since it may be a web page. If they can be,
  it doesn't matter whether its body arrives.
- If a split card needs no save, its parts' versions aren't checked. So a teammate's edit between two
  of its reads can send a highlight to review, or throw off a time, until the next upload.
- Once three cards in a row get no answer, the rest are reported as not tried.
- A redirect isn't followed, and fails that card's upload.
- The report shows at most five places for a highlight that was set aside.
- A field that the file's format doesn't have is an error. One in the server's reply is ignored.
- A card's upload fails if the server gives anyone's highlight on it a negative position.
- A card of over 15,000 words needn't be quick.
- In the answers file, a line begins with exactly the id, a colon and a space. Spaces around the answer
  don't matter, `drop` is in lower case, and a `#` that's indented doesn't begin a comment.
- The answers file is UTF-8, and may have a byte-order mark or CR LF. Questions are added with LF.
- An id that begins with `#`, `"` or a byte-order mark, or that has a control character, is asked about
  as a JSON string, as in `"#1": ?`. If a line could begin with either of two ids, such as `a` and
  `a: b`, it's for the longer.
- An id that's only in `erased` isn't one of the file's highlights, so a line for it is a mistake.
- If a highlight was saved earlier, and its answer now fits no place or several, the saved copy stays
  and counts toward the time. Rule 12 is about what an upload saves.
- An answer counts for as long as its line is there. Without its `drop`, a highlight is uploaded again.
- A card's own bracket inside a word ends that word, so a quote has "T he" for the card's "[T]he".
- The answers file's comments show a control character or a direction mark as �, as the report does. A
  word that's copied with that in it doesn't fit.
- A highlight that gets a line while the upload is running isn't asked about. That answer is used by the
  next upload.
- A crash while questions are being added can leave part of a line, which the next run may refuse.
- An entry that `--speech` leaves out still stands by itself, as rule 9 needs. Its card is only read if
  the splits of one of the speech's cards lead both to it and to a part with no entry, to see whose that
  part is.
- `--speech` doesn't upload an entry that it leaves out, even if that shares a part with one of the
  speech's. The speech's time counts what's on the shared part now, and for rule 8 the other entry's
  later save counts as an edit. The owner has settled this.
- Two speeches may have the same name, so long as `--speech` doesn't ask for that one.
- The argument after `--speech` is the name, even if it begins with a dash.

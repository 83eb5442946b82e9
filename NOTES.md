# Notes

## Open questions about the spec
There are none.

## Rules that must always hold
1. A moved highlight covers exactly the words that I marked, each with its sign, in the same order, and no
   others. The rules for words are below, and hold for quotes and times too.
2. If two places fit a highlight equally well, I'm asked. The command doesn't guess.
3. My upload never changes a quotation or a teammate's highlights.
4. Nothing is saved on a card that has changed since the command read it.
5. None of my highlights goes missing silently. Each is saved, or dropped by my answer, or I'm told that
   it needs review, or that its card wasn't uploaded. With `--speech`, that holds for every highlight on
   the speech's cards, and the other cards are counted as left out.
6. Uploading again is harmless. It never doubles a highlight. With the same answers, and no edits or
   failures in between, it sends no save and adds no question.
7. A speech's reading time counts every word that I have highlighted on its cards on the server, once
   for each time that it lists the card, and says so if it leaves out a highlight that still needs a
   place.
8. With no edits or failures in between, each speech's time is the same on every upload of a file,
   whatever the order of its cards.
9. Uploading one entry never changes my highlights on another entry's card, even if `--speech` leaves
   that entry out.
10. A highlight of three words or fewer is never saved without one of its old neighbors, unless the
    card was only trimmed, or I marked it anew with a quote.
11. If the server has none of the cards that I'm uploading, I'm told that the upload failed, and I'm
    given no time for a speech that lists one.
12. A highlight that I answered with a quote is saved only where that quote fits, and only if it fits
    nowhere else. None is dropped unless I said so.
13. Nothing that's already in my answers file is ever lost or changed.
14. If I mistype the speech's name, or give `--speech` or `--answers` twice, nothing is sent or written.
15. A web page in reply to my save is never why I'm told that it's saved.

## Other rules

### Words
- Spaces and punctuation separate words, and a change to them alone doesn't disturb a highlight. But
  an apostrophe, hyphen, period, raised point, comma or colon inside a word is part of it, and so are
  symbols such as $, % and ′. A hyphen or short dash straight before a number or a currency is its
  sign, as in -$5 and -USD5. In a script without spaces, a whole clause is one word.
- Inside a word, ', ’, ‘, ‛ and ＇ are all apostrophes. At its ends they're punctuation.
- Between two letters or digits, a period and then one hyphen, short dash or apostrophe are part of the
  word, as in "U.S.-backed" and "U.S.'s". A symbol on either side won't do, so "fell.-$5" is two words.
- A hyphen at the end of a word isn't part of it, since it's usually a dash. So the rating "BBB-" is
  the same word as "BBB", and a highlight that ends with it can lose the minus.
- A card's own bracket inside a word ends that word, so a quote has "T he" for the card's "[T]he".
- "The" isn't the same word as "the", since "US" isn't "us". A teammate who capitalizes a highlighted
  word sends that highlight to review. So does one who curls its apostrophe, encodes its accent another
  way or takes an invisible character out of it.

### Moving a highlight
- A highlight never steps over a word that a teammate put inside it, or "will not collapse" would be
  read as "will collapse". It goes to review.
- A highlight doesn't follow a passage that was moved past others, since the speech would be read in
  another order. It goes to review, with the places where its words are.
- A highlight on part of a word stays on the same letters, and is read as the whole word.
  If it's set aside for having neither neighbor, the place that's listed has just those letters too.
- On an edited card, a highlight loses any spaces and punctuation at its two ends.
- A highlight with no word in it is set aside.
- The report shows at most five places for a highlight that was set aside.

### Highlights that are already on the server
- The debater's highlights on the server that the file doesn't name are kept, and count toward the
  reading time. So is the saved copy of one that's now set aside, even if that's because its answer fits
  no place or several. Rule 12 is about what an upload saves.
- The file wins over a change that the debater made online to a highlight with the same id.
- If the server has two copies of a highlight on one card, and either is in the wrong place, it's
  sent again.
- A card's upload fails if the server gives anyone's highlight on it a negative position.

### Split and missing cards
- Short of rule 11, a card that the server no longer has takes no time. A missing part of a split card
  counts as trimmed.
- Rule 11 takes a 404 for every read. A card that gets a 410, or that was read and then deleted before
  its save, shows that the address is right, and is reported as gone. A read that's tried again counts
  by its last reply.
- A part that two entries were both split into, where neither came from the other, is part of both,
  and is timed with both. A speech that lists both counts it twice.
- Erasing a highlight from both halves of a card takes two uploads if the file lists both, since an id
  can be in a file only once, and `erased` doesn't reach another entry's card.
- If a card was split into both a listed card and a part with no entry, its upload fails while the
  listed card can't be read, since the part may belong to that one.

### Requests and replies
- A save is tried up to five times, each from a new reading of the card. It isn't tried again if the
  server refuses it for good, or asks for a wait of over a minute.
- A 2xx whose headers can't be read doesn't confirm a save, since it may be a web page. If they can be,
  it doesn't matter whether its body arrives.
- Once three cards in a row get no reply, the rest are reported as not tried. A card whose saves get
  only web pages counts as one of the three, even though reads still work.
- A redirect isn't followed, and fails that card's upload.
- A field that the file's format doesn't have is an error. One in the server's reply is ignored.

### The answers file
- A line begins with exactly the id, a colon and a space. Spaces around the answer don't matter, `drop`
  is in lower case, and a `#` that's indented doesn't begin a comment.
- The file is UTF-8, and may have a byte-order mark or CR LF. Questions are added with LF.
- An id that begins with `#`, `"` or a byte-order mark, or that has a control character, is asked about
  as a JSON string, as in `"#1": ?`. If a line could begin with either of two ids, such as `a` and
  `a: b`, it's for the longer.
- An id that's only in `erased` isn't one of the offline file's highlights, so a line for it is a mistake.
- An answer counts for as long as its line is there. Without its `drop`, a highlight is uploaded again.
- The comments show a control character or a direction mark as �, as the report does. A word that's
  copied with that in it doesn't fit.
- A highlight that gets a line while the upload is running isn't asked about. That answer is used by the
  next upload.
- A crash while questions are being added can leave part of a line, which the next run may refuse.

### One speech
- The card of an entry that `--speech` leaves out is only read if the splits of one of the speech's cards
  lead both to it and to a part with no entry, to see whose that part is.
- An entry that's left out isn't uploaded even if it shares a part with one of the speech's. The speech's
  time counts what's on the shared part now, and for rule 8 the other entry's later save counts as an
  edit.
- Two speeches may have the same name, so long as `--speech` doesn't ask for that one.
- The argument after `--speech` is the name, even if it begins with a dash.

import ./model

// Moves the highlight that's in brackets. Returns the new text with the highlight in brackets, or
// else the reason for setting it aside and where each place to choose from starts.
fn moved(marked: Str, edited: Str) -> Text {
  chars = marked.char_list()
  span = Span {
    start: chars.find('[') else panic("no ["),
    end: (chars.find(']') else panic("no ]")) - 1,
  }

  new_text = Passage(edited)
  match move_all(Passage(marked.replace("[", "").replace("]", "")), [span], new_text)[0] {
    :moved(to) => {
      var shown = copy new_text.chars
      shown.insert(to.end, ']')
      shown.insert(to.start, '[')
      Text.from_chars(shown)
    }
    :set_aside(doubt, places) => "{doubt.name} {places.map(place => place.start)}"
  }
}

test "a highlight on an unchanged text stays as it is" {
  expect moved("go[ on,] go on", "go on, go on") == "go[ on,] go on"
}

test "a highlight follows its words when the text around them is trimmed or corrected" {
  expect moved("In short, [seas rise] fast.", "seas rise") == "[seas rise]"
  expect moved("Teh [seas rise] fast.", "Thé 🌊 seas rise fast.") == "Thé 🌊 [seas rise] fast."
  expect moved("[seas rise and,] so", "seas  rise,\nand so") == "[seas  rise,\nand] so"
}

test "part of a word stays the same part" {
  expect moved("a [nuc]lear war", "nuclear war") == "[nuc]lear war"
  expect moved("an un[safe pl]an", "unsafe, plan") == "un[safe, pl]an"
  expect moved("a [nuc]lear war", "a nucleus war") == "changed []"
}

test "the words around a repeated phrase say which one it is" {
  expect moved("so war ends and [war] begins", "war ends and war begins")
    == "war ends and [war] begins"
  expect moved("the cat sleeps [the] dog barks", "the dog barks") == "[the] dog barks"
  expect moved("Yes. We wait. [We act now].", "Yes. We act now.") == "Yes. [We act now]."
}

test "a highlight whose own words were edited is set aside" {
  expect moved("it [will collapse] soon", "it will not collapse soon") == "changed []"
  expect moved("it [will not collapse] soon", "it will collapse soon") == "changed []"
  expect moved("it [can't] last", "it can last") == "changed []"
  expect moved("it grew [3%]", "it grew -3%") == "changed []"
  expect moved("tell [us] now", "tell US now") == "changed []"
  expect moved("[seas rise]", "rise seas") == "changed []"
  expect moved("[seas rise]", "") == "changed []"
}

test "a highlight keeps its minus sign or its unit when the card is trimmed" {
  amount = each("-$5 billion", "‑3%", "50％", "6′")
  expect moved("In all, it was [{amount}] net.", "it was {amount} net.") == "it was [{amount}] net."
}

test "a highlight is set aside if its amount was corrected" {
  (before, after) = each(("$5 billion", "-$5 billion"), ("6′", "6\u{2033}"), ("5%", "2·5%"))
  expect moved("it was [{before}] net", "it was {after} net") == "changed []"
}

test "a highlight doesn't jump to the same words in another sentence" {
  expect moved("Some say [war is near]. Few think war is near.", "Few think war is near.")
    == "elsewhere [10]"
  expect moved("[Seas rise]. Crops fail every year.", "Crops fail every year. Seas rise.")
    == "elsewhere [23]"
}

test "a highlight that fits two places equally well is set aside" {
  expect moved("[act now]", "act now, act now") == "tied [0, 9]"
  expect moved("we must [act now] or lose", "we must act now, yes, act now or lose")
    == "tied [8, 22]"
}

test "a highlight is set aside if either of two old phrases could be the one that's left" {
  expect moved("[act now], act now", "act now") == "perhaps_cut [0]"
  expect moved("act now, [act now]", "act now") == "perhaps_cut [0]"
}

test "a highlight is set aside if it's as likely to have been corrected where it stood" {
  expect moved("Wheat [will collapse].", "Wheat will not collapse. Rice will collapse.")
    == "perhaps_changed [30]"
  expect moved("[Prices rise] fast.", "Prices rise slowly. Prices never rise fast.")
    == "perhaps_changed [0]"
  expect moved(
    "Wheat [yields will collapse].",
    "Wheat yields will grow. Rice yields will collapse.",
  ) == "perhaps_changed [29]"
}

test "a short highlight's neighbor is the next word on the same side, whatever is between them" {
  expect moved("Tariffs cause [war] abroad.", "Duties cause... “war” now.")
    == "Duties cause... “[war]” now."
  expect moved("Tariffs cause [war] abroad.", "Duties Cause war now.") == "stranded [13]"
  expect moved("Teh [seas rise] fsat.", "Thé 🌊 seas rise fast.") == "stranded [6]"
}

test "the start or end of a text is no neighbor" {
  expect moved("[Seas rise] fast.", "Seas rise slowly.") == "stranded [0]"
  expect moved("So [seas rise].", "Yet seas rise.") == "stranded [4]"
  expect moved("[Seas rise].", "Seas rise!") == "[Seas rise]!"
}

test "part of a word counts as a word, and its neighbor is the next whole one" {
  expect moved("a non[nuclear war is ne]ar us", "no nonnuclear war is near them")
    == "no non[nuclear war is ne]ar them"
  expect moved("a non[nuclear war ne]ar us", "no nonnuclear war near them") == "stranded [6]"
  expect moved("a non[nuclear] war", "no nonnuclear war") == "no non[nuclear] war"
}

test "an edit anywhere in the text makes it more than a trim, unless it's to punctuation" {
  marked = "Seas rise. Crops fail. [Cities flood]. Ports close. People flee."
  expect moved(marked, "Seas rise; Cities flood! People flee")
    == "Seas rise; [Cities flood]! People flee"
  expect moved(marked, "Seas rise. Cities flood. People run.") == "stranded [11]"
  expect moved(marked, "Seas rise. Cities flood. flee People.") == "stranded [11]"
}

test "a highlight with no word in it is set aside" {
  expect moved("seas[, ]rise", each("seas, rise", "rise")) == "no_words []"
}

test "highlights keep their order across batches" {
  text = List.filled_by(batch_size * 2 + 1, number => "w{number}").join(" ")
  spans = Passage(text).words.map(word => word.span).reversed()
  expect move_all(Passage(text), spans, Passage("so {text}"))
    == spans.map(span => Move.moved(Span { start: span.start + 3, end: span.end + 3 }))
}

test "a highlight moves just when the best alignments agree on its place, unless it's stranded there" (
  old_text: model.Tokens,
  new_text: model.Tokens,
) {
  all = model.all_alignments(old_text, new_text)
  top = all.map(alignment => alignment.score()).max()
  best = all.filter(alignment => alignment.score() == top)
  is_trim = all.any(alignment => alignment.pairs.size == new_text.size)

  // Each of the model's words is one letter and a space.
  for end in 1..=old_text.size {
    for first in 0..end {
      places = List
        .filled_by(new_text.size, at => at)
        .filter(at => best.any(alignment => alignment.keeps(first, end, at)))
      outcome = move_all(
        Passage(model.text_of(old_text)),
        [Span { start: 2 * first, end: 2 * end - 1 }],
        Passage(model.text_of(new_text)),
      )[0]

      if places is [at]
          and not best.any(
            alignment => alignment.cuts(first, end) or alignment.strays(first, end, at)
          ) {
        to = Span { start: 2 * at, end: 2 * (at + end - first) - 1 }
        beside = [(first - 1, at - 1), (end, at + end - first)]
        has_neighbor = all.any(alignment => alignment.pairs.any(pair => beside.has(pair)))
        if end - first <= 3 and not has_neighbor and not is_trim {
          expect outcome == :set_aside(:stranded, [to])
        } else {
          expect outcome == :moved(to)
        }
      } else {
        expect outcome is :set_aside(doubt, _)
          and doubt is not :stranded
          and (doubt is :tied) == (places.size > 1)
      }
    }
  }
}

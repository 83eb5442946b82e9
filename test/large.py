#!/usr/bin/env python3
# Uploads a season's cards, and one as long as a whole report, after teammates have trimmed,
# corrected and split them all. The edits are made here, so it's known where each word really went.
import json
import os
import pathlib
import random
import subprocess
import sys
import time

sys.path.insert(0, str(pathlib.Path(__file__).resolve().parent.parent / "demo"))
import server

rng = random.Random(1)
vocabulary = [f"wörd{rank}" for rank in range(5000)]
weights = [1 / (rank + 1) for rank in range(5000)]  # A few words are very common, as in English.
cards, marked_cards = {}, []
truth = {}  # For each highlight whose words survived together, where each of them is now.


def lay_out(words):
    """Returns the words' text, and each word's span in it."""
    spans, at = [], 0
    for word in words:
        spans.append((at, at + len(word)))
        at += len(word) + 1
    return " ".join(words), spans


def add_card(name, size):
    words = rng.choices(vocabulary, weights, k=size)
    edited, at = [], 0  # Each new word, with the position that it had.
    while at < size:
        dice = rng.random()
        if dice > 0.005:
            edited.append(("corrected", None) if dice < 0.02 else (words[at], at))
        at += 1 if dice > 0.005 else rng.randint(5, 40)

    now = {was: index for index, (_, was) in enumerate(edited)}
    places = []
    half = len(edited) // 2
    for part, part_words, rest in [(name, edited[:half], [f"{name}b"]), (f"{name}b", edited[half:], [])]:
        text, spans = lay_out([word for word, _ in part_words])
        cards[part] = {"version": 1, "text": text, "highlights": [], "split_into": rest}
        places += [(part, span) for span in spans]

    text, spans = lay_out(words)
    highlights = []
    for first in range(0, size - 6, 10):
        covered = range(first, first + rng.randint(1, 6))
        highlights.append({"id": f"{name}-{first}", "start": spans[first][0], "end": spans[covered[-1]][1]})

        # Trimming "b the" from "the b the end" leaves the same text as trimming "the b", so "the end"
        # has survived if one of its own words has, and the rest are there beside it.
        for start in [now[at] - (at - first) for at in covered if at in now]:
            if [word for word, _ in edited[start:start + len(covered)]] == words[first:covered.stop]:
                truth[f"{name}-{first}"] = places[start:start + len(covered)]
    marked_cards.append({"id": name, "text": text, "highlights": highlights})


for number in range(300):
    add_card(f"card{number}", 800)
add_card("report", int(sys.argv[1]) if sys.argv[1:] else 15_000)

speech = {"name": "2AC", "cards": [f"card{number}" for number in range(0, 300, 17)]}
markup = {"debater": "ana", "words_per_minute": 300, "cards": marked_cards, "speeches": [speech]}
pathlib.Path("ana.json").write_text(json.dumps(markup))
server.start(cards, int(os.environ["PORT"]))
env = {**os.environ, "EVIDENCE_URL": os.environ["URL"], "EVIDENCE_TOKEN": "demo-ana"}


def upload(exit_code, *options):
    """Returns the run, and the pieces of each highlight that the server has after it."""
    started = time.monotonic()
    run = subprocess.run([os.environ["PROGRAM"], "ana.json", *options], env=env, capture_output=True, encoding="utf-8")
    print(f"{time.monotonic() - started:.1f} s: {run.stdout.partition('.')[0]}; {len(truth)} survived")
    assert run.returncode == exit_code, (run.stdout[-1000:], run.stderr)

    saved = {}
    for part, card in cards.items():
        for each in card["highlights"]:
            saved.setdefault(each["id"], []).append((part, each["start"], each["end"]))
    return run, saved


def true_pieces(id):
    ends = {}
    for part, (start, end) in truth.get(id, []):
        ends.setdefault(part, [start, end])[1] = end
    return [(part, start, end) for part, (start, end) in ends.items()]


run, saved_for_speech = upload(1, "--speech", "2AC")
assert run.stdout.splitlines()[1] == "Left out 283 other cards."

run, saved = upload(1)

# One speech saves just what the whole file does for its cards.
assert saved_for_speech == {id: pieces for id, pieces in saved.items() if id.partition("-")[0] in speech["cards"]}

# Each highlight is either saved or reported.
reported = {line.split()[2].rstrip(":") for line in run.stdout.splitlines() if ", highlight " in line}
assert sorted([*saved, *reported]) == sorted(each["id"] for card in marked_cards for each in card["highlights"])

# Each one that's saved is on the very words that were marked.
for id, pieces in saved.items():
    assert pieces == true_pieces(id), (id, pieces, true_pieces(id))

# Few that survived are set aside.
assert len(saved) >= 0.995 * len(truth)

# Each one that's set aside is asked about.
answers = pathlib.Path("answers.txt")
assert upload(1, "--answers", answers)[0].stdout == run.stdout
questions = [line for line in answers.read_text(encoding="utf-8").splitlines() if not line.startswith("#")]
assert sorted(questions) == sorted(f"{id}: ?" for id in reported)


def answer(id):
    """Quotes a highlight that survived, with enough on each side to fit only there, and drops any other."""
    if not (pieces := true_pieces(id)):
        return "drop"
    (first, start, _), (last, _, end) = pieces[0], pieces[-1]
    inside = " ".join(cards[part]["text"][start:end] for part, start, end in pieces)
    return f"…{cards[first]['text'][:start][-60:]}[{inside}]{cards[last]['text'][end:][:60]}…"


# With an answer for every highlight, all that survived are saved.
lines = [f"{id}: {answer(id)}\n" for id in [*saved, *reported]]
answers.write_text("".join(lines), encoding="utf-8")
assert upload(0, "--answers", answers)[1] == {id: true_pieces(id) for id in truth}

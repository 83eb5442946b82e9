#!/usr/bin/env python3
# Runs README.md's examples through the built program, over a real socket.
import json
import os
import pathlib
import subprocess
import sys

project = pathlib.Path(__file__).resolve().parent.parent
sys.path.insert(0, str(project / "demo"))
import server


def upload(*options, **settings):
    env = {**os.environ, "EVIDENCE_URL": os.environ["URL"], "EVIDENCE_TOKEN": "demo-ana", **settings}
    command = [os.environ["PROGRAM"], project / "demo/ana.json", *options]
    return subprocess.run(command, env=env, capture_output=True, encoding="utf-8")


def is_in_readme(text):
    return f"```text\n{text}```" in (project / "README.md").read_text(encoding="utf-8")


def marked(card, debater):
    return [card["text"][each["start"]:each["end"]] for each in card["highlights"] if each["debater"] == debater]


run = upload()
assert run.returncode == 3 and "seas: not uploaded" in run.stdout, run  # The server isn't up yet.
assert upload(EVIDENCE_URL="").returncode == 2

cards = json.loads((project / "demo/cards.json").read_text())
server.start(cards, int(os.environ["PORT"]))
run = upload(EVIDENCE_TOKEN="demo-ben")
assert run.returncode == 3 and "403" in run.stdout, run
run = upload(EVIDENCE_URL=os.environ["URL"].rstrip("/") + "/api")
assert run.returncode == 3 and "Check EVIDENCE_URL." in run.stdout and "0:00" not in run.stdout, run

run = upload("--speech", "2ac")
assert run.returncode == 2 and "2ac" in run.stderr, run
run = upload("--speech", "2AC")
assert run.returncode == 0 and run.stderr == "" and is_in_readme(run.stdout), run
assert [card["version"] for card in cards.values()] == [5, 2, 9]

for _ in range(2):
    run = upload()
    assert run.returncode == 1 and run.stderr == "", run
    assert is_in_readme(run.stdout), run.stdout
    assert marked(cards["seas"], "ana") == ["seas will rise a meter", "by 2100,"]
    assert marked(cards["cities"], "ana") == ["and coastal cities will flood"]
    assert marked(cards["crops"], "ana") == ["Heat ruins harvests"]
    assert marked(cards["seas"], "ben") == ["seas will rise"]
    assert [card["version"] for card in cards.values()] == [5, 2, 10]

run = upload("--answers", "no such folder/answers.txt")
assert run.returncode == 3 and is_in_readme(run.stdout), run

answers = pathlib.Path("answers.txt")
run = upload("--answers", answers)
asked = answers.read_text(encoding="utf-8")
assert run.returncode == 1 and is_in_readme(run.stdout) and is_in_readme(asked), (run, asked)

replies = {"h4: ?\n": "h4: drop\n", "h5: ?\n": "h5: Rich states [act now]\n"}
assert is_in_readme("".join(replies.values()))
answered = "".join(replies.get(line, line) for line in asked.splitlines(keepends=True))
answers.write_text(answered, encoding="utf-8")
for _ in range(2):
    run = upload("--answers", answers)
    assert run.returncode == 0 and run.stderr == "" and is_in_readme(run.stdout), run
    assert answers.read_text(encoding="utf-8") == answered
    assert marked(cards["crops"], "ana") == ["Heat ruins harvests", "act now"]
    assert [card["version"] for card in cards.values()] == [5, 2, 11]

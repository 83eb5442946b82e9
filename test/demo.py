#!/usr/bin/env python3
# Runs README.md's example through the built program, over a real socket.
import json
import os
import pathlib
import subprocess
import sys

project = pathlib.Path(__file__).resolve().parent.parent
sys.path.insert(0, str(project / "demo"))
import server


def upload(**settings):
    env = {**os.environ, "EVIDENCE_URL": os.environ["URL"], "EVIDENCE_TOKEN": "demo-ana", **settings}
    command = [os.environ["PROGRAM"], project / "demo/ana.json"]
    return subprocess.run(command, env=env, capture_output=True, encoding="utf-8")


def marked(card, debater):
    return [card["text"][each["start"]:each["end"]] for each in card["highlights"] if each["debater"] == debater]


run = upload()
assert run.returncode == 3 and "seas: not uploaded" in run.stdout, run  # The server isn't up yet.
assert upload(EVIDENCE_URL="").returncode == 2

cards = json.loads((project / "demo/cards.json").read_text())
server.start(cards, int(os.environ["PORT"]))
run = upload(EVIDENCE_TOKEN="demo-ben")
assert run.returncode == 3 and "403" in run.stdout, run
run = upload(EVIDENCE_URL=os.environ["URL"].rstrip("/") + "/api")
assert run.returncode == 3 and "Check EVIDENCE_URL." in run.stdout and "0:00" not in run.stdout, run

for _ in range(2):
    run = upload()
    assert run.returncode == 1 and run.stderr == "", run
    assert f"```text\n{run.stdout}```" in (project / "README.md").read_text(encoding="utf-8"), run.stdout
    assert marked(cards["seas"], "ana") == ["seas will rise a meter", "by 2100,"]
    assert marked(cards["cities"], "ana") == ["and coastal cities will flood"]
    assert marked(cards["crops"], "ana") == ["Heat ruins harvests"]
    assert marked(cards["seas"], "ben") == ["seas will rise"]
    assert [card["version"] for card in cards.values()] == [5, 2, 10]

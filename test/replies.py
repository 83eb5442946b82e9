#!/usr/bin/env python3
# Answers a save with bytes that the fake server can't send, such as a page that breaks off.
import http.server
import json
import os
import pathlib
import subprocess
import sys
import threading

sys.path.insert(0, str(pathlib.Path(__file__).resolve().parent.parent / "demo"))
import server


class Proxy(server.Handler):
    """Answers the first save itself, without passing it on."""

    def do_POST(self):
        self.server.saves += 1
        if self.server.saves > 1:
            return super().do_POST()
        self.rfile.read(int(self.headers["Content-Length"]))
        try:
            self.wfile.write(b"HTTP/1.1 200 OK\r\nConnection: close\r\n" + self.server.first_reply)
        except ConnectionError:
            pass  # The command needn't read all of a long reply.


proxy = http.server.HTTPServer(("127.0.0.1", int(os.environ["PORT"])), Proxy)
threading.Thread(target=proxy.serve_forever, daemon=True).start()

card = {"id": "c", "text": "Seas rise fast.", "highlights": [{"id": "h1", "start": 0, "end": 9}]}
pathlib.Path("ana.json").write_text(json.dumps({"debater": "ana", "words_per_minute": 60, "cards": [card]}))
env = {**os.environ, "EVIDENCE_URL": os.environ["URL"], "EVIDENCE_TOKEN": "demo-ana"}


def expect_saves(count, first_reply):
    proxy.cards = {"c": {"version": 1, "text": card["text"], "highlights": [], "split_into": []}}
    proxy.saves, proxy.first_reply = 0, first_reply
    run = subprocess.run([os.environ["PROGRAM"], "ana.json"], env=env, capture_output=True, encoding="utf-8")
    assert (run.returncode, run.stdout, proxy.saves) == (0, "Saved 1 of 1 highlight.\n", count), (first_reply[:99], run)


# The type decides, whatever becomes of the body.
for rest in [
    b"Content-Length: 2\r\n\r\n{}",
    b"\r\n{}",
    b"Content-Length: 200\r\n\r\n{",
    b"Transfer-Encoding: chunked\r\n\r\nnot a chunk\r\n",
    b"Content-Length: 20000000\r\n\r\n" + b" " * 20_000_000,
]:
    expect_saves(1, b"Content-Type: application/json\r\n" + rest)
    expect_saves(2, b"Content-Type: text/html\r\n" + rest)

# A page is one however its type is written, and a reply whose headers can't be read may be one.
for headers in [
    b"CONTENT-TYPE:\ttext/html; title=caf\xe9\r\n\r\n",
    b"Content-Type: application/json\r\nContent-Type: text/html\r\n\r\n",
    b"Content-Type: text/html, text/html\r\n\r\n",
    b"Content-Type: text/html\r\n",
    b"Content-Type: text/html\r\nContent-Length: some\r\n\r\n",
    b"Content-Type: text/html\r\nSet-Cookie: " + b"a" * 300_000 + b"\r\n\r\n",
]:
    expect_saves(2, headers)

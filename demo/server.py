"""A stand-in for the team's evidence server, for trying the command and for its tests.

    python3 demo/server.py CARDS.json PORT

It keeps the cards in memory, and stops after ten minutes. A debater's token is demo-NAME.
"""
import http.server
import json
import sys
import threading
import time
import urllib.parse


class Handler(http.server.BaseHTTPRequestHandler):
    def do_GET(self):
        if self.debater() is None:
            return self.reply(401)
        card = self.server.cards.get(urllib.parse.unquote(self.path.removeprefix("/cards/")))
        self.reply(200 if card else 404, card)

    def do_POST(self):
        save = json.loads(self.rfile.read(int(self.headers["Content-Length"])))
        if self.path != "/highlights":
            return self.reply(404)
        if self.debater() != save["debater"]:
            return self.reply(403)

        cards = self.server.cards
        for change in save["changes"]:
            if cards.get(change["card"], {}).get("version") != change["version"]:
                return self.reply(409)
        for change in save["changes"]:
            apply(cards[change["card"]], save["debater"], change)
        self.reply(200)

    def debater(self):
        scheme, _, name = self.headers.get("Authorization", "").partition(" demo-")
        return name if scheme == "Bearer" and name else None

    def reply(self, status, value=None):
        body = json.dumps(value or {}).encode()
        self.send_response(status)
        self.send_header("Content-Type", "application/json")
        self.send_header("Content-Length", str(len(body)))
        self.end_headers()
        self.wfile.write(body)

    def log_message(self, *_):
        pass


def apply(card, debater, change):
    gone = set(change["remove"]) | {highlight["id"] for highlight in change["put"]}
    if gone:
        kept = [each for each in card.get("highlights", []) if each["debater"] != debater or each["id"] not in gone]
        card["highlights"] = kept + [{**highlight, "debater": debater} for highlight in change["put"]]
        card["version"] += 1


def start(cards, port):
    """Serves in the background. It takes one request at a time, which makes each save atomic."""
    server = http.server.HTTPServer(("127.0.0.1", port), Handler)
    server.cards = cards
    threading.Thread(target=server.serve_forever, daemon=True).start()


if __name__ == "__main__":
    with open(sys.argv[1], encoding="utf-8") as file:
        start(json.load(file), int(sys.argv[2]))
    time.sleep(600)

"""Plays the example's evening in 20 seconds, against a stand-in gateway with made-up drivers.

usage: python3 example/demo.py PROGRAM
"""
import datetime
import http.server
import json
import os
import pathlib
import random
import subprocess
import sys
import tempfile
import threading
import urllib.parse


class Gateway(http.server.ThreadingHTTPServer):
    """Serves one evening. Its drivers take all, part or none of a run, late or never."""

    request_queue_size = 256

    def __init__(self, offer_seconds, show=lambda line: None):
        super().__init__(("127.0.0.1", 0), Handler)
        self.offer_seconds, self.show = offer_seconds, show
        self.messages, self.replies = {}, []
        self.lock = threading.Lock()
        threading.Thread(target=self.serve_forever, daemon=True).start()

    def start_dispatch(self, program, folder, cutoff, **options):
        url = f"http://127.0.0.1:{self.server_port}"
        command = [program, "dispatch", folder, "--cutoff", cutoff.isoformat()]
        command += ["--offer-time", f"{self.offer_seconds}s", "--round-time", "1s"]
        settings = {**os.environ, "GATEWAY_URL": url, "GATEWAY_TOKEN": "placeholder-token"}
        return subprocess.Popen(command, env=settings, **options)

    def deliver(self, key, message):
        with self.lock:
            if key in self.messages:
                return
            self.messages[key] = message
            self.show(f"to {message['to']}: " + message["text"].replace("\n", "\n    "))
        if message["kind"] == "offer":
            self.answer(message)

    def answer(self, offer):
        dice = random.Random(f"{offer['driver']} {offer['offer']}")
        if dice.random() < 0.1:
            return
        share = dice.choice([1, 1, 0.5, 0.5, 0])
        accept = [ride for ride in offer["rides"] if dice.random() < share]
        reply = {"driver": offer["driver"], "offer": offer["offer"], "accept": accept}
        timer = threading.Timer(dice.uniform(0, 1.3) * self.offer_seconds, self.receive, [reply])
        timer.daemon = True
        timer.start()

    def receive(self, reply):
        with self.lock:
            self.replies.append(reply)
            self.show(f"from {reply['driver']}: offer {reply['offer']}, accept {reply['accept']}")

    def handle_error(self, request, address):
        # A dispatch that's killed leaves its connections broken.
        if not isinstance(sys.exc_info()[1], ConnectionError):
            super().handle_error(request, address)


class Handler(http.server.BaseHTTPRequestHandler):
    protocol_version = "HTTP/1.1"
    disable_nagle_algorithm = True

    def do_POST(self):
        size = int(self.headers["Content-Length"])
        body = self.rfile.read(size)
        if len(body) == size:
            self.server.deliver(self.headers["Idempotency-Key"], json.loads(body))
            self.respond({})

    def do_GET(self):
        query = urllib.parse.parse_qs(urllib.parse.urlsplit(self.path).query)
        waiting = self.server.replies[int(query["after"][0]):]
        self.respond({"replies": waiting[:500], "has_more": len(waiting) > 500})

    def respond(self, value):
        body = json.dumps(value).encode()
        self.send_response(200)
        self.send_header("Content-Length", str(len(body)))
        self.end_headers()
        self.wfile.write(body)

    def log_message(self, *_):
        pass


def main(program):
    now = datetime.datetime.now(datetime.timezone(datetime.timedelta(hours=1)))
    tomorrow = str(now.date() + datetime.timedelta(days=1))
    with tempfile.TemporaryDirectory() as folder:
        for file in pathlib.Path(__file__).parent.glob("*.csv"):
            pathlib.Path(folder, file.name).write_text(file.read_text().replace("2027-01-09", tomorrow))
        gateway = Gateway(offer_seconds=3, show=lambda line: print(line, flush=True))
        return gateway.start_dispatch(program, folder, now + datetime.timedelta(seconds=20)).wait()


if __name__ == "__main__":
    sys.exit(main(sys.argv[1]) if len(sys.argv) == 2 else __doc__)

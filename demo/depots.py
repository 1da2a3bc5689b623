"""A stand-in for the carrier's search service, in which a minute passes in a tenth of a second.

    python3 demo/depots.py PROGRAM [MANIFEST] [OPTION...]

runs PROGRAM against it, on MANIFEST or else lost.json. hidden.json says where the parcels are.
"""
import contextlib
import http.server
import json
import pathlib
import subprocess
import sys
import threading
import time

HERE = pathlib.Path(__file__).parent


class Depots:
    def __init__(self, hidden, seconds_per_minute=0.1):
        self.hidden = hidden
        self.seconds_per_minute = seconds_per_minute
        self.orders = {}
        self.ends = {}
        self.canceled = set()
        self.lock = threading.Lock()

    def respond(self, method, search, body):
        now = time.monotonic()
        if method == "PUT" and search not in self.orders:
            order = self.orders[search] = json.loads(body)
            self.ends[search] = now + order["minutes"] * self.seconds_per_minute

        is_done = search in self.ends and self.ends[search] <= now
        if method == "DELETE" and not is_done:
            self.canceled.add(search)

        if search in self.canceled:
            return 200, {"status": "canceled"}
        if search not in self.orders:
            return 404, {}
        if not is_done:
            return 200, {"status": "searching"}
        return 200, {"status": "done", "found": self.hidden.get(self.orders[search]["place"], [])}


class Handler(http.server.BaseHTTPRequestHandler):
    def handle_call(self):
        body = self.rfile.read(int(self.headers.get("Content-Length", 0)))
        with self.server.depots.lock:
            status, answer = self.server.depots.respond(self.command, self.path, body)

        reply = json.dumps(answer).encode()
        # The caller hangs up on a poll when it calls the search off.
        with contextlib.suppress(ConnectionError):
            self.send_response(status)
            self.send_header("Content-Length", str(len(reply)))
            self.end_headers()
            self.wfile.write(reply)

    do_PUT = do_GET = do_DELETE = handle_call

    def log_message(self, *_):
        pass


class Server(http.server.ThreadingHTTPServer):
    request_queue_size = 1024


def serve(depots):
    """Serves until this process ends, and returns the address."""
    server = Server(("127.0.0.1", 0), Handler)
    server.depots = depots
    threading.Thread(target=server.serve_forever, daemon=True).start()
    return f"http://127.0.0.1:{server.server_port}"


def hunt_command(program, manifest, depots, deadline="2h", poll="100ms"):
    return [program, manifest, "--service", serve(depots), "--deadline", deadline, "--poll", poll]


if __name__ == "__main__":
    depots = Depots(json.loads((HERE / "hidden.json").read_text()))
    program, *options = sys.argv[1:]
    has_manifest = options and not options[0].startswith("-")
    manifest = options.pop(0) if has_manifest else HERE / "lost.json"
    sys.exit(subprocess.call(hunt_command(program, manifest, depots) + options))

# What the scripts share: a server on the loopback address that stands in for both services, and a
# way to start the built worker against it.
import http.server
import json
import os
import subprocess
import threading
import time
import urllib.parse

# `stet test --scripts` sets both. By hand, it's what `stet build` wrote, and any free port.
PROGRAM = os.environ.get("PROGRAM", os.path.join(os.path.dirname(__file__), "..", "tmp", "main"))
PORT = int(os.environ.get("PORT", 0))


# A script's own handler adds do_GET and do_PUT.
class Handler(http.server.BaseHTTPRequestHandler):
    # Returns "posts" or a feed's name, and the number that the page comes after.
    def asked_page(self):
        url = urllib.parse.urlparse(self.path)
        return url.path.split("/")[-1], int(urllib.parse.parse_qs(url.query)["after"][0])

    def sent_post(self):
        return json.loads(self.rfile.read(int(self.headers["Content-Length"])))

    def reply(self, status, value, headers={}):
        body = json.dumps(value).encode()
        self.send_response(status)
        for name, text in {"Content-Length": str(len(body)), **headers}.items():
            self.send_header(name, text)
        self.end_headers()
        self.wfile.write(body)

    def log_message(self, *_):
        pass


def serve(handler):
    server = http.server.ThreadingHTTPServer(("127.0.0.1", PORT), handler)
    threading.Thread(target=server.serve_forever, daemon=True).start()
    return server


def start_worker(server, *options, stderr=None):
    url = f"http://127.0.0.1:{server.server_port}"
    settings = {**os.environ, "SCORING_URL": url, "SCOREBOARD_URL": url}
    command = [PROGRAM, "final", *options]
    return subprocess.Popen(command, env=settings, stdout=subprocess.PIPE, stderr=stderr, text=True)


def wait_until(worker, is_done, what):
    deadline = time.monotonic() + 300
    while not is_done():
        assert worker.poll() is None, f"the worker exited with {worker.returncode}"
        assert time.monotonic() < deadline, f"gave up waiting for {what}"
        time.sleep(0.02)

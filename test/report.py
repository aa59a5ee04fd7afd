#!/usr/bin/env python3
# Stops the built worker with the largest backlog of each kind, and times its report.
import json
import time

from stand_ins import Handler, serve, start_worker, wait_until

POSSESSIONS = range(1, 1000)
POSITIONS = range(1, 100)
PAGE = 5000
GRACE = 1
TIME_TO_REPORT = 3
UNREADABLE = [{"type": "timeout"}]


# Each play has a player of its own, so that a post has as many figures as it can.
def plays(action):
    return [
        {"position": at, "team": "home", "player": f"{at:02}", "action": action} for at in POSITIONS
    ]


def logs(action):
    return [
        {"type": "play", "possession": possession, "play": play}
        for possession in POSSESSIONS
        for play in plays(action)
    ]


def ends():
    return [{"type": "end", "possession": possession} for possession in POSSESSIONS]


# The scoreboard can be read, but turns every post away.
class Services(Handler):
    def do_GET(self):
        name, after = self.asked_page()
        if name == "posts":
            page = self.server.posts[after:after + PAGE // len(POSITIONS)]
            self.reply(200, {"posts": page})
        else:
            page = self.server.feeds[int(name) - 1][after:after + PAGE]
            entries = [{"number": after + 1 + at, "event": event} for at, event in enumerate(page)]
            self.reply(200, {"entries": entries})
        if page in ([], UNREADABLE):
            self.server.finished.add(name)

    def do_PUT(self):
        self.sent_post()
        # A retry that was under way at the signal would leave its post in doubt.
        self.reply(429, {}, {"Retry-After": "3600"})


# Returns the report's lines, each as its label and the rest.
def report(feeds, posts=[], hold="1h"):
    server.feeds, server.posts, server.finished = feeds, posts, set()
    worker = start_worker(server, "--hold", hold, "--grace", f"{GRACE}s")
    try:
        wait_until(worker, lambda: server.finished == {"posts", "1", "2", "3"}, "the last pages")
        time.sleep(1)
        signaled_at = time.monotonic()
        worker.terminate()
        output, _ = worker.communicate(timeout=60)
        took = time.monotonic() - signaled_at
    finally:
        worker.kill()

    print(f"stopping took {took:.1f} s")
    assert took < GRACE + TIME_TO_REPORT, f"stopping took {took:.1f} s"
    assert worker.returncode == 1, worker.returncode
    return [tuple(line.split(": ", 1)) for line in output.splitlines()]


# Each player gets `worth`, and each possession had `earlier` points before its post.
def expect_unsent(lines, status, plays, worth, earlier=0):
    assert [label for label, _ in lines] == ["unsent"] * len(POSSESSIONS)
    for possession, (_, body) in zip(POSSESSIONS, lines):
        post = json.loads(body)
        assert (post["possession"], post["status"], post["plays"]) == (possession, status, plays), body

        points = worth * len(POSITIONS)
        score = points * possession + earlier * (len(POSSESSIONS) - possession)
        players = [{"team": "home", "player": f"{at:02}", "points": worth} for at in POSITIONS]
        assert (post["points"], post["players"]) == ({"home": points, "away": 0}, players), body
        assert post["score"] == {"home": score, "away": 0}, body


server = serve(Services)
twos, threes = logs("made_two"), logs("made_three")
published = [
    {"number": possession, "possession": possession, "status": "agreed", "plays": plays("made_two")}
    for possession in POSSESSIONS
]

# Every possession is agreed.
expect_unsent(report([twos + ends()] * 3), "agreed", plays("made_two"), 2)

# Every possession is past its deadline.
expect_unsent(report([twos] * 3, hold="1ms"), "unresolved", plays("made_two"), 2)

# Every possession is due a correction.
lines = report([threes + ends()] * 2 + [[]], published)
expect_unsent(lines, "agreed", plays("made_three"), 3, earlier=2 * len(POSITIONS))

# Every feed is behind, and the first scorer has dropped every play. Each one then waits for the
# feeds, or has had its time and comes down, or stays up because the other two are seen to back it.
dropped, backed = twos + threes + UNREADABLE, twos + UNREADABLE
unread = [("unread", f"feed {feed}") for feed in (1, 2, 3)]
uncorrected = [("uncorrected", f"possession {possession}") for possession in POSSESSIONS]
assert report([dropped, backed, UNREADABLE], published) == unread + uncorrected

lines = report([dropped, backed, UNREADABLE], published, hold="1ms")
assert lines[:3] == unread

# The first scorer's threes and the second's twos still give each player two points.
expect_unsent(lines[3:], "unresolved", [], 2, earlier=2 * len(POSITIONS))

assert report([dropped, backed, backed], published, hold="1ms") == unread

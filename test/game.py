#!/usr/bin/env python3
# Runs the built worker over real sockets, through the largest game that's allowed.
# One feed hangs, some of the scoreboard's replies are lost, and the worker is killed at half time.
import threading
import time

from stand_ins import Handler, serve, start_worker, wait_until

POSSESSIONS = 999
HALF_TIME = 500
PLAYS = 99
PAGE = 500
OPTIONS = ["--hold", "10m", "--grace", "3s"]

feeds = {"1": [], "2": []}
posts = []
lock = threading.Lock()


def log(feed, **event):
    feeds[feed].append({"number": len(feeds[feed]) + 1, "event": event})


def log_possessions(first, last):
    for possession in range(first, last + 1):
        for feed in feeds:
            for position in range(1, PLAYS + 1):
                play = {"position": position, "team": "home", "player": "23", "action": "made_two"}
                log(feed, type="play", possession=possession, play=play)
            log(feed, type="end", possession=possession)


class Services(Handler):
    def do_GET(self):
        name, after = self.asked_page()
        if name == "posts":
            self.reply(200, {"posts": posts[after:after + PAGE]})
        elif name in feeds:
            self.reply(200, {"entries": feeds[name][after:after + PAGE]})
        else:
            time.sleep(60)

    def do_PUT(self):
        post = self.sent_post()
        number = int(self.path.split("/")[-1])
        with lock:
            if number != len(posts) + 1:
                return self.reply(200 if posts[number - 1:number] == [post] else 409, {})
            posts.append(post)
        if number % 100 != 0:
            self.reply(201, {})


def wait_for_posts(worker, count):
    wait_until(worker, lambda: len(posts) >= count, f"{count} posts")


server = serve(Services)
log_possessions(1, HALF_TIME)
worker = start_worker(server, *OPTIONS)
try:
    wait_for_posts(worker, HALF_TIME)
    worker.kill()
    worker.wait()

    log_possessions(HALF_TIME + 1, POSSESSIONS)
    worker = start_worker(server, *OPTIONS)
    wait_for_posts(worker, POSSESSIONS)

    # One retraction withdraws a play that this run published. A play from the first half could
    # still be backed by the feed that hangs, so it takes two to withdraw that at once.
    log("1", type="retraction", entry=len(feeds["1"]) - 1)
    wait_for_posts(worker, POSSESSIONS + 1)
    for feed in feeds:
        log(feed, type="retraction", entry=1)
    wait_for_posts(worker, POSSESSIONS + 2)

    worker.terminate()
    report, _ = worker.communicate(timeout=30)
    assert (worker.returncode, report) == (1, "unread: feed 3\n"), (worker.returncode, report)
finally:
    worker.kill()

published, corrections = posts[:POSSESSIONS], [post["correction"] for post in posts[POSSESSIONS:]]
assert [post["possession"] for post in posts] == [*range(1, POSSESSIONS + 1), POSSESSIONS, 1]
assert all(post["status"] == "agreed" and len(post["plays"]) == PLAYS for post in published)
assert [
    (each["number"], each["amends"], [play["position"] for play in each["withdrawn"]], each["added"])
    for each in corrections
] == [(1, POSSESSIONS, [PLAYS], []), (2, 1, [1], [])]

worth = 2 * PLAYS
totals = [(worth, worth * possession) for possession in range(1, POSSESSIONS + 1)]
totals += [(worth - 2, worth * POSSESSIONS - 2), (worth - 2, worth * POSSESSIONS - 4)]
for post, (points, score) in zip(posts, totals):
    assert post["points"] == {"home": points, "away": 0}, post["points"]
    assert post["players"] == [{"team": "home", "player": "23", "points": points}], post["players"]
    assert post["score"] == {"home": score, "away": 0}, post["score"]

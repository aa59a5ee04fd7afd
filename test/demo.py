#!/usr/bin/env python3
# README.md's example: an agreed basket, its correction and the stop, against stand-ins for both
# services. Run it after `stet build`.
import subprocess

from stand_ins import Handler, serve, start_worker, wait_until

BASKET = {"position": 1, "team": "home", "player": "23", "action": "made_two"}
REBOUND = {"position": 1, "team": "away", "player": "7", "action": "rebound"}

feeds = {"1": [], "2": [], "3": []}
posts = []


class Services(Handler):
    def do_GET(self):
        name, after = self.asked_page()
        if name == "posts":
            self.reply(200, {"posts": posts[after:]})
        else:
            self.reply(200, {"entries": feeds[name][after:]})

    def do_PUT(self):
        post = self.sent_post()
        if post["number"] == len(posts) + 1:
            posts.append(post)
            self.reply(201, {})
        else:
            self.reply(200 if post in posts else 409, {})


def log(feed, **event):
    feeds[feed].append({"number": len(feeds[feed]) + 1, "event": event})


def describe(plays):
    return ", ".join("{team} {player} {action}".format(**play) for play in plays) or "nothing"


def show_post(worker, number):
    wait_until(worker, lambda: len(posts) >= number, f"post {number}")
    post = posts[number - 1]
    heading = "post {number}: possession {possession} is {status}".format(**post)
    score = "{home}-{away}".format(**post["score"])
    print(f"  {heading}, with {describe(post['plays'])}, and the score is {score}")
    if correction := post.get("correction"):
        heading = "it's correction {number}, which amends post {amends}".format(**correction)
        print(f"  {heading}, and withdraws {describe(correction['withdrawn'])}")


worker = start_worker(serve(Services), stderr=subprocess.PIPE)
try:
    print("Scorers 1 and 2 each log a basket, and end possession 1.")
    for feed in ("1", "2"):
        log(feed, type="play", possession=1, play=BASKET)
        log(feed, type="end", possession=1)
    show_post(worker, 1)

    print("Scorer 2 retracts the basket, so only one scorer backs it.")
    log("2", type="retraction", entry=1)
    show_post(worker, 2)

    print("Scorer 3 begins possession 2, and the worker gets SIGTERM.")
    log("3", type="play", possession=2, play=REBOUND)
    worker.terminate()
    report, worker_log = worker.communicate(timeout=30)
finally:
    worker.kill()

for label, text in [("log", worker_log), ("report", report), ("exit code", f"{worker.returncode}")]:
    for line in text.splitlines():
        print(f"  {label}: {line}")

outcomes = [(post["status"], post["score"]["home"]) for post in posts]
assert outcomes == [("agreed", 2), ("unresolved", 0)], outcomes
assert posts[1]["correction"] == {"number": 1, "amends": 1, "withdrawn": [BASKET], "added": []}
assert (worker.returncode, report) == (0, "held: possession 2\n"), (worker.returncode, report)

#!/usr/bin/env python3
"""Runs a large show's round through the built server, and checks it from what each person is shown.

Everyone ranks most of the labels, and reach far outruns the inboxes, so nearly every pair is
eligible and nearly every offer is turned away. That's the most work that a round can be.

People are on their hall's Wi-Fi, so they share an address, and no limit on one may turn them away.
They go on signing in and saving while the round runs, and that mustn't cost it.
"""
import contextlib
import http.client
import itertools
import json
import os
import random
import re
import subprocess
import threading
import time
from collections import Counter
from concurrent.futures import ThreadPoolExecutor

BUYERS = int(os.environ.get("BUYERS", 2000))
EXHIBITORS = int(os.environ.get("EXHIBITORS", 400))
KILL_AFTER = float(os.environ.get("KILL_AFTER", 0))  # seconds into a first try at the round
HALL_SIZE = 3000
CATEGORIES, KINDS = range(1, 41), range(41, 81)
PORT = int(os.environ["PORT"])
PASSWORD = "a-long-password"
TRY_AGAIN = "A round is being drawn, so that wasn't saved. Try again after it, within a minute."

codes = {}


def collect_codes(log):
    """With SMTP=log, the server prints each mail's address, and then its code or its link."""
    for line in log:
        if mail := re.search(r'mail: not sent, to "(.+?)"', line):
            address = mail[1]
        elif code := re.search(r"mail: +(\w+-\w+-\w+)$", line) or re.search(r"/reset#(\w+)", line):
            codes[address] = code[1]


class AskedToTryAgain(Exception):
    pass


class Person:
    def __init__(self, number):
        self.email = f"p{number}@example.com"
        self.address = f"127.0.1.{1 + number // HALL_SIZE}"
        self.cookie = ""

    def call(self, export, **arguments):
        connection = http.client.HTTPConnection("127.0.0.1", PORT, 60, (self.address, 0))
        headers = {"content-type": "application/json", "cookie": self.cookie}
        connection.request("POST", f"/_calls/{export}", json.dumps(arguments), headers)
        reply = connection.getresponse()
        body = reply.read()
        connection.close()
        if 400 <= reply.status < 500 and json.loads(body)["message"] == TRY_AGAIN:
            raise AskedToTryAgain
        assert reply.status == 200, (export, reply.status, body)
        if cookies := reply.headers.get_all("set-cookie"):
            self.cookie = "; ".join(cookie.split(";")[0] for cookie in cookies)
        return json.loads(body)

    def join(self):
        details = {"name": "Someone", "email": self.email, "password": PASSWORD}
        self.call("account/join", **details)
        wait_until(lambda: self.email in codes)
        self.call("account/join", **details, code=codes.pop(self.email))
        return self

    def reset_password(self):
        self.cookie = ""
        self.call("reset/send_link", email=self.email)
        wait_until(lambda: self.email in codes)
        self.call("reset/set_password", code=codes.pop(self.email), password=PASSWORD)
        self.sign_in()

    def sign_in(self):
        self.cookie = ""
        self.call("account/sign_in", email=self.email, password=PASSWORD)


def wait_until(is_done):
    deadline = time.monotonic() + 60
    while not is_done():
        assert time.monotonic() < deadline, "the server took too long"
        time.sleep(0.01)


def is_serving():
    try:
        return Person(0).call("show/name")
    except ConnectionError:
        return False


def add_buyer(number):
    person, rng = Person(number).join(), random.Random(number)
    wanted = {
        "company": "Shop",
        "kind": rng.choice(KINDS),
        "inbox_limit": rng.randint(5, 10),
        "categories": [{"id": id, "share": 2} for id in rng.sample(CATEGORIES, 38)],
    }
    person.call("buyers/join", wanted=wanted)
    return {**wanted, "person": person}


def add_pitches(number):
    person, rng = Person(number).join(), random.Random(number)
    person.call("exhibitors/join", booth={"company": "Maker", "number": "A1"})
    pitches = {}
    for headline in ["Try this", "Or this", "Or that"]:
        details = {
            "headline": headline,
            "body": "x" * 400,
            "category": rng.choice(CATEGORIES),
            "kinds": rng.sample(KINDS, 38),
            "reach": rng.randint(5, 50),
        }
        pitches[person.call("pitches/post", details=details)] = {**details, "exhibitor": person}
    return pitches


def kinds_wanted(ranking, matched, capacity):
    """The kinds that a pitch has room for, or prefers to its worst match."""
    assert len(matched) <= capacity and set(matched) <= set(ranking)
    return set(ranking if len(matched) < capacity else ranking[: max(map(ranking.index, matched))])


def buyer_would_take(buyer, held, offer):
    """An offer, like each that's held, is a category and an exhibitor."""
    ranking = {it["id"]: (place, it["share"]) for place, it in enumerate(buyer["categories"])}

    def judge(addition, rest):
        place, share = ranking[addition[0]]
        return [category for category, _ in rest].count(addition[0]) >= share, place, rest.count(addition)

    rests = [held[:i] + held[i + 1 :] for i in range(len(held))]
    has_room = len(held) < buyer["inbox_limit"]
    return has_room or any(judge(offer, rest) < judge(match, rest) for match, rest in zip(held, rests))


def check_round(buyers, pitches):
    kinds_reached = {id: [] for id in pitches}
    for buyer in buyers:
        buyer["inbox"] = Counter(pitch["id"] for pitch in buyer["person"].call("inbox/mine")["pitches"])
        for id, copies in buyer["inbox"].items():
            assert copies == 1
            kinds_reached[id].append(buyer["kind"])

    open_to = {id: kinds_wanted(p["kinds"], kinds_reached[id], p["reach"]) for id, p in pitches.items()}
    for buyer in buyers:
        held = [(pitches[id]["category"], pitches[id]["exhibitor"]) for id in buyer["inbox"]]
        ranked = {category["id"] for category in buyer["categories"]}
        assert len(held) <= buyer["inbox_limit"] and all(category in ranked for category, _ in held)

        # A pitch does best if it's from an exhibitor that they haven't got, so try that first.
        wanted = {category for category in ranked if buyer_would_take(buyer, held, (category, None))}
        for id, pitch in pitches.items():
            if pitch["category"] in wanted and buyer["kind"] in open_to[id] and id not in buyer["inbox"]:
                offer = (pitch["category"], pitch["exhibitor"])
                assert not buyer_would_take(buyer, held, offer), "a pair who would take each other was left apart"


def keep_signing_in(people, round):
    for person in itertools.cycle(people):
        person.sign_in()
        person.call("account/my_name")
        if round.done():
            return


def keep_pausing(exhibitor, id, round):
    """Pauses and resumes a pitch, which has to stay as the last save that was accepted left it."""
    is_paused = False
    while not round.done():
        with contextlib.suppress(AskedToTryAgain):
            exhibitor.call("pitches/set_paused", id=id, is_paused=not is_paused)
            is_paused = not is_paused
        assert exhibitor.call("pitches/one", id=id)["is_paused"] == is_paused
        time.sleep(0.01)


def kill_during_round(organizer, exhibitor, id):
    with ThreadPoolExecutor() as pool:
        round = pool.submit(organizer.call, "rounds/start", number=1)
        time.sleep(KILL_AFTER)
        server.kill()
        server.wait()
        assert isinstance(round.exception(), ConnectionError)

    start_server()
    assert organizer.call("desk/reports") == []
    assert not any(pitch["reached"] for pitch in organizer.call("desk/catalog"))
    exhibitor.call("pitches/set_paused", id=id, is_paused=True)
    exhibitor.call("pitches/set_paused", id=id, is_paused=False)


def run_show():
    organizer = Person(0)
    organizer.sign_in()
    organizer.call("labels/start", categories=list(map(str, CATEGORIES)), kinds=list(map(str, KINDS)))
    with ThreadPoolExecutor(8) as pool:
        buyers = list(pool.map(add_buyer, range(1, BUYERS + 1)))
        posted = pool.map(add_pitches, range(BUYERS + 1, BUYERS + EXHIBITORS + 1))
        pitches = {id: pitch for some in posted for id, pitch in some.items()}
        list(pool.map(Person.reset_password, [buyer["person"] for buyer in buyers[::3]]))

    busy_id, busy_pitch = next(iter(pitches.items()))
    if KILL_AFTER:
        kill_during_round(organizer, busy_pitch["exhibitor"], busy_id)

    with ThreadPoolExecutor() as pool:
        began = time.monotonic()
        round = pool.submit(organizer.call, "rounds/start", number=1)
        others = [
            pool.submit(keep_signing_in, [buyer["person"] for buyer in buyers], round),
            pool.submit(keep_pausing, busy_pitch["exhibitor"], busy_id, round),
        ]
        round.result()
        seconds = time.monotonic() - began
        for other in others:
            other.result()

    # The round has to go wholly by the busy pitch as it was live, or as it was paused.
    [report] = organizer.call("desk/reports")
    assert len(pitches) - report["pitches"] in (0, 1)
    if report["pitches"] < len(pitches):
        busy_pitch["kinds"] = []
    check_round(buyers, pitches)
    assert report["delivered"] == sum(len(buyer["inbox"]) for buyer in buyers)
    print(f"{len(buyers)} buyers and {len(pitches)} pitches: {report['offers']} offers in {seconds:.2f} s")


def start_server():
    global server
    settings = {"SMTP": "log", "DATA": "data", "ADMIN_EMAIL": "p0@example.com", "ADMIN_PASSWORD": PASSWORD}
    server = subprocess.Popen(
        [os.environ["PROGRAM"]],
        env={**os.environ, **settings},
        stdout=subprocess.PIPE,
        stderr=subprocess.STDOUT,
        text=True,
    )
    threading.Thread(target=collect_codes, args=[server.stdout], daemon=True).start()
    wait_until(is_serving)


try:
    start_server()
    run_show()
finally:
    server.terminate()
    server.wait()

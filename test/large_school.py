#!/usr/bin/env python3
"""Fills a real server with a large school, and checks its counts, its queue, a swap, an undo and a warning.
Then a stranger floods its form."""
import http.client, json, os, random, socket, subprocess, sys, tempfile, time, uuid

STUDENTS, OFFERS, SPREADS, SLOTS = 2500, 1500, 40, 6
MAX_OFFERS, MAX_NAMES = 3000, 40
random.seed(1)


class Client:
    def __init__(self, port):
        self.connection = http.client.HTTPConnection("127.0.0.1", port, timeout=60)
        self.cookie = ""

    def call(self, export, address="10.0.0.1", status=200, **arguments):
        headers = {"Content-Type": "application/json", "Idempotency-Key": str(uuid.uuid4()),
                   "Cookie": self.cookie, "X-Forwarded-For": address}
        self.connection.request("POST", "/_calls/" + export, json.dumps(arguments), headers)
        reply = self.connection.getresponse()
        body = reply.read()
        assert reply.status == status, (export, reply.status, body[:300])
        self.cookie = reply.getheader("Set-Cookie", self.cookie).split(";")[0]
        return json.loads(body)

    def timed(self, export, **arguments):
        start = time.monotonic()
        result = self.call(export, **arguments)
        rows = f"{len(result)} rows in " if isinstance(result, list) else ""
        print(f"{export}: {rows}{(time.monotonic() - start) * 1000:.0f} ms")
        return result


def invented_word():
    syllables = [random.choice("bdfghjklmnprstvz") + random.choice("aeiou") for _ in range(3)]
    return "".join(syllables).title()


def offer_photos(family, names):
    """Returns who is in each photo, by its code. Every name is typed with its last letter wrong."""
    photos = {}
    for number in range(OFFERS):
        pictured = random.sample(names, 4)
        typed = ", ".join(f"{first} {last[:-1]}y" for first, last in pictured)
        offer = {"occasion": f"Photo {number}", "names": typed, "sender": "Pat", "contact": ""}
        photos[family.call("families/offer_photo", f"10.1.0.{number % 50}", offer=offer)] = pictured
    return photos


def place_photos(adviser, photos, ids):
    """Confirms and places enough photos to fill the book, and returns each student's count."""
    counts, codes = dict.fromkeys(ids.values(), 0), iter(photos)
    for number in range(1, SPREADS + 1):
        plan = {"title": f"Spread {number}", "page": 2 * number, "slots": SLOTS}
        spread = adviser.call("spreads/add", plan=plan)
        for code in (next(codes) for _ in range(SLOTS)):
            for position, name in enumerate(photos[code]):
                adviser.call("matching/confirm", code=code, position=position, student_id=ids[name])
                counts[ids[name]] += 1
            adviser.call("placing/place", code=code, to=spread)
    return counts


def swap_and_trade(adviser, photos, ids, counts):
    """Checks every balance in a placed photo's list, and makes its last trade and its best swap."""
    placed = next(photo for photo in adviser.call("photos/list") if photo["pile"] == "placed")
    code, spread = placed["code"], placed["spread"]["id"]
    choices = adviser.timed("swapping/choices", code=code, **{"from": spread})
    swaps = [it for it in choices if it["effect"] != "trade"]
    assert len(swaps) == OFFERS - SPREADS * SLOTS and len(choices) == OFFERS - SLOTS

    def worth(of):
        return sum(counts[ids[name]] == (name in photos[code]) for name in photos[of])

    balances = [worth(it["photo"]["code"]) - worth(code) for it in swaps]
    assert balances == [it["effect"]["swap"][0] for it in swaps] == sorted(balances, reverse=True)

    other = {"code": choices[-1]["photo"]["code"], "spread_id": choices[-1]["photo"]["spread"]["id"]}
    adviser.timed("placing/trade", first={"code": code, "spread_id": spread}, second=other)
    incoming = swaps[0]["photo"]["code"]
    assert len(adviser.timed("swapping/choices", code=incoming)) == SPREADS * SLOTS
    for position, name in enumerate(photos[incoming]):
        adviser.call("matching/confirm", code=incoming, position=position, student_id=ids[name])
        counts[ids[name]] += 1
    for name in photos[code]:
        counts[ids[name]] -= 1

    swap = {"incoming": incoming, "outgoing": code, "spread_id": other["spread_id"]}
    warning = adviser.timed("swapping/question", swap=swap)["warning"]
    assert len(warning["gained"]) - len(warning["lost"]) == balances[0]
    adviser.timed("removing/remove", removal={"swap": swap}, seen=warning)
    assert {row["entry"]["id"]: row["count"] for row in adviser.call("roster/list")} == counts


def move_and_undo(adviser, export, **arguments):
    """After the undo, the desk has to show just what it did before the move."""
    before = adviser.call("photos/list")
    removal = {"undo": adviser.timed(export, **arguments)}
    adviser.timed("removing/remove", removal=removal, seen=adviser.timed("removing/warning", removal=removal))
    assert adviser.call("photos/list") == before


def drop_and_undo(adviser):
    removal = {"drop": adviser.call("photos/list")[-1]["code"]}
    move_and_undo(adviser, "removing/remove", removal=removal, seen=adviser.call("removing/warning", removal=removal))


def cut_a_spread(adviser, counts):
    """Those whom the warning names have to be just those whose counts then fall to 0."""
    removal = {"cut": adviser.call("spreads/list")[0]["id"]}
    warning = adviser.call("removing/warning", removal=removal)
    adviser.timed("removing/remove", removal=removal, seen=warning)
    missing = [row["entry"]["id"] for row in adviser.call("roster/list") if row["count"] == 0]
    lost = sorted(student["id"] for student in warning["lost"])
    assert lost and lost == sorted(id for id in missing if counts[id] > 0)


def check(port):
    adviser = Client(port)
    adviser.call("account/sign_in", email="admin@example.com", password="a-long-password")
    names = sorted({(invented_word(), invented_word()) for _ in range(STUDENTS)})
    lines = "\n".join(f"{first},{last},9" for first, last in names)
    assert len(adviser.call("roster/add", lines=lines)["added"]) == len(names)
    assert adviser.call("roster/add", lines=lines.upper())["added"] == []
    entries = [row["entry"] for row in adviser.call("roster/list")]
    ids = {(it["student"]["first"], it["student"]["last"]): it["id"] for it in entries}

    photos = offer_photos(Client(port), names)
    counts = place_photos(adviser, photos, ids)
    assert {row["entry"]["id"]: row["count"] for row in adviser.timed("roster/list")} == counts

    queue = [photo for photo in adviser.timed("photos/list") if photo["pile"] == "queue"]
    gains = [sum(counts[ids[name]] == 0 for name in photos[photo["code"]]) for photo in queue]
    assert len(queue) == OFFERS - SPREADS * SLOTS
    assert gains == [len(photo["prospect"]["brings_in"]) for photo in queue]
    assert gains == sorted(gains, reverse=True)
    swap_and_trade(adviser, photos, ids, counts)
    drop_and_undo(adviser)
    cut_a_spread(adviser, counts)


# Each of these gives a name for a position in an offer. All of the students share 25 first names.
FIRST_NAMES = [invented_word() for _ in range(25)]


def enrolled_name():
    number = random.randrange(STUDENTS)
    return f"{FIRST_NAMES[number % 25]} Name{number}"


FLOODS = {
    "one tie": lambda position: FIRST_NAMES[0][:3],
    "every tie": lambda position: FIRST_NAMES[position % 25],
    "ties that all differ": lambda position: FIRST_NAMES[0] + "".join(random.choices(".!?-", k=54)),
    "new words": lambda position: " ".join(invented_word() for _ in range(8)),
    "full names among words": lambda position: "a b c d e f g h i j k l m n o p " + enrolled_name(),
    "the most bytes": lambda position: f"{FIRST_NAMES[position % 25]} " + "\U0001F600" * 53,
    "the most escapes": lambda position: "Solo " + "\x01" * 55,
}


def check_floods(port):
    """Whatever fills the form, the desk opens, an older offer keeps its guesses, and junk can go."""
    adviser, stranger = Client(port), Client(port)
    adviser.call("account/sign_in", email="admin@example.com", password="a-long-password")
    roster = [f"{FIRST_NAMES[number % 25]},Name{number},9" for number in range(STUDENTS)]

    def offer(address, names, status=200):
        sent = {"occasion": "x" * 200, "names": ",".join(names), "sender": "x" * 100, "contact": ""}
        return stranger.call("families/offer_photo", address, status, offer=sent)

    for network, (title, name_at) in enumerate(FLOODS.items(), 2):
        print(f"A flood of {title}")
        adviser.call("school/start_over", seen=adviser.call("school/contents"))
        adviser.call("roster/add", lines="\n".join(roster + ["Solo,Okafor,9"]))
        real = offer("10.0.0.2", [FIRST_NAMES[0]])
        for number in range(MAX_OFFERS - 1):
            junk = offer(f"10.{network}.0.{number // 100}", map(name_at, range(MAX_NAMES)))

        photos = {photo["code"]: photo for photo in adviser.timed("photos/list")}
        assert len(photos) == MAX_OFFERS
        assert len(photos[real]["names"][0]["identity"]["open"]) == STUDENTS // 25
        assert len(adviser.timed("roster/list")) == STUDENTS + 1
        offer("10.0.0.2", ["Solo"], status=403)
        spread = adviser.call("spreads/add", plan={"title": "Clubs", "page": 2, "slots": 1})
        if title == "the most escapes":
            move_and_undo(adviser, "placing/place", code=junk, to=spread)
        adviser.call("placing/place", code=junk, to=spread)
        assert len(adviser.timed("swapping/choices", code=junk, **{"from": spread})) == MAX_OFFERS - 1
        warning = adviser.call("removing/warning", removal={"drop": junk})
        adviser.call("removing/remove", removal={"drop": junk}, seen=warning)
        adviser.call("school/delete_dropped", seen=[junk])

        rest = sorted(photos.keys() - {real, junk})
        start = time.monotonic()
        adviser.call("placing/drop_waiting", codes=rest)
        print(f"placing/drop_waiting: {len(rest)} photos in {(time.monotonic() - start) * 1000:.0f} ms")
        adviser.call("school/delete_dropped", seen=rest)
        later = offer("10.0.0.2", ["Solo"])
        assert {photo["code"] for photo in adviser.call("photos/list")} == {real, later}


def wait_until_listening(port):
    for _ in range(200):
        with socket.socket() as probe:
            if probe.connect_ex(("127.0.0.1", port)) == 0:
                return
        time.sleep(0.1)
    sys.exit("the server didn't start")


with tempfile.TemporaryDirectory() as folder:
    port = int(os.environ["PORT"])
    settings = {"HOSTS": "localhost", "DATA": folder + "/data", "STET_BEHIND_PROXY": "http",
                "ADMIN_EMAIL": "admin@example.com", "ADMIN_PASSWORD": "a-long-password"}
    server = subprocess.Popen([os.environ["PROGRAM"]], env=os.environ | settings, stderr=subprocess.DEVNULL)
    try:
        wait_until_listening(port)
        check(port)
        check_floods(port)
    finally:
        server.terminate()
        server.wait()

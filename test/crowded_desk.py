#!/usr/bin/env python3
# Anyone can join, and offers are never deleted. This fills the built server with as much as
# strangers can send in a few minutes, and checks that the translator can still open the desk,
# decline a poem's ruled-out offers, give every poem all the records that it can have, and read the
# acknowledgments.
import datetime, http.client, json, os, re, subprocess, tempfile, time, uuid
from concurrent.futures import ThreadPoolExecutor

POEMS, EDITORS, RECORDS, PASSWORD = 60, 170, 20, "a-long-password"
TODAY = datetime.date.today()


class Client:
    def __init__(self):
        self.connection = http.client.HTTPConnection("127.0.0.1", int(os.environ["PORT"]))
        self.cookies = ""

    def call(self, export, **arguments):
        headers = {
            "content-type": "application/json",
            "cookie": self.cookies,
            "idempotency-key": str(uuid.uuid4()),
        }
        self.connection.request("POST", f"/_calls/{export}", json.dumps(arguments), headers)
        reply = self.connection.getresponse()
        body = reply.read()
        assert reply.status == 200, f"{export} gave {reply.status}: {body[:200]}"
        if cookies := reply.headers.get_all("set-cookie"):
            self.cookies = "; ".join(cookie.split(";")[0] for cookie in cookies)
        return json.loads(body)


def wait_for_line(log, pattern):
    for _ in range(600):
        with open(log) as lines:
            printed = lines.read()
        if found := re.search(pattern, printed):
            return found
        time.sleep(0.05)
    raise AssertionError(f"the server never printed {pattern}. Its log ends:\n{printed[-2000:]}")


# A mail is logged a line at a time, so other lines can come between its subject and its code.
def mailed_code(log, email):
    subject, other_lines = rf'"{email}": "Your code to join"\n', r"(?:(?!\S+ mail: ).*\n)*"
    return wait_for_line(log, subject + other_lines + r"\S+ mail: +(\S+)\n")[1]


def joined(log, name):
    editor, email = Client(), f"{name}@example.com"
    editor.call("account/join", name=name, email=email, password=PASSWORD, code=None)
    code = mailed_code(log, email)
    editor.call("account/join", name=name, email=email, password=PASSWORD, code=code)
    return editor


# Each has to be first, so it's a rival of every other. JSON takes six bytes for each \x01.
def offer_for_all(editor, poem_ids):
    proposal = {
        "magazine": "\x01" * 100,
        "amount": 100,
        "is_first": True,
        "month": (TODAY.year + 1) * 12,
        "message": "\x01" * 1000,
    }
    for poem_id in poem_ids:
        editor.call("offers/propose", seen={"poem_id": poem_id, "revision": 0}, proposal=proposal)


# Each is in a magazine of its own, with the longest name and note.
def record(desk, poem_id, number, year, rules_out):
    details = {
        "magazine": f"{number:04}" + "길" * 96,
        "month_of_year": 6,
        "year": year,
        "amount": 100_000_000,
        "note": "\x01" * 1000,
    }
    desk.call("records/add", poem_id=poem_id, rules_out=rules_out, input=details)


def play(log):
    wait_for_line(log, "ready")
    desk = Client()
    desk.call("account/sign_in", email="admin@example.com", password=PASSWORD)
    book = desk.call("books/add", details={"title": "Azaleas", "date": f"{TODAY.year + 2}-06-01"})
    poem_ids = [
        desk.call("poems/add", details={"title": f"Poem {n}", "poet": "Kim Sowol", "book_id": book})
        for n in range(POEMS)
    ]

    editors = [joined(log, f"editor{n}") for n in range(EDITORS)]
    with ThreadPoolExecutor(8) as pool:
        list(pool.map(lambda editor: offer_for_all(editor, poem_ids), editors))

    assert [len(it["offers"]) for it in desk.call("desk/overview")] == [EDITORS] * POEMS
    acceptance = desk.call("desk/poem", id=poem_ids[0])["offers"][0]["acceptance"]
    assert len(acceptance["rules_out"]) == EDITORS - 1
    desk.call("answers/accept", seen=acceptance)
    ruled_out = desk.call("desk/poem", id=poem_ids[0])["ruled_out"]
    desk.call("answers/decline_ruled_out", seen=ruled_out)
    statuses = [it["offer"]["status"] for it in desk.call("desk/poem", id=poem_ids[0])["offers"]]
    assert sorted(statuses) == ["accepted"] + ["declined"] * (EDITORS - 1)

    # A printing in 1900 rules out every offer to be first, and the later ones rule out none.
    offers = [it["acceptance"]["offer"] for it in desk.call("desk/poem", id=poem_ids[1])["offers"]]
    record(desk, poem_ids[1], 9999, 1900, sorted(offers, key=lambda it: it["editor_id"]))
    for n, poem_id in enumerate(poem_ids):
        for i in range(RECORDS - (n == 1)):
            record(desk, poem_id, n * RECORDS + i, TODAY.year + 1, [])

    assert [len(it["records"]) for it in desk.call("desk/overview")] == [RECORDS] * POEMS
    assert len(desk.call("acknowledgments/for_book", id=book)) == POEMS * RECORDS + 1


with tempfile.TemporaryDirectory() as folder, open(f"{folder}/log", "w") as output:
    settings = {
        "ADMIN_EMAIL": "admin@example.com",
        "ADMIN_PASSWORD": PASSWORD,
        "DATA": f"{folder}/data",
        "SMTP": "log",
    }
    server = subprocess.Popen(
        [os.environ["PROGRAM"]], env=os.environ | settings, stdout=output, stderr=output
    )
    try:
        play(output.name)
    finally:
        server.terminate()
        server.wait()

"""Starts the built server for a script, and calls it as the page would."""
import http.client
import json
import os
import re
import subprocess
import time
from contextlib import contextmanager
from pathlib import Path

PASSWORD = "a-long-password"
PLAN = {"title": "Harbor", "summary": "Homes.", "documents": None, "last_day": "9999-12-31"}
TOWER = {"title": "Tower", "text": "No.", "outcome": "plan_stays"}
LOG = Path("server.log")


@contextmanager
def server(program=None):
    settings = {"SMTP": "log", "ADMIN_EMAIL": "lead@example.com", "ADMIN_PASSWORD": PASSWORD}
    with LOG.open("w") as log:
        process = subprocess.Popen(program or os.environ["PROGRAM"], env=os.environ | settings, stdout=log, stderr=log)
    try:
        wait_for_log("listening on")
        yield
    finally:
        process.terminate()
        process.wait()


class Client:
    def __init__(self, network=0):
        """One network can only make 600 accounts in an hour."""
        self.cookie, self.source = "", (f"127.0.0.{network + 1}", 0)

    def call(self, route, /, **arguments):
        connection = http.client.HTTPConnection("127.0.0.1", int(os.environ["PORT"]), 60, self.source)
        headers = {"content-type": "application/json", "cookie": self.cookie}
        connection.request("POST", f"/_calls/{route}", json.dumps(arguments), headers)
        reply = connection.getresponse()
        body = reply.read()
        connection.close()
        assert reply.status == 200, (route, reply.status, body)
        if cookies := reply.headers.get_all("set-cookie"):
            self.cookie = "; ".join(cookie.split(";")[0] for cookie in cookies)
        return json.loads(body)


def wait_for_log(pattern):
    for _ in range(1200):
        if found := re.search(pattern, LOG.read_text()):
            return found
        time.sleep(0.05)
    raise TimeoutError(pattern)


def sign_in_lead():
    lead = Client()
    lead.call("account/sign_in", email="lead@example.com", password=PASSWORD)
    return lead


def join(name, email=None, network=0):
    resident = Client(network)
    email = email or f"{name}@example.com"
    account = {"name": name, "email": email, "password": PASSWORD}
    resident.call("account/join", **account, code=None)
    code = wait_for_log(rf'(?s)to "{re.escape(email)}".*?mail: +(\w+-\w+-\w+)\n')[1]
    resident.call("account/join", **account, code=code)
    return resident


def send(resident, plan, paragraphs, subject="Objection"):
    letter = {"subject": subject, "body": "\n\n".join(paragraphs)}
    letter_id = resident.call("letters/send", plan_id=plan, letter=letter)
    return [{"plan_id": plan, "letter_id": letter_id, "position": i} for i in range(len(paragraphs))]


def timed(client, route, **arguments):
    start = time.monotonic()
    result = client.call(route, **arguments)
    print(f"{route}: {(time.monotonic() - start) * 1000:.0f} ms")
    return result


def shown_row(planner, plan, text):
    """Gives a text's only row of copies, as a screen would send it back."""
    (row,) = timed(planner, "copy_rows/list", plan_id=plan, text=text)["rows"]
    return {**row, "plan_id": plan, "text": text, "copies": [copy["at"] for copy in row["copies"]]}


def publish(lead, plan):
    """Gives the report, as a visitor gets it."""
    edition = timed(lead, "publishing/preview", plan_id=plan)["edition"]
    timed(lead, "publishing/publish", plan_id=plan, seen=edition)
    return timed(Client(), "report/published", plan_id=plan)

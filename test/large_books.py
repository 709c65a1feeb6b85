#!/usr/bin/env python3
"""Takes a large project through each route of the built server, on a real database."""
import datetime
import http.client
import json
import os
import subprocess
import threading
import time
from concurrent.futures import ThreadPoolExecutor

# Up to 20,000, which combine into the longest entry that there can be.
ENTRIES = int(os.environ.get("ENTRIES", 5000))
RATES = int(os.environ.get("RATES", 500))
TOKEN = "the-consultant's-token-for-this-script"
PORT = int(os.environ["PORT"])
REASON = ("Considered, and filed anew. " * 143)[:4000]


def call(method, path, body=None, token=TOKEN):
    connection = http.client.HTTPConnection("127.0.0.1", PORT, timeout=600)
    headers = {"authorization": f"Bearer {token}", "content-type": "application/json"}
    connection.request(method, path, None if body is None else json.dumps(body), headers)
    reply = connection.getresponse()
    text = reply.read()
    connection.close()
    assert reply.status < 300, (method, path, reply.status, text[:300])
    return json.loads(text)


def timed(method, path, body=None, token=TOKEN):
    start = time.monotonic()
    reply = call(method, path, body, token)
    kind = " (preview)" if body and body.get("preview") else ""
    print(f"{time.monotonic() - start:6.2f} s  {method} {path[:60]}{kind}", flush=True)
    return reply


def refile(path, body):
    """Previews a refiling, and then makes it, with the longest reason that there can be."""
    body = {**body, "reason": REASON}
    clients = timed("POST", path, {**body, "preview": True})["clients"]
    refiling = timed("POST", path, body)
    for name in ["credited_cents", "charged_cents"]:
        assert sum(client[name] for client in clients) == refiling[name]
    return refiling


def wait_for_server():
    for _ in range(600):
        try:
            return call("GET", "/clients")
        except (OSError, AssertionError):
            time.sleep(0.1)
    raise SystemExit("the server didn't start")


def add_job(name, rate_cents):
    client = call("POST", "/clients", {"name": name})["id"]
    project = call("POST", "/projects", {"client_id": client, "name": "Work"})["id"]
    category = {"name": "Advice", "rate_cents": rate_cents}
    return client, project, call("POST", f"/projects/{project}/categories", category)["id"]


def add_contact(client):
    account = call("POST", "/accounts", {"name": "Contact", "role": "client", "client_id": client})
    return call("POST", f"/accounts/{account['id']}/token")["token"]


def reasons(path, token):
    return {item.get("reason") for item in timed("GET", path, token=token)["items"]}


def totals(client):
    return timed("GET", f"/statement?client_id={client}")["totals"]


def while_recording(entry, action):
    """Runs `action` while someone else records an entry five times a second."""
    done = threading.Event()

    def record():
        while not done.wait(0.2):
            call("POST", "/entries", entry)

    with ThreadPoolExecutor(1) as pool:
        recording = pool.submit(record)
        try:
            return action()
        finally:
            done.set()
            recording.result()


def add_daily_rates(category):
    """Gives each of the last days before 2027 a rate of its own, and reads them all back."""
    days = [str(datetime.date(2026, 12, 31) - datetime.timedelta(n)) for n in range(RATES)]
    for n, day in enumerate(days):
        change = {"category_id": category, "rate_cents": 6000 + n, "starts_on": day}
        call("POST", "/rate-changes", change)
    page = timed("GET", f"/categories/{category}/rates")
    rates = page["items"]
    while page.get("next"):
        page = call("GET", f"/categories/{category}/rates?after={page['next']}")
        rates += page["items"]
    assert [rate.get("starts_on") for rate in rates] == [None] + sorted(days)


def check_large_books():
    # A minute costs 200 cents at Acme, and 100 at Bolt.
    acme, audit, advice = add_job("Acme", 12_000)
    bolt, launch, bolt_advice = add_job("Bolt", 1)
    add_daily_rates(bolt_advice)
    entry = {"project_id": audit, "category_id": advice, "worked_on": "2027-02-01", "minutes": 5}
    with ThreadPoolExecutor(4) as pool:
        notes = [f"Confidential {n} " + "x" * 200 for n in range(ENTRIES)]
        list(pool.map(lambda text: call("POST", "/entries", {**entry, "notes": text}), notes))
    minutes = 5 * ENTRIES

    invoice = timed("POST", "/invoices", {"client_id": acme})
    assert invoice["total_cents"] == 200 * minutes and len(invoice["lines"]) == ENTRIES

    rate = {"category_id": advice, "starts_on": "2027-01-01"}
    raised = refile("/rate-changes", {**rate, "rate_cents": 24_000})
    assert (raised["credited_cents"], raised["charged_cents"]) == (-200 * minutes, 400 * minutes)
    assert refile("/rate-removals", rate)["charged_cents"] == 200 * minutes
    first_credits, at_acme = f"/corrections?invoice_id={invoice['id']}", add_contact(acme)
    assert reasons(first_credits, at_acme) == {REASON}

    _, other_project, other_category = add_job("Dune", 100)
    merge = while_recording(
        {**entry, "project_id": other_project, "category_id": other_category},
        lambda: refile("/merges", {"project_id": audit, "into_project_id": launch}),
    )
    assert (merge["credited_cents"], merge["charged_cents"]) == (-200 * minutes, 100 * minutes)
    assert timed("GET", f"/refilings/{merge['id']}") == merge
    assert timed("GET", f"/invoices/{invoice['id']}") == invoice
    assert totals(acme)["billed_cents"] == 0
    assert reasons(first_credits, at_acme) == {None} and reasons(first_credits, TOKEN) == {REASON}

    # A client reads on from their statement, and finds every entry and none of the notes.
    token = add_contact(bolt)
    statement = timed("GET", "/statement", token=token)
    for name in ["entries", "corrections"]:
        page, seen = statement[name], []
        while True:
            assert "Confidential" not in str(page) and "Acme" not in str(page)
            if name == "corrections":
                assert all("reason" not in item for item in page["items"])
            seen += [item["id"] for item in page["items"]]
            if not page.get("next"):
                break
            page = call("GET", f"/{name}?after={page['next']}", token=token)
        assert len(seen) == len(set(seen)) == ENTRIES

    cove, review, _ = add_job("Cove", 18_000)
    moved = [{"id": r["new_entry_ids"][0], "notes": "Checked"} for r in merge["replacements"]]
    move = refile("/moves", {"entries": moved, "project_id": review})
    assert move["charged_cents"] == 300 * minutes

    ids = [r["new_entry_ids"][0] for r in move["replacements"]]
    request = {"entry_ids": ids, "project_id": review, "notes": ""}
    combination = refile("/combinations", request)
    [whole] = combination["replacements"][0]["new_entry_ids"]
    parts = [{"minutes": 1, "notes": "y" * 900, "project_id": launch}] * 999
    parts.append({"minutes": combination["minutes"] - 999, "notes": "z" * 4000})
    refile("/splits", {"entry_id": whole, "parts": parts})

    at_bolt, at_cove = totals(bolt), totals(cove)
    assert (at_bolt["minutes"], at_bolt["billed_cents"]) == (999, 100 * 999)
    assert (at_cove["minutes"], at_cove["billed_cents"]) == (minutes - 999, 300 * (minutes - 999))

    # This work crossed from Acme several refilings ago, so Bolt is shown no reason on it.
    change = {"category_id": bolt_advice, "rate_cents": 1, "starts_on": "2027-01-01"}
    timed("POST", "/rate-changes", {**change, "reason": f"See {notes[-1]}"})
    assert "reason" not in timed("GET", "/corrections", token=token)["items"][0]


with open("server.log", "w") as log:
    environment = {**os.environ, "ADMIN_TOKEN": TOKEN}
    server = subprocess.Popen([os.environ["PROGRAM"]], env=environment, stdout=log, stderr=log)
    try:
        wait_for_server()
        check_large_books()
    except BaseException:
        with open("server.log") as written:
            print("".join(written.readlines()[-10:]))
        raise
    finally:
        server.terminate()
        server.wait()

#!/usr/bin/env python3
"""Runs the largest night that the limits allow through the built server, and kills it midway.

It then plans that night again with half of its stories still to come, and then with three
co-authors on every story."""
import http.client
import json
import os
import random
import subprocess
import time
from concurrent.futures import ThreadPoolExecutor
from datetime import datetime, timedelta, timezone

EDITORS, SHIFTS, PAGES, STORIES = 100, 12, 64, 30
BEGAN = datetime.now(timezone.utc)
slowest = {}


def start(chief="chief"):
    settings = {**os.environ, "CHIEF_NAME": chief, "CHIEF_PASSWORD": "a long password"}
    server = subprocess.Popen([os.environ["PROGRAM"]], env=settings, stdout=subprocess.PIPE,
                              stderr=open("server.log", "a"))
    assert server.stdout.readline(), "the server didn't start"
    return server


def call(token, route, *path_values, body=None, status=200):
    method, path = route.split()
    headers = {"content-type": "application/json"}
    if token:
        headers["authorization"] = f"Bearer {token}"
    connection = http.client.HTTPConnection("127.0.0.1", int(os.environ["PORT"]), timeout=60)
    payload = None if body is None else json.dumps(body)
    began = time.monotonic()
    connection.request(method, path.format(*path_values), payload, headers)
    reply = connection.getresponse()
    text = reply.read()
    slowest[route] = max(slowest.get(route, 0), time.monotonic() - began)
    connection.close()
    assert reply.status == status, (route, reply.status, text[:300])
    return json.loads(text) if text else None


def at(minutes):
    return (BEGAN + timedelta(minutes=minutes)).isoformat()


def hire(chief, name, rng):
    login = {"name": name, "password": "another long password"}
    token = call(None, "POST /join", body=login)["token"]
    call(chief, "PUT /people/{}/role", name, body={"role": "editor"})
    shifts = [{"starts_at": at(60 * i - 1), "ends_at": at(60 * i + rng.randint(30, 58))}
              for i in range(SHIFTS)]
    call(token, "PUT /editors/{}/shifts", name, body={"shifts": shifts})
    return token


def fill_page(chief, editors, number, rng):
    listing = {"name": f"Page {number}", "closes_at": at(rng.randint(120, 720))}
    page = call(chief, "POST /pages", body=listing, status=201)["id"]
    for _ in range(STORIES):
        story = {"title": "t" * 200, "text": "word " * rng.randint(100, 1400)}
        call(rng.choice(editors), "POST /pages/{}/stories", page, body=story, status=201)
    return page


def open_pages(chief):
    ids, cursor = [], ""
    while cursor is not None:
        reply = call(chief, "GET /pages?from={}", cursor)
        ids += [page["id"] for page in reply["pages"]]
        cursor = reply.get("next")
    return ids


def finish(editor, handout):
    work = {"headline": "h" * 200} if handout["task"] == "headline" else {}
    call(editor, "POST /stories/{}/{}/finish", handout["story"]["id"], handout["task"], body=work)


def report_times():
    for route, seconds in slowest.items():
        print(f"{seconds * 1000:6.0f} ms  {route}")
    slowest.clear()


def await_copy(chief, editors, pages, rng):
    """Swaps every other story for an expected one, and works the night from there."""
    for i in range(20):  # They finished a task at once, which would make the night an easy one.
        call(chief, "DELETE /editors/{}/pace", f"editor{i}", status=204)
    for page in pages:
        for story in call(chief, "GET /pages/{}", page)["stories"][::2]:
            call(chief, "DELETE /stories/{}", story["id"], status=204)
            listing = {"title": "t" * 200, "author": "editor0", "words": rng.randint(100, 1400),
                       "expected_at": at(rng.randint(-10, 90))}
            last = call(chief, "POST /pages/{}/expected", page, body=listing, status=201)["id"]
    call(chief, "PATCH /stories/{}", last, body={"words": 50_000})

    plan = call(chief, "GET /plan")
    assert plan["late_stories"] and all(page["awaiting"] == STORIES // 2 for page in plan["pages"])
    kept = [page for page in plan["pages"] if page["outlook"] == "on_time"]
    assert 0 < len(kept) < PAGES

    with ThreadPoolExecutor(10) as pool:
        handouts = list(pool.map(lambda editor: call(editor, "POST /next"), editors[:10]))
    assert all("text" in it["story"] and "expected_at" not in it["story"] for it in handouts)

    longest = {"text": "\x01" * 100_000}
    assert call(editors[0], "POST /stories/{}/file", last, body=longest)["words"] == 1
    assert call(chief, "GET /stories/{}", last)["text"] == longest["text"]
    return len(kept)


def share_bylines(chief, editors, pages, rng):
    """Gives every story three co-authors, from the editors who haven't had a task."""
    bylines, idle = {}, [f"editor{i}" for i in range(20, EDITORS)]
    for page in pages:
        for story in call(chief, "GET /pages/{}", page)["stories"]:
            names = rng.sample([name for name in idle if name != story["author"]], 3)
            call(chief, "PUT /stories/{}/coauthors", story["id"], body={"names": names})
            bylines[story["id"]] = names
    assert sorted(open_pages(chief)) == sorted(pages)

    plan = call(chief, "GET /plan")
    assert all(story["coauthors"] == bylines[story["id"]] for story in plan["late_stories"])
    readings = [it for it in plan["bookings"] if it["task"] != "headline"]
    assert readings and all(it["editor"] not in bylines[it["story"]] for it in readings)

    for i in range(20, 25):
        handout = call(editors[i], "POST /next")
        assert handout["story"]["coauthors"] == bylines[handout["story"]["id"]]
        assert handout["task"] == "headline" or f"editor{i}" not in handout["story"]["coauthors"]
    return sum(page["outlook"] == "on_time" for page in plan["pages"])


def main():
    rng = random.Random(1)
    server = start()
    try:
        chief = call(None, "POST /login", body={"name": "chief", "password": "a long password"})["token"]
        editors = [hire(chief, f"editor{i}", rng) for i in range(EDITORS)]
        pages = [fill_page(chief, editors, i, rng) for i in range(PAGES)]

        # One story gives way to the longest text, in the form that's longest as JSON.
        last = call(chief, "GET /pages/{}", pages[0])["stories"][-1]["id"]
        call(chief, "DELETE /stories/{}", last, status=204)
        longest = {"title": "Longest", "text": "\x01" * 100_000}
        story = call(chief, "POST /pages/{}/stories", pages[0], body=longest, status=201)["id"]
        assert call(chief, "GET /stories/{}", story)["text"] == longest["text"]
        assert sorted(open_pages(chief)) == sorted(pages)
        assert len(call(chief, "GET /editors")["editors"]) == EDITORS

        plan = call(chief, "GET /plan")
        kept = PAGES - len(plan["let_slip"])
        assert 0 < kept < PAGES and len(plan["bookings"]) == kept * STORIES * 3
        call(chief, "PATCH /pages/{}", plan["let_slip"][0]["id"], body={"slipped": True})

        with ThreadPoolExecutor(10) as pool:
            handouts = list(pool.map(lambda editor: call(editor, "POST /next"), editors[:20]))
        assert len({(it["story"]["id"], it["task"]) for it in handouts}) == 20

        fresh = {"password": "a fresh password"}
        call(chief, "PUT /people/{}/password", f"editor{EDITORS - 1}", body=fresh, status=204)

        server.kill()
        server.wait()
        server = start(chief=f"editor{EDITORS - 2}")
        call(chief, "GET /plan", status=403)
        for editor, handout in zip(editors, handouts):
            assert call(editor, "POST /next")["due_at"] == handout["due_at"]
            finish(editor, handout)

        print(f"{kept} of {PAGES} pages kept")
        report_times()
        new_chief = {"name": f"editor{EDITORS - 2}", "password": "a long password"}
        chief = call(None, "POST /login", body=new_chief)["token"]
        print(f"{await_copy(chief, editors, pages, rng)} kept with copy out")
        report_times()
        print(f"{share_bylines(chief, editors, pages, rng)} kept with shared bylines")
        report_times()

        server.terminate()
        assert server.wait(30) == 0, "the server didn't stop cleanly"
    finally:
        server.kill()


main()

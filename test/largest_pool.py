#!/usr/bin/env python3
"""Starts the built server with no data, and gives a pool the most teams, weeks, games and players."""
import json
import os
import re
import subprocess
import tempfile
import time
import urllib.request
import uuid
from collections import defaultdict
from datetime import datetime, timedelta, timezone
from pathlib import Path

URL = os.environ["URL"]
TEAMS, WEEKS, PLAYERS = 200, 60, 200

# This letter has three accents, which makes it slow to compare.
NAMES = [f"{i:ᾯ>30}" for i in range(TEAMS)]
NAMESAKE = "ᾯ" * 100


def new_browser():
    return urllib.request.build_opener(
        urllib.request.ProxyHandler({}), urllib.request.HTTPCookieProcessor()
    )


ann = new_browser()


def call(export, browser=ann, **arguments):
    headers = {"Content-Type": "application/json", "Idempotency-Key": str(uuid.uuid4())}
    request = urllib.request.Request(
        f"{URL}/_calls/{export}", json.dumps(arguments).encode(), {"Origin": URL, **headers}
    )
    return json.load(browser.open(request, timeout=30))


def wait_for(attempt):
    for _ in range(3000):
        try:
            if found := attempt():
                return found
        except OSError:
            pass
        time.sleep(0.01)
    raise TimeoutError("the server didn't respond")


def sign_up(log, browser, name, email):
    account = {"name": name, "email": email, "password": "a-long-password"}
    seen = len(log.read_text())
    call("account/join", browser, **account)
    mail = wait_for(lambda: re.search(r"mail: +(\w{4}-\w{4}-\w{4})", log.read_text()[seen:]))
    call("account/join", browser, code=mail[1], **account)


def matchups_before(deadline):
    """Each has a kickoff of its own, and the latest is listed first."""
    return [
        {"away": i, "home": i + 1, "kickoff": (deadline - timedelta(minutes=i)).isoformat()}
        for i in range(0, TEAMS, 2)
    ]


def fill_pool():
    pool_id = call("pools/start", name="Largest", teams=NAMES)
    for number in range(1, WEEKS + 1):
        deadline = datetime.now(timezone.utc) + timedelta(weeks=number)
        call("schedule/add_week", pool_id=pool_id, number=number, deadline=deadline.isoformat())
        matchups = matchups_before(deadline)
        call("schedule/add_games", pool_id=pool_id, number=number, matchups=matchups)
        call("picks/choose", pool_id=pool_id, number=number, team=number)

    season = call("board/season", pool_id=pool_id)
    assert season["my_picks"] == list(range(1, WEEKS + 1))
    assert [len(week["games"]) for week in season["weeks"]] == [TEAMS // 2] * WEEKS

    # No deadline has passed, so Games counts none of those picks.
    listed = call("schedule/list", pool_id=pool_id)
    assert [(week["backed_teams"], week["due_games"]) for week in listed] == [([], [])] * WEEKS
    return pool_id


def check_that_a_pick_is_asked_for(pool_id):
    """The game that kicks off last is at the deadline, and one of its teams is free."""
    call("picks/take_back", pool_id=pool_id, number=1, team=1)
    deadline = call("board/season", pool_id=pool_id)["weeks"][0]["deadline"]
    [summary] = call("board/my_pools")
    assert summary["status"] == {"playing": [1, deadline, {"to_pick": deadline}]}, summary


def check_that_no_change_stalls_the_rest(pool_id):
    """Every pool's picks wait for a change, so none may take much longer than reading a season."""
    times = defaultdict(list)

    def timed(export, **arguments):
        began = time.monotonic()
        reply = call(export, **arguments)
        times[export].append(time.monotonic() - began)
        return reply

    for _ in range(5):
        other_id = timed("pools/start", name="Another", teams=NAMES[:-1])
        timed("pools/add_team", pool_id=other_id, name=NAMES[-1])
        timed("pools/rename_team", pool_id=other_id, old_name=NAMES[-1], new_name="Bears")
        timed("players/renew_invitation", pool_id=other_id)

        week = timed("board/season", pool_id=pool_id)["weeks"][-1]
        last, deadline = {"pool_id": pool_id, "number": WEEKS}, week["deadline"]
        timed("schedule/remove_week", pool_id=pool_id, seen=week)
        timed("schedule/add_week", **last, deadline=deadline)
        matchups = matchups_before(datetime.fromisoformat(deadline))
        timed("schedule/add_games", **last, matchups=matchups)
        timed("schedule/move_deadline", **last, deadline={"was": deadline, "now": deadline})
        timed("picks/choose", **last, team=TEAMS - 1)
        timed("picks/take_back", **last, team=TEAMS - 1)

        games = call("board/season", pool_id=pool_id)["weeks"][-1]["games"]
        timed("schedule/set_result", **last, seen=games[-1], result="called_off")
        timed("schedule/remove_game", **last, seen=games[0])
        cleared = {"was": games[1]["kickoff"], "now": None}
        timed("schedule/set_kickoff", **last, away=2, home=3, kickoff=cleared)

    # Comparing best times allows for a slow or busy machine, and adding a small save for its disk.
    best = {export: min(tries) for export, tries in times.items()}
    assert max(best.values()) < 5 * (best["board/season"] + best["players/renew_invitation"]), best


def check_that_namesakes_are_numbered(log, pool_id):
    code = call("pools/about", pool_id=pool_id)["invitation"]
    for i in range(1, PLAYERS):
        browser = new_browser()
        sign_up(log, browser, NAMESAKE, f"fan{i}@example.com")
        call("players/join", browser, code=code)

    labels = ["Ann", NAMESAKE] + [f"{NAMESAKE} ({i})" for i in range(2, PLAYERS)]
    assert [player["name"] for player in call("players/list", pool_id=pool_id)] == labels
    assert {fan["name"] for fan in call("board/season", pool_id=pool_id)["players"]} == set(labels)


with tempfile.TemporaryDirectory() as folder:
    log = Path(folder, "log")
    with log.open("w") as output:
        settings = {**os.environ, "SMTP": "log"}
        server = subprocess.Popen(
            settings["PROGRAM"], cwd=folder, env=settings, stdout=output, stderr=output
        )
    try:
        wait_for(lambda: ann.open(f"{URL}/healthz", timeout=5))
        sign_up(log, ann, "Ann", "ann@example.com")
        largest_id = fill_pool()
        check_that_a_pick_is_asked_for(largest_id)
        check_that_no_change_stalls_the_rest(largest_id)
        check_that_namesakes_are_numbered(log, largest_id)
    except Exception:
        print(log.read_text()[-4000:])
        raise
    finally:
        server.terminate()
        server.wait()

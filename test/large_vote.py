#!/usr/bin/env python3
"""Has 400 of 1,000 growers vote at once on the built server, while the secretary closes the motion."""
import concurrent.futures
import json
import re
import threading
import time
import urllib.error

from built_server import ADMIN_EMAIL, PASSWORD, Browser, Server, signed_in, today_in_france, wait_for

GROWERS, HOLDERS = 1000, 400
secretary = Browser()


def mailed_codes():
    with open("server.log") as log:
        codes = re.findall(r'/reset#([^"]+)"', log.read())
    return codes if len(codes) == HOLDERS else None


def give_accounts(holders):
    for number, grower in enumerate(holders):
        secretary.call("links/invite", grower_id=grower, email=f"{number}@example.com")
    codes = wait_for("the invitations weren't mailed", mailed_codes)
    with concurrent.futures.ThreadPoolExecutor(4) as pool:
        list(pool.map(lambda code: Browser().call("reset/set_password", code=code, password=PASSWORD), codes))
        return list(pool.map(signed_in, (f"{number}@example.com" for number in range(HOLDERS))))


def open_meeting_today():
    day, terms = today_in_france(), {"limit": 2, "quorum": "half"}
    details = {"title": "AGM", "day": day, "starts_at": "18:00", "place": "", "terms": terms}
    meeting = secretary.call("meetings/plan", details=details)
    secretary.call("meetings/open_doors", seen=secretary.call("meetings/one", id=meeting))
    return meeting


def propose(meeting):
    wording = {"title": "Merger", "text": "é" * 5000, "majority": "simple", "method": "by_name"}
    return {"id": meeting, "motion_id": secretary.call("motions/add", id=meeting, wording=wording)}


def shown(motion):
    return secretary.call("motions/one", **motion)["motion"]


def vote_while_closing(motion, phones, held):
    """Returns the votes that were accepted. The closing is sent once a quarter have an answer."""
    senders = list(range(HOLDERS)) + list(range(0, HOLDERS, 5))
    gate, answers = threading.Barrier(len(senders)), threading.Semaphore(0)

    def send(number):
        votes = {"holder_id": held[number][0], "grower_ids": held[number], "direction": "in_favor"}
        gate.wait()
        try:
            phones[number].call("votes/cast", **motion, **votes)
            return held[number]
        except urllib.error.HTTPError as refusal:
            assert json.load(refusal)["message"] == "This motion has been closed."
            return []
        finally:
            answers.release()

    with concurrent.futures.ThreadPoolExecutor(len(senders)) as pool:
        replies = pool.map(send, senders)
        for _ in range(HOLDERS // 4):
            answers.acquire()
        secretary.call("votes/close", **motion, uncast=2 * HOLDERS)
        return {grower for accepted in replies for grower in accepted}


def check_count(motion, accepted, reader):
    assert shown(motion)["tally"] == {"in_favor": len(accepted), "against": 0, "abstaining": 0}
    lines = reader.call("votes/poll", **motion)["lines"]
    assert len(lines) == 2 * HOLDERS
    assert {line["id"] for line in lines if line.get("direction") == "in_favor"} == accepted
    assert reader.call("projector/screen", id=motion["id"])["motion"] == shown(motion)


def instruct_everyone(motion, ids):
    wording = shown(motion)["wording"]
    for grower in ids:
        secretary.call("instructions/give", **motion, grower_id=grower, wording=wording, direction="against")


def timed(what, work):
    started = time.monotonic()
    result = work()
    print(f"{what} took {(time.monotonic() - started) * 1000:.0f} ms.")
    return result


def take_instructed_motion(meeting, ids):
    motion = propose(meeting)
    instruct_everyone(motion, ids)
    was = shown(motion)["wording"]
    change = {"was": was, "now": was | {"title": "Sale"}}
    timed("Rewording", lambda: secretary.call("motions/reword", **motion, dropping=GROWERS, wording=change))
    assert secretary.call("instructions/list", **motion) == []

    instruct_everyone(motion, ids)
    seen = shown(motion)
    timed("Opening", lambda: secretary.call("motions/open", id=meeting, seen=seen))
    wall = timed("The hall screen", lambda: secretary.call("projector/screen", id=meeting))
    assert wall["cast"] == HOLDERS and wall["motion"].get("tally") is None
    timed("Closing", lambda: secretary.call("votes/close", **motion, uncast=HOLDERS))
    change = {"was": None, "now": "in_favor"}
    timed("A correction", lambda: secretary.call("votes/correct", **motion, grower_id=ids[0], direction=change))
    assert shown(motion)["tally"] == {"in_favor": 1, "against": HOLDERS, "abstaining": 0}


def fill_hall():
    secretary.call("account/sign_in", email=ADMIN_EMAIL, password=PASSWORD)
    secretary.call("growers/add_pasted", lines="\n".join(f"Grower {n}" for n in range(GROWERS)))
    ids = [grower["id"] for grower in secretary.call("growers/list")]
    held = list(zip(ids[:HOLDERS], ids[HOLDERS:]))
    meeting = open_meeting_today()
    for holder, absent in held:
        choice_ids = {"was": [], "now": [holder]}
        secretary.call("proxies/file", id=meeting, grower_id=absent, choice_ids=choice_ids)
        secretary.call("hall/set_present", id=meeting, grower_id=holder, is_present=True)
    return meeting, ids, held


with Server() as server:
    meeting, ids, held = fill_hall()
    phones = timed("Making the accounts", lambda: give_accounts(ids[:HOLDERS]))
    entries = secretary.call("journal/page", id=meeting, before=None)["entries"]
    assert all("account_linked" in entry["event"] for entry in entries)
    motion = propose(meeting)
    secretary.call("motions/open", id=meeting, seen=shown(motion))
    accepted = timed("The vote", lambda: vote_while_closing(motion, phones, held))
    print(f"{len(accepted) // 2} of {HOLDERS} holders voted in time.")
    assert accepted
    check_count(motion, accepted, phones[0])

    server.kill_and_restart()
    check_count(motion, accepted, phones[0])
    take_instructed_motion(meeting, ids)

#!/usr/bin/env python3
"""Takes the built server through a meeting of 1,000 growers, and checks the roll and the result."""
import random
import time

from built_server import ADMIN_EMAIL, Server, signed_in, today_in_france

GROWERS, PRESENT, LIMIT = 1000, 300, 2


def expected_carriers(queue, present):
    room = dict.fromkeys(present, LIMIT)
    carriers = {}
    for grower, choices in queue:
        able = [choice for choice in choices if room.get(choice)]
        if grower not in room and able:
            carriers[grower] = able[0]
            room[able[0]] -= 1
    return carriers


def open_doors_today(call, meeting):
    details = call("meetings/one", id=meeting)["details"]
    moved = details | {"day": today_in_france()}
    call("meetings/update", id=meeting, details={"was": details, "now": moved})
    call("meetings/open_doors", seen=call("meetings/one", id=meeting))


def hold_meeting(call):
    call("growers/add_pasted", lines="\n".join(f'Grower {n}\t"Mas\nHaut"' for n in range(GROWERS)))
    names = {grower["id"]: grower["details"]["name"] for grower in call("growers/list")}
    assert len(names) == GROWERS
    terms = {"limit": LIMIT, "quorum": "half"}
    details = {"title": "AGM", "day": "2999-01-01", "starts_at": "18:00", "place": "", "terms": terms}
    meeting = call("meetings/plan", details=details)

    chance, ids, queue = random.Random(1), list(names), []
    for grower in chance.sample(ids, GROWERS):
        choices = [choice for choice in chance.sample(ids, 5) if choice != grower]
        call("proxies/file", id=meeting, grower_id=grower, choice_ids={"was": [], "now": choices})
        queue.append((grower, choices))

    open_doors_today(call, meeting)
    present, started = chance.sample(ids, PRESENT), time.monotonic()
    for grower in present:
        call("hall/set_present", id=meeting, grower_id=grower, is_present=True)
    print(f"A check-in took {(time.monotonic() - started) / PRESENT * 1000:.1f} ms.")

    wording = {"title": "Merger", "text": "", "majority": "two_thirds"}
    motion = call("motions/add", id=meeting, wording=wording)
    call("motions/open", id=meeting, seen=call("motions/list", id=meeting)[0])
    lines = call("motions/one", id=meeting, motion_id=motion)["roll"]["lines"]
    carriers = {line["id"]: line["carrier"] for line in lines if line.get("carrier")}
    expected = expected_carriers(queue, present)
    assert carriers == {grower: names[carrier] for grower, carrier in expected.items()}
    assert sum(line["votes"] for line in lines) == PRESENT + len(expected)

    votes, counted = PRESENT + len(expected), None
    needed = min(n for n in range(votes + 1) if 3 * n >= 2 * votes)
    for in_favor in (needed - 1, needed):
        tally = {"in_favor": in_favor, "against": 0, "abstaining": 0}
        count = {"was": counted, "now": tally}
        counted = call("motions/record_count", id=meeting, motion_id=motion, count=count)
        opened = call("motions/list", id=meeting)[0]["opened"]
        assert (opened["needed"], opened["is_adopted"]) == (needed, in_favor == needed)
        wall = call("projector/screen", id=meeting)
        assert wall["motion"] == call("motions/one", id=meeting, motion_id=motion)["motion"]
        assert wall["headcount"] == call("hall/roll", id=meeting)["headcount"]

    entries = call("journal/page", id=meeting, before=None)["entries"]
    assert [entry["recorded_by"] for entry in entries] == ["Admin"] * 50

    call("meetings/adjourn", seen=call("meetings/one", id=meeting))
    requests = call("proxies/queue", id=meeting)
    for grower, name in names.items():
        was = {"name": name, "estate": "Mas Haut"}
        call("growers/update", id=grower, details={"was": was, "now": was | {"name": f"{name} fils"}})
    assert call("proxies/queue", id=meeting) == requests


with Server():
    hold_meeting(signed_in(ADMIN_EMAIL).call)

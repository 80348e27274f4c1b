#!/usr/bin/env python3
# Asks the built program to stop, and then asks again while it's ending.
import random, signal, time
from driver import Folder, Window, ctrl_c, in_20_runs, screen_gone, theirs


def ctrl_c_and_then(second):
    folder = Folder()
    with Window(folder) as window:
        folder.write(theirs)
        window.add("Flooded cutting")
        window.wait_for(b"NOT SAVED", repaints=True)
        window.type(ctrl_c)
        time.sleep(0.001)
        window.type(second) if second == ctrl_c else window.program.send_signal(second)
        window.ending()
    assert folder.copies() == ["Flooded cutting"] and folder.review() == theirs


def closed_after_q():
    folder = Folder()
    with Window(folder) as window:
        window.type(b"aFlooded cutting\rq")
        window.wait_for(screen_gone)
        window.close()
        window.ending()
    assert folder.last_hazard() == "Flooded cutting" and folder.copies() == []


def entries(prefix, field, column_prefix, rng=random.Random(1)):
    return [
        {
            "name": f"{prefix}{i}",
            field: [f"{column_prefix}{each}" for each in rng.sample(range(i), min(i, rng.randint(0, 3)))],
        }
        for i in range(2000)
    ]


large = {
    "hazards": entries("H", "safeguards", "G"),
    "safeguards": entries("G", "relies_on", "S"),
    "supports": entries("S", "relies_on", "S"),
}


def ctrl_c_held_on_a_large_review():
    folder = Folder(large)
    with Window(folder) as window:
        window.add("Flooded cutting")
        time.sleep(0.05)
        deadline = time.monotonic() + 30
        while window.program.poll() is None:
            assert time.monotonic() < deadline, "it didn't end"
            window.type(ctrl_c)
            time.sleep(0.033)
            window.read(0)
    assert folder.last_hazard() == "Flooded cutting" and folder.copies() == []


assert all([
    in_20_runs(ctrl_c_and_then, ctrl_c),
    in_20_runs(ctrl_c_and_then, signal.SIGTERM),
    in_20_runs(ctrl_c_and_then, signal.SIGHUP),
    in_20_runs(closed_after_q),
    in_20_runs(ctrl_c_held_on_a_large_review, at_once=1),
])

#!/usr/bin/env python3
# The terminal stops taking output while OUT OF DATE shows, and never comes back. A signal still gets
# the copy made, and ends the program.
import signal
from concurrent.futures import ThreadPoolExecutor
from driver import Folder, Window, frozen, in_20_runs, paused, theirs


def stopped_while_out_of_date(stick, stop):
    folder = Folder()
    with Window(folder) as window:
        window.add("Flooded cutting")
        window.wait_until(lambda: folder.last_hazard() == "Flooded cutting")
        folder.write(theirs)
        window.wait_for(b"OUT OF DATE", repaints=True)
        stick(window)
        window.program.send_signal(stop)
        assert window.program.wait(12) == -stop
    assert folder.copies() == ["Flooded cutting"] and folder.review() == theirs


# A run spends most of its time waiting for the terminal, so they all go at once.
with ThreadPoolExecutor(4) as pool:
    groups = [
        pool.submit(in_20_runs, stopped_while_out_of_date, stick, stop, at_once=20)
        for stick in [paused, frozen]
        for stop in [signal.SIGTERM, signal.SIGHUP]
    ]
assert all(group.result() for group in groups)

#!/usr/bin/env python3
# Stops the built program by a signal while its terminal is taking no output.
import signal, termios, time
from concurrent.futures import ThreadPoolExecutor
from driver import Folder, Window, frozen, in_20_runs, paused, screen_gone, theirs


def stopped_while_out_of_date(stick, stop):
    folder = Folder()
    with Window(folder) as window:
        window.add("Flooded cutting")
        window.wait_until(lambda: folder.last_hazard() == "Flooded cutting")
        folder.write(theirs)
        window.wait_for(b"OUT OF DATE", repaints=True)
        stick(window)
        window.program.send_signal(stop)
        assert window.program.wait(12) == -stop
    assert folder.copies() == ["Flooded cutting"] and folder.review() == theirs


# If the terminal comes back in time, it's left as it was, with the message.
def resumed_after_the_copy(stick):
    folder = Folder()
    with Window(folder) as window:
        folder.write(theirs)
        window.add("Flooded cutting")
        window.wait_for(b"NOT SAVED", repaints=True)
        stick(window)
        window.type(b"4")
        time.sleep(0.1)
        window.program.terminate()
        while not folder.copies():
            assert window.program.poll() is None, "it made no copy"
            time.sleep(0.05)
        termios.tcflow(window.child, termios.TCOON)
        assert window.ending() == -signal.SIGTERM
    drawn, _, printed = window.output.partition(screen_gone)
    for mode in [b"\x1b[?2026", b"\x1b[?2004"]:  # holding a frame back, and marking pastes
        assert drawn.rindex(mode + b"l") > drawn.rindex(mode + b"h"), f"{mode} was left on"
    assert b"your version is in that folder" in printed


resumed_after_the_copy(paused)
resumed_after_the_copy(frozen)

# A run spends most of its time waiting for the terminal, so they all go at once.
with ThreadPoolExecutor(4) as pool:
    groups = [
        pool.submit(in_20_runs, stopped_while_out_of_date, stick, stop, at_once=20)
        for stick in [paused, frozen]
        for stop in [signal.SIGTERM, signal.SIGHUP]
    ]
assert all(group.result() for group in groups)

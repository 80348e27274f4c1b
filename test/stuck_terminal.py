#!/usr/bin/env python3
# Stops the built program by a signal while its terminal is taking no output.
import signal, termios, time
from windows import Folder, Window, in_20_runs, theirs


def paused(window):
    termios.tcflow(window.child, termios.TCOOFF)


# Nothing reads what these keys draw.
def frozen(window):
    for key in [b"2", b"1"] * 150:
        window.type(key)
        time.sleep(0.003)


def stopped_while_out_of_date(stick, stop):
    folder = Folder()
    with Window(folder) as window:
        window.add("Flooded cutting")
        while folder.last_hazard() != "Flooded cutting":
            window.read(0.05)
        folder.write(theirs)
        window.wait_for(b"OUT OF DATE", repaints=True)
        stick(window)
        window.program.send_signal(stop)
        assert window.program.wait(12) == -stop
    assert folder.copies() == ["Flooded cutting"] and folder.review() == theirs


# A run spends most of its time waiting for the terminal, so all 20 go at once.
assert all([
    in_20_runs(stopped_while_out_of_date, stick, stop, at_once=20)
    for stick in [paused, frozen]
    for stop in [signal.SIGTERM, signal.SIGHUP]
])

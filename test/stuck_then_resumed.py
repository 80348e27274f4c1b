#!/usr/bin/env python3
# The terminal stops taking output for a while, and then comes back.
import signal, termios, time
from driver import Folder, Window, frozen, paused, screen_gone, theirs


# If the terminal comes back in time, it's left as it was, with the message.
def resumed_after_the_copy(stick):
    folder = Folder()
    with Window(folder) as window:
        folder.write(theirs)
        window.add("Flooded cutting")
        window.wait_for(b"NOT SAVED", repaints=True)
        stick(window)
        window.type(b"4")
        time.sleep(0.1)
        window.program.terminate()
        while not folder.copies():
            assert window.program.poll() is None, "it made no copy"
            time.sleep(0.05)
        termios.tcflow(window.child, termios.TCOON)
        assert window.ending() == -signal.SIGTERM
    drawn, _, printed = window.output.partition(screen_gone)
    for mode in [b"\x1b[?2026", b"\x1b[?2004"]:  # holding a frame back, and marking pastes
        assert drawn.rindex(mode + b"l") > drawn.rindex(mode + b"h"), f"{mode} was left on"
    assert b"your version is in that folder" in printed


# A key that came meanwhile is drawn and saved, with no further key.
def resumed_after_a_change():
    folder = Folder()
    with Window(folder) as window:
        window.wait_until(lambda: not window.read(0.2))
        paused(window)
        window.type(b"m")
        time.sleep(1)
        termios.tcflow(window.child, termios.TCOON)
        window.wait_until(lambda: "1 of 3  ONE FAILURE" in window.line("Signal passed at danger"))
        window.wait_until(lambda: window.line(" 1 Hazards").endswith("Saved"))
        assert folder.review()["safeguards"][0]["out_for_maintenance"]
        window.type(b"q")
        assert window.ending() == 0 and folder.copies() == []


resumed_after_a_change()
resumed_after_the_copy(paused)
resumed_after_the_copy(frozen)

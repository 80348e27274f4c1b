#!/usr/bin/env python3
# The terminal stops taking output for a while, and then comes back.
import signal, termios, time
from driver import Folder, Window, frozen, paused, screen_gone, theirs


# If the terminal comes back in time, it's left as it was, with the message.
def resumed_after_the_copy(stick):
    folder = Folder()
    with Window(folder) as window:
        folder.write(theirs)
        window.add("Flooded cutting")
        window.wait_for(b"NOT SAVED", repaints=True)
        stick(window)
        window.type(b"4")
        time.sleep(0.1)
        window.program.terminate()
        while not folder.copies():
            assert window.program.poll() is None, "it made no copy"
            time.sleep(0.05)
        termios.tcflow(window.child, termios.TCOON)
        assert window.ending() == -signal.SIGTERM
    drawn, _, printed = window.output.partition(screen_gone)
    for mode in [b"\x1b[?2026", b"\x1b[?2004"]:  # holding a frame back, and marking pastes
        assert drawn.rindex(mode + b"l") > drawn.rindex(mode + b"h"), f"{mode} was left on"
    assert b"your version is in that folder" in printed


resumed_after_the_copy(paused)
resumed_after_the_copy(frozen)

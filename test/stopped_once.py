#!/usr/bin/env python3
# A SIGINT while OUT OF DATE shows makes a copy, names it, and puts the terminal back as it was.
import signal, termios
from driver import Folder, Window, screen_gone, theirs

folder = Folder()
with Window(folder) as window:
    window.add("Flooded cutting")
    window.wait_until(lambda: folder.last_hazard() == "Flooded cutting")
    folder.write(theirs)
    window.wait_for(b"OUT OF DATE", repaints=True)
    window.program.send_signal(signal.SIGINT)
    assert window.ending() == -signal.SIGINT
    local_modes = termios.tcgetattr(window.child)[3]
    assert local_modes & termios.ECHO and local_modes & termios.ICANON

[copy] = folder.copy_names()
assert copy.encode() in window.output.partition(screen_gone)[2]
assert folder.copies() == ["Flooded cutting"] and folder.review() == theirs

#!/usr/bin/env python3
# Stops two windows at once, each of which has a hazard of its own to keep.
from driver import Folder, Window, in_20_runs, theirs


def closed(window):
    window.close()


def terminated(window):
    window.program.terminate()


def stopped_together(stop):
    folder = Folder()
    with Window(folder) as first, Window(folder) as second:
        first.add("Fire in tunnel")
        first.wait_until(lambda: folder.last_hazard() == "Fire in tunnel")
        second.add("Flooded cutting")
        second.wait_for(b"NOT SAVED", repaints=True)
        folder.write(theirs)
        first.wait_for(b"OUT OF DATE", repaints=True)
        stop(first)
        stop(second)
        first.ending()
        second.ending()
    assert folder.copies() == ["Fire in tunnel", "Flooded cutting"] and folder.review() == theirs


assert all([in_20_runs(stopped_together, closed), in_20_runs(stopped_together, terminated)])

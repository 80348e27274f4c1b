#!/usr/bin/env python3
# A review.json that's a symbolic link opens, but is never saved through.
import os
from driver import Folder, Window, example

folder = Folder()
link = f"{folder.path}/review.json"
os.rename(link, f"{folder.path}/real.json")
os.symlink("real.json", link)
with Window(folder) as window:
    window.type(b"m")
    window.wait_for(b"NOT SAVED", repaints=True)
    window.type(b"q")
    assert window.ending() == 1

[copy] = folder.copy_names()
assert folder.review(copy)["safeguards"][0]["out_for_maintenance"]
assert os.readlink(link) == "real.json" and folder.review("real.json") == example

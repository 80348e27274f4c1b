#!/usr/bin/env python3
# Whatever the program is doing when its terminal stops taking output, a signal ends it, and my
# change is in the file or a copy. A simulated terminal can't do that, so this uses real ones.
import itertools, resource, signal, time
from concurrent.futures import ThreadPoolExecutor
from driver import Folder, Window, ctrl_c, frozen, paused, theirs

resource.setrlimit(resource.RLIMIT_CORE, (0, 0))  # SIGQUIT would leave a core file.


def typing(keys):
    return lambda window: window.type(keys)


# Each of these has the program write to the terminal in another way, or not at all.
actions = {
    "nothing": typing(b""),
    "a key": typing(b"4"),
    "a repaint": typing(b"\x0c"),
    "a resize": lambda window: window.resize(30, 100),
    "q": typing(b"q"),
    "Ctrl-C": typing(ctrl_c),
    "Ctrl-Z": typing(b"\x1a"),
}


def check(work, stick, action, stop):
    folder = Folder()
    with Window(folder) as window:
        if work == "refused":
            folder.write(theirs)
        window.add("Flooded cutting")
        window.wait_for(b"UNGUARDED", repaints=True)
        if work == "overwritten":
            window.wait_until(lambda: folder.last_hazard() == "Flooded cutting")
            folder.write(theirs)
        stick(window)
        actions[action](window)
        time.sleep(0.1)
        window.program.send_signal(stop)
        assert window.program.wait(12) == -stop
    if work == "waiting":
        assert folder.last_hazard() == "Flooded cutting" and folder.copies() == []
    else:
        assert folder.copies() == ["Flooded cutting"] and folder.review() == theirs


# Each action meets each signal, since there are seven of one and four of the other.
stops = itertools.cycle([signal.SIGTERM, signal.SIGHUP, signal.SIGINT, signal.SIGQUIT])
cases = [
    (*case, next(stops))
    for case in itertools.product(["waiting", "refused", "overwritten"], [paused, frozen], actions)
]
with ThreadPoolExecutor(len(cases)) as pool:
    runs = [pool.submit(check, *case) for case in cases]
failures = [(case, run.exception()) for case, run in zip(cases, runs) if run.exception()]
print(f"{len(cases) - len(failures)} of {len(cases)}", *failures[:5], sep="\n")
assert not failures

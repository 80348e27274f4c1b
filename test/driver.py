# Drives the built program, PROGRAM, for every Python script here. A Folder holds a review, and a
# Window runs the program on it, on a terminal of its own.
import fcntl, fnmatch, json, os, pty, re, select, signal, struct, subprocess, tempfile, termios, time
from concurrent.futures import ThreadPoolExecutor

# The program would inherit these as ignored, if this script was started in the background.
signal.signal(signal.SIGINT, signal.default_int_handler)
signal.signal(signal.SIGHUP, signal.SIG_DFL)

with open(os.path.join(os.path.dirname(__file__), "../example/review.json")) as file:
    example = json.load(file)
theirs = {**example, "hazards": example["hazards"] + [{"name": "Landslip"}]}

ctrl_c = b"\x03"
screen_gone = b"\x1b[?1049l"


class Folder:
    def __init__(self, review=example):
        self.path = tempfile.mkdtemp(dir=".")
        self.write(review)

    def write(self, review):
        with open(f"{self.path}/edited", "w") as file:
            json.dump(review, file)
        os.replace(f"{self.path}/edited", f"{self.path}/review.json")

    def review(self, name="review.json"):
        with open(f"{self.path}/{name}") as file:
            return json.load(file)

    def report(self):
        with open(f"{self.path}/weak-spots.txt", encoding="utf-8") as file:
            return file.read()

    def last_hazard(self, name="review.json"):
        return self.review(name)["hazards"][-1]["name"]

    def copy_names(self):
        return fnmatch.filter(os.listdir(self.path), "unsaved-*.json")

    # The last hazard in each copy.
    def copies(self):
        return sorted(map(self.last_hazard, self.copy_names()))


class Window:
    # The shell opens the terminal in a new session, so Ctrl-C and closing it send their signals.
    def __init__(self, folder, rows=24, columns=80):
        self.terminal, self.child = pty.openpty()
        self.resize(rows, columns)
        command = ["sh", "-c", 'exec "$0" "$1" <>"$2" >&0 2>&0']
        self.program = subprocess.Popen(
            command + [os.environ["PROGRAM"], folder.path, os.ttyname(self.child)],
            start_new_session=True,
        )
        self.output = b""

    def __enter__(self):
        self.wait_for(b"quit")
        return self

    def __exit__(self, *_):
        self.program.kill()
        self.program.wait()
        self.close()
        os.close(self.child)

    def resize(self, rows, columns):
        fcntl.ioctl(self.child, termios.TIOCSWINSZ, struct.pack("HHHH", rows, columns, 0, 0))

    def type(self, keys):
        os.write(self.terminal, keys)

    def read(self, seconds):
        is_ready = self.terminal is not None and select.select([self.terminal], [], [], seconds)[0]
        if is_ready:
            self.output += os.read(self.terminal, 65536)
        return is_ready

    # The first line of the screen that starts so. It only follows moves of the cursor and erasures,
    # and takes each character to be one cell wide.
    def line(self, start):
        rows, row, column = {}, 1, 0
        output = self.output.decode(errors="ignore")
        for numbers, command, text in re.findall(r"\x1b\[([0-?]*)([@-~])|([^\x1b]+)", output):
            if command == "H":
                row, column = map(int, numbers.split(";"))
            elif command == "J":
                rows = {}
            elif command == "K":
                rows[row] = "" if numbers == "2" else rows.get(row, "")[: column - 1]
            elif text:
                was = rows.get(row, "").ljust(column - 1)
                rows[row] = was[: column - 1] + text + was[column - 1 + len(text) :]
                column += len(text)
        return next((rows[row].rstrip() for row in sorted(rows) if rows[row].startswith(start)), "")

    # Only changed cells are drawn, so `repaints` asks for the whole screen whenever it's quiet.
    def wait_until(self, is_so, repaints=False):
        deadline = time.monotonic() + 30
        while not is_so():
            assert time.monotonic() < deadline, f"it got no further than {self.output[-500:]}"
            if not self.read(0.05) and repaints:
                self.type(b"\x0c")

    def wait_for(self, text, repaints=False):
        self.wait_until(lambda: text in self.output, repaints)

    # Types the keys, and returns how many seconds it then took to draw the text.
    def press(self, keys, text):
        start, earlier = time.monotonic(), len(self.output)
        self.type(keys)
        self.wait_until(lambda: text in self.output[earlier:])
        return time.monotonic() - start

    def add(self, hazard):
        self.type(b"a" + hazard.encode() + b"\r")

    def close(self):
        if self.terminal is not None:
            os.close(self.terminal)
            self.terminal = None

    # Reads to the end, and returns the exit code, or minus the signal that ended it.
    def ending(self):
        deadline = time.monotonic() + 30
        while self.terminal is not None and (self.read(0.01) or self.program.poll() is None):
            assert time.monotonic() < deadline, "it didn't end"
        return self.program.wait(30)


def paused(window):
    termios.tcflow(window.child, termios.TCOOFF)


# Nothing reads what these keys draw.
def frozen(window):
    for key in [b"2", b"1"] * 150:
        window.type(key)
        time.sleep(0.003)


# These cases depend on timing, so each is run 20 times.
def in_20_runs(case, *args, at_once=5):
    with ThreadPoolExecutor(at_once) as pool:
        runs = [pool.submit(case, *args) for _ in range(20)]
    failures = [run.exception() for run in runs if run.exception()]
    print(f"{case.__name__}{args}: {20 - len(failures)} of 20", *map(repr, failures[:1]))
    return not failures


# Opens the review, takes its first safeguard out, and saves the report. Returns the report, and how
# many seconds the change took. With `opened_on`, it starts on that review, and gets to the other
# one by l.
def report_without_first_safeguard(review, opened_on=None):
    folder = Folder(opened_on or review)
    with Window(folder, rows=40, columns=120) as window:
        if opened_on:
            folder.write(review)
            window.press(b"l", b"latest version.")
            window.press(b"1", b"hazards:")  # Clears the notice, or the next is drawn only in part.
        seconds = window.press(b"m", b"maintenance.")
        print(f"the change took {seconds:.3f} s")
        window.press(b"4", b"Checked")
        window.press(b"s", b"weak-spots.txt")
        window.type(b"q")
        assert window.ending() == 0
    return folder.report(), seconds

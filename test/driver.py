# Runs the built program, PROGRAM, for the scripts that try large reviews.
import fcntl, json, os, pty, select, struct, subprocess, termios, time


# Opens the review in a new folder, takes its first safeguard out, and saves the report. Returns the
# report, and how many seconds the change took. With `opened_on`, it starts on that review, and gets
# to the other one by l.
def report_without_first_safeguard(folder, review, opened_on=None):
    def write(contents):
        with open(f"{folder}/review.json", "w") as file:
            json.dump(contents, file)

    os.mkdir(folder)
    write(opened_on or review)

    terminal, child = pty.openpty()
    fcntl.ioctl(child, termios.TIOCSWINSZ, struct.pack("HHHH", 40, 120, 0, 0))
    program = subprocess.Popen([os.environ["PROGRAM"], folder], stdin=child, stdout=child, stderr=child)

    def press(keys, word):
        start, seen = time.monotonic(), b""
        os.write(terminal, keys)
        while word not in seen:
            assert select.select([terminal], [], [], 30)[0], f"it didn't show {word}: {seen[-500:]}"
            seen += os.read(terminal, 65536)
        seconds = time.monotonic() - start
        print(f"{keys}: {seconds:.3f} s")
        return seconds

    try:
        press(b"", b"quit")
        if opened_on:
            write(review)
            press(b"l", b"latest version.")
            press(b"1", b"hazards:")  # Clears the notice, or the next would be drawn only in part.
        seconds = press(b"m", b"maintenance.")
        press(b"4", b"Checked")
        press(b"s", b"weak-spots.txt")
        os.write(terminal, b"q")
        deadline = time.monotonic() + 30
        while program.poll() is None and time.monotonic() < deadline:
            if select.select([terminal], [], [], 0.05)[0]:
                os.read(terminal, 65536)
        assert program.poll() == 0
    finally:
        program.kill()

    with open(f"{folder}/weak-spots.txt", encoding="utf-8") as file:
        return file.read(), seconds

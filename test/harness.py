"""Runs the built program on a terminal of its own, for the scripts beside this file."""
import fcntl, json, os, pty, select, struct, subprocess, termios, time


def write_sheet(folder, machines, services):
    os.mkdir(folder)
    with open(f"{folder}/failover-sheet.json", "w") as file:
        json.dump({"machines": machines, "services": services}, file)


def read_plan(folder):
    with open(f"{folder}/outage-plan.txt") as file:
        return file.read()


class Terminal:
    """Opens the folder. Use it in a `with`, which ends the program whatever happens."""

    def __init__(self, folder):
        self.ours, theirs = pty.openpty()
        fcntl.ioctl(theirs, termios.TIOCSWINSZ, struct.pack("HHHH", 24, 100, 0, 0))
        self.program = subprocess.Popen([os.environ["PROGRAM"], folder], stdin=theirs, stdout=theirs)

    def __enter__(self):
        return self

    def __exit__(self, *_):
        self.program.kill()

    def press(self, keys, expected=b""):
        """Types the keys, and returns how long the program takes to draw the expected word."""
        started, drawn = time.monotonic(), b""
        os.write(self.ours, keys)
        while expected not in drawn:
            assert select.select([self.ours], [], [], 60)[0], f"it didn't show {expected}"
            drawn += os.read(self.ours, 65536)
        return time.monotonic() - started

    def go_to_first_service(self):
        """Waits for the first screen, and moves down past the three machines."""
        self.press(b"", b"quit")
        self.press(b"j" * 3)

    def quit(self):
        self.press(b"q")
        assert self.program.wait(60) == 0

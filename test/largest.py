#!/usr/bin/env python3
"""Logs the deepest hole on a pseudo-terminal, seals and ships it, and checks the lists from the outside.

With no arguments the samples are 1 m long. `largest.py 1 4` cuts every centimeter and has the most
checks, which is the largest sheet that there can be.
"""
import csv
import fcntl
import os
import pty
import select
import struct
import subprocess
import sys
import termios
import time

DEPTH_CM = 2_000_000
length_cm, block_size = map(int, sys.argv[1:] or (100, 20))
sample_count = DEPTH_CM // length_cm
bag_count = sample_count + 3 * -(-sample_count // (block_size - 3))


class Window:
    def __init__(self):
        self.keyboard, terminal = pty.openpty()
        fcntl.ioctl(terminal, termios.TIOCSWINSZ, struct.pack("4H", 24, 120, 0, 0))
        command = [os.environ["PROGRAM"], "deep"]
        self.program = subprocess.Popen(command, stdin=terminal, stdout=terminal)
        os.close(terminal)
        self.press("", "Hole")

    def press(self, keys, expected):
        began, output = time.monotonic(), b""
        os.write(self.keyboard, keys.encode())
        while expected.encode() not in output:
            assert select.select([self.keyboard], [], [], 120)[0], (expected, output)
            output += os.read(self.keyboard, 65536)
        print(f"{time.monotonic() - began:6.2f} s  {expected}")

    def quit(self):
        os.write(self.keyboard, b"q")
        try:
            while os.read(self.keyboard, 65536):
                pass
        except OSError:
            pass  # On Linux, this is how a read says that the program has closed the terminal.
        assert self.program.wait() == 0


def rows(name):
    with open(f"deep/{name}", encoding="utf-8-sig", newline="") as file:
        yield from csv.DictReader(file)


clear, end, length = "\x15", "\x1b[F", f"{length_cm / 100:.2f}"
window = Window()
preferences = "p\r" + f"{clear}{length}\r" * 3 + f"\r{clear}{block_size}\r"
window.press(preferences + "r\r20000\rGranite,+/-biotite\rz0\r20000\r\r", f"0 of {bag_count} sealed")
window.press("dy", "0 of 0 sealed")
window.press("uy", f"0 of {bag_count} sealed")
if bag_count % block_size:
    window.press(f"2{end}ah", "Held")
window.press(f"2{end}ay", f"{bag_count} of {bag_count} sealed")
window.press("w", "Wrote")
for at, waiting in enumerate(rows("dispatch-list.csv")):
    assert waiting == {"Sample": str(1001 + at)}, waiting
assert at + 1 == bag_count

window.press("x", f"{bag_count} bags will go")
window.press("Assay North\r2027-01-07\r", "Saved")
window.press("4dy", "canceled")
window.press("x\r2027-01-14\r", "Saved")
window.press("1dy", "Log (1)")
window.press("uy", "zone     ")  # This is its row, since only the cells that change are drawn.
window.press("w", "Wrote")
window.quit()

# w puts a missing sheet back, and without one the folder is refused.
window = Window()
os.remove("deep/sheet.json")
window.press("w", "Wrote")
window.quit()
os.remove("deep/sheet.json")
refused = subprocess.run([os.environ["PROGRAM"], "deep"], capture_output=True, timeout=120)
assert refused.returncode == 1 and b"sheet.json is missing" in refused.stderr, refused

assert not any(rows("dispatch-list.csv")) and not any(rows("shipment-1.csv"))
details = {"Hole": "deep", "Shipment": "2", "Laboratory": "Assay North", "Date": "2027-01-14"}
reached = "0.00"
for at, (bag, sent) in enumerate(zip(rows("cutting-list.csv"), rows("shipment-2.csv"))):
    assert sent == {**details, "Sample": bag["Bag"]} and int(bag["Bag"]) == 1001 + at, (bag, sent)
    assert bag["Shipment"] == "2", bag
    if bag["Contents"] == "core":
        assert bag["From (m)"] == reached and bag["Length (m)"] == length, bag
        assert bag["Rock"] == "Granite,+/-biotite", bag
        reached = bag["To (m)"]
assert reached == "20000.00" and at + 1 == bag_count

#!/usr/bin/env python3
"""Edits and saves large notebooks in the built program, and checks the numbers in their reports."""
import fcntl
import os
import pty
import struct
import subprocess
import termios
import time

TO_END, SAVE, QUIT = "\x1b[1;5F", "\x13", "\x11"


def report_after(name, lines, keys):
    with open(name, "w", encoding="utf-8") as file:
        file.write("\n".join(lines))

    started = time.monotonic()
    keyboard, terminal = pty.openpty()
    fcntl.ioctl(terminal, termios.TIOCSWINSZ, struct.pack("4H", 24, 80, 0, 0))
    program = subprocess.Popen([os.environ["PROGRAM"], name], stdin=terminal, stdout=terminal)
    os.close(terminal)

    screen = b""
    while b"quit" not in screen:
        screen += os.read(keyboard, 4096)

    os.write(keyboard, (keys + SAVE + QUIT).encode())
    try:
        while os.read(keyboard, 4096):
            pass
    except OSError:
        pass  # On Linux, this is how a read says that the program has closed the terminal.

    assert program.wait() == 0
    print(f"{name}: {time.monotonic() - started:.2f} s")
    with open(f"{name}.report.txt", encoding="utf-8") as file:
        return file.read()


def many_weighings():
    lines = ["", "tare = 5.0001 ± 0.0003 g"]
    for n in range(10_000):
        lines += [f"Weighing {n}.", f"gross{n} = 25.{n:04} ± 0.0004 g", f"net{n} = gross{n} - tare"]
    keys = "Doors shut, pan level." + TO_END + "\rspan = net9999 - net0"
    report = report_after("weighings.txt", lines, keys)
    assert "\nspan = 0.99990 ± 0.00057 g\n" in report, report[:300]
    assert report.count("64% from gross") == 10_000


def running_total():
    lines = ["total0 = 0 g"]
    for n in range(1, 2_501):
        lines += [f"part{n} = 1.5 ± 0.01 g", f"total{n} = total{n - 1} + part{n}"]
    report = report_after("total.txt", lines, TO_END + "\rhalf = total2500 / 2")
    assert "\nhalf = 1875.00 ± 0.25 g\n" in report, report[:300]


def one_long_formula():
    names = [f"r{n}" for n in range(10_000)]
    lines = [f"{name} = 2 ± 1" for name in names] + [f"average = mean({', '.join(names)})"]
    report = report_after("mean.txt", lines, TO_END + " * 3")
    assert "\naverage = 6.000 ± 0.030\n" in report, report[:300]
    assert "100% from 10000 minor readings" in report, report[-300:]


def long_chain_of_products():
    lines = ["rate = 1.0001 ± 0.000001", "x0 = 1"]
    lines += [f"x{n} = x{n - 1} * rate" for n in range(1, 10_001)]
    report = report_after("chain.txt", lines, TO_END + " * 10")
    assert "\nx10000 = 27.18 ± 0.27\n" in report, report[:300]


def flat_among_many_squares():
    lines = ["p = 0.5 ± 0.01", "total0 = p"]
    for n in range(1, 2_501):
        lines += [f"part{n} = 1.5 ± 0.01", f"total{n} = total{n - 1} + part{n}^2"]
    report = report_after("squares.txt", lines, TO_END + " - p^2")
    assert "\ntotal2500 = 5625.3 ± 1.5\n" in report, report[:300]
    assert report.count("Careful") == 2, report[:300]


def one_long_series():
    values = ", ".join(["100.0001", "100.0003"] * 10_000)
    lines = [f"loads = [{values}] g", "ok = loads - 100 within 0.0003"]
    report = report_after("series.txt", lines, TO_END + " g")
    assert "\n    20000 values, s = 0.00010 g\n" in report, report[-300:]
    assert "\n    PASS: 0.0002000 ± 0.0000014 g (k=2)\n" in report, report[-300:]


def many_verdicts():
    lines = []
    for n in range(5_000):
        lines += [
            f"loads{n} = [{n}.0003, {n}.0005, {n}.0001, {n}.0006, {n}.0002] g (d=0.0001)",
            f"one{n} = {n}.0012 g (like loads{n})",
            f"ok{n} = one{n} - loads{n} within 0.002 g",
        ]
    lines += [f"all = mean({', '.join(f'one{n}' for n in range(5_000))}) within 1"]
    report = report_after("verdicts.txt", lines, TO_END + " g")
    assert "\nVerdicts: 5000 passed, 1 failed, 0 undecided.\nFailed: all.\n" in report, report[:300]
    assert report.count("PASS: 0.00086 ± 0.00066 g (k=2.87)") == 5_000


def many_conversions():
    units = ["mg", "kg", "µg", "g"]
    lines = ["m0 = 100.0003 g ± 0.2 mg"]
    for n in range(1, 10_001):
        lines += [f"m{n} = m{n - 1} in {units[n % 4]}", f"ok{n} = m{n} in mg within 0.2 kg"]
    report = report_after("conversions.txt", lines, TO_END + "\rzero = m9999 - m0")
    assert "\nm10000 = 100000.30 ± 0.20 mg\n" in report, report[:300]
    assert report.count("PASS: 100000.30 ± 0.40 mg (k=2)") == 10_000
    assert report.endswith("\nzero = m9999 - m0\n    = 0 ± 0 g\n"), report[-300:]


def many_near_notes():
    lines = ["r = 5 ± 0.1 g", "a:r within x#" * 20_000 + ": r within 1 g"]
    for n in range(10_000):
        lines += ["date = 2027-01-09", f"Room within {n} degrees", f"check {n} = r within 1 g"]
    report = report_after("notes.txt", lines, TO_END + " of last week")
    assert "\n10,000 lines couldn't be worked out.\n" in report, report[:300]
    assert report.count("give this verdict a one-word name") == 10_000


many_weighings()
running_total()
one_long_formula()
long_chain_of_products()
flat_among_many_squares()
one_long_series()
many_verdicts()
many_conversions()
many_near_notes()

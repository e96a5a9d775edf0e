#!/usr/bin/env python3
"""Drives the built program on books far larger and more tangled than a department's."""
import fcntl
import os
import pty
import select
import struct
import subprocess
import termios
import time


def quantity(name):
    return f"quantity: {name}\nsymbol: {name}\nunit: m\nmeaning: A length.\n"


def formula(equation, assumes=None, unless=None):
    text = f"formula: Law\nequation: {equation}\n"
    text += f"assumes: {assumes}\n" if assumes else ""
    return text + (f"unless: {unless}\n" if unless else "")


def play(title, book, turns):
    """Types each turn's keys, and waits for the text that should follow."""
    with open("book", "w") as file:
        file.write(book)
    ours, theirs = pty.openpty()
    fcntl.ioctl(theirs, termios.TIOCSWINSZ, struct.pack("HHHH", 24, 80, 0, 0))
    child = subprocess.Popen(
        [os.environ["PROGRAM"], "book"], stdin=theirs, stdout=theirs, start_new_session=True
    )
    try:
        for keys, expected in turns:
            start, output = time.monotonic(), b""
            os.write(ours, keys.encode())
            while expected.encode() not in output:
                assert select.select([ours], [], [], 30)[0], f"no {expected!r} in {output!r}"
                output += os.read(ours, 1 << 16)
            print(f"{title}: {expected!r} after {time.monotonic() - start:.2f} s")
        os.write(ours, b"q")
        deadline = time.monotonic() + 30
        while child.poll() is None and time.monotonic() < deadline:
            if select.select([ours], [], [], 0.05)[0]:
                os.read(ours, 1 << 16)
        assert child.poll() == 0
    finally:
        child.kill()


# One long chain, written backwards, and a quantity that appears in 4,000 other formulas.
size = 1000
book = "".join(quantity(f"x{n}") + quantity(f"y{n}") for n in range(size + 1))
book += "".join(formula(f"x{n + 1} = 2 x{n}") for n in reversed(range(size)))
book += "".join(formula(f"y0 = y{n % size + 1} + {n} x{n % size}") for n in range(4 * size))
play("large", book, [
    ("", "5,000 formulas"),
    (" ", "1 usable now"),
    (f"/x{size}\r\r", "1,000 steps"),
    ("h/y0\r\r", "Appears in 4,000 formulas"),
    ("\x1b[F", "3999"),
])

# Each step has four ways that don't hold when it's hot and one that does. Only heat goes further.
book = "".join(quantity(f"x{n}") for n in range(size + 1)) + "assumption: hot\nmeaning: -\n"
for n in range(size - 1):
    book += "".join(formula(f"x{n + 1} = {way} x{n}", unless="hot") for way in range(2, 6))
    book += formula(f"x{n + 1} = 77 x{n}")
book += formula(f"x{size} = x{size - 1}", assumes="hot")
play("ruled out", book, [("", "4,996 formulas"), (f" /x{size}\r\r", "= 77")])

# Twelve steps that each need one of eleven assumptions to themselves. That's impossible, and
# finding so by search would take millions of tries.
steps, ways = 12, 11
book = "".join(quantity(f"x{n}") for n in range(steps + 1))
for step in range(steps):
    for way in range(ways):
        rivals = ", ".join(f"a{other}_{way}" for other in range(steps) if other != step)
        book += f"assumption: a{step}_{way}\nmeaning: -\nconflicts: {rivals}\n"
        book += formula(f"x{step + 1} = x{step}", f"a{step}_{way}")
play("tangled", book, [("", "132 formulas"), (f" /x{steps}\r\r", "too many others to try")])

# Numbers go down one long chain, which takes a root, a sine and an arcsine at every step.
book = "".join(quantity(f"x{n}") for n in range(size + 1))
book += "quantity: r\nsymbol: r\nunit: km\nmeaning: -\nvalue: 1\n"
book += "".join(formula(f"x{n + 1}^2 = (r sin(asin(x{n} / r)))^2") for n in range(size))
play("worked", book, [
    ("", "1,000 formulas"),
    ("=250 cm\r", "2.5 m"),
    (f"/x{size}\r\r", "−2.5 m or 2.5 m"),
])

# Constants make 4,000 checks, all of which disagree, so each is solved for each of its letters.
book = quantity("x") + quantity("z") + formula("z = 3 x")
book += "".join(quantity(f"y{n}") + f"value: {n + 1}\n" for n in range(size))
for n in range(4 * size):
    a, b, c = (f"y{(n + step) % size}" for step in range(3))
    book += formula(f"x = {a} sin({b} / {a}) + {n} {c}")
play("checked", book, [("", "4,001 formulas"), ("=-7\r", "disagrees"), ("/z\r\r", "−21 m")])

# Each step of a long chain has two values, which go together in one of two ways. 4,000 formulas
# each link two steps that are far apart, and leave w no value in either way.
book = "".join(quantity(f"x{n}") for n in range(size + 1)) + quantity("w") + "least: 0\n"
book += formula("x1^2 = x0^2") + "".join(formula(f"x{n + 1} = -x{n}") for n in range(1, size))
for n in range(4 * size):
    a = n % (size // 2) + 1
    b = a + size // 2 - 2 * (n // (size // 2) + 1)
    book += formula(f"w x0 + x{a} x{b} + 0 x{size}^2 = -x0^2")
play("objected", book, [
    ("", "5,000 formulas"),
    ("=7\r", "7 m"),
    (f"/x{size}\r\r", "no value in range"),
])

# Each step of a long chain has an input that "zeroed" fixes, by a formula that comes last. The end
# of the chain leads in 1,000 ways to each of two quantities. "zeroed" fixes one, and the other is
# fixed unless it's hot.
book = "".join(quantity(f"x{n}") + quantity(f"y{n}") for n in range(size + 1)) + quantity("z")
book += "assumption: zeroed\nmeaning: -\nassumption: hot\nmeaning: -\n"
book += "".join(formula(f"y{n} = x0") for n in range(size))
book += "".join(formula(f"x{n + 1} = x{n} + y{n}", assumes="zeroed") for n in range(size))
book += "".join(formula(f"y{n} = 0", assumes="zeroed") for n in range(size))
book += "".join(formula(f"y{size} = {n + 1} x0 x{size} / x{size}") for n in range(size))
book += "".join(formula(f"z = {n + 1} x0 x{size} / x{size}") for n in range(size))
book += formula(f"y{size} = 0", assumes="zeroed") + formula("z = 0", unless="hot")
play("fixed", book, [
    ("", "5,002 formulas"),
    ("=7\r", "7 m"),
    (f"/x{size}\r\r", f"x{size} is 7 m"),
    (f"h/y{size}\r\r", f"y{size} is 0 m"),
    ("n", "No other chain"),
    ("h/z\r\r", "z is 0 m"),
    ("n", "No other chain"),
])

# Each of 1,000 assumptions implies the next, and the last conflicts with one more. Each step of a
# long chain assumes one of them, and each is also one way to z, the strongest first.
book = "".join(quantity(f"x{n}") for n in range(size + 1)) + quantity("z")
book += "".join(f"assumption: a{n}\nmeaning: -\nimplies: a{n + 1}\n" for n in range(size - 1))
book += f"assumption: a{size - 1}\nmeaning: -\n"
book += f"assumption: odd\nmeaning: -\nconflicts: a{size - 1}\n"
book += "".join(formula(f"x{n + 1} = x{n}", assumes=f"a{n}") for n in range(size))
book += "".join(formula(f"z = {n + 1} x0", assumes=f"a{n}") for n in range(size))
play("implied", book, [
    ("", "2,000 formulas"),
    ("=7\r", "7 m"),
    (f"/x{size}\r\r", f"x{size} is 7 m"),
    ("h/z\r\r", "z is 7000 m"),
    ("h/a0\r ", "[~] a1"),
    ("/z\r\r", "z is 7 m"),
    ("h/odd\r ", "Dropped a0"),
])

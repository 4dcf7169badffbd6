#!/usr/bin/env python3
"""Runs the built program on the longest and deepest formulas, and on a very long file."""
import fcntl
import os
import pty
import select
import struct
import subprocess
import termios
import time

DOWN, RIGHT, END = "\x1b[B", "\x1b[C", "\x1b[F"
REDRAW = "\x0c"  # Without it, only the cells that have changed are sent.


def read_some(terminal):
    """Returns nothing once the program has ended."""
    assert select.select([terminal], [], [], 60)[0], "the program stopped answering"
    try:
        return os.read(terminal, 1 << 16)
    except OSError:
        return b""


def run(name, contents, steps):
    """Types each step's keys, and waits for its text."""
    with open("exercises.txt", "w") as file:
        file.write(contents)
    terminal, other_end = pty.openpty()
    fcntl.ioctl(terminal, termios.TIOCSWINSZ, struct.pack("4H", 70, 240, 0, 0))
    command = [os.environ["PROGRAM"], "exercises.txt", "--size", "1"]
    child = subprocess.Popen(
        command, stdin=other_end, stdout=other_end, stderr=other_end, env={"TERM": "xterm"}
    )
    os.close(other_end)
    try:
        output, slowest = b"", 0
        for keys, text in steps:
            started, seen = time.monotonic(), len(output)
            os.write(terminal, (keys + REDRAW if keys else "").encode())
            while text.encode() not in output[seen:]:
                more = read_some(terminal)
                assert more, f"{name}: it ended without showing {text}"
                output += more
            slowest = max(slowest, time.monotonic() - started)
        os.write(terminal, b"q")
        while more := read_some(terminal):
            output += more
        assert child.wait() == 0 and b"panic" not in output.lower(), name
        print(f"{name}: the slowest step took {slowest:.2f} s")
    finally:
        child.kill()
        os.close(terminal)


for name, formula, first_piece in [
    ("sum", "-x" * 1000, "term 1 of 1000"),
    ("product", "x" * 2000, "factor 1 of 2000"),
    ("relations", "x" + "<x" * 999, "side 1 of 1000"),
    ("parentheses", "(" * 999 + "-x" + ")" * 999, "> in parentheses"),
    ("roots", "sqrt " * 1999 + "x", "> under the root"),
    ("fractions", "x" + "/x" * 999, "> numerator"),
    ("tower", "x" + "^x" * 999, "> base"),
    ("letters", "h(" * 666 + "x" + ")" * 666, "factor 1 of 2"),
    ("squared letters", "h(" * 399 + "x" + ")²" * 399, "factor 1 of 2"),
    ("subscripts", "x" + "_x" * 999, "> name"),
    ("logarithms", "log2(" * 499 + "x" + ")" * 499, "> function"),
    ("powers", "sin^2 " * 666 + "x", "> function"),
    ("functions", "sin x " * 1000, "factor 1 of 1000"),
    ("raised powers", "sin^(" * 399 + "x" + ")x" * 399, "> function"),
    ("derivatives", "d/dx " * 499 + "x", "factor 1 of 500"),
    ("derivatives with dots", "d/dx x * " * 333 + "x", "factor 1 of 334"),
    ("squared f", "f(" * 399 + "x" + ")²" * 399, "factor 1 of 2"),
    ("orders", "d^(" * 499 + "x" + ")" * 499, "> base"),
]:
    run(name, f"Big: {formula}", [
        ("", "1 of 1"),
        ("/" + "function with " * 6 + "f(?) with trig\r", "None"),
        ("/? containing variable\r", "1 of 1"),
        ("/" + "Sin with " * 6 + "Log with cos^2 ?\r", "None"),
        ("/? containing variable\r", "1 of 1"),
        ("/" + "f(?) with ?x with " * 3 + "cos\r", "None"),
        ("/? containing variable\r", "1 of 1"),
        ("/" + "equation with " * 3 + "inequality with 0.50\r", "None"),
        ("/? containing variable\r", "1 of 1"),
        ("\r", "whole formula"),
        (DOWN, first_piece),
    ])

# These fill every line, or only just fail to fit on them.
for name, formula in [
    ("many terms", "1" + "+1" * 999),
    ("terms that just overflow", "1" + "+1" * 370),
    ("many items", "1" + ",1" * 999),
    ("many sides", "11x" + "<11x" * 665),
    ("many equations", "x=1+2" + ",x=1+2" * 332),
    ("many calls", "ln 20" + "+2 ln x ln 20" * 333),
    ("uneven terms", "1" + "-x^2+1/x-y" * 199),
]:
    run(name, f"Big: {formula}", [
        ("", "1 of 1"),
        ("\r", "whole formula"),
        ("\t", "whole formula"),
        ("\t", "whole formula"),
        (DOWN + RIGHT, " 2 of "),
    ])

# A number is one symbol, however long it is.
run("number", "Big: " + "0" * 50_000 + "7." + "0" * 50_000, [
    ("", "Space: more (1 of"),
    ("/7\r", "1 of 1: all topics, 7"),
    ("/" + "sin " * 1997 + "x/2\r", "sin(x)/2"),
    ("\x7f\x15\r\r", "whole formula, digits 1 to 40 of 100001"),
    ("w", "100001 digits"),
])

lines = (f"# Week {n // 100}\nNo. {n}: x = (-b + sqrt(b^2 - {n}c))/(2a)\n" for n in range(50_000))
run("many", "".join(lines), [
    ("", "1 of 50000"),
    ("/Log\r", "None"),
    ("/Sqrt\r", "1 of 50000"),
    ("s", "fraction containing square root (50000)"),
    ("\rt", "Week 0 (100)"),
    (f"{END}\r\r{RIGHT}n", "No. 49901 > right side > numerator"),
])

#!/usr/bin/env python3
# Checks what the calls cost, as `stet eval --cost` counts it. It reads no clock, so it gives the
# same answer on every run, however busy the machine is.

import re
import subprocess
import sys
from collections import namedtuple

Cost = namedtuple("Cost", "work heap")

scotland = r"🏴\u{e0067}\u{e0062}\u{e0073}\u{e0063}\u{e0074}\u{e007f}"

calls = {
    "clean": "invisibles.clean(text).text.size",
    "annotate": "invisibles.annotate(text).text.size",
    "search": "invisibles.search(text, [phrase]).size",
    "replace": 'invisibles.replace(text, [phrase], "*").text.size',
    "shorten": "invisibles.shorten(text, invisibles.clean(text).text.size - 1).text.size",
}


# Returns the cost of each case, which is a call's name, a phrase and a Stet expression for a text.
def measure(cases):
    lines = [
        f"fn {name}_in(text: Str, phrase: Str) -> Int {{ _ = phrase; {call} }}"
        for name, call in calls.items()
    ]
    lines += [f'{name}_in({text}, "{phrase}")' for name, phrase, text in cases]
    command = ["stet", "eval", "tests/generated.tests", "--cost", "--for", "10m"]
    ran = subprocess.run(command, input="\n".join(lines), capture_output=True, encoding="utf-8")
    counts = re.findall(r"=> \d+\n +cost: (\d+) units of work, and (\d+) bytes", ran.stdout)
    if ran.returncode != 0 or len(counts) != len(cases):
        sys.exit(f"not every case was counted:\n{ran.stdout}{ran.stderr}")
    return {case: Cost(int(work), int(heap)) for case, (work, heap) in zip(cases, counts)}


# Where nearly everything is removed, there's little left to search once the text is cleaned.
# Replacing cleans that little again.
def check_hidden_messages():
    messages = [
        ("read", r'("Please read this." + "\u{e0061}".repeat(60) + "\n").repeat(1000)'),
        ("🏴", r'"🏴" + "\u{e0061}".repeat(60_000) + "\u{e007f}"'),
        ("ab", r'"a" + "\u{fe00}\u{e0100}".repeat(30_000) + "b"'),
    ]
    names = ["clean", "search", "replace"]
    costs = measure([(name, *message) for name in names for message in messages])
    for name, most in [("search", 1.5), ("replace", 1.7)]:
        for phrase, text in messages:
            ratio = costs[name, phrase, text].work / costs["clean", phrase, text].work
            if ratio > most:
                yield f"{name} does {ratio:.2f} times the work of cleaning {text}"


# Returns each hidden character that the tests draw from, as Stet spells it.
def hidden_chars():
    with open("tests/generated.tests", encoding="utf-8") as file:
        listed = re.search(r"const hidden_chars.*?\]", file.read(), re.DOTALL)[0]
    return re.findall(r"\\u\{\w+\}", listed) or sys.exit("no hidden characters were found")


# No call does more work for each character of a long text than of a short one, whatever is hidden
# in it and whether that's kept or removed. Even one binary search for each character breaks this.
def check_growth():
    short, long = 128, 2048
    units = [scotland]
    for hidden in hidden_chars():
        units += [hidden, f"❤{hidden}", f"葛{hidden}∩{hidden}ᠠ{hidden}ب{hidden}"]

    def case(name, unit, count):
        return (name, "❤", f'"❤" + "{unit}".repeat({count})')

    pairs = [(name, unit) for name in calls for unit in units]
    costs = measure([case(*pair, count) for pair in pairs for count in [short, long]])
    for name, unit in pairs:
        before, after = (costs[case(name, unit, count)].work / count for count in [short, long])
        if after > 1.01 * before:
            yield f"{name}'s work for each {unit} grows from {before:.0f} to {after:.0f}"


# A limit is the most bytes of heap that a call may hold for each copy of a unit. A list doubles its
# room as it grows, so the limits hold only for this number of copies.
def check_memory():
    count = 20_000
    rows = [
        # A unit, a phrase, and a limit for each of `calls` in turn.
        ("a", "a", [26, 26, 137, 137, 40]),
        (r"The quick brown fox.\n", "fox", [509, 509, 975, 975, 805]),
        (r"a\u{fe00}", "a", [71, 71, 173, 173, 71]),
        (r"❤\u{fe0f}", "❤", [80, 80, 190, 190, 84]),
        (r"א\u{2067}a\u{2069}", "a", [156, 156, 310, 310, 166]),
        (scotland, scotland, [311, 311, 564, 564, 340]),
    ]
    limits = {
        (name, phrase, f'"{unit}".repeat({count})'): most
        for unit, phrase, row in rows
        for name, most in zip(calls, row, strict=True)
    }
    for (name, phrase, text), cost in measure(limits).items():
        if cost.heap > limits[name, phrase, text] * count:
            yield f"{name} holds {cost.heap / count:.1f} bytes for each copy in {text}"


problems = [*check_hidden_messages(), *check_growth(), *check_memory()]
sys.exit("\n".join(problems) or 0)

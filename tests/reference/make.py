"""Writes the .txt files beside this one, from the system's ICU. No test runs it.

ICU has properties that Stet's unicode package lacks, so these files let the tests check the lists
in standard.stet. They were made with ICU 72, which has Unicode 15.
"""

import ctypes
import ctypes.util
import pathlib
import textwrap

PROPERTIES = {
    "dual_joining": "[[:jt=D:][:jt=C:]]",
    "left_joining": "[:jt=L:]",
    "right_joining": "[:jt=R:]",
    "transparent": "[[:jt=T:]-[:M:]-[:DI:]]",
    "right_to_left": "[[[:bc=R:][:bc=AL:][:bc=AN:]]-[:Cn:]-[:DI:]]",
    "complex_context": "[[:lb=SA:]&[:L:]]",
    "virama": "[:ccc=9:]",
}

library = ctypes.util.find_library("icuuc")
icu = ctypes.CDLL(library)


def call(name, result_type, *arguments):
    function = getattr(icu, f"{name}_{library.split('.')[-1]}")
    function.restype = result_type
    return function(*arguments)


def read_set(pattern):
    """Returns the ranges and the strings of a UnicodeSet."""
    status, first, last = ctypes.c_int(), ctypes.c_int(), ctypes.c_int()
    units = ctypes.create_string_buffer(128)
    ranges, strings = [], []
    found = ctypes.c_void_p(call(
        "uset_openPattern", ctypes.c_void_p, pattern.encode("utf-16-le"), len(pattern),
        ctypes.byref(status)))
    assert status.value <= 0, pattern
    for at in range(call("uset_getItemCount", ctypes.c_int, found)):
        size = call("uset_getItem", ctypes.c_int, found, at, ctypes.byref(first),
                    ctypes.byref(last), units, 64, ctypes.byref(status))
        if size:
            strings.append(units.raw[:size * 2].decode("utf-16-le"))
        else:
            ranges.append((first.value, last.value))
    return ranges, strings


def save(name, paragraphs, width):
    text = "\n\n".join(textwrap.fill(p, width, break_on_hyphens=False) for p in paragraphs)
    pathlib.Path(__file__).with_name(name).write_text(text + "\n", encoding="utf-8")


save("properties.txt", [
    " ".join([name] + [f"{first:04x}-{last:04x}" for first, last in read_set(pattern)[0]])
    for name, pattern in PROPERTIES.items()
], 100)

# The recommended emoji that have a hidden character. One skin tone stands for all five.
HIDDEN = set("\u200d\ufe0f\U000e007f")
OTHER_TONES = set("\U0001f3fb\U0001f3fc\U0001f3fe\U0001f3ff")
emoji = [e for e in read_set("[:RGI_Emoji:]")[1] if HIDDEN & set(e) and not OTHER_TONES & set(e)]
save("emoji.txt", [" ".join(emoji)], 100)

#!/usr/bin/env python3
"""Fails if State has a public method that the proof in src/key_secrecy.stet doesn't call."""
import re
from pathlib import Path

SOURCE = Path(__file__).resolve().parent.parent / "src"

methods = {
    name
    for file in SOURCE.rglob("*.stet")
    for name in re.findall(r"^(?:pub|internal) (?:inline )?fn State\.(\w+)", file.read_text(), re.M)
}
called = set(re.findall(r"\bstate\.(\w+)\(", (SOURCE / "key_secrecy.stet").read_text()))

assert "add_gauge" in methods, "the methods of State weren't found"
assert methods <= called, f"add a case to Call for each of {sorted(methods - called)}"

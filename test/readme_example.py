#!/usr/bin/env python3
"""Runs README.md's example on the built server, and looks for each reply that its comments show."""
import re
import subprocess
from datetime import date, timedelta
from pathlib import Path

from harness import PORT, start_server

README = (Path(__file__).resolve().parent.parent / "README.md").read_text()

[example] = re.findall(r"```bash\n(.*?)```", README, re.S)
[tokens] = re.findall(r"STAFF_TOKENS=(\S+)", README)

# This uses the test's port, and gives a busy machine longer to reply.
script = re.sub("700[01]", str(PORT), example).replace("timeout 0.5", "timeout 2")

server = start_server(tokens=tokens)
try:
    output = subprocess.check_output(["bash", "-c", script + "day 0"], text=True, timeout=120)
finally:
    server.kill()

*lines, eve = output.splitlines()
assert "ERR" not in output, output
unread = iter(lines)
for comment in re.findall(r"# (?:… )?(.*)", example):
    shown = re.sub(
        r"<day (\d+)>", lambda day: str(date.fromisoformat(eve) + timedelta(int(day[1]))), comment
    )
    assert any(line.endswith(shown) for line in unread), (shown, output)

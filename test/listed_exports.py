#!/usr/bin/env python3
"""Fails if an export isn't in src/replies.stet or src/writes.stet, which the secrecy proofs go by."""
import re
import sys
from pathlib import Path

LEFT_OUT = {
    # These don't read the saved data.
    "account.is_admin", "show.zones",
    # These are only about accounts.
    "account.join", "account.sign_in", "account.change_password", "reset.send_link",
    "reset.set_password", "people.invite", "people.withdraw", "people.set_role", "people.set_disabled",
    # A round has to depend on the rankings, and the other only repeats labels.add.
    "rounds.start", "labels.start",
}

source = Path(__file__).resolve().parent.parent / "src"
lists = re.sub(r"//.*", "", (source / "replies.stet").read_text() + (source / "writes.stet").read_text())

# A query that reads the accounts too is listed by the function that does its work, as in catalog_of.
listed = set(re.findall(r"(\w+\.\w+?)(?:_of)?\(", lists))
exports = {
    f"{file.stem}.{name}"
    for file in source.rglob("*.stet")
    for name in re.findall(r"^export \w+ (\w+)", file.read_text(), re.MULTILINE)
}

assert LEFT_OUT <= exports, f"no longer exported: {sorted(LEFT_OUT - exports)}"
if missing := exports - listed - LEFT_OUT:
    sys.exit(f"The secrecy proofs don't cover {', '.join(sorted(missing))}.")

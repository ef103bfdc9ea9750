#!/usr/bin/env python3
# Runs the built command over real sockets, against the demo's servers.
import os
import pathlib
import subprocess
import sys

sys.dont_write_bytecode = True
sys.path.insert(0, str(pathlib.Path(__file__).resolve().parent.parent / "demo"))
import serve


def check(environment, label, exit_code, *lines):
    run = subprocess.run([os.environ["PROGRAM"]], input=label, env=environment, encoding="utf-8", capture_output=True)
    assert run.returncode == exit_code and set(lines) <= set(run.stdout.splitlines()), run


with serve.serving(serve.sample()) as servers:
    check(servers, "12 D?ck R*\n*ford", 0, "Deliver to: 14 Harbour Way, Ashford 4021")
    check(servers, "café row 8", 0, "Deliver to: 8 Café Row, Oxford 7300")
    check(servers, "1[7] Mill Lane\nAshford", 1, "Look again at line 1, column 3:")

# Ashford has just as many buildings as are read by default, and Oxford has one more.
buildings = [
    {"number": str(index % 50 + 1), "street": f"Mill {index // 50} Lane", "town": town, "postcode": postcode}
    for town, postcode, size in [("Ashford", "4021", 5000), ("Oxford", "7300", 5001)]
    for index in range(size)
]
with serve.serving({"buildings": buildings, "streets": []}) as servers:
    check(servers, "Ashford", 1, "No recommendation: no address clearly leads.", "  and 4990 more")
    check(servers, "Oxford", 1, "  - too many to read: town OXFORD (5001 addresses)")
    check(servers, "~20 Mill 88 Lane Oxford 7300", 1, "   1      0  20 Mill 88 Lane, Oxford 7300")

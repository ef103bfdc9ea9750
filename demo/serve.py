#!/usr/bin/env python3
"""demo/serve.py COMMAND...

Runs a command while stand-ins for both servers serve ashford.json on the loopback address.
"""
import contextlib
import http.server
import json
import os
import pathlib
import re
import subprocess
import sys
import threading
import urllib.parse

PAGE_SIZE = 100


def sample():
    return json.loads(pathlib.Path(__file__).with_name("ashford.json").read_text("utf-8"))


def matcher(pattern):
    expression = "".join({"?": ".", "*": ".*"}.get(c) or re.escape(c) for c in pattern)
    return re.compile(expression, re.IGNORECASE).fullmatch


def find_buildings(world, query):
    found = world["buildings"]
    for field in ("number", "street", "town", "postcode"):
        if field in query:
            matches = matcher(query[field])
            found = [building for building in found if matches(building[field])]
    return found


def find_streets(world, query):
    name, town, postcode = (matcher(query.get(field, "*")) for field in ("street", "town", "postcode"))
    return [
        street
        for street in world["streets"]
        if town(street["town"])
        and any(map(postcode, street["postcodes"]))
        and any(name(change.get("former_name", street["name"])) for change in street["changes"] + [{}])
    ]


def page(rows, query):
    start = int(query.get("after", 0))
    end = start + min(int(query["limit"]), PAGE_SIZE)
    return {"total": len(rows), "items": rows[start:end], "next": str(end) if end < len(rows) else None}


class Handler(http.server.BaseHTTPRequestHandler):
    protocol_version = "HTTP/1.1"
    disable_nagle_algorithm = True

    def do_GET(self):
        url = urllib.parse.urlsplit(self.path)
        query, world = dict(urllib.parse.parse_qsl(url.query)), self.server.world
        match url.path:
            case "/directory/count":
                reply = {"count": len(find_buildings(world, query))}
            case "/directory/addresses":
                reply = page(find_buildings(world, query), query)
            case "/history/streets":
                reply = page(find_streets(world, query), query)
            case _:
                return self.send_error(404)

        body = json.dumps(reply).encode()
        self.send_response(200)
        self.send_header("Content-Type", "application/json")
        self.send_header("Content-Length", str(len(body)))
        self.end_headers()
        self.wfile.write(body)

    def log_message(self, *_):
        pass


@contextlib.contextmanager
def serving(world):
    """Yields an environment whose URLs lead to servers of this world."""
    with http.server.ThreadingHTTPServer(("127.0.0.1", 0), Handler) as server:
        server.world = world
        threading.Thread(target=server.serve_forever, daemon=True).start()
        base = f"http://127.0.0.1:{server.server_port}"
        try:
            yield {**os.environ, "DIRECTORY_URL": f"{base}/directory", "HISTORY_URL": f"{base}/history"}
        finally:
            server.shutdown()


if __name__ == "__main__":
    if len(sys.argv) < 2:
        sys.exit(__doc__)
    with serving(sample()) as environment:
        sys.exit(subprocess.run(sys.argv[1:], env=environment).returncode)

"""Builds and runs README.md's examples, in a project that imports the package."""

import contextlib
import json
import os
import re
import subprocess
import tempfile
import urllib.request


def blocks_under(heading):
    """Returns the fenced blocks in one section of README.md."""
    with open("README.md") as readme:
        section = readme.read().split(f"\n## {heading}\n")[1].split("\n## ")[0]
    return re.findall(r"^```\w+\n(.*?)^```", section, re.S | re.M)


def with_serve(example, serve, imports=()):
    """Puts other code in place of an example's `serve`, and adds the imports that it lacks."""
    source, count = re.subn(r"^fn serve\(.*?^\}\n", lambda _: serve, example, flags=re.S | re.M)
    assert count == 1, "the example has no `serve`"
    lines = [f"import {module}\n" for module in imports]
    added = "".join(line for line in lines if line not in source)
    return source.replace("import settings\n", f"import settings\n{added}")


@contextlib.contextmanager
def built(source):
    with tempfile.TemporaryDirectory() as folder:
        subprocess.run(["sh", "test/support/new_importer.sh", folder], check=True)
        with open(f"{folder}/src/main.stet", "w") as main:
            main.write(source)
        subprocess.run(["stet", "build", "src/main.stet", "-o", "program"], cwd=folder, check=True)
        yield f"{folder}/program"


@contextlib.contextmanager
def running(program, log, **settings):
    """A server listens on the free PORT that `stet test` gives each script."""
    environment = os.environ | {"ROTATION": "1s"} | settings
    streams = {"stdout": subprocess.PIPE, "stderr": log}
    with subprocess.Popen(program, env=environment, text=True, **streams) as process:
        try:
            yield process
        finally:
            process.kill()


def lines_of_request(program, path):
    """Makes one request and stops the server, both cleanly. Returns the lines with pseudonyms."""
    with tempfile.TemporaryFile() as log, running(program, log) as server:
        port = server.stdout.readline().split()[1]
        urllib.request.urlopen(f"http://127.0.0.1:{port}{path}", timeout=30).close()
        server.terminate()
        assert server.wait(30) == 0
        log.seek(0)
        lines = [json.loads(line, object_pairs_hook=list) for line in log]
    return [line for line in lines if "session" in dict(line)]

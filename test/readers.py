#!/usr/bin/env python3
# No kind of reader holds the database by stalling, on either stream, and all the output arrives.
import os, pty, shutil, socket, subprocess, time, tty
from concurrent.futures import ThreadPoolExecutor

PROGRAM = os.environ["PROGRAM"]


def run(*arguments, script="", **options):
    return subprocess.run([PROGRAM, *arguments], input=script.encode(), timeout=40, **options)


def ok(*arguments, script=""):
    run(*arguments, script=script, check=True, stdout=subprocess.DEVNULL)


# Each of these returns the reader's end and the writer's.
def pipe():
    return os.pipe()


def terminal():
    reader, writer = pty.openpty()
    tty.setraw(writer)
    return reader, writer


def unix():
    return tuple(end.detach() for end in socket.socketpair())


def tcp():
    with socket.create_server(("127.0.0.1", 0)) as server:
        server.setsockopt(socket.SOL_SOCKET, socket.SO_RCVBUF, 4096)
        writer = socket.create_connection(server.getsockname())
        writer.setsockopt(socket.SOL_SOCKET, socket.SO_SNDBUF, 4096)
        return server.accept()[0].detach(), writer.detach()


def read_to_end(reader):
    pieces = []
    try:
        while piece := os.read(reader, 1 << 20):
            pieces.append(piece)
    except OSError:  # This is how a terminal ends.
        pass
    return b"".join(pieces)


# The command's output on these streams goes unread until a put has had the database. Then it has
# to have the lines that it would have had in a file.
def expect_lets_go(start, command, streams, connect):
    place = f"{start}-{command[0]}-{'-'.join(streams)}-{connect.__name__}"
    shutil.copytree(start, place)
    reader, writer = connect()
    outputs = {"stdout": subprocess.DEVNULL, "stderr": subprocess.DEVNULL}
    outputs.update({stream: writer for stream in streams})
    stalled = subprocess.Popen([PROGRAM, *command], cwd=place, **outputs)
    os.close(writer)
    try:
        first = os.read(reader, 1)
        time.sleep(0.5)
        ok("run", f"{place}/db", script="put supplies a 1")
        lines = (first + read_to_end(reader)).splitlines()
        code, expected = outcomes[start, command[0]]
        assert stalled.wait() == code, place
        if len(streams) == 1:
            assert lines == expected[streams[0]], place
        else:
            assert sorted(lines) == sorted(expected["stdout"] + expected["stderr"]), place
    finally:
        stalled.kill()
    shutil.rmtree(place)


def load(db, table, count, value):
    puts = "".join(f"t: put {table} {key:08} {value}\n" for key in range(count))
    ok("run", db, script=f"begin t\n{puts}commit t\n")


def create(start, table, files):
    ok("init", f"{start}/db")
    ok("create", f"{start}/db", "supplies")
    ok("create", f"{start}/db", table, "--files", files)


create("rows", "archive", "1")
load("rows/db", "archive", 200_000, "x" * 100)
ok("backup", "rows/db", "spare")
ok("trim", "rows/db")

# A backup of the supplies warns of each of the 1,000 files.
scans = "s" * 64
create("stranded", scans, "1000")
ok("backup", "stranded/db", "stranded/saved")
load("stranded/db", scans, 20_000, "damage me")
ok("backup", "stranded/db", "offsite")
ok("trim", "stranded/db")

# A backup of every file finds most of them damaged, one at a time.
shutil.copytree("stranded/db", "damaged/db")
for index in range(1000):
    if index % 10 != 0:
        with open(f"damaged/db/pages/{scans}.{index}", "r+b") as file:
            contents = file.read().replace(b"damage me", b"damaged!!")
            file.seek(0)
            file.write(contents)

cases = [
    ("rows", ["scan", "db", "archive"], ["stdout"]),
    ("stranded", ["backup", "db", "saved", "supplies"], ["stderr"]),
    ("damaged", ["backup", "db", "saved"], ["stderr"]),
    ("damaged", ["backup", "db", "saved"], ["stdout", "stderr"]),
]

outcomes = {}
for start, command, _ in cases[:3]:
    shutil.copytree(start, "read")
    done = run(*command, cwd="read", capture_output=True)
    printed = {"stdout": done.stdout.splitlines(), "stderr": done.stderr.splitlines()}
    assert sum(map(len, printed.values())) >= 1000
    outcomes[start, command[0]] = done.returncode, printed
    shutil.rmtree("read")

with ThreadPoolExecutor(4) as pool:
    kinds = [pipe, terminal, unix, tcp]
    for tried in [pool.submit(expect_lets_go, *case, kind) for case in cases for kind in kinds]:
        tried.result()

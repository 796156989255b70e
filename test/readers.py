#!/usr/bin/env python3
# No kind of reader holds the database by stalling, and all the output still arrives.
import os, pty, socket, subprocess, time, tty

PROGRAM = os.environ["PROGRAM"]


def run(*arguments, script=""):
    return subprocess.run(
        [PROGRAM, *arguments], input=script.encode(), capture_output=True, check=True, timeout=60
    ).stdout


def terminal():
    reader, writer = pty.openpty()
    tty.setraw(writer)
    return reader, writer


def tcp():
    with socket.create_server(("127.0.0.1", 0)) as server:
        writer = socket.create_connection(server.getsockname())
        return server.accept()[0].detach(), writer.detach()


def read_to_end(reader):
    pieces = []
    try:
        while piece := os.read(reader, 1 << 20):
            pieces.append(piece)
    except OSError:  # This is how a terminal ends.
        pass
    return b"".join(pieces)


run("init", "db")
run("create", "db", "supplies")
run("create", "db", "archive")
puts = "".join(f"t: put archive {key:08} {key:0100}\n" for key in range(200_000))
run("run", "db", script=f"begin t\n{puts}commit t\n")
rows = run("scan", "db", "archive")

for connect in [terminal, tcp]:
    reader, writer = connect()
    scan = subprocess.Popen([PROGRAM, "scan", "db", "archive"], stdout=writer)
    os.close(writer)
    try:
        time.sleep(1)
        subprocess.run([PROGRAM, "run", "db"], input=b"put supplies a 1", check=True, timeout=20)
        assert read_to_end(reader) == rows
        assert scan.wait() == 0
    finally:
        scan.kill()

#!/usr/bin/env python3
"""Resumes large transfers on the built server, with curl and across a real shutdown."""
import os
import select
import socket
import subprocess
import time
from pathlib import Path

from harness import PASSWORD, PORT, reset, run_checks, running_server, sign_in, unfinished_owners

URL = f"ftp://127.0.0.1:{PORT}"
CURL = ["curl", "-q", "--silent", "--max-time", "60", "--user", f"ann:{PASSWORD}"]
WHOLE = os.urandom(100_000_000)
HALF = len(WHOLE) // 2


def wait_for_size(path, size):
    with sign_in() as ftp:
        deadline = time.monotonic() + 60
        while ftp.size(path) != size:
            assert time.monotonic() < deadline
            time.sleep(0.01)


def upload_until_line_is_reset():
    """Stands between curl and the server as a SOCKS 4 proxy, and resets everything halfway."""
    with socket.create_server(("127.0.0.1", 0)) as line:
        proxy = f"127.0.0.1:{line.getsockname()[1]}"
        curl = subprocess.Popen(CURL + ["--noproxy", "", "--socks4", proxy, "-T", "huge", f"{URL}/inbox/huge"])
        other_end, clients, left = {}, [], HALF
        while left > 0:
            ready = select.select([line, *other_end], [], [], 60)[0][0]
            if ready is line:
                client = line.accept()[0]
                server = socket.create_connection(("127.0.0.1", int.from_bytes(client.recv(9)[2:4], "big")))
                client.sendall(b"\0\x5a" + bytes(6))
                other_end |= {client: server, server: client}
                clients.append(client)
            else:
                is_upload = ready in clients[1:]
                chunk = ready.recv(min(left, 1 << 16) if is_upload else 1 << 16)
                assert chunk
                other_end[ready].sendall(chunk)
                left -= len(chunk) if is_upload else 0
    wait_for_size("/inbox/huge", HALF - 1)
    for end in other_end:
        reset(end)
    assert curl.wait(60) != 0


def bytes_moved(direction, *arguments):
    return int(subprocess.check_output(CURL + ["--noproxy", "*", "-w", f"%{{size_{direction}}}", *arguments]))


def check_upload():
    Path("huge").write_bytes(WHOLE)
    upload_until_line_is_reset()
    assert os.listdir("data/inbox") == []
    assert bytes_moved("upload", "-C", "-", "-T", "huge", f"{URL}/inbox/huge") == HALF + 1
    [left] = os.listdir("data/inbox")
    assert open(f"data/inbox/{left}", "rb").read() == WHOLE


def check_download():
    Path("data/sh/huge").write_bytes(WHOLE)
    Path("huge").write_bytes(WHOLE[:HALF])
    assert bytes_moved("download", "-C", "-", "-O", f"{URL}/sh/huge") == HALF
    assert open("huge", "rb").read() == WHOLE


def check_far_offset():
    """Reading up to this offset would take far longer than the client waits."""
    with open("data/sh/sparse", "wb") as file:
        file.seek(1 << 40)
        file.write(b"end")
    with sign_in() as ftp:
        chunks = []
        ftp.retrbinary("RETR /sh/sparse", chunks.append, rest=1 << 40)
    assert b"".join(chunks) == b"end"


def cut_off_by_shutdown(server):
    """Leaves an unfinished upload at the longest path there is, and returns that path."""
    ftp = sign_in()
    ftp.cwd("/sh")
    for _ in range(15):
        ftp.cwd(ftp.mkd("x" * 255))
    path = f"{ftp.pwd()}/".ljust(4096, "y")
    with ftp.transfercmd(f"STOR {path}") as channel:
        channel.sendall(WHOLE[:HALF])
        server.terminate()
        assert server.wait(60) == 0
    return path


def check_restart():
    with running_server() as server:
        path = cut_off_by_shutdown(server)
    with running_server(), sign_in() as ftp:
        assert ftp.size(path) == HALF - 1
        with ftp.transfercmd(f"STOR {path}", rest=HALF - 1) as channel:
            channel.sendall(WHOLE[HALF - 1 :])
        ftp.voidresp()
        chunks = []
        ftp.retrbinary(f"RETR {path}", chunks.append, 1 << 20)
        assert b"".join(chunks) == WHOLE and unfinished_owners() == []


run_checks(check_upload, check_download, check_far_offset)
check_restart()

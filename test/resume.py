#!/usr/bin/env python3
"""Resumes large transfers on the built server, with curl and across a real shutdown. It starts in an
empty folder, with PROGRAM and PORT set."""
import ftplib
import json
import os
import select
import socket
import struct
import subprocess
import time

PROGRAM, PORT = os.environ["PROGRAM"], int(os.environ["PORT"])
PASSWORD = "correct horse battery"
URL = f"ftp://127.0.0.1:{PORT}"
CURL = ["curl", "-q", "--silent", "--max-time", "60", "--user", f"ann:{PASSWORD}"]
WHOLE = os.urandom(100_000_000)
HALF = len(WHOLE) // 2


def start_server():
    server = subprocess.Popen([PROGRAM, "--port", str(PORT)], stdout=subprocess.PIPE)
    assert server.stdout.readline().startswith(b"listening")
    return server


def sign_in():
    ftp = ftplib.FTP(timeout=60)
    ftp.connect("127.0.0.1", PORT)
    ftp.login("ann", PASSWORD)
    return ftp


def wait_for_size(path, size):
    with sign_in() as ftp:
        deadline = time.monotonic() + 60
        while ftp.size(path) != size:
            assert time.monotonic() < deadline
            time.sleep(0.01)


def upload_until_line_is_reset():
    """Stands between curl and the server as a SOCKS 4 proxy, and resets everything halfway."""
    with socket.create_server(("127.0.0.1", 0)) as line:
        proxy = f"127.0.0.1:{line.getsockname()[1]}"
        curl = subprocess.Popen(CURL + ["--noproxy", "", "--socks4", proxy, "-T", "huge", f"{URL}/in/huge"])
        other_end, clients, left = {}, [], HALF
        while left > 0:
            ready = select.select([line, *other_end], [], [], 60)[0][0]
            if ready is line:
                client = line.accept()[0]
                server = socket.create_connection(("127.0.0.1", int.from_bytes(client.recv(9)[2:4], "big")))
                client.sendall(b"\0\x5a" + bytes(6))
                other_end |= {client: server, server: client}
                clients.append(client)
            else:
                is_upload = ready in clients[1:]
                chunk = ready.recv(min(left, 1 << 16) if is_upload else 1 << 16)
                assert chunk
                other_end[ready].sendall(chunk)
                left -= len(chunk) if is_upload else 0
    wait_for_size("/in/huge", HALF - 1)
    for end in other_end:
        end.setsockopt(socket.SOL_SOCKET, socket.SO_LINGER, struct.pack("ii", 1, 0))
        end.close()
    assert curl.wait(60) != 0


def bytes_moved(direction, *arguments):
    return int(subprocess.check_output(CURL + ["--noproxy", "*", "-w", f"%{{size_{direction}}}", *arguments]))


def check_upload():
    with open("huge", "wb") as file:
        file.write(WHOLE)
    upload_until_line_is_reset()
    assert os.listdir("data/in") == []
    assert bytes_moved("upload", "-C", "-", "-T", "huge", f"{URL}/in/huge") == HALF + 1
    [left] = os.listdir("data/in")
    assert open(f"data/in/{left}", "rb").read() == WHOLE
    os.rename(f"data/in/{left}", "data/s/huge")


def check_download():
    os.truncate("huge", HALF)
    assert bytes_moved("download", "-C", "-", "-O", f"{URL}/s/huge") == HALF
    assert open("huge", "rb").read() == WHOLE


def check_far_offset():
    """Reading up to this offset would take far longer than the client waits."""
    with open("data/s/sparse", "wb") as file:
        file.seek(1 << 40)
        file.write(b"end")
    with sign_in() as ftp:
        chunks = []
        ftp.retrbinary("RETR /s/sparse", chunks.append, rest=1 << 40)
    assert b"".join(chunks) == b"end"
    os.remove("data/s/sparse")


def cut_off_by_shutdown(server):
    """Leaves an unfinished upload at the longest path there is, and returns that path."""
    ftp = sign_in()
    ftp.cwd("/s")
    for _ in range(15):
        ftp.cwd(ftp.mkd("x" * 255))
    path = f"{ftp.pwd()}/".ljust(4096, "y")
    with ftp.transfercmd(f"STOR {path}") as channel:
        channel.sendall(WHOLE[:HALF])
        server.terminate()
        assert server.wait(60) == 0
    return path


def check_after_restart(path):
    with sign_in() as ftp:
        assert ftp.size(path) == HALF - 1
        with ftp.transfercmd(f"STOR {path}", rest=HALF - 1) as channel:
            channel.sendall(WHOLE[HALF - 1 :])
        ftp.voidresp()
        chunks = []
        ftp.retrbinary(f"RETR {path}", chunks.append, 1 << 20)
        assert b"".join(chunks) == WHOLE and os.listdir("data/.uploads") == []


hashed = subprocess.check_output([PROGRAM, "hash"], input=PASSWORD + "\n", text=True).strip()
folders = [
    {"path": "/s", "folder": "s", "access": "read_write"},
    {"path": "/in", "folder": "in", "access": "drop_box"},
]
with open("partners.json", "w") as file:
    json.dump({"partners": [{"name": "ann", "password_hash": hashed, "folders": folders}]}, file)
server = start_server()
try:
    check_upload()
    check_download()
    check_far_offset()
    path = cut_off_by_shutdown(server)
    server = start_server()
    check_after_restart(path)
finally:
    server.kill()

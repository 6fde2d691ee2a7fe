#!/usr/bin/env python3
"""Drives the built server with a real FTP client, for what a simulation can't show: real sockets,
real password hashes, and size. It starts in an empty folder, with PROGRAM and PORT set."""
import calendar
import ftplib
import hashlib
import io
import json
import os
import pathlib
import socket
import struct
import subprocess
import time
from concurrent.futures import ThreadPoolExecutor

PROGRAM, PORT = os.environ["PROGRAM"], int(os.environ["PORT"])
PASSWORD = "correct horse battery"
MEGABYTE = 1 << 20


def write_config(hashed):
    partners = [
        {
            "name": name,
            "password_hash": hashed,
            "folders": [
                {"path": "/", "folder": f"home/{name}", "access": "read_write"},
                {"path": "/inbox", "folder": "inbox", "access": "drop_box"},
            ],
        }
        for name in ["ann", "bo", "cy"]
    ]
    with open("partners.json", "w") as file:
        json.dump({"partners": partners}, file)


def check_damaged_hashes(hashed):
    for damaged in [hashed[:-1], hashed[:-4], hashed[:-10], hashed + " ", "$argon2"]:
        write_config(damaged)
        ran = subprocess.run([PROGRAM, "--port", str(PORT)], capture_output=True, text=True, timeout=60)
        assert ran.returncode == 2 and ran.stdout == "" and "the partner ann " in ran.stderr
        assert not any(part in ran.stderr for part in damaged[1:].split("$"))


def fail_to_start(*flags):
    ran = subprocess.run([PROGRAM, "--port", str(PORT), *flags], capture_output=True, text=True, timeout=60)
    assert "listening" not in ran.stdout + ran.stderr
    return ran


def check_bad_options():
    ran = fail_to_start("--first-passive-port", "50010", "--last-passive-port", "50000")
    assert ran.returncode == 2 and "the passive ports aren't a range" in ran.stderr
    ran = fail_to_start("--public-address", "::1")
    assert ran.returncode == 2 and "has to be IPv4" in ran.stderr


def check_port_in_use():
    assert fail_to_start("--data", "other").returncode == 1


def check_modes():
    with sign_in("cy") as ftp:
        ftp.mkd("/d")
        for path in ["/d/a", "/inbox/o"]:
            ftp.storbinary(f"STOR {path}", io.BytesIO(b"whole"))
        with ftp.transfercmd("STOR /p") as channel:
            channel.sendall(b"half")
            channel.setsockopt(socket.SOL_SOCKET, socket.SO_LINGER, struct.pack("ii", 1, 0))
        assert code_of_refusal(ftp.voidresp) == "426"
        found = list(pathlib.Path("data").rglob("*"))
        assert {path.stat().st_mode & 0o777 for path in found if path.is_dir()} == {0o700}
        assert [path.stat().st_mode & 0o777 for path in found if path.is_file()] == [0o600] * 3
        ftp.delete("/p")
    os.remove(f"data/inbox/{os.listdir('data/inbox')[0]}")


def start_server(hashed):
    write_config(hashed)
    server = subprocess.Popen([PROGRAM, "--port", str(PORT)], stdout=subprocess.PIPE, umask=0o022)
    assert server.stdout.readline().startswith(b"listening")
    return server


def sign_in(name, password=PASSWORD):
    ftp = ftplib.FTP(timeout=60)
    ftp.connect("127.0.0.1", PORT)
    ftp.login(name, password)
    return ftp


def code_of_refusal(action):
    try:
        action()
    except ftplib.Error as refusal:
        return str(refusal)[:3]


def check_passwords():
    assert code_of_refusal(lambda: sign_in("ann", "wrong")) == "530"


def date_of(ftp, path):
    return calendar.timegm(time.strptime(ftp.sendcmd(f"MDTM {path}"), "213 %Y%m%d%H%M%S"))


def check_folder_dates(launched):
    ftp = sign_in("bo")
    started = date_of(ftp, "/inbox")
    assert int(launched) <= started <= time.time()
    os.mkdir("data/home/bo/old")
    for folder in ["home/bo", "home/bo/old", "inbox"]:
        os.utime(f"data/{folder}", (0, calendar.timegm((2024, 5, 6, 7, 8, 9))))
    lines = []
    ftp.retrlines("LIST", lines.append)
    assert lines[0].endswith(time.strftime(" %b %d %H:%M inbox", time.gmtime(started)))
    assert lines[1].endswith(" May 06  2024 old") and ftp.sendcmd("MDTM old") == "213 20240506070809"
    ftp.storbinary("STOR old/new", io.BytesIO(b"new"))
    assert date_of(ftp, "old") == int(os.stat("data/home/bo/old").st_mtime) >= int(launched)
    assert date_of(ftp, "/") == date_of(ftp, "/inbox") == started
    ftp.quit()


def check_large_file(ftp):
    block = os.urandom(MEGABYTE)
    sent, received = hashlib.sha256(), hashlib.sha256()
    with ftp.transfercmd("STOR large.tmp") as channel:
        for _ in range(128):
            channel.sendall(block)
            sent.update(block)
    ftp.voidresp()
    ftp.rename("large.tmp", "large")
    ftp.retrbinary("RETR large", received.update, MEGABYTE)
    assert sent.digest() == received.digest() and ftp.size("large") == 128 * MEGABYTE


def check_abort(ftp):
    with ftp.transfercmd("RETR large") as channel:
        channel.recv(1)
        assert ftp.abort().startswith("426")
        assert ftp.getresp().startswith("226")
    assert ftp.abort().startswith("226")
    assert ftp.pwd() == "/"


def check_client_that_dies(ftp):
    dying = sign_in("ann")
    with dying.transfercmd("STOR half") as channel:
        channel.sendall(b"half")
        dying.close()
    ftp.storbinary("STOR whole", io.BytesIO(b"whole"))
    assert ftp.nlst() == ["inbox", "large", "whole"]


def check_interrupted_script():
    def interrupt(_block):
        raise KeyboardInterrupt

    def upload():
        with sign_in("ann") as ftp:  # On the way out it closes the data connection, and quits.
            ftp.storbinary("STOR whole", io.BytesIO(bytes(400_000)), callback=interrupt)

    assert code_of_refusal(upload) == "426" and open("data/home/ann/whole").read() == "whole"


def check_abort_behind_backlog():
    for waiting in [9_000, 30_000]:
        ftp = sign_in("ann")
        with ftp.transfercmd("STOR half") as channel:
            channel.sendall(b"half")
            ftp.sock.sendall(b"NOOP\r\n" * waiting + b"ABOR\r\n")
            time.sleep(0.5)  # so that the commands arrive well before the data ends
        assert code_of_refusal(ftp.voidresp) == "426" and not os.path.exists("data/home/ann/half")
        ftp.close()


def check_links(ftp):
    os.symlink(os.path.abspath("."), "data/home/ann/door")
    os.symlink(os.path.abspath("partners.json"), "data/home/ann/window")
    for line in ["RETR window", "RETR door/partners.json", "NLST door", "STOR window", "STOR door/x"]:
        assert code_of_refusal(lambda: ftp.transfercmd(line)) == "550", line
    for line in ["MKD door/x", "DELE door/partners.json", "RNFR door/partners.json", "RNFR door"]:
        assert code_of_refusal(lambda: ftp.sendcmd(line)) == "550", line
    for name in ["door/x", "door/partners.json", "door", "window"]:
        assert code_of_refusal(lambda: ftp.rename("whole", name)) == "550", name
    assert ftp.nlst() == ["inbox", "large", "whole"]


def check_pipe(ftp):
    os.mkfifo("data/home/ann/pipe")
    for line in ["RETR pipe", "NLST pipe", "STOR pipe"]:
        assert code_of_refusal(lambda: ftp.transfercmd(line)) == "550", line
    for line in ["SIZE pipe", "DELE pipe", "MKD pipe", "RNFR pipe"]:
        assert code_of_refusal(lambda: ftp.sendcmd(line)) == "550", line
    assert code_of_refusal(lambda: ftp.rename("whole", "pipe")) == "550"
    assert ftp.nlst() == ["inbox", "large", "whole"]


def check_replacing(ftp):
    os.link("data/home/ann/large", "data/home/ann/twin")
    assert code_of_refusal(lambda: ftp.rename("twin", "large")) == "550"
    reader = sign_in("ann")
    with reader.transfercmd("RETR large") as channel, open("data/home/ann/twin", "rb") as old:
        ftp.storbinary("STOR large.tmp", io.BytesIO(b"small"))
        ftp.rename("large.tmp", "large")
        assert channel.makefile("rb").read() == old.read()
    reader.voidresp()
    assert ftp.size("large") == 5 and ftp.nlst() == ["inbox", "large", "twin", "whole"]


def check_stranger(ftp):
    address = ftp.makepasv()
    with socket.create_connection(address, 60, ("127.0.0.2", 0)) as stranger:
        with socket.create_connection(address, 60) as channel:
            ftp.sendcmd("RETR whole")
            assert channel.makefile("rb").read() == b"whole" and stranger.recv(1) == b""
    ftp.voidresp()


def check_longest_path(ftp):
    for _ in range(16):
        ftp.cwd(ftp.mkd("x" * 255))
    assert len(ftp.pwd()) == 4096 and ftp.nlst() == []
    assert code_of_refusal(lambda: ftp.mkd("y")) == "553"
    ftp.cwd("/")


def check_large_folder(ftp):
    os.mkdir("data/home/ann/many")
    for index in range(20_000):
        open(f"data/home/ann/many/{index}.csv", "w").close()
    assert len(ftp.nlst("many")) == 20_000 and len(ftp.nlst("many/1234*")) == 11


def check_many_sessions():
    sessions = [sign_in(name) for name in ["bo", "cy"] for _ in range(50)]
    assert len({session.makepasv() for session in sessions}) == 100

    def leave_order(index):
        sessions[index].storbinary("STOR inbox/order", io.BytesIO(str(index).encode()))

    with ThreadPoolExecutor(100) as pool:
        list(pool.map(leave_order, range(100)))
    left = [int(open(f"data/inbox/{name}").read()) for name in os.listdir("data/inbox")]
    assert sorted(left) == list(range(100))


hashed = subprocess.check_output([PROGRAM, "hash"], input=PASSWORD + "\n", text=True).strip()
check_damaged_hashes(hashed)
launched = time.time()
server = start_server(hashed)
try:
    check_bad_options()
    check_port_in_use()
    check_modes()
    check_passwords()
    check_folder_dates(launched)
    ann = sign_in("ann")
    check_large_file(ann)
    check_abort(ann)
    check_client_that_dies(ann)
    check_interrupted_script()
    check_abort_behind_backlog()
    check_links(ann)
    check_pipe(ann)
    check_replacing(ann)
    check_stranger(ann)
    check_longest_path(ann)
    check_large_folder(ann)
    check_many_sessions()
    server.terminate()
    assert server.wait(20) == 0
    assert [name.split("+")[0] for name in os.listdir("data/.uploads")] == ["ann"] * 2  # /half, /whole
finally:
    server.kill()

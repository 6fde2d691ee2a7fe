#!/usr/bin/env python3
"""Drives the built server with a real FTP client, for what a simulation can't show: real sockets,
real password hashes, and size."""
import calendar
import ftplib
import hashlib
import io
import os
import socket
import subprocess
import time
from concurrent.futures import ThreadPoolExecutor
from pathlib import Path

from harness import (
    COMMAND, password_hash, reset, run_checks, running_server, sign_in, unfinished_owners, write_config
)

MEGABYTE = 1 << 20
HOME = Path("data/home/ann")


def code_of_refusal(action):
    try:
        action()
    except ftplib.Error as refusal:
        return str(refusal)[:3]


def fail_to_start(*flags):
    ran = subprocess.run([*COMMAND, *flags], capture_output=True, text=True, timeout=60)
    assert ran.stdout == "" and "listening" not in ran.stderr
    return ran


def check_damaged_hashes():
    hashed = password_hash()
    for damaged in [hashed[:-1], hashed[:-4], hashed[:-10], hashed + " ", "$argon2"]:
        write_config(damaged)
        ran = fail_to_start()
        assert ran.returncode == 2 and "the partner ann " in ran.stderr
        assert not any(part in ran.stderr for part in damaged[1:].split("$"))


def check_bad_options():
    ran = fail_to_start("--first-passive-port", "50010", "--last-passive-port", "50000")
    assert ran.returncode == 2 and "the passive ports aren't a range" in ran.stderr
    ran = fail_to_start("--public-address", "::1")
    assert ran.returncode == 2 and "has to be IPv4" in ran.stderr


def check_port_in_use():
    assert fail_to_start("--data", "other").returncode == 1


def cut_off(ftp, path):
    channel = ftp.transfercmd(f"STOR {path}")
    channel.sendall(b"half")
    reset(channel)
    assert code_of_refusal(ftp.voidresp) == "426"


def discard_unfinished(path):
    """Checks that ann has just one unfinished upload on the disk, and that it's for this path."""
    deadline = time.monotonic() + 60
    while unfinished_owners() != ["ann"]:  # It's only set aside once the server has seen the break.
        assert time.monotonic() < deadline
        time.sleep(0.01)
    with sign_in() as ftp:
        ftp.delete(path)
    assert unfinished_owners() == []


def check_modes():
    """The server was started with a umask of 022."""
    ftp = sign_in()
    ftp.mkd("/d")
    for path in ["/d/a", "/inbox/o"]:
        ftp.storbinary(f"STOR {path}", io.BytesIO(b"whole"))
    cut_off(ftp, "/p")
    found = list(Path("data").rglob("*"))
    assert {path.stat().st_mode & 0o777 for path in found if path.is_dir()} == {0o700}
    assert [path.stat().st_mode & 0o777 for path in found if path.is_file()] == [0o600] * 3
    discard_unfinished("/p")


def check_passwords():
    assert code_of_refusal(lambda: sign_in("ann", "wrong")) == "530"


def date_of(ftp, path):
    return calendar.timegm(time.strptime(ftp.sendcmd(f"MDTM {path}"), "213 %Y%m%d%H%M%S"))


def check_folder_dates():
    launched = os.stat("partners.json").st_mtime  # It was written just before the start.
    ftp = sign_in("bo")
    started = date_of(ftp, "/inbox")
    assert int(launched) <= started <= time.time()
    os.mkdir("data/home/bo/old")
    for folder in ["home/bo", "home/bo/old", "inbox", "sh"]:
        os.utime(f"data/{folder}", (0, calendar.timegm((2024, 5, 6, 7, 8, 9))))
    lines = []
    ftp.retrlines("LIST", lines.append)
    assert lines[0].endswith(time.strftime(" %b %d %H:%M inbox", time.gmtime(started)))
    assert lines[1].endswith(" May 06  2024 old") and ftp.sendcmd("MDTM old") == "213 20240506070809"
    ftp.storbinary("STOR old/new", io.BytesIO(b"new"))
    assert date_of(ftp, "old") == int(os.stat("data/home/bo/old").st_mtime) >= int(launched)
    assert date_of(ftp, "/") == date_of(ftp, "/inbox") == started


def check_large_file():
    ftp = sign_in()
    block = os.urandom(MEGABYTE)
    sent, received = hashlib.sha256(), hashlib.sha256()
    with ftp.transfercmd("STOR large.tmp") as channel:
        for _ in range(128):
            channel.sendall(block)
            sent.update(block)
    ftp.voidresp()
    ftp.rename("large.tmp", "large")
    ftp.retrbinary("RETR large", received.update, MEGABYTE)
    assert sent.digest() == received.digest() and ftp.size("large") == 128 * MEGABYTE
    assert ftp.nlst() == ["inbox", "large", "sh"]


def check_abort():
    (HOME / "large").write_bytes(os.urandom(128 * MEGABYTE))
    ftp = sign_in()
    with ftp.transfercmd("RETR large") as channel:
        channel.recv(1)
        assert ftp.abort().startswith("426")
        assert ftp.getresp().startswith("226")
    assert ftp.abort().startswith("226")
    assert ftp.pwd() == "/"


def check_client_that_dies():
    ftp = sign_in()
    dying = sign_in()
    with dying.transfercmd("STOR half") as channel:
        channel.sendall(b"half")
        dying.close()
    ftp.storbinary("STOR whole", io.BytesIO(b"whole"))
    assert ftp.nlst() == ["inbox", "sh", "whole"]
    discard_unfinished("half")


def check_interrupted_script():
    (HOME / "whole").write_bytes(b"whole")

    def interrupt(_block):
        raise KeyboardInterrupt

    def upload():
        with sign_in() as ftp:  # On the way out it closes the data connection, and quits.
            ftp.storbinary("STOR whole", io.BytesIO(bytes(400_000)), callback=interrupt)

    assert code_of_refusal(upload) == "426" and open(HOME / "whole").read() == "whole"
    discard_unfinished("whole")


def check_abort_behind_backlog():
    for waiting in [9_000, 30_000]:
        ftp = sign_in()
        with ftp.transfercmd("STOR half") as channel:
            channel.sendall(b"half")
            ftp.sock.sendall(b"NOOP\r\n" * waiting + b"ABOR\r\n")
            time.sleep(0.5)  # so that the commands arrive well before the data ends
        assert code_of_refusal(ftp.voidresp) == "426" and not os.path.exists(HOME / "half")
        ftp.close()
    discard_unfinished("half")  # The second has taken the place of the first.


def check_links():
    (HOME / "whole").write_bytes(b"whole")
    ftp = sign_in()
    os.symlink(os.path.abspath("."), HOME / "door")
    os.symlink(os.path.abspath("partners.json"), HOME / "window")
    for line in ["RETR window", "RETR door/partners.json", "NLST door", "STOR window", "STOR door/x"]:
        assert code_of_refusal(lambda: ftp.transfercmd(line)) == "550", line
    for line in ["MKD door/x", "DELE door/partners.json", "RNFR door/partners.json", "RNFR door"]:
        assert code_of_refusal(lambda: ftp.sendcmd(line)) == "550", line
    for name in ["door/x", "door/partners.json", "door", "window"]:
        assert code_of_refusal(lambda: ftp.rename("whole", name)) == "550", name
    assert ftp.nlst() == ["inbox", "sh", "whole"]


def check_pipe():
    (HOME / "whole").write_bytes(b"whole")
    ftp = sign_in()
    os.mkfifo(HOME / "pipe")
    for line in ["RETR pipe", "NLST pipe", "STOR pipe"]:
        assert code_of_refusal(lambda: ftp.transfercmd(line)) == "550", line
    for line in ["SIZE pipe", "DELE pipe", "MKD pipe", "RNFR pipe"]:
        assert code_of_refusal(lambda: ftp.sendcmd(line)) == "550", line
    assert code_of_refusal(lambda: ftp.rename("whole", "pipe")) == "550"
    assert ftp.nlst() == ["inbox", "sh", "whole"]


def check_replacing():
    (HOME / "large").write_bytes(os.urandom(128 * MEGABYTE))
    ftp = sign_in()
    os.link(HOME / "large", HOME / "twin")
    assert code_of_refusal(lambda: ftp.rename("twin", "large")) == "550"
    reader = sign_in()
    with reader.transfercmd("RETR large") as channel, open(HOME / "twin", "rb") as old:
        ftp.storbinary("STOR large.tmp", io.BytesIO(b"small"))
        ftp.rename("large.tmp", "large")
        assert channel.makefile("rb").read() == old.read()
    reader.voidresp()
    assert ftp.size("large") == 5 and ftp.nlst() == ["inbox", "large", "sh", "twin"]


def check_stranger():
    (HOME / "whole").write_bytes(b"whole")
    ftp = sign_in()
    address = ftp.makepasv()
    with socket.create_connection(address, 60, ("127.0.0.2", 0)) as stranger:
        with socket.create_connection(address, 60) as channel:
            ftp.sendcmd("RETR whole")
            assert channel.makefile("rb").read() == b"whole" and stranger.recv(1) == b""
    ftp.voidresp()


def check_longest_path():
    ftp = sign_in()
    for _ in range(16):
        ftp.cwd(ftp.mkd("x" * 255))
    assert len(ftp.pwd()) == 4096 and ftp.nlst() == []
    assert code_of_refusal(lambda: ftp.mkd("y")) == "553"


def check_large_folder():
    ftp = sign_in()
    os.mkdir(HOME / "many")
    for index in range(20_000):
        open(HOME / f"many/{index}.csv", "w").close()
    assert len(ftp.nlst("many")) == 20_000 and len(ftp.nlst("many/1234*")) == 11


def check_many_sessions():
    sessions = [sign_in(name) for name in ["bo", "cy"] for _ in range(50)]
    assert len({session.makepasv() for session in sessions}) == 100

    def leave_order(index):
        sessions[index].storbinary("STOR inbox/order", io.BytesIO(str(index).encode()))

    with ThreadPoolExecutor(100) as pool:
        list(pool.map(leave_order, range(100)))
    left = [int(open(f"data/inbox/{name}").read()) for name in os.listdir("data/inbox")]
    assert sorted(left) == list(range(100))


def check_shutdown():
    """It doesn't wait for an idle session, and keeps an unfinished upload."""
    with running_server():
        idle = sign_in()
        cut_off(idle, "half")
    assert unfinished_owners() == ["ann"]


run_checks(
    check_damaged_hashes,
    check_bad_options,
    check_port_in_use,
    check_modes,
    check_passwords,
    check_folder_dates,
    check_large_file,
    check_abort,
    check_client_that_dies,
    check_interrupted_script,
    check_abort_behind_backlog,
    check_links,
    check_pipe,
    check_replacing,
    check_stranger,
    check_longest_path,
    check_large_folder,
    check_many_sessions,
)
check_shutdown()

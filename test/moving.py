#!/usr/bin/env python3
"""Moves a shared folder into bo's home while a real disk is at work in it for ann."""
import ftplib
import io
import socket
import time

from harness import run_checks, sign_in

LARGE = 500_000_000
MANY = 200_000


def unless_550(action):
    try:
        return action()
    except ftplib.error_perm as refusal:
        assert str(refusal).startswith("550")


def size_of(ftp, path):
    return unless_550(lambda: ftp.size(path))


def write_large(path):
    with open(path, "wb") as file:
        for _ in range(500):
            file.write(bytes(LARGE // 500))


def move_during(ann, bo, line, delay):
    bo.sendcmd("RNFR /sh/d")
    ann.putcmd(line)
    time.sleep(delay)
    bo.voidcmd("RNTO /d")


def check_rename_out():
    ann, bo = sign_in("ann"), sign_in("bo")
    ann.mkd("/sh/d")
    write_large("data/sh/d/f")
    ann.sendcmd("RNFR /sh/d/f")
    move_during(ann, bo, "RNTO /got", 0.01)
    size = size_of(bo, "/d/f")
    bo.storbinary("STOR /d/f", io.BytesIO(b"secret"))
    outcome = (unless_550(ann.voidresp), size_of(ann, "/got"), size)
    assert outcome in [("250 Renamed.", LARGE, None), (None, None, LARGE)], outcome
    assert open("data/home/bo/d/f").read() == "secret"


def check_rename_in():
    ann, bo = sign_in("ann"), sign_in("bo")
    ann.mkd("/sh/d")
    write_large("data/home/ann/got")
    ann.sendcmd("RNFR /got")
    move_during(ann, bo, "RNTO /sh/d/f", 0.01)
    size = size_of(bo, "/d/f")
    outcome = (unless_550(ann.voidresp), size_of(ann, "/got"), size)
    assert outcome in [("250 Renamed.", None, LARGE), (None, LARGE, None)], outcome
    assert size_of(bo, "/d/f") == size


def check_listings():
    ann, bo = sign_in("ann"), sign_in("bo")
    ann.mkd("/sh/d")
    names = sorted(f"f{index}" for index in range(MANY))
    for name in names:
        open(f"data/sh/d/{name}", "w").close()
    for verb in ["LIST", "NLST"]:
        address = ann.makepasv()
        move_during(ann, bo, f"{verb} /sh/d", 0.004)  # She hasn't opened her data connection.
        bo.storbinary("STOR /d/secret.csv", io.BytesIO(b"secret"))
        bo.storbinary("STOR /d/f999", io.BytesIO(bytes(777)))
        if unless_550(ann.getresp):
            with socket.create_connection(address, 60) as channel:
                lines = channel.makefile().read().splitlines()
            ann.voidresp()
            if verb == "LIST":
                assert [line.split()[4::4] for line in lines] == [["0", name] for name in names]
            else:
                assert lines == [f"/sh/d/{name}" for name in names]
        bo.delete("/d/secret.csv")
        bo.storbinary("STOR /d/f999", io.BytesIO(b""))
        bo.rename("/d", "/sh/d")


run_checks(check_rename_out, check_rename_in, check_listings)

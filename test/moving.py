#!/usr/bin/env python3
"""Moves a shared folder into bob's home while a real disk is at work in it for ann. It starts in an
empty folder, with PROGRAM and PORT set."""
import ftplib
import io
import json
import os
import shutil
import socket
import subprocess
import time

PROGRAM, PORT = os.environ["PROGRAM"], int(os.environ["PORT"])
PASSWORD = "correct horse battery"
LARGE = 500_000_000
MANY = 200_000


def start_server():
    hashed = subprocess.check_output([PROGRAM, "hash"], input=PASSWORD + "\n", text=True).strip()
    partners = [
        {
            "name": name,
            "password_hash": hashed,
            "folders": [
                {"path": "/", "folder": name, "access": "read_write"},
                {"path": "/sh", "folder": "sh", "access": "read_write"},
            ],
        }
        for name in ["ann", "bob"]
    ]
    with open("partners.json", "w") as file:
        json.dump({"partners": partners}, file)
    server = subprocess.Popen([PROGRAM, "--port", str(PORT)], stdout=subprocess.PIPE)
    assert server.stdout.readline().startswith(b"listening")
    return server


def sign_in(name):
    ftp = ftplib.FTP(timeout=120)
    ftp.connect("127.0.0.1", PORT)
    ftp.login(name, PASSWORD)
    return ftp


def unless_550(action):
    try:
        return action()
    except ftplib.error_perm as refusal:
        assert str(refusal).startswith("550")


def size_of(ftp, path):
    return unless_550(lambda: ftp.size(path))


def write_large(path):
    with open(path, "wb") as file:
        for _ in range(500):
            file.write(bytes(LARGE // 500))


def move_during(line, delay):
    bob.sendcmd("RNFR /sh/d")
    ann.putcmd(line)
    time.sleep(delay)
    bob.voidcmd("RNTO /d")


def check_rename_out():
    ann.mkd("/sh/d")
    write_large("data/sh/d/f")
    ann.sendcmd("RNFR /sh/d/f")
    move_during("RNTO /got", 0.01)
    size = size_of(bob, "/d/f")
    bob.storbinary("STOR /d/f", io.BytesIO(b"secret"))
    outcome = (unless_550(ann.voidresp), size_of(ann, "/got"), size)
    assert outcome in [("250 Renamed.", LARGE, None), (None, None, LARGE)], outcome
    assert open("data/bob/d/f").read() == "secret"
    shutil.rmtree("data/bob/d")
    unless_550(lambda: ann.delete("/got"))


def check_rename_in():
    ann.mkd("/sh/d")
    write_large("data/ann/got")
    ann.sendcmd("RNFR /got")
    move_during("RNTO /sh/d/f", 0.01)
    size = size_of(bob, "/d/f")
    outcome = (unless_550(ann.voidresp), size_of(ann, "/got"), size)
    assert outcome in [("250 Renamed.", None, LARGE), (None, LARGE, None)], outcome
    assert size_of(bob, "/d/f") == size
    shutil.rmtree("data/bob/d")


def check_listings():
    ann.mkd("/sh/d")
    names = sorted(f"f{index}" for index in range(MANY))
    for name in names:
        open(f"data/sh/d/{name}", "w").close()
    for verb in ["LIST", "NLST"]:
        address = ann.makepasv()
        move_during(f"{verb} /sh/d", 0.004)  # She hasn't opened her data connection.
        bob.storbinary("STOR /d/secret.csv", io.BytesIO(b"secret"))
        bob.storbinary("STOR /d/f999", io.BytesIO(bytes(777)))
        if unless_550(ann.getresp):
            with socket.create_connection(address, 60) as channel:
                lines = channel.makefile().read().splitlines()
            ann.voidresp()
            if verb == "LIST":
                assert [line.split()[4::4] for line in lines] == [["0", name] for name in names]
            else:
                assert lines == [f"/sh/d/{name}" for name in names]
        bob.delete("/d/secret.csv")
        bob.storbinary("STOR /d/f999", io.BytesIO(b""))
        bob.rename("/d", "/sh/d")


server = start_server()
try:
    ann, bob = sign_in("ann"), sign_in("bob")
    check_rename_out()
    check_rename_in()
    check_listings()
finally:
    server.kill()

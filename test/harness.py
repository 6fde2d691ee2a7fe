"""What the scripts here share. `stet test --scripts` starts each of them in an empty folder, with
PROGRAM and PORT set. This file has no #! line, so it isn't run as one."""
import contextlib
import ftplib
import functools
import json
import os
import socket
import struct
import subprocess
import tempfile

PROGRAM, PORT = os.environ["PROGRAM"], int(os.environ["PORT"])
COMMAND = [PROGRAM, "--port", str(PORT)]
PASSWORD = "correct horse battery"
TIMEOUT = 120


@functools.cache
def password_hash():
    return subprocess.check_output([PROGRAM, "hash"], input=PASSWORD + "\n", text=True).strip()


def write_config(hashed):
    """Each partner has a home, and they all share the folder /sh and the drop box /inbox."""
    partners = [
        {
            "name": name,
            "password_hash": hashed,
            "folders": [
                {"path": "/", "folder": f"home/{name}", "access": "read_write"},
                {"path": "/sh", "folder": "sh", "access": "read_write"},
                {"path": "/inbox", "folder": "inbox", "access": "drop_box"},
            ],
        }
        for name in ["ann", "bo", "cy"]
    ]
    with open("partners.json", "w") as file:
        json.dump({"partners": partners}, file)


@contextlib.contextmanager
def running_server():
    """Unless the block fails, the server then has to shut down cleanly."""
    write_config(password_hash())
    with subprocess.Popen(COMMAND, stdout=subprocess.PIPE, umask=0o022) as server:
        try:
            assert server.stdout.readline().startswith(b"listening")
            yield server
            server.terminate()
            assert server.wait(20) == 0
        finally:
            server.kill()


def run_checks(*checks):
    """Gives each check a folder and a server of its own. It has to leave no upload unfinished, so a
    draft that the server forgets is noticed."""
    top = os.getcwd()
    for check in checks:
        with tempfile.TemporaryDirectory(dir=top) as folder:
            os.chdir(folder)
            with running_server():
                check()
            assert unfinished_owners() == [], check.__name__
            os.chdir(top)


def unfinished_owners():
    return [name.split("+")[0] for name in os.listdir("data/.uploads")]


def sign_in(name="ann", password=PASSWORD):
    ftp = ftplib.FTP(timeout=TIMEOUT)
    ftp.connect("127.0.0.1", PORT)
    ftp.login(name, password)
    return ftp


def reset(connection):
    connection.setsockopt(socket.SOL_SOCKET, socket.SO_LINGER, struct.pack("ii", 1, 0))
    connection.close()

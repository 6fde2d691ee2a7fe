# Partner Folder FTP Server

A passive-mode FTP server. Each partner signs in and sees a private tree, assembled from folders that an administrator has attached at chosen paths. Some are drop boxes, where a partner can leave a file without seeing what others have left. NOTES.md has the rules and the open questions.

**It has no TLS,** so passwords and files cross the network in the clear. Use it over a VPN or a network that you trust.

## Running it
Build it with `stet build`, which writes tmp/main. Then list the partners in partners.json, and start it:

```sh
hash=$(echo 'a long password' | tmp/main hash)
cat > partners.json <<END
{"partners": [
  {"name": "acme", "password_hash": "$hash", "folders": [
    {"path": "/",           "folder": "home/acme",     "access": "read_write"},
    {"path": "/pub/prices", "folder": "shared/prices", "access": "read_only"},
    {"path": "/inbox",      "folder": "inbox",         "access": "drop_box"}
  ]}
]}
END
tmp/main --config partners.json --data data --port 2121
```

From another terminal:

```sh
curl -u 'acme:a long password' ftp://127.0.0.1:2121/
curl -u 'acme:a long password' -T SPEC.md ftp://127.0.0.1:2121/inbox/
```

- `path` is where the partner sees a folder, and `folder` is where it is below `--data`. To share one, attach it for several partners. Missing folders are created. Restart the server after you edit the file.
- A file that's left in a drop box gets a name of its own, such as `20270106093000-acme-5f0c2b7e91d4a386-SPEC.md`, with the time in UTC and the sender. Collect it from the disk, or attach that folder as `read_write` for whoever collects.
- It listens on 127.0.0.1 unless you pass `--host 0.0.0.0`. Transfers use ports 50000 to 50999, which `--first-passive-port` and `--last-passive-port` change. Behind NAT, pass `--public-address`.
- The data folder has to be on one disk, which tells upper case from lower. What the server creates is private to the user who runs it. There's no quota, so a partner who can upload can fill that disk.
- Sign-ins, transfers of files, removals and renames are logged to standard error. SIGTERM gives transfers ten seconds to finish.

The commands are USER, PASS, PWD, CWD, CDUP, PASV, EPSV, LIST, NLST, SIZE, MDTM, RETR, STOR, ABOR, DELE, MKD, RMD, RNFR, RNTO, TYPE, MODE, STRU, OPTS, ALLO, FEAT, SYST, NOOP and QUIT. LIST and NLST take `*` and `?` in the last name. Active mode, resuming and appending aren't supported.

## What's proved
- **Own tree.** A name in a resolved path is never empty, `.` or `..`, and has no slash. A path that a tree permits leads into a folder that's attached to that tree (names.stet, tree.stet).
- **Longest match.** The attachment with the longest matching path decides where a path leads and whether an action is permitted there. If it's read-only, only looking is (tree.stet).
- **Drop boxes.** By no path does a tree permit looking at or changing what's in one of its drop boxes, or changing a folder that holds one (tree.stet).
- **Renames.** A rename is only made when the last two commands that the session read were RNFR and then RNTO, and it's given their names (session.stet).

Each call that reads or changes a partner's files needs a permit for that kind of action, which only a tree can give out.

## What's only tested
- That lines are parsed and relative names resolved correctly, that each command asks the signed-in partner's tree about the right path, and that the disk is then touched only there, with no symbolic link followed.
- Sign-in, what listings show, and that a drop box's replies don't depend on what's in it.
- That an upload appears whole or not at all, even through a crash, a power cut or a full disk, and that a rename or a drop never replaces a file.
- That a passive port serves one transfer, and only the client's address.

The tests run the real server on a simulated network and disk, and compare it with a plain model (src/model.tests). test/run.py drives the built program with Python's FTP client.

# Partner Folder FTP Server

A passive-mode FTP server. Each partner signs in and sees a private tree, assembled from folders that an administrator has attached at chosen paths. Some are drop boxes, where a partner can leave a file without seeing what others have left. NOTES.md has the rules.

**It has no TLS,** so passwords and files cross the network in the clear. Use it over a VPN or a network that you trust.

**Partners who share an address aren't safe from each other,** as behind one NAT or proxy. A passive port can only tell clients apart by address, so anyone at a partner's address can scan the ports, and take their download or supply their upload. Give each partner an address of their own.

## Running it
Build it with `stet build`, which writes tmp/main. Then list the partners in partners.json, and start it:

```sh
hash=$(echo 'a long password' | tmp/main hash)
cat > partners.json <<END
{"partners": [
  {"name": "acme", "password_hash": "$hash", "folders": [
    {"path": "/",           "folder": "home/acme",     "access": "read_write"},
    {"path": "/pub/prices", "folder": "shared/prices", "access": "read_only"},
    {"path": "/inbox",      "folder": "inbox",         "access": "drop_box"}
  ]}
]}
END
tmp/main --config partners.json --data data --port 2121
```

From another terminal:

```sh
curl -u 'acme:a long password' ftp://127.0.0.1:2121/
curl -u 'acme:a long password' -T SPEC.md ftp://127.0.0.1:2121/inbox/
```

- `path` is where the partner sees a folder, and `folder` is where it is below `--data`. To share one, attach it for several partners. Missing folders are created at each start. Restart the server after you edit the file.
- The server refuses to start, with exit code 2 and the partner's name, unless each `password_hash` has the form that `hash` prints, at full length and with nothing after it. A wrong letter that leaves the form intact can't be detected, and that partner then gets a 530 for the right password.
- A file that's left in a drop box gets a name of its own, such as `20270106093000-acme-5f0c2b7e91d4a386-SPEC.md`, with the time in UTC and the sender. Collect it from the disk, or attach that folder as `read_write` for whoever collects. While the box itself isn't on the disk, uploads to it get a 550.
- It listens on 127.0.0.1 unless you pass `--host 0.0.0.0`. Transfers use ports 50000 to 50999, which `--first-passive-port` and `--last-passive-port` change. Behind NAT, pass `--public-address`.
- The data folder has to be on one disk, which tells upper case from lower. What the server creates is private to the user who runs it.
- There's no quota. A partner who can upload can fill the disk for all, and learn from the room that's left how much others have sent.
- **A client must wait for an upload's 226 before it sends QUIT.** An upload counts as broken off if its client has sent QUIT or ABOR, or hung up, by 20 ms after its end. A later QUIT or hang-up, as when a packet is lost, can't be told from a finished upload, so the part that arrived is saved as the whole file.
- Sign-ins, transfers of files, removals and renames are logged to standard error. SIGTERM gives transfers ten seconds to finish, and then the server waits until the uploads that it cut off are on the disk.

The commands are USER, PASS, PWD, CWD, CDUP, PASV, EPSV, LIST, NLST, SIZE, MDTM, REST, RETR, STOR, APPE, ABOR, DELE, MKD, RMD, RNFR, RNTO, TYPE, MODE, STRU, OPTS, ALLO, FEAT, SYST, NOOP and QUIT. LIST and NLST take `*` and `?` in the last name. RNTO replaces a file with a file in one step, so a script can upload orders.tmp and rename it to orders.csv each day. Active mode isn't supported, and APPE can't add to a finished file.

LIST and MDTM date a folder by its last change, or by that of an attached folder that it leads to if that's newer, so a new price list shows on /pub and on / too. Where there's no date to give, as for a drop box or an attached folder that's gone or out of the server's reach, they use the time that the server started, which then counts for the folders above it.

## Resuming
If a transfer breaks off, run the same command again with `-C -`:

```sh
curl -u 'acme:a long password' -C - -O ftp://127.0.0.1:2121/pub/prices/all.csv
curl -u 'acme:a long password' -C - -T orders.zip ftp://127.0.0.1:2121/inbox/orders.zip
```

In a script, `REST n` and RETR skip the first n bytes of a download. For an upload, SIZE gives the number of bytes that were kept. Send the rest with APPE, or with `REST n` and STOR.

- **The server can't tell if a file changed between attempts,** and would join the start of one version to the end of another. If it may have changed, start again without `-C -`.
- **A replacement can only be resumed under a temporary name.** While a finished file has the name, SIZE describes that file and continuing gets a 554. So upload orders.tmp, resume that if need be, and rename it to orders.csv. In a drop box any name will do.
- An unfinished upload is kept for 12 hours, at most 100 for each partner, and only its owner can tell that it's there. DELE discards it. They lie in `.uploads` in the data folder, and take up room meanwhile.
- DELE or a rename doesn't stop a transfer that's running. An upload to that name may still finish, but isn't kept if it breaks.
- An unfinished upload survives a restart. One that's running during a crash or a power cut is gone.

## What's proved
These hold for every config and every command. Most say what can't happen, and it's only tested that a fair request is carried out. The proofs assume that Stet's libraries follow no symbolic link, that what's synced to the disk lasts, and that a password is only accepted if it matches its hash.

Several rules share these gaps:

- **The proofs cover the path that's handed to the disk, and not a folder that moves while the disk is at work.** It's only tested that no partner can move it meanwhile (locks.stet). Other programs on the server aren't kept out.
- It's only tested that commands are parsed correctly, that each uses the path that the client wrote, and that the right bytes are sent and stored.

The rules:

- **Signing in.** A client reaches no file until it has signed in, and then has the tree of the partner whose password it gave. Each partner has just the hash and the folders that the config lists (talk.stet, sign_in.stet, session.stet, partners.stet). Reading the config's JSON, refusing a damaged hash, and starting the server with that config are only tested.
- **Own tree.** A path is refused unless it leads into one of the partner's attached folders, and `..` can't climb out. Nobody can have the whole data folder attached, or the folder of unfinished uploads (names.stet, tree.stet, partners.stet).
- **The disk.** A session only asks the disk for paths that its tree allows, and for `.uploads`, where uploads and new folders start. Where a partner may write, it may also look at the folder around the path, and outside a drop box a write may create that folder and those above it. A file that's left in a drop box goes directly in that box (storage.stet, talk.stet).
- **Longest match.** The attachment with the longest matching path decides where a path leads, what's allowed there, and what's seen. A folder holds just the folders that lead to attachments, and the other names that were read from the disk there (tree.stet, view.stet). Reading those names, sizes and times, and turning them into a sorted listing, are only tested.
- **Patterns.** A listing with `*` or `?` in its last name selects just the matching entries of that folder, whatever else is there (listing.stet). Which names match is only tested.
- **Folders' dates.** A folder that's attached, or leads to one that is, gets the newest of its own date and those of the attached folders that it leads to. So while the disk stays the same, it's never dated earlier than one of those. No date is read from a drop box, and the start time is only used for want of a date (folder_dates.stet, listing.stet). Reading the times, and that LIST and MDTM agree, are only tested.
- **Read-only.** Nothing can be changed through a read-only attachment (tree.stet, storage.stet).
- **Drop boxes.** No path lets a partner look at or change what's in one of their drop boxes, or move or remove a folder that holds one. A listing never shows them a box's real date, and leaving a file never replaces one or makes a folder (tree.stet, view.stet, storage.stet). It's only tested that each file gets a new name, and that no reply gives away what's in a box.
- **Renames.** A rename is only made when the last two commands were RNFR and then RNTO, and no line can pass between them unnoticed (session.stet, control.stet). Skipping a line that's too long, and reading an ABOR, which may lack the end of its line, are only tested.
- **What a rename replaces.** A rename needs the right to write at both paths, and is only confirmed once it would survive a power cut. It only replaces anything after it has seen an ordinary file at the source, and a different one or nothing at the destination (storage.stet). It's only tested that other sessions can't put a folder there between that look and the move, and that a crash leaves the old file or the new. Other programs on the server aren't kept out.
- **Attached folders stay.** No partner can remove or rename a folder that's attached for anyone, or a folder above one (storage.stet, partners.stet).
- **Uploads.** An upload only gets its name after its data connection was closed and not reset, every write succeeded, a check found no ABOR, QUIT or hang-up, and the file was synced. It's only confirmed once that name would survive a power cut. After a hang-up is seen, that session never gives a file a name (session.stet, transfer.stet). That the check notices each ABOR, QUIT and hang-up is only tested. **This doesn't prove that the file is whole.** If a client closes the data connection early and stays for 20 ms without an ABOR or a QUIT, the part is saved as the whole file.
- **Unfinished uploads.** A session only looks them up under its own partner's name, and changing the record of one leaves the others alone. The record refuses an offset beyond the bytes kept, and a resumed file is first cut to its offset. One is only marked to outlast a restart once it's synced, and loses that mark before it's cut. A plain STOR first discards the earlier one (session.stet, ledger.stet, storage/unfinished.stet). The rest is only tested: that commands use the record correctly, even at the same time, that it matches the disk, that a resumed file has exactly the right bytes, that no reply tells of another partner's, and the limits of 12 hours and 100 uploads.
- **Passive ports.** A transfer only uses a connection from the address of the session that opened the port. LIST, NLST, RETR, STOR and APPE use up the port and the REST offset, however they end (passive.stet, session.stet). That a malformed one does so too is only tested.

## How the rest is tested
The tests run the real server on a simulated network and disk.

- **A plain model** (src/model/) runs the same commands as the server, on one fixed config and on random ones, some of which lose attached folders along the way. After each command, the outcome and every file and folder in the server's own folder have to agree. So do the bytes of the unfinished uploads, in runs that cut off and continue many. It also lists every short pattern, in a folder where each of them is a name too. On random configs with random dates and some folders removed, MDTM and LIST have to give every folder the model's date. When the server is denied a folder, every listing outside it still has to have the model's names and dates.
- **Two worlds** (src/secrecy.tests) differ only in what's in a partner's drop boxes, and in another partner's unfinished uploads there and in a shared folder. On eight random configs, every command is tried in and around each of that partner's attachments, and has to get the same bytes in both. Nothing checks how long a reply takes, and a partner who fills the disk could learn how much room was left.
- **Faults and races.** Uploads and renames go through crashes, power cuts and a full disk, and uploads through resets. So do continuing, replacing and discarding an unfinished upload, and several sessions continue one at once (src/storage/unfinished.tests). Sessions upload, rename and ask for ports at the same time. Each pair of twelve changes to a shared folder is made at once, and has to end as it does in the model in one order or the other. Folders are made and moved while a rename waits for a slow disk, and every command that takes a path runs there while another partner moves its folder into their home (src/slow_disk.tests). Each kind of upload is given up by QUIT, ABOR or a hang-up, before and just after its end (src/transfer.tests).
- **Examples** cover parsing, commands that arrive in pieces, damaged hashes, sign-in, the slowing of wrong guesses, time limits, listings, folders' dates, symbolic links and strangers at a passive port.
- **test/run.py** drives the built program with Python's FTP client, for real sockets, hashes, links, pipes, dates and sizes. **test/resume.py** resumes 100 MB with curl, and across a shutdown. **test/moving.py** moves a shared folder during a rename of 500 MB, and a listing of 200,000 files.

# Partner Folder FTP Server

This is a passive-mode FTP server for a firm that trades files with partners whose scripts only speak FTP. Each partner signs in and sees a private tree, which is assembled from folders that an administrator has attached at chosen paths. A folder can be attached for reading, for writing, or as a drop box, where a partner can leave a file without seeing what others have left.

**It has no TLS, so use it only over a VPN or a network that you trust.** Read its [limits](#limits) before you rely on it.

## Running it
In the project's folder, build the server, list the partners in partners.json, and start it:

```sh
stet build
hash=$(echo 'a long password' | tmp/main hash)
cat > partners.json <<END
{"partners": [
  {"name": "acme", "password_hash": "$hash", "folders": [
    {"path": "/",           "folder": "home/acme",     "access": "read_write"},
    {"path": "/pub/prices", "folder": "shared/prices", "access": "read_only"},
    {"path": "/inbox",      "folder": "inbox",         "access": "drop_box"}
  ]}
]}
END
tmp/main --config partners.json --data data --port 2121
```

In another terminal, in the same folder, publish a price list. Then, as the partner acme, list the tree, download that file, and leave an order in the drop box:

```sh
echo 'tea,2.50' > data/shared/prices/all.csv
echo 'tea,40' > tmp/order.csv
curl -u 'acme:a long password' ftp://127.0.0.1:2121/
curl -u 'acme:a long password' ftp://127.0.0.1:2121/pub/prices/all.csv
curl -u 'acme:a long password' -T tmp/order.csv ftp://127.0.0.1:2121/inbox/
ls data/inbox
```

The order is there under a name such as `20270106093000-acme-5f0c2b7e91d4a386-order.csv`. The label in front has the time in UTC, the sender and a random number. Collect such files from the disk, or attach that folder as `read_write` for whoever collects them.

### For the administrator
- In the config, `path` is where the partner sees a folder, and `folder` is where it is below `--data`. To share a folder, attach it for several partners. Restart the server after you edit the file.
- Missing folders are created at each start. If a drop box goes missing after that, uploads to it get a 550 until it's back.
- The server refuses to start, with exit code 2 and the partner's name, unless each `password_hash` has the form that `hash` prints, at full length and with nothing after it.
- It listens on 127.0.0.1 unless you pass `--host 0.0.0.0`. Transfers use ports 50000 to 50999, which `--first-passive-port` and `--last-passive-port` change. Behind NAT, pass `--public-address`.
- The files and folders that it creates are private to the user who runs it.
- It logs sign-ins, transfers of files, removals and renames to standard error.
- SIGTERM gives transfers ten seconds to finish. The server then waits until the uploads that it cut off are on the disk.

### For a partner's script
The commands are USER, PASS, PWD, CWD, CDUP, PASV, EPSV, LIST, NLST, SIZE, MDTM, REST, RETR, STOR, APPE, ABOR, DELE, MKD, RMD, RNFR, RNTO, TYPE, MODE, STRU, OPTS, ALLO, FEAT, SYST, NOOP and QUIT. The old names XPWD, XCWD, XCUP, XMKD and XRMD work too. LIST and NLST take `*` and `?` in the last name. RNTO replaces a file with a file in one step, so a script can upload orders.tmp and rename it to orders.csv each day.

LIST and MDTM date a folder by its last change, or by that of an attached folder that it leads to if that's newer. So a new price list shows on /pub and on / too. Where there's no date to give, as for a drop box or an attached folder that's gone or out of the server's reach, they use the time that the server started, which then counts for the folders above it.

NOTES.md has the finer rules.

## Resuming
If a transfer breaks off, run it again with `-C -`. In these examples, the first `curl` is slowed down and gives up after a second, the second one finishes the job, and `cmp` finds no difference. This one resumes a download:

```sh
head -c 50000000 /dev/urandom > data/shared/prices/history.zip
curl -u 'acme:a long password' --limit-rate 1M --max-time 1 -o tmp/history.zip ftp://127.0.0.1:2121/pub/prices/history.zip
curl -u 'acme:a long password' -C - -o tmp/history.zip ftp://127.0.0.1:2121/pub/prices/history.zip
cmp tmp/history.zip data/shared/prices/history.zip
```

This one resumes an upload:

```sh
head -c 50000000 /dev/urandom > tmp/orders.zip
curl -u 'acme:a long password' --limit-rate 1M --max-time 1 -T tmp/orders.zip ftp://127.0.0.1:2121/inbox/
curl -u 'acme:a long password' -C - -T tmp/orders.zip ftp://127.0.0.1:2121/inbox/
cmp tmp/orders.zip data/inbox/*-orders.zip
```

In a script, `REST n` and RETR skip the first n bytes of a download. An upload that breaks off is kept as an *unfinished upload*, and SIZE tells its owner how many bytes were kept. Send the rest with APPE, or with `REST n` and STOR, or discard it with DELE. Unfinished uploads lie in `.uploads` in the data folder, and survive a restart.

## Limits

### Security
- There's no TLS, so passwords and files cross the network in the clear.
- Partners who share an address, as behind one NAT or proxy, aren't safe from each other. A passive port can only tell clients apart by address, so anyone at a partner's address can scan the ports, and take their download or supply their upload. Give each partner an address of their own.
- There's no quota. A partner who can upload can fill the disk for all, and learn from the room that's left how much others have sent.
- A passive port that's never used stays open for as long as its session does, so one partner can hold all of a range of 50 ports or fewer.
- A wrong letter in a `password_hash` can't be detected if the form is intact. That partner then gets a 530 for the right password.
- The data folder has to be on one disk, which tells upper case from lower. The server doesn't guard against other programs that move things in it while a command is at work.

### Transfers
- Active mode isn't supported, and APPE can't add to a finished file.
- **A client must wait for an upload's 226 before it sends QUIT.** FTP only marks an upload's end by closing the data connection. So an upload counts as broken off if its client has sent QUIT or ABOR, or hung up, by 20 ms after that. If this comes any later, as when a packet is lost, the part that arrived is saved as the whole file.
- The server leaves bytes alone in `TYPE A`, but a client in text mode may convert them. So forgetting `binary` can spoil a file.
- A 451 doesn't mean that nothing happened. If the disk fails at the last step of a STOR, an RNTO or an MKD, the change may have been made, so a script that tries again could leave a file in a drop box twice.
- If another partner removes or moves a folder during an upload to it, that upload gets a 550, and there's nothing to resume.

### Resuming
- The server can't tell if a file changed between attempts, and would join the start of one version to the end of another. If it may have changed, start again without `-C -`.
- `curl -C -` exits with 0 and delivers nothing if the finished file, or the bytes kept, are at least as long as the file being sent.
- A replacement can only be resumed under a temporary name. While a finished file has the name, SIZE describes that file, and continuing gets a 554. So upload orders.tmp, resume that if need be, and rename it to orders.csv. In a drop box any name will do.
- An unfinished upload is kept for 12 hours, and takes up room meanwhile. A partner has at most 100.
- An upload that's running during a crash or a power cut is gone. So is one that fills the disk, along with any bytes kept from before.
- If an upload began over a read-only file that was then removed, resuming it gets a 451 and loses the bytes kept.
- In a folder that the server may write to but not read, resuming gets a 451.

### Names, listings and sessions
- A name is UTF-8, and has at most 255 bytes, counting a drop box's label. A path has at most 4,096 bytes.
- A name can't have a backslash or an ASCII control character. It may have the control characters from U+0080 to U+009F.
- LIST and NLST ignore flags such as `-la`. So `NLST -old` lists the whole folder, and a file of that name has to be listed as `./-old`.
- A script that polls a folder's date can miss a file that arrives in the same second as the last change. One attached folder with a date in the future also hides changes from the folders above it. And the first upload to a folder such as /pub, which only led to attached ones, moves its date even if the upload breaks off.
- A partner has at most 50 sessions at once. A client may be silent for a minute before it signs in, and for five minutes afterward, not counting transfers.

## What's proved
Stet's prover checks the rules below for every config and every command, from claims in the files that are named. Most of them say what can't happen. The proofs assume that Stet's libraries follow no symbolic link, that what's synced to the disk lasts, and that a password is only accepted if it matches its hash.

- **Signing in.** A client reaches no file until it has signed in, and then has the tree of the partner whose password it gave. Each partner has just the hash and the folders that were read from the config. (talk.stet, sign_in.stet, session.stet, partners.stet)
- **A partner's own tree.** A path is refused unless it leads into one of the partner's attached folders, and `..` can't climb out. Nobody can have the whole data folder attached, or `.uploads`. (names.stet, tree.stet, partners.stet)
- **The disk.** A session only asks the disk about `.uploads` and the paths that its tree allows. Where a partner may write, it may also look at the folder around the path. Outside a drop box, it may create that folder and those above it. (talk.stet, storage.stet, storage/)
- **The longest match.** The attached folder with the longest matching path decides where a path leads, what's allowed there, and what's seen. A folder shows just the folders that are attached in it or lead to attached ones, and the other names that were read from the disk there. (tree.stet, view.stet)
- **Patterns.** A listing with `*` or `?` in its last name selects just the entries of that folder that the pattern matcher accepts, whatever else is there. (listing.stet)
- **Folders' dates.** A folder that's attached, or leads to one that is, gets the newest of its own date and those of the attached folders that it leads to. So while the disk stays the same, it's never dated earlier than one of those. The server's start time is only used for want of a date. (folder_dates.stet, listing.stet)
- **Read-only folders.** Nothing can be changed through a folder that's attached for reading only. (tree.stet, storage/)
- **Drop boxes.** No path lets a partner look at or change what's in one of their drop boxes, or move or remove a folder that holds one. They're never shown a box's real date. A file that's left goes directly in its box, and never replaces one or makes a folder. (tree.stet, view.stet, folder_dates.stet, storage/uploads.stet)
- **Renames.** A rename is only made when the last two commands were RNFR and then RNTO, and the partner may write at both paths. It only replaces anything after it has seen an ordinary file at the source, and a different one or nothing at the destination. It's only confirmed once it would survive a power cut. (session.stet, control.stet, storage/renames.stet)
- **Attached folders stay.** No partner can remove or rename a folder that's attached for anyone, or a folder above one. (partners.stet, storage.stet, storage/)
- **Uploads.** An upload only gets its name after its data connection was closed and not reset, every write succeeded, a check found no ABOR, QUIT or hang-up, and the file was synced. It's only confirmed once that name would survive a power cut. A session that has seen its client hang up never gives a file a name. This doesn't prove that the client sent the whole file, as the limits explain. (session.stet, transfer.stet)
- **Unfinished uploads.** The server keeps a list of them in memory. A session only looks in that list under its own partner's name, and changing one entry leaves the others alone. The list refuses an offset beyond the bytes kept, and a resumed file is first cut to its offset. A plain STOR first discards the earlier upload. (session.stet, ledger.stet, storage/unfinished.stet)
- **Restarts.** An unfinished upload's file is given a special name, to tell the next start to keep it. It only gets that name once it's synced, and it loses the name before it's cut to an offset. (storage/unfinished.stet)
- **Passive ports.** A transfer only uses a connection from the address of the session that opened the port. A well-formed LIST, NLST, RETR, STOR or APPE uses up the port and the REST offset, however it ends. (passive.stet, session.stet)

## What's only tested
- A fair request is carried out. Commands are parsed correctly, each uses the path that the client wrote, and the right bytes are sent and stored.
- No partner can move a folder while the disk is at work in it for another. The proofs only cover the path that's handed to the disk.
- The config's JSON is read correctly, a damaged hash is refused, and the server starts with that config.
- Names, sizes and times are read correctly and made into a sorted listing. A pattern matches the right names, and LIST and MDTM agree on dates.
- Each file in a drop box gets a new name. No reply gives away what's in a box, or tells of another partner's unfinished upload.
- A line that's too long, or an ABOR without the end of its line, counts as one command between RNFR and RNTO. A malformed transfer command uses up the port and the offset.
- No other session can put a folder in the way between a rename's look and its move, and a crash leaves the old file or the new.
- The check at an upload's end notices each ABOR, QUIT and hang-up.
- The list of unfinished uploads matches the disk, across restarts too, and commands use it correctly, even at the same time. A resumed file has exactly the right bytes, and the limits of 12 hours and 100 uploads are kept.

Most tests run the real server on a simulated network and disk:

- **A plain model** (src/model/) runs the same commands as the server, on one fixed config and on random ones. After each command, the outcome, every file and folder, and the bytes of the unfinished uploads have to agree. The model also checks every short pattern, and every folder's date while some are missing or denied to the server.
- **Two worlds** (src/secrecy.tests) differ only in what's in a partner's drop boxes, and in another partner's unfinished uploads. Every command has to get the same bytes in both. Nothing checks how long a reply takes.
- **Faults and races** put uploads, resuming and renames through crashes, power cuts, resets and a full disk. Sessions upload, resume, rename and ask for ports at the same time, and every command that takes a path runs on a slow disk while another partner moves its folder.

The scripts in test/ drive the built program with Python's FTP client and curl, for real sockets, hashes, links, file modes and large sizes.

To run the proofs and then all the tests:

```sh
stet prove --thorough
stet test --thorough --scripts
```

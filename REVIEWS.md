# Reviews

## 2027-01-06, at 66c24cc
I read all the code, and drove the built server with Python's ftplib, raw sockets and curl. I found one bug.

**What I tried.** Odd names, passwords and patterns, links and pipes, and the longest path. Folders' dates, with far-off times and attached folders that were removed or replaced by links. A folder of a million files (2.4 s), listings while files came and went, a 20 GB download, and a file cut short during one. Transfers of over five minutes, stalls and idle sessions. Killed clients, four forms of ABOR, SIGTERM during uploads, a restart after SIGKILL, and six sessions resuming one upload. Strangers at a passive port, wrong guesses, lines between RNFR and RNTO, and folders moved during a rename or an upload. I didn't try a full disk, a power cut or the 12 hours.

### Bug: a rename can take a file out of another partner's private home
Ann and Bob each have a private `read_write` home at /, and share a `read_write` folder at /sh. The data folder is on ext4.

1. Ann sends `MKD /sh/d`.
2. A large file is put there on the server's disk, as by an export job: `head -c 1000M /dev/zero > data/sh/d/f`.
3. As soon as that's done, Ann sends `RNFR /sh/d/f` and `RNTO /got`. Her reply takes about half a second.
4. 10 ms after she began, Bob sends `RNFR /sh/d` and `RNTO /d`, and gets 250. His `SIZE /d/f` gets `213 1048576000`, so the file is now in his home.
5. Bob sends `STOR /d/f` with the bytes `secret`, and gets 226.

**The right answer.** Ann gets 550, since /sh/d/f has left her tree, and Bob keeps his file. SPEC.md says "No path ever reaches outside the caller's own tree", as does rule 1 in NOTES.md.

**What it did.** Ann got 250, and her `RETR /got` gave `secret`, which Bob had only ever sent to his own home. His `SIZE /d/f` got 550. That happened in 10 of 10 tries.

- Without step 5, she takes the large file out of his home (10 of 10, and the same at 200 MB).
- She can put a file into his home too. With the large file at her /got, she renames it to /sh/d/f. After Bob's 250, his `SIZE /d/f` gets 550, and after hers the file is there (10 of 10).
- It's much rarer with a file that's already synced, but FTP commands alone can do it. With a one-byte upload for step 2, and no step 5, Bob saw the file in his home and then lost it to Ann once in 494 tries while three other uploads ran. On an idle server that never happened in 832.

### For the owner to decide
I saw each of these. None is counted as a bug, since README.md or NOTES.md allows it, but each could hurt a partner.

1. **`curl -C -` can report success when nothing was delivered.** With a finished 50 MB file on the server, I cut off its replacement of 40 or 50 MB, and ran the same command with `-C -`. curl exited with 0, and the old file stayed. The 554 that README.md describes only came for a larger replacement. curl also exits with 0, and no file appears, when an earlier unfinished upload is longer than the file now being sent.
2. **A script that's interrupted can replace a good file with part of a new one.** I raised KeyboardInterrupt, as Ctrl-C does, during `storbinary` inside `with ftplib.FTP(…)`. Python closes the data connection and then sends QUIT, so 24,576 bytes replaced a good file of 400,000. The same happens when a client hangs up 40 ms after it closes the data connection.
3. **Resuming a changed file joins two versions.** With nine As kept, `curl -C -` of twenty Bs delivered `AAAAAAAAABBBBBBBBBBB`, and exited with 0.
4. **Anyone at a partner's address can take their download.** A second socket from that address connected first and got the file, and the partner got a 226. One from another address got nothing.
5. **A drop box that's removed from the disk gives away the next upload.** Another partner's `MDTM /` moved to that second. This is open question 2 in NOTES.md.
6. **Dates can mislead a script that polls.** One attached folder dated 2099 holds /pub and / at that date, so a new price list doesn't show there. And the first STOR into a folder such as /pub, which only led to attachments, moves its date and that of / even if it's broken off and delivers nothing.

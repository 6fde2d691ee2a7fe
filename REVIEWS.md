# Reviews

## 2027-01-06, at 66c24cc
I read all the code, and drove the built server with Python's ftplib, raw sockets and curl. I found one bug.

**What I tried.** Odd names, passwords and patterns, links and pipes, and the longest path. Folders' dates, with far-off times and attached folders that were removed or replaced by links. A folder of a million files (2.4 s), listings while files came and went, a 20 GB download, and a file cut short during one. Transfers of over five minutes, stalls and idle sessions. Killed clients, four forms of ABOR, SIGTERM during uploads, a restart after SIGKILL, and six sessions resuming one upload. Strangers at a passive port, wrong guesses, lines between RNFR and RNTO, and folders moved during a rename or an upload. I didn't try a full disk, a power cut or the 12 hours.

### Bug: a rename can take a file out of another partner's private home
Ann and Bob each have a private `read_write` home at /, and share a `read_write` folder at /sh. The data folder is on ext4.

1. Ann sends `MKD /sh/d`.
2. A large file is put there on the server's disk, as by an export job: `head -c 1000M /dev/zero > data/sh/d/f`.
3. As soon as that's done, Ann sends `RNFR /sh/d/f` and `RNTO /got`. Her reply takes about half a second.
4. 10 ms after she began, Bob sends `RNFR /sh/d` and `RNTO /d`, and gets 250. His `SIZE /d/f` gets `213 1048576000`, so the file is now in his home.
5. Bob sends `STOR /d/f` with the bytes `secret`, and gets 226.

**The right answer.** Ann gets 550, since /sh/d/f has left her tree, and Bob keeps his file. SPEC.md says "No path ever reaches outside the caller's own tree", as does rule 1 in NOTES.md.

**What it did.** Ann got 250, and her `RETR /got` gave `secret`, which Bob had only ever sent to his own home. His `SIZE /d/f` got 550. That happened in 10 of 10 tries.

- Without step 5, she takes the large file out of his home (10 of 10, and the same at 200 MB).
- She can put a file into his home too. With the large file at her /got, she renames it to /sh/d/f. After Bob's 250, his `SIZE /d/f` gets 550, and after hers the file is there (10 of 10).
- It's much rarer with a file that's already synced, but FTP commands alone can do it. With a one-byte upload for step 2, and no step 5, Bob saw the file in his home and then lost it to Ann once in 494 tries while three other uploads ran. On an idle server that never happened in 832.

### For the owner to decide
I saw each of these. None is counted as a bug, since README.md or NOTES.md allows it, but each could hurt a partner.

1. **`curl -C -` can report success when nothing was delivered.** With a finished 50 MB file on the server, I cut off its replacement of 40 or 50 MB, and ran the same command with `-C -`. curl exited with 0, and the old file stayed. The 554 that README.md describes only came for a larger replacement. curl also exits with 0, and no file appears, when an earlier unfinished upload is longer than the file now being sent.
2. **A script that's interrupted can replace a good file with part of a new one.** I raised KeyboardInterrupt, as Ctrl-C does, during `storbinary` inside `with ftplib.FTP(…)`. Python closes the data connection and then sends QUIT, so 24,576 bytes replaced a good file of 400,000. The same happens when a client hangs up 40 ms after it closes the data connection.
3. **Resuming a changed file joins two versions.** With nine As kept, `curl -C -` of twenty Bs delivered `AAAAAAAAABBBBBBBBBBB`, and exited with 0.
4. **Anyone at a partner's address can take their download.** A second socket from that address connected first and got the file, and the partner got a 226. One from another address got nothing.
5. **A drop box that's removed from the disk gives away the next upload.** Another partner's `MDTM /` moved to that second. This is open question 2 in NOTES.md.
6. **Dates can mislead a script that polls.** One attached folder dated 2099 holds /pub and / at that date, so a new price list doesn't show there. And the first STOR into a folder such as /pub, which only led to attachments, moves its date and that of / even if it's broken off and delivers nothing.

## 2027-01-06, a second review, at 7b2c0a5
I read the server's code, and drove the built server where the first review hadn't. I found four bugs, and the last two are minor. The code hasn't changed since that review, so its bug is still open too.

**What I tried.** Files and folders that the server is denied. A full or failing disk, by making its system calls fail, and a limit on a file's size. The order of its syncs and replies. The 12 hours, by backdating kept uploads before a restart, and the limit of 100. Perl's Net::FTP, `wget -m`, IPv6, slow readers, and NOOPs during an upload of over five minutes. Fifty sign-ins at once and then 30,000 transfers. DELE and RMD racing MKD and RNTO in three sessions (3,000 rounds), a folder moved during a listing, and one renamed past the longest path and back. I didn't try a real power cut, or a disk that's really full.

Below, Ann and Bob each have a private `read_write` home at /, and share a `read_write` folder at /sh. Bugs 2 and 3 need a server that has to obey file modes. I ran it as root without the capabilities that override them.

### Bug 1: a listing can show files in another partner's private home
1. /sh/d holds 200,000 empty files, f0 to f199999, all synced. The server is otherwise idle.
2. Bob sends `RNFR /sh/d`, and Ann sends `LIST /sh/d`.
3. 2 ms later Bob sends `RNTO /d`, and gets 250, so the folder is now in his home.
4. Bob then uploads 6 bytes as /d/secret-9.csv, and 777 bytes as /d/f999.

**The right answer.** Ann gets the folder as it was while it was shared, or a refusal. secret-9.csv was never in her tree, and SPEC.md says "No path ever reaches outside the caller's own tree".

**What it did.** Ann got 226, and her listing had these lines:

```
-rw-r--r-- 1 ftp ftp          777 Jan 06 16:29 f999
-rw-r--r-- 1 ftp ftp            6 Jan 06 16:29 secret-9.csv
```

She saw the private name in 9 of 10 tries, and the new size in all 10. With 20,000 files she saw the name in 3 of 10, and with 2,000 in none. It's akin to the first review's bug, but here Ann renames nothing.

### Bug 2: one attached folder that the server is denied stops a partner from listing their home
1. Ann also has finance/reports attached `read_only` at /reports, and has uploaded /mine.
2. While the server runs, `chmod 000 data/finance`.
3. Ann sends `MDTM /reports`, `LIST /`, `NLST /` and `LIST /m*`.

**The right answer.** The listings succeed, and `LIST /` dates reports as MDTM does. NOTES.md says that an attached folder has no date of its own if "the server is denied a look at it", that it then has the time that the server started, and that LIST and MDTM always agree (rule 13). By rule 10, `/m*` lists mine "whatever else is in the folder".

**What it did.** MDTM got 213, and all three listings got `451 The server's disk failed.` Likewise, with shared/prices at /pub/prices, `chmod 000 data/shared` stops `LIST /pub`. With mode 000 on data/shared/prices alone, /pub is listed.

### Bug 3: resuming loses the bytes kept, if the upload began over a read-only file
1. data/sh/f is put on the disk with mode 444. A plain STOR may replace such a file.
2. Ann sends `STOR /sh/f` with `abcdef`, resets the data connection, and gets 426.
3. Bob sends `DELE /sh/f`, and gets 250. Ann's `SIZE /sh/f` now gets `213 5`.
4. Ann sends `REST 5` and `STOR /sh/f`, to add `fgh`.

**The right answer.** 226, and the file is `abcdefgh`. NOTES.md says that STOR after `REST n` goes on from the first n bytes kept. No finished file is in the way, and a plain STOR there succeeds.

**What it did.** `451 The server's disk failed.` The unfinished upload was deleted, and SIZE got 550.

### Bug 4: a name can have a control character from U+0080 to U+009F
Ann uploads `/sh/a<U+0085>b` (next line) and `/sh/a<U+009B>31m` (a terminal's escape sequence), in UTF-8.

**The right answer.** 553, as for ESC. NOTES.md says that a name is UTF-8 and "has no control character".

**What it did.** Both got 226, and Bob's `NLST /sh` had those characters as they were sent. The server's log escapes them.

### For the owner to decide
I saw each of these too. README.md or NOTES.md allows them, but each could hurt a partner.

1. **A script that forgets `binary` does spoil files, though NOTES.md says that it "spoils nothing".** The server leaves the bytes alone, as NOTES.md says, but the client doesn't. With Perl's Net::FTP in its default mode, `put` of 100,000 random bytes stored 100,415, and `get` of the original gave 99,997. Each got 226. A text file's LFs were stored as CRLFs.
2. **A 451 doesn't mean that nothing happened.** When the sync of the destination folder failed, STOR, RNTO and MKD each got 451, but the change was made. The file in a drop box stayed too, so a script that tries again would deliver it twice.
3. **A full disk during a resume discards everything that was kept.** After the 452, SIZE got 550.
4. **Another partner can make a whole upload vanish.** Bob's `RMD /sh/d` got 250 while Ann was uploading the first file there. She sent all of it, got 550, and had nothing to resume.
5. **Unused passive ports stay open.** With a range of ten, Ann's ten idle sessions had each sent PASV, and 40 seconds later Bob's still got 425. So one partner can hold all of a range of 50 or fewer.
6. **A script that polls a folder with MDTM can miss a file.** One that arrived in the same second as the last change, just after the poll, didn't move the date.
7. **`NLST -old` lists the whole folder,** even when a file has that name. A script that deletes what NLST gave it would delete the other files too.

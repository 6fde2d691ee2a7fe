# Notes

## Open questions
None.

## Rules that must always hold
1. No path that I send reaches outside my own tree, and I have no tree until I've signed in.
2. Where attached folders overlap, the one with the longest matching path decides what I see and what I may do.
3. Nobody who leaves files in a drop box can list, read, replace or remove what I left there, or find out that it's there.
4. A rename happens only when my RNTO comes straight after my RNFR.
5. Nothing changes through a folder that's attached for reading only.
6. A file that I'm told is saved is on the disk, whole. Until an upload is finished, no part of it is delivered, and it harms no file.
7. The port that's opened for my transfer serves only my address.
8. While a rename replaces a file, that name always has the whole old file or the whole new one, even across a crash. A rename that got its 250 survives a power cut.
9. A rename never destroys anything but the one ordinary file that I named, in a folder where I may write, and my own unfinished upload of that name.
10. A pattern lists every name that I can see and that matches it, whatever else is in the folder.
11. A resumed upload that gets its 226 is exactly the first n bytes that I'd sent there, followed by what I sent now, even across a crash.
12. No other partner can see, continue or discard my unfinished upload, or find out that it's there.
13. LIST and MDTM always agree on a folder's date.
14. A folder is never dated earlier than an attached folder that it leads to.
15. No command of mine reads, lists or changes anything in a folder after it has left my tree, whatever others do meanwhile, except to finish a download that had begun.
16. If I quit as my upload ends, without waiting for its 226, nothing is delivered and no file is harmed.
17. No date that I can see tells me that someone left a file in one of my drop boxes.

## Other rules
- A wrong password closes the connection, and so do 30 commands without signing in. Wrong guesses slow down their address. After five at one name, even the right password gets a 421 from there until it's time for another try.
- A client may be silent for a minute before it signs in, and for five minutes afterward, not counting transfers. A line has a minute to arrive, and at most 8,192 bytes.
- A partner has at most 50 sessions at once, and a session can't change to another partner.
- A path is resolved by its spelling alone, and `..` at the root stays at the root.
- A name is UTF-8, has at most 255 bytes, and has no control character or backslash. A path has at most 4,096 bytes.
- Symbolic links, pipes and devices in an attached folder are treated as if they weren't there, except that their names are taken.
- Each PASV or EPSV is good for one LIST, NLST, RETR, STOR or APPE, even one that's refused. The client has 30 seconds to connect, and a transfer may stall for a minute.
- A listing is sorted by name, has times in UTC, includes names that begin with a dot, and ignores flags: words at the start that are a dash and then only ASCII letters and digits, such as `-la`. So a name such as `-old` has to be listed as `./-old`.
- A folder's own date is the time of its last change on the disk. It has none if it's a drop box or in one, if no folder is there on the disk, or if it's attached or leads to one that is, and the server is denied a look at it.
- A folder takes the newest of its own date and the dates of the attached folders that it leads to, at any depth. No other subfolder counts, not even one on the way to them. With no date at all, it has the time that the server started, and if it's attached, that counts for the folders above it.
- A folder that's attached, or leads to one that is, shows in the listing above it even if the server is denied it or can't read it. Its own listing then gets a 451.
- MDTM of any folder gets 213 with its date. If the disk fails while a date is worked out, MDTM, or a LIST that would show it, gets a 451.
- In LIST and NLST, a last name that has `*` or `?` is always a pattern, and one that matches nothing gives an empty listing. An entry with that very name is one match among the others, and a folder named `*` can be listed as `*/`. Every other command takes names literally.
- Of two MKDs of one name at once, just one succeeds, so a script can use a folder as a lock.
- An upload replaces a file of the same name. Of two at once, the last to finish wins.
- `TYPE A` is accepted, and the bytes are left alone, so a script that forgets `binary` spoils nothing.
- FTP only marks an upload's end by closing the data connection. An upload counts as broken off if that connection is reset or stalls, or if the client has sent ABOR or QUIT or hung up by 20 ms after the end. So a client has to wait for its 226. It also counts as broken off if over 60,000 bytes of commands are waiting by then, since an ABOR or a QUIT could be behind them.
- Like ABOR, QUIT breaks off an upload without waiting for its end, even from behind other commands. The upload gets its 426, and then the QUIT its 221. A download or a listing goes on.
- A download or a listing that's broken off ends with a reset, and not a close.
- Commands that are sent during a transfer are answered after it, in order. But once a transfer sees that the client has hung up, or has closed just its sending side, the session ends, and they aren't carried out.
- Nobody can remove or rename a folder that's attached for anyone, or a folder above one.
- Any line at all between RNFR and RNTO cancels the rename, and an RNTO that's refused uses it up. A rename may cross from one writable attached folder to another.
- A rename of an ordinary file onto another replaces it in one step, and a download that's under way finishes with the old contents. Any other taken name gets a 550: a folder onto anything, a file onto a folder, a link, a pipe or a device, and a file onto itself by any path, which includes a hard link.
- A rename of a folder waits until the disk has done the work that other commands began in it, at any depth, and later commands there wait for the rename. Nobody waits for a client. A listing is read whole before its 150, and is sent even if its folder then moves. An upload gets a 550 if its path has no folder when it ends.
- Renames that replace a file happen one at a time, and meanwhile other renames and anything that makes a folder wait.
- A drop box lists as empty, even to the partner who left a file there. It has no subfolders, and only takes uploads, and SIZE and DELE of one's own unfinished ones. A name that's left there has to fit in 255 bytes along with its label.
- An upload to a drop box that isn't on the disk gets a 550 and makes no folder. An unfinished upload there stays as it was, though its SIZE gets a 550 until the box is back. If the box goes during a transfer, that upload is one that couldn't be given its name. A writable attached folder that's gone is made again by the next write in it.
- The server won't start if a partner could see into one of their drop boxes through another of their folders.
- `REST n` takes a whole number of at most 18 digits. Anything else gets a 501, and leaves an earlier offset as it was. The next LIST, NLST, RETR, STOR or APPE uses the offset up, even if it's refused, and only RETR and STOR heed it. RETR gets a 554 for an offset beyond the file's size.
- An upload that's broken off is kept as an unfinished upload, even if it's empty, but without the last byte that its transfer brought. One that the disk refused isn't kept, and nor is what it was continuing. Nor is one that arrived whole and couldn't be given its name.
- A STOR whose data connection never opens (425) counts as broken off. So it leaves an empty unfinished upload, and one that was continuing keeps its first n bytes.
- An unfinished upload belongs to its partner and its place, by whichever path they reach it. It isn't listed, can't be downloaded or renamed, doesn't keep a folder from being removed, and doesn't move with a folder that's renamed. One that's still running counts too.
- Its owner's SIZE gives the number of bytes kept, wherever a STOR by that path would be accepted. Outside a drop box, a finished file comes first: SIZE describes that, and continuing gets a 554.
- STOR after `REST n`, with n above 0, goes on from the first n bytes kept, and gives up the others. APPE does the same from the answer to the session's last SIZE, which must have been about that same unfinished upload. It's still the same after it's been continued, but not after a plain STOR. Each SIZE is good for one APPE, even one that's refused, and a SIZE that's refused is still the last.
- Continuing is refused wherever a plain STOR is, in the same way. Otherwise, if too few bytes are kept or there's nothing to continue, it gets a 554 and nothing changes. It breaks off a transfer that's still running with a 426, unless that one is already being given its name. In a drop box, the label has the time of the last attempt.
- A plain STOR that gets its 150 takes the place of its partner's unfinished upload there. An earlier transfer that's still running goes on, but isn't kept if it breaks.
- An unfinished upload is discarded when its owner renames something to that name, or sends DELE for it by a path where they may write. That DELE gets a 250. Outside a drop box it also removes any file there, and leaves anything else that has the name. Neither stops a transfer that's running, which may finish, but isn't kept if it breaks.
- It's discarded 12 hours after its last break, and its space is freed within the next hour. A partner has at most 100 that aren't running, and the one that broke first goes first.
- It survives a restart, even one that cuts the transfer off. After a crash or a power cut, one that was running is gone.

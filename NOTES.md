# Notes

## Open questions
1. **Should an upload be resumable in a folder that the server may write to but not read,** such as a drop box with mode 300? A plain STOR succeeds there, but continuing it gets a 451, and so does its SIZE. That looks like an accident, and is kept until the owner decides.

## Rules that must always hold
1. I have no tree until I've signed in, and no command of mine reaches outside it. That goes for a folder that has left my tree too, whatever others do meanwhile, except to finish a download that had begun.
2. Where attached folders overlap, the one with the longest matching path decides what I see and what I may do.
3. Nothing changes through a folder that's attached for reading only.
4. Nobody who leaves files in a drop box can list, read, replace or remove what I left there, or find out that it's there, even from a date.
5. The port that's opened for my transfer serves only my address.
6. A file that I'm told is saved is on the disk, whole. Until an upload is finished, no part of it is delivered and it harms no file, and it isn't finished if I quit as it ends, without waiting for its 226.
7. A resumed upload that gets its 226 is exactly the first n bytes that I'd sent there, followed by what I sent now, even across a crash.
8. No other partner can see, continue or discard my unfinished upload, or find out that it's there.
9. A rename happens only when my RNTO comes straight after my RNFR, with no line at all between them.
10. A rename never destroys anything but the one ordinary file that I named, in a folder where I may write, and my own unfinished upload of that name. While it replaces a file, that name always has the whole old file or the whole new one, even across a crash. Once it has had its 250, it survives a power cut.
11. A pattern lists every name that I can see and that matches it, whatever else is in the folder.
12. LIST and MDTM always agree on a folder's date, which is never earlier than that of an attached folder that it leads to.

## Other rules

### Sessions
- A wrong password closes the connection, and so do 30 commands without signing in. Wrong guesses slow down their address. After five at one name, even the right password gets a 421 from there until it's time for another try.
- A line has a minute to arrive, and at most 8,192 bytes.
- A session can't change to another partner.

### Paths and folders
- A path is resolved by its spelling alone, and `..` at the root stays at the root.
- Symbolic links, pipes and devices in an attached folder are treated as if they weren't there, except that their names are taken.
- A writable attached folder that's gone from the disk is made again by the next write in it.
- Of two MKDs of one name at once, just one succeeds, so a script can use a folder as a lock.

### Listings and dates
- A listing is sorted by name, has times in UTC, and includes names that begin with a dot. The flags that it ignores are the words at the start that are a dash and then only ASCII letters and digits.
- Only LIST and NLST take patterns. There a last name that has `*` or `?` is always one, so a folder named `*` has to be listed as `*/`. A pattern that matches nothing gives an empty listing.
- A folder that's attached, or leads to one that is, shows in the listing above it even if the server is denied it or can't read it. Its own listing then gets a 451.
- A folder that's only on the way to an attached one has no date of its own if it's in a drop box, missing from the disk or denied to the server. Its own date never counts for the folders above it.
- If the disk fails while a date is worked out, MDTM, or a LIST that would show it, gets a 451.

### Transfers
- Each PASV or EPSV is good for one LIST, NLST, RETR, STOR or APPE, even one that's refused. The client has 30 seconds to connect, and a transfer may stall for a minute.
- `REST n` takes a whole number of at most 18 digits. Anything else gets a 501, and leaves an earlier offset as it was. The offset is used up by the same five commands as a port, and only RETR and STOR heed it. RETR gets a 554 for an offset beyond the file's size.
- Commands that are sent during a transfer are answered after it, in order. But once a transfer sees that the client has hung up, or has closed just its sending side, the session ends, and they aren't carried out.
- ABOR breaks off any transfer, and QUIT only an upload, without waiting for its end and even from behind other commands. The transfer gets its 426 first.
- A download or a listing that's broken off ends with a reset, and not a close.
- An upload is also broken off if its data connection is reset, stalls or never opens (425), or if over 60,000 bytes of commands are waiting at its end, since an ABOR or a QUIT could be behind them.
- An upload replaces a file of the same name. Of two at once, the last to finish wins. It gets a 550 if its path has no folder or drop box when it ends.

### Renames
- An RNTO that's refused uses up its RNFR. A rename may cross from one writable attached folder to another.
- A download that's under way when its file is replaced finishes with the old contents.
- Unless an ordinary file is renamed onto another, a name that's taken gets a 550: a folder onto anything, a file onto a folder, a link, a pipe or a device, and a file onto itself by any path, which includes a hard link.
- A rename of a folder waits until the disk has done the work that other commands began in it, at any depth, and later commands there wait for the rename. Nobody waits for a client. A listing is read whole before its 150, and is sent even if its folder then moves.
- Renames that replace a file happen one at a time, and meanwhile other renames and anything that makes a folder wait.

### Drop boxes
- A drop box lists as empty, even to the partner who left a file there. It has no subfolders, and only takes uploads, and SIZE and DELE of one's own unfinished ones.
- The label of an upload that was resumed has the time of the last attempt.
- An upload to a box that isn't on the disk makes no folder, and leaves any unfinished upload there as it was.
- The server won't start if a partner could see into one of their drop boxes through another of their folders.

### Unfinished uploads
- An upload that's broken off is kept as an unfinished upload, even if it's empty, but without the last byte that its transfer brought. One that the disk refused isn't kept, and nor is what it was continuing. Nor is one that arrived whole and couldn't be given its name.
- It belongs to its partner and its place, by whichever path they reach it. It isn't listed, can't be downloaded or renamed, doesn't keep a folder from being removed, and doesn't move with a folder that's renamed. One that's still running counts too.
- SIZE only tells of it where a STOR by that path would be accepted.
- STOR after `REST n`, with n above 0, goes on from the first n bytes kept, and gives up the others. APPE does the same from the answer to the session's last SIZE, which must have been about that same unfinished upload. It's still the same after it's been continued, but not after a plain STOR. Each SIZE is good for one APPE, even one that's refused, and a SIZE that's refused is still the last.
- Continuing is refused wherever a plain STOR is, in the same way. Otherwise, if too few bytes are kept or there's nothing to continue, it gets a 554 and nothing changes. It breaks off a transfer that's still running with a 426, unless that one is already being given its name.
- It's discarded by a plain STOR of its owner's that gets its 150 there, and when its owner renames something to that name, or sends DELE for it by a path where they may write. A transfer that's running then goes on, but isn't kept if it breaks.
- That DELE gets a 250. Outside a drop box it also removes any file there, and leaves anything else that has the name.
- Its lifetime counts from its last break, and its space is freed within an hour of its end. One that's running doesn't count toward a partner's limit, and over that limit the one that broke first goes first.

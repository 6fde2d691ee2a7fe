# Partner Folder FTP Server

A passive-mode FTP server that gives each partner a private folder tree. SPEC.md is the brief, and NOTES.md has the rules.

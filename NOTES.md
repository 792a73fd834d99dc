# Notes

## Open questions about the spec
- **Whose group holds a file that has names in two folders?** It's stored once, with the folder of
  its oldest remaining name. Searching the other folder takes extra requests to reach it.
- **Is a folder a "file" whose record is embedded?** It's taken not to be. The tree of folders is
  read when the volume is mounted, so that a path of any depth costs no requests.
- **When is "later"?** When the program asks for regrouping. Nothing runs in the background.
- **What is "small"?** Whatever doesn't fill a group of 32 KiB. A larger file has whole groups to
  itself, and only its last part is kept with the folder's small files.
- **What should a power cut do?** The spec doesn't say. Rule 6 is our answer.

## Rules that must always hold
1. I read back what I wrote, under any of the file's names. If the disk damaged it, I'm told so.
2. Once regrouping finishes, a group holds data for only one folder.
3. A file's record is embedded exactly when the file has one name.
4. My open handle keeps working when a rename or a new link moves the record.
5. Listing a folder with sizes, or searching all of it, takes very few device requests.
6. After a power cut I find all that I synced, and no call is half done.
7. A call that's refused changes nothing, and I can always remove files from a full disk and sync.

# Notes

## Rules that must always hold
1. I never open a released job and find a file missing, or one whose size or checksum isn't the one
   that was given. That goes for files that other files list, too.
2. Nothing is released while it's still arriving. What's in the ready folder is what was checked,
   and it appears there whole. A file that README.md says is caught as unfinished is never released
   without a checksum or my word.
3. When two files could be the one that's meant, I'm asked, unless they're copies and it makes no
   difference which is used. The program never guesses.
4. No job ever holds another customer's file.
5. Each revision reaches the ready folder exactly once, even across a crash, and even if I've
   already taken it away.
6. Every waiting job has a note that says what's holding it up.
7. Nothing in the drop folder is ever changed or removed.
8. Unless a checksum vouches for it, what I passed over for a name never goes out under that name in
   that job without my word. Nor does a file that a bare name only found in another job's folder.
9. Nothing of a closed job reaches ready/ until I reopen it.
10. A released job that's only been moved, renamed or copied within its customer's folder is never
    released again without my word. There are two exceptions, each a plainly marked correction with no
    question:
    - A job that's moved onto another released job's path is that job's correction.
    - Renaming its folder or manifest only in case, or in how an accent is spelled, makes a correction
      with the same bytes.
11. Closing and reopening never lose or repeat a revision.
12. A font or a photo that's merely been sent twice within a job's folder needs no answer from me. The
    exception is when each copy was passed over, or is in another job's folder, and no checksum vouches
    for them. README.md gives a few other needless questions as limits.
13. A spare copy's coming or going never makes a new revision. There are two exceptions, each a plainly
    marked correction with the same bytes:
    - A spare's going can make an answer count again, and its pick then displaces the released copy.
    - A spare takes the place of a released file that can no longer be used unasked, as when its folder
      has become another job's.
14. Once `answer` exits with 0, nothing is released on the answer that it replaced. The exception is a
    revision that's already on record, which is delivered and then corrected. Answering never waits
    for a copy to finish.
15. A job is only released if it's still in the drop folder, unchanged, once it has been copied. A
    revision that's already on record is delivered all the same.

## Other rules

### Decided by the owner
- Each folder directly inside the drop folder is one customer's. A manifest outside those folders
  gets a note and is never released.
- No symbolic link is followed and no file with a second hard link is used, even if it leads to the
  customer's own file. A manifest can name a shared file as `../fonts/Brand.otf`.
- A checksum doesn't settle which of two matches that differ is meant. The operator is asked.
- Going back to earlier contents is a new revision. After A, B and A again, the third is released too.
- When a match for a name is removed or renamed, the name is held for the quiet time. After that a
  remaining match is used, unless it was passed over or is in another job's folder.
- The same job, sent again after its manifest was removed, gets no release and no note, unless
  something in it differs.
- No file needs a checksum, so a stalled copy can be released.
- One customer's share of the time and memory isn't limited. Everyone waits while a huge file is read
  or a backlog is released, and for 45 s if a program won't give up its write lease on a file. A
  hostile manifest that names one file 100,000 times, with 100 matches, takes 2 GB, and more matches
  take more.
- No job goes on while private/answers.json is damaged.
- After a start, every file waits out the quiet time again, and meanwhile the notes stay as they were.
- A code that has lapsed is still accepted if its question was once answered, but does nothing.
- A drop folder that can no longer be read gets the note that every job is held, until it can. The
  other notes stay as they were. A wrong --drop at the start is a failure.
- Closing outlasts restarts, the manifest's removal and return, and the removal of the answers.
- A closed job has a note only while an own file is new, or has other contents, compared with the last
  look before the close.
- A closed job's folder is still another job's folder, and its files don't count as having no manifest
  while its manifest is there.
- A first release is asked about if its own files have the same set of checksums as those of any
  revision released for that customer, even one that was replaced, or whose job is closed or gone.
- The limits under "What it can't see" and "Other limits" in README.md stand.

### The rest
- A job is known by its customer's exact name, and its manifest's path in any case. Moving or
  renaming the manifest, or a folder above it, makes a new job, which starts at revision 1, and isn't
  closed.
- The manifest is part of the revision, so editing even a comment in it makes a correction.
- An open, released job whose files change or go, while its manifest stays, gets a note that warns
  against printing it. Removing the manifest ends the job, but its record is kept.
- Temporary names end in .part, .partial, .filepart, .crdownload, .download or .tmp, or are rsync's
  .NAME.XXXXXX, unless NAME has no dot and the six are all small letters, as in .config.backup. One
  holds up any job that needs the final name, even if that file is there too. A folder can have one
  as well. A job that lists a name of that form is held up too.
- Hidden manifests, and hidden folders and __MACOSX, are left out unless a path names them. So a
  list in a hidden folder has to name its neighbors by path, as in ./Brand.otf.
- An absolute path or a web address, in a manifest or in artwork, holds its job up. An SVG's
  hyperlinks don't.
- A name in artwork is a path, and isn't searched for in subfolders. It's read as Latin-1 if the file
  says that it's in ISO-8859-1 or Windows-1252, and isn't UTF-8. Otherwise its bytes have to match.
- If a customer's folder turns out to have gone, or been replaced, after a job's copy, that look at it
  stops. It has one note in place of its remaining jobs', until the next look. That isn't a failure.
- A folder that can't be read holds up each name that could be in it. Unless it's hidden, it also
  gets a note of its own, since a manifest could be in it.
- Files with no manifest get one note for each folder directly in the customer's, unless a job uses
  a file there, or the customer has a manifest outside any folder.
- A folder is still another job's while its manifest has a temporary name, and for the quiet time
  after that's removed. Where such folders are nested, the question names the innermost's manifest.
- A checksum settles an only match if the job gives it for that same name, on any line. For a file that
  was passed over, that can be in any case and any list. For one in another job's folder, it has to be
  spelled alike, from the same folder. If it doesn't fit, the note says so and asks nothing, since no
  answer could release the job.
- An answer is for one job, and for a name as it's spelled, so Logo.png and logo.png are each asked
  about.
- An answer lapses when any of the files that it was about changes, or another match arrives. Until
  then, the operator can change it by answering again.
- A job whose answer is changed during its copy starts again at once, in the same run. Other answers
  don't hold its release up.
- An answer stands though another passes its pick over, for that name in another case or another list,
  if the job lists both at the time. Otherwise the later one undoes it, and I'm asked again if the first
  one's line comes back.
- What's passed over for a name also is for any other that could lead to the same place from some
  folder. So B.otf in s/f.job covers ./b.otf and ../B.otf, but old/B.otf is another name.
- An only match that was passed over isn't asked about until it has settled.
- Copies of a list, an SVG or a style sheet are asked about unless each name in them has the same
  matches from each copy, or matches that are copies in turn. Only the spare list gets a COPY LEFT OUT
  line, and not the files that it leads to.
- A match that's a link, isn't an ordinary file or can't be read is nobody's copy, so its name is asked
  about once the other matches have settled.
- A copy may be used if it could be as an only match. One in another job's folder also may if the
  operator picked it and the latest revision has it as it is, though a spare has made that answer lapse.
- An answer to use a copy that looks unfinished puts it first, unless the latest revision has another.
- Unless an answer stands for the name, each copy that isn't in the release gets a COPY LEFT OUT line,
  even one that was once passed over, or is in another job's folder.
- No correction is made just to drop a released copy that's still there, as when two names come to
  prefer the same one. The next correction drops it.
- A path that was passed over stays so in any case. So does the path of a copy of the pick, though its
  bytes don't.
- A file is only passed over by its path if it's a link or unreadable, or only an older build has seen its
  question. An answer counts but passes nothing over if that build had no private/choices.
- A file is a TIFF by its first four bytes, whatever its name. A page's directory includes the values
  that it points to, such as a color profile. It can't be made out if it's empty, if its strips'
  offsets and lengths don't pair up, or if the pages overlap so much that they have more fields and
  strips than the file has bytes. Sub-directories, such as Exif's, aren't pages.
- A whole JPEG or PDF is asked about too if its end marker isn't in its last 1,024 bytes.
- A Resource-Font is taken for Type 1 unless its first 4,096 bytes give another FontType.
- A file is an EPS if it has the binary preview header, or if it begins with %! and either has EPSF on
  its first line or is named .eps, .epsf or .epsi. A Type 1 font never is.
- A list, SVG or style sheet that can't be understood holds its job up, and no answer overrides that.
  That includes one in UTF-16, or with zeros before its end. So does one that's over 256 MiB or names
  over 100,000 files, since it's read into memory.
- A release that fails on the shop's side is tried again after a minute. Nothing in ready/ is ever
  replaced, and a damaged record holds its job up. The note warns against printing any earlier revision.
- While private/answers.json is damaged or can't be read, or private/staging can't be listed, no job
  is released and no job's note is changed. One more note names it, and says that every job is held.
  It's logged too, and the answers are never written over. If the damage comes during a look, each
  release that's left in that look fails, with a note.
- `close` and `reopen` know the jobs that `jobs` lists, and any that was ever closed. A manifest outside
  the customers' folders isn't a job.
- `jobs` prints ? for the revision of a job whose record can't be read, and exits with 1.
- A reopened job that had a note, or has no release, has a note that says so until its next look.
- A job is closed while it has a record in private/closed, whatever that holds. Damage there holds just
  that job, and closing or reopening it mends that.
- For a closed job, the last look is the last that found its manifest. Looks in the first quiet time
  after a start don't count if its files had all been read before. A file is new once it has its final
  name, and has other contents once it has settled and been read.
- If only an older build has looked at a job, closing it goes by its latest release, and by the date of
  its note or its record.
- A move can turn an own file into a shared one, or back, as when the manifest names ../s/art.tif. So a
  first release is also asked about if all of its files have the names and contents of a release's,
  whatever the manifest is called.
- The repeat question names the earliest such release. Its answer goes by the paths and contents of the
  own files, so it counts whenever those are as they were, even if they've been sent again.
- A customer's first releases are held, with a note, while it can't be told what was released for them:
  while their history is damaged, or an older build's record that has yet to be read into it. A
  correction waits too, if the part of the history that it goes in is damaged.

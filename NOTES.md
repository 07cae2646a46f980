# Notes

## Rules that must always hold
1. I never open a released job and find a file missing, or one whose size or checksum isn't the one
   that was given. That goes for files that other files list, too.
2. Nothing is released while it's still arriving, or unless it's still in the drop folder, unchanged, once
   it has been copied. What's in the ready folder is what was checked, and it appears there whole. A file
   that README.md says is caught as unfinished is never released without a checksum or my word.
3. When two files could be the one that's meant, I'm asked, and the program never guesses. But copies need
   no answer if it makes no difference which is used, unless rule 8 bars each of them. README.md gives a few
   needless questions as limits.
4. No job ever holds another customer's file.
5. Each revision reaches the ready folder exactly once, even across a crash, a close or a reopen, and even if
   I've already taken it away. So one that's on record is delivered, whatever has changed since.
6. Every waiting job has a note that says what's holding it up.
7. Nothing in the drop folder is ever changed or removed.
8. Unless a checksum vouches for it, what I passed over for a name never goes out under that name in
   that job without my word. Nor does a file that a bare name only found in another job's folder.
9. Once `close` exits with 0, nothing of that job reaches ready/ until I reopen it, even if it was being copied.
10. A released job that's only been moved, renamed or copied within its customer's folder is never
    released again without my word. There are two exceptions, each a plainly marked correction with no
    question:
    - A job that's moved onto another released job's path is that job's correction.
    - Renaming its folder or manifest only in case, or in how an accent is spelled, makes a correction
      with the same bytes.
11. A spare copy's coming or going never makes a new revision. There are two exceptions, each a plainly
    marked correction with the same bytes:
    - A spare's going can make an answer count again, and its pick then displaces the released copy.
    - A spare takes the place of a released file that can no longer be used unasked, as when its folder
      has become another job's.
12. Once `answer` exits with 0, nothing is released on the answer that it replaced. The exception is a
    revision that's already on record, which is delivered and then corrected. Answering never waits
    for a copy to finish.

## Other rules

### Jobs and revisions
- Each folder directly inside the drop folder is one customer's. A manifest outside those folders isn't a
  job. It gets a note, and is never released.
- A job is known by its customer's exact name, and its manifest's path in any case. Moving or renaming the
  manifest, or a folder above it, makes a new job, which starts at revision 1, and isn't closed.
- Any change to the paths or contents of a job's files makes a correction, even editing a comment in the
  manifest, or going back to earlier contents. Until then, an open job whose files have changed or gone has
  a note that warns against printing it.
- Removing the manifest ends the job, but its record is kept. So the same job, sent again, gets no release
  and no note, unless something in it differs.
- A job's *own files* are its manifest, and the matches for its names in or below the manifest's folder. The
  rest are *shared*.
- After a start, every file waits out the quiet time again, and meanwhile the notes stay as they were.
- If a customer's folder turns out to have gone, or been replaced, after a job's copy, that look at it stops.
  It has one note in place of its remaining jobs', until the next look. That isn't a failure. A job whose copy
  had just passed its last check is still released, and a new folder of that name waits out the quiet time.
- Files with no manifest get one note for each folder directly in the customer's, unless a job uses a file
  there, even a closed job, or the customer has a manifest outside any folder.
- One customer's share of the time and memory isn't limited. Everyone waits 45 s if a program won't give up
  its write lease on a file. A hostile manifest that names one file 100,000 times, with 100 matches, takes
  2 GB, and more matches take more.

### Finding a name's matches
- No symbolic link is followed and no file with a second hard link is used, even if it leads to the
  customer's own file.
- Temporary names end in .part, .partial, .filepart, .crdownload, .download or .tmp, or are rsync's
  .NAME.XXXXXX, unless NAME has no dot and the six are all small letters, as in .config.backup. One
  holds up any job that needs the final name, even if that file is there too. A folder can have one
  as well. A job that lists a name of that form is held up too.
- When a match is removed or renamed, its name is held for the quiet time, in case it's being sent again.
- Hidden manifests, and hidden folders and __MACOSX, are left out unless a path names them. So a
  list in a hidden folder has to name its neighbors by path, as in ./Brand.otf.
- A folder that can't be read holds up each name that could be in it. Unless it's hidden, it also
  gets a note of its own, since a manifest could be in it.
- An absolute path or a web address, in a manifest or in artwork, holds its job up. An SVG's
  hyperlinks don't.
- A name in artwork is a path, and isn't searched for in subfolders. It's read as Latin-1 if the file
  says that it's in ISO-8859-1 or Windows-1252, and isn't UTF-8. Otherwise its bytes have to match.
- A list, SVG or style sheet that can't be understood holds its job up, and no answer overrides that.
  That includes one in UTF-16, or with zeros before its end. So does one that's over 256 MiB or names
  over 100,000 files, since it's read into memory.

### Questions and answers
- An answer is for one job, and for a name as it's spelled, so Logo.png and logo.png are each asked about.
  It lapses when any of the files that it was about changes, or another match arrives. A code that has lapsed
  is still accepted if its question was once answered, but does nothing.
- A job whose answer is changed during its copy starts again at once, in the same run. Other answers
  don't hold its release up.
- *Another job's folder* directly holds a manifest, lies below the listing file's folder, and isn't this job's
  own. It counts though that job is closed, while its manifest has a temporary name, and for the quiet time
  after that's removed. Where such folders are nested, the question names the innermost's manifest.
- A pick *passes over* each other path on offer, in any case, and all the bytes on offer but its own. That's
  for that name in that job, and for any other that could lead to the same place from some folder. So B.otf
  in s/f.job covers ./b.otf and ../B.otf, but old/B.otf is another name. It lasts until I pick the file,
  even if that's moved, copied or sent again. An only match that was passed over isn't asked about until it
  has settled.
- An answer that still stands comes first, though another passes its pick over, for that name in another case
  or another list, if the job lists both at the time. Otherwise the later one undoes it, and I'm asked again
  if the first one's line comes back.
- A checksum *vouches* for a file if the job gives it for that same name, on any line. For a file that was
  passed over, that can be in any case and any list. For one in another job's folder, it has to be spelled
  alike, from the same folder. If it doesn't fit, the note says so and asks nothing, since no answer could
  release the job. It never settles which of two matches that differ is meant.

### Copies
- A name's matches are compared once all have settled. They aren't copies if one is a link, isn't an ordinary
  file or can't be read. Nor are lists, SVGs or style sheets, unless each name in them has the same matches
  from each, or matches that are copies in turn. I'm then offered all of the matches.
- Unless an answer stands, the copy that's used is one that could be as an only match. So may one in another
  job's folder be, if I picked it and the latest revision has it as it is, though a spare has made that answer
  lapse. The first choice is a path in the latest revision, then one that I agreed to use though it looks
  unfinished, then the fewest folders, and then the first by bytes. The others aren't passed over.
- Unless an answer stands, each copy that isn't in the release has a COPY LEFT OUT line in RELEASE.txt, even
  one that was passed over, or is in another job's folder. The files that a spare list leads to have none.
- Removing the released copy makes a correction. None is made just to drop a released copy that's still
  there, as when two names come to prefer the same one. The next correction drops it.

### Files that look unfinished
- A PDF is asked about if anything but white space or zeros follows its last %%EOF, and a JPEG unless it
  reaches the photo's own end, and not just a thumbnail's. Either is asked about too if its end marker isn't
  in its last 1,024 bytes.
- A file is a TIFF by its first four bytes, whatever its name. A page's directory includes the values
  that it points to, such as a color profile. It can't be made out if it's empty, if its strips'
  offsets and lengths don't pair up, or if the pages overlap so much that they have more fields and
  strips than the file has bytes. Sub-directories, such as Exif's, aren't pages.
- A font is Type 1 if it's in the form of a .pfb, or begins %!PS-AdobeFont or %!FontType1. So is one that begins
  like %!PS-Adobe-3.0 Resource-Font, unless its first 4,096 bytes give another FontType.
- A file is an EPS if it has the binary preview header, or if it begins with %! and either has EPSF on
  its first line or is named .eps, .epsf or .epsi. A Type 1 font never is.

### Listing and closing
- `jobs` says that a job is closed, or else waiting if it has a note, or else released. Its revision is its
  latest, or 0. If its record can't be read, that's ?, and `jobs` exits with 1.
- `close` and `reopen` know the jobs that `jobs` lists, and any that was ever closed. They exit with 1 and
  change no job if a name is unknown. So does `close` if a revision is on record but undelivered, until a
  watcher has delivered it.
- Closing outlasts restarts, the manifest's removal and return, and the removal of the answers.
- A closed job has a note only while an own file is new, or has other contents, compared with the last look
  before the close. Closing it again puts that note away. A file is new once it has its final name, and has
  other contents once it has settled and been read. The last look is the last that found its manifest, but
  not one in the first quiet time after a start, if its files had all been read before.
- A reopened job that had a note, or has no release, has a note that says so until its next look.

### Repeats
- A first release is asked about if its own files have the same set of checksums as those of any revision
  released for that customer, even one that was replaced, or whose job is closed or gone. A move can turn an
  own file into a shared one, or back, so it's also asked about if all of its files have the names and
  contents of a release's, whatever the manifest is called.
- The note names the earliest such release, and says if the shared files differ. If I answer, the job is
  released as r1, with a REPEAT: line in RELEASE.txt, and to decline I close it. The answer counts whenever
  the paths and contents of the own files are as they were, even if they've been sent again.

### Failures and older records
- A release that fails on the shop's side is tried again after a minute. Nothing in ready/ is ever
  replaced, and a damaged record holds its job up. The note warns against printing any earlier revision.
- While private/answers.json is damaged or can't be read, or private/staging or the drop folder can't be
  listed, no job is released and no job's note is changed. waiting/EVERY-JOB-IS-HELD.note.txt names the
  trouble, and it's logged. If the answers are damaged during a look, each release that's left in it fails,
  with a note. They're never written over, and removing them forgets every answer and what I passed over. A
  wrong --drop at the start is a failure.
- A job is closed while it has a record in private/closed, whatever that holds. Damage there holds just
  that job, with a note, and closing or reopening it mends that.
- A customer's first releases are held, with a note, while their history is damaged, or an older record that
  has yet to be read into it. A correction waits too, if the part of the history that it goes in is damaged.
  If I remove their whole folder in private/history, it's made again from each job's latest revision.
- Of the revisions that the build before closing released, only each job's latest counts for repeats. If only
  that build has looked at a job, closing it goes by its latest release, and by the date of its note or its
  record. An answer to the build before passing over counts, but passes nothing over.

# Print Job Gatekeeper

Watches a print shop's drop folder on Linux, and releases each job only when its manifest, fonts and
artwork are all there and have stopped changing. Every waiting job has a note that says why.

## Try it

    stet build -o tmp/gatekeeper && cd tmp
    mkdir -p drop/acme/spring
    printf 'font Brand.otf size=6\nartwork poster.svg\nend\n' > drop/acme/spring/flyer.job
    echo '<svg><image href="photo.tif"/></svg>' > drop/acme/spring/poster.svg
    ./gatekeeper watch --drop drop --shop shop --quiet 1s --once
    cat shop/waiting/*              # the font and the photo haven't arrived

    echo brand > drop/acme/spring/Brand.otf
    echo photo > drop/acme/spring/photo.tif
    ./gatekeeper watch --drop drop --shop shop --quiet 1s --once
    cat shop/ready/*/RELEASE.txt

Without `--once` it keeps watching, and may be stopped or killed at any moment. A file has to be
still for `--quiet` (30s). The kernel reports changes, and it also looks every `--poll` (10s), for
network shares. It exits with 1 for a failure, and with 2 for a wrong command line.

To withdraw a job, or a customer's whole folder, move it out of the drop folder. Nothing more of it is
released, except a revision that was already on record, or whose copy had just passed its last check.

| Folder | What's in it |
|-|-|
| `drop/CUSTOMER/` | One customer's files, in any layout. They're only ever read |
| `shop/waiting/` | A note for each waiting job |
| `shop/ready/JOB-r1/` | A released job: `RELEASE.txt`, and `files/` laid out as the customer had them. It's yours to move or remove |
| `shop/ready/JOB-r2-CORRECTION/` | A later revision, whole. Its `RELEASE.txt` says what it replaces and what changed |
| `shop/private/` | Staging, your answers, and the record of what's been released and closed. Keep it, and on the same disk as `ready/` |

## Manifests

A job is a UTF-8 file whose name ends in `.job`. Each line is `font`, `artwork` or `file`, then a
name, and then if you like `size=BYTES` and `sha256=HEX`. The last line is `end`.

    # Spring flyer
    font     Brand Regular.otf
    font     ../house/Serif.otf
    artwork  poster.svg  size=48213
    file     extras.list
    end

A bare name may be anywhere in or below the folder of the file that lists it. A name with a slash is
a path from that folder, and can't leave the customer's. Case doesn't matter. These are followed in
turn: `.list` and `.job` files, which have the form above, the pictures, shapes and styles that an
`.svg` links to, and the `url(…)`, `image-set(…)` and `@import` in a `.css`.

## Questions

If two files that differ match one name, or one without a checksum looks unfinished, the note asks:

    - QUESTION: The font "Brand.otf", listed in spring/flyer.job, could be any of these. Which is it?
        3fa9c2d1ab07-1  spring/Brand.otf
        3fa9c2d1ab07-2  spring/old/BRAND.otf

Remove the wrong file, or run `./gatekeeper answer --shop shop CODE` with one of the note's codes.
After a removal the job waits out the quiet time, in case the file is being sent again.

To change an answer, give another of its codes. Once that exits with 0, nothing is released on the old
answer, even if the job was being copied. A revision that was on record by then is delivered, and then
corrected.

It also asks about a name's only match, unless a given checksum fits it, if:
- **the name is bare, and the match is in or below another job's folder.** That's a folder that
  directly holds a manifest, lies below the listing file's folder, and isn't this job's own.
- **you passed over its path or its bytes,** by picking another match for that name in that job, in
  any case and whichever file listed it. That lasts until you pick it, across restarts and even if the
  file is moved, copied or sent again. An answer that still stands comes first. Picking a file doesn't
  pass over its own bytes in a copy.

Answers are kept in `shop/private/answers.json`. If that's damaged, nothing is released, and
`waiting/EVERY-JOB-IS-HELD.note.txt` says so until it's mended. Removing the file works too, but
forgets every answer, and what you passed over. The same note appears while the drop folder can no
longer be read.

## Copies

A name's matches are compared once all have settled, and until then the job waits. If all have the
same bytes they're **copies**, and one is used with no question. An answer of yours that still stands
comes first. Otherwise it prefers a path in the job's latest revision, then the fewest folders, and
then the first by bytes. The others aren't passed over, and unless another name needs them,
`RELEASE.txt` has a line for each:

    COPY LEFT OUT: spring/text/Brand.otf

Removing the released copy makes a correction. A spare's coming or going doesn't, unless that makes an
old answer count again, or the released one can no longer be used unasked, as when its folder has become
another job's. You're still asked, and offered all of the matches, if:
- **each was passed over, or is in another job's folder,** and no checksum vouches for them.
- **they list other files, and those differ.** The same SVG in two folders can link to two different
  photos, or to one that only one of the folders has.
- **one is a link, isn't an ordinary file or can't be read,** so that it can't be compared.

## Listing and closing jobs

    ./gatekeeper jobs --shop shop             # NAME STATE REVISION, for each job
    ./gatekeeper close --shop shop NAME...
    ./gatekeeper reopen --shop shop NAME...

These work with or without a running watcher. A job is `closed`, or else `waiting` if it has a note,
or else `released`. Its revision is its latest, or 0.

Once `close` exits with 0, nothing more of those jobs reaches `ready/` until you reopen them, even if
one was being copied. It exits with 1 and changes no job if a name is unknown, or if a crash or a
failure has left a revision on record but undelivered. A watcher delivers that, and then you can close.

A job's **own files** are its manifest, and the matches for its names in or below the manifest's
folder. The rest are **shared**. A closed job has a note only while an own file is new, or has other
contents, compared with the last look before the close. Closing it again puts that note away. If its
record in `private/closed/` is damaged, it's held with a note until you close or reopen it.

## Repeats

A job's first release is held if its own files have the same set of checksums as those of any revision
released for that customer. The note names that release, says if the shared files differ, and offers
one code. Answer, and it's released as r1, with a `REPEAT:` line in its `RELEASE.txt`. To decline,
close it. A correction never gets this question.

- **A moved job is new if any own file differs, or if it was never released,** even if you closed it.
- A job that's moved onto the path of another released job is that job's correction, with no question.
  Renaming a job only in case, or in how an accent is spelled, makes a correction with no question too.
- Of the revisions that an older build released, only each job's latest counts. They're read in once
  for each customer, which took 0.3 s for 10,000. Don't go back to an older build, which may know
  nothing of closed jobs or repeats, and can't read this one's answers.
- If a customer's folder in `private/history/` is damaged, a release that needs it is held with a note.
  Remove that whole folder, and it's made again from each job's latest revision.

## What it can't see

- **Without a checksum, a stalled copy can pass for a finished file.** It's caught if it's still
  open, is the wrong size, ends in zeros or has holes, or is a list, SVG, PDF, PNG, JPEG, TIFF, EPS or
  font that stops early. Only a checksum is certain, and each of those tests has its limit:
  - *Zeros* count if they're the last 512 bytes, or run to the end from a multiple of 4,096. Fewer that
    begin elsewhere pass, since sound files can end that way.
  - A *hole* counts if it has 4,096 bytes or more, and leaves the file with less room on the disk than its
    size. So it's missed if that room was set aside, or is made up by the disk's own records, as for a
    huge or scattered file.
  - A picture's or a font's *format* is known by its first bytes, so it's missed if it stops within those.
    Only a PDF may have white space or a byte order mark in front. The fonts are OpenType, TrueType, their
    collections, WOFF and Type 1, as a `.pfb` or beginning `%!PS-AdobeFont`, `%!FontType1` or like
    `%!PS-Adobe-3.0 Resource-Font`.
  - A *PDF* is asked about if anything but white space or zeros follows its last `%%EOF`. One that stops
    exactly at an earlier `%%EOF`, or in the white space after it, passes.
  - A *JPEG* has to reach the photo's own end, and not just a thumbnail's. One with several whole pictures
    passes if it stops between two, or in other data that follows them.
  - A *TIFF* has to have all of its pages, and a font all of its tables. Either passes if it stops in
    anything else, such as Exif data.
  - An *EPS*, a *PNG* or a *Type 1 font* passes if its end marker (`%%EOF`, `IEND` or `cleartomark`) is
    anywhere in its last 1,024 bytes, even if that belongs to another that's placed in it.
- Linux only says that a file is open for writing to root or the file's owner, and on a local disk.
  Otherwise, choose a longer quiet time.
- It doesn't look inside other formats, such as PDF, InDesign or `.svgz`, or at an SVG's font
  families. It ignores `xml:base`, and a `url`, `image-set` or `@import` that's spelled with
  escapes. List what those need in the manifest.
- A folder whose manifest has gone, or has yet to come, can't be known for another job's. A bare
  name's only match there is used with no question.
- What you passed over is a new file if both its path and its bytes change. What you passed over under
  an older build, or that was a link or unreadable, is only known by its path. All is forgotten if the job is
  moved or renamed, since that makes a new job.
- A closed job's note misses a change to a file that can't be read. If you close a job before its
  files could all be read, it can also miss older files that arrive by moving their whole folder in.
- A hard link to another customer's file looks like any other file once they've removed theirs.
  Only the folders' permissions keep customers from taking each other's files.
- It reads one file at a time, so a huge one delays other jobs (4 GB took 11 s to release), and after
  a restart it reads each job's files once more. Each release scans its customer's folder again, so a
  backlog is slow: one customer's 1,000 jobs of 11 files took 54 s.

## Other limits

- **Released when it shouldn't be:** a `.psd` or a `.css` that stops early, with no size or checksum. An
  old font whose replacement is arriving as `.syncthing.NAME.tmp` or in `.~tmp~/`, or in Safari's
  `NAME.download/` if it's listed by path. `Masse.tif` in place of `Maße.tif`. An SVG without a picture
  that only a `srcset` names.
- **Renaming a customer's folder,** even in case, releases all of their jobs again, even closed ones.
- **An SVG can be held though it has everything:** if a label or an id begins like `URL(s)`, an entity's
  text has `&lt;`, or its metadata has a `<link>` to a web address. Or if a picture's name has an unescaped
  `#` or `%20`, comes from an entity, or has a letter that only Windows-1252 has.
- **Needless questions:** a photo with a checksum that looks unfinished, if it's sent twice and an SVG links
  to the other copy. A sparse copy beside a whole one. Two like SVGs while one's photo is a `.part`. A
  repeat, again, if a nearer spare arrives before its release. A choice, again, after a `chmod` of a match.
- **A closed job's note** can name an unchanged file once the released copy of an SVG goes, and misses a
  change to a file that only a spare SVG links to.
- **A job with a missing or misnamed manifest has no note** if another job shares its top folder, as with
  `jobs/a` and `jobs/b`.
- **Thousands of nested folders stall the shop,** with no note: 3,000 made a run take 114 s.
- A link in `waiting/` that's named like a note makes `jobs`, `answer` and `close` fail until the next look.

## How sure it is

### Proved
The proofs start from what a scan of the folder reported, and from the names that were read out of
each file. They take the system's file calls to do what they say. A **part** is a file that goes into
a job's release, and a **look** is one pass over the drop folder.

**What's in a job**
- A complete job has its manifest and everything that its parts list, at any depth, each with any
  size and checksum that was given. It has nothing that its manifest doesn't lead to.
- Each part is the only file that its name could mean, or the one that you picked, or one of several
  that have all settled with the same checksum. Which of those copies is used, comparing what copies of
  a list lead to, and the `COPY LEFT OUT` lines are only tested.
- Each part has the name that was listed, but for case and how accents are spelled, and no match for
  that name has a temporary name. Which spellings count as the same name, and which names are temporary
  or hidden, is only tested.
- Choosing among settled copies that list no other files needs no answer, unless each was found to be
  passed over or in another job's folder. That none is wrongly found so is only tested. Copies can
  still bring other questions.
- A file whose path or bytes were found to be passed over, or that a bare name only found in another
  job's folder, is only used if the job gives its checksum for that name, or you picked it. The pick
  mustn't have been undone since, by the record for that name as it's spelled from that folder. Finding
  what was passed over, and which spellings and lists count as the same name, is only tested.
- A pick that has lapsed, as when another match arrives, only counts if the matches are copies and the
  picked one is in the latest revision unchanged.
- Recording a pick marks the other paths on offer as passed over, and all the bytes on offer but its own.
  The pick is then no longer passed over for that name. It changes nothing for a path that wasn't on offer, or for
  another name. What was on offer, that your pick is marked as picked, which other answers it undoes, and
  keeping those records, is only tested.
- A part that was found to look unfinished has a checksum, a given size of 0 or your word.
  Spotting such a file is only tested, and so is which job, name and files an answer is good for.
- Each part is an ordinary file with one name, so never a link, and no scan showed it changing for
  the whole quiet time.

**Whose files they are**
- Each part was found by a scan of that customer's own folder, and is read through that folder.
  That an open folder follows no link and can't be left is enforced as it runs.
- A path in a manifest or in artwork is refused as outside exactly when it's absolute, begins like
  `C:/` or `https://`, or climbs above the customer's folder at any point.

**What's released**
- Only a complete job is committed, and its record has just the paths and checksums of the parts that
  were copied. It's only a new revision if those differ from the record before.
- A job with a new or changed part is never taken for one that's already released. Nor is one that has
  only lost a part, but that's proved only for a job with no copies. It isn't proved that a spare
  copy's coming or going makes no revision, and "Copies" gives the two cases where it does.
- Before the commit, every part's copy has reported success, the stage has been synced, each part has
  been checked for a writer, and a new scan has given the same job. That a copy notices changed
  bytes, and that the check notices a writer and covers the spare copies, is only tested.
- That check goes by answers that were loaded after taking a lock, which `answer` also takes before it
  saves. That loading notices a new answer, and that the lock is held until the commit, is only tested,
  by changing an answer at each file operation of a run.
- After that, the customer's folder has passed a check that it's still in the drop folder. That this
  notices a move, and that a new folder of the same name waits out the quiet time, is only tested.
- Each revision reaches `ready/` whole, in order and never twice, and none that's on record is lost,
  wherever a kill, a failure or a power cut comes. This is proved in two halves. Claims on the code
  say when it may stage, record, rename or discard. src/once.stet proves the rule for any run of such
  steps, on a model of one job's files. The model assumes one gatekeeper, that nothing else changes
  `private/`, that synced data is kept, and that a rename is never undone. That it fits the code and
  the disk is only tested, with simulated kills, power cuts and disk failures, and with real kills.

**Closing**
- A revision is only recorded or renamed into `ready/` after a lock has been taken, and its job then
  found to have no record of a close. A watcher never reopens a job.
- `close` saves nothing unless, after taking that lock, it found no undelivered revision of any of its
  jobs. If it succeeds, it has saved each one's record. Which names it knows is only tested.
- In the model above, no step releases anything of a closed job, and no run of closes and reopens loses
  or repeats a revision. It assumes that the lock is held from each check to its step. That's only
  tested, by closing a job at each file operation of a run.

**Repeats**
- A first release is only made if the search of its customer's history found nothing alike, or you've
  answered the question about a release that it found. A correction never gets that question. Keeping
  and searching the history, and what counts as alike, is only tested.

**Notes**
- After a look that doesn't fail, each job that it found at its start has a note, or is closed, or is
  complete with every part in its latest revision. If the customer's folder couldn't be gone through,
  that has a note instead. For the first quiet time after a start, a job that has ever been released
  may have none. What a note says is only tested, and so are the notes for a closed job, for a release
  that's stuck in staging and for files with no manifest in sight.
- A look that can't load the answers looks at no job, and tries to post the note that every job is
  held. One that can't read the drop folder tries to post it too. That the other notes stay, and that
  this one goes again, is only tested.

### Enforced as it runs
It can only read the drop folder, and only write in the shop's.

### Only tested
Besides what's named above: scanning and hashing, reading manifests and artwork, holding up a name
whose match was just removed or may be in a folder that can't be read, that different jobs get
different names in the shop, the lock that keeps a second gatekeeper out, when it looks again, and
that a job that has everything does get released. src/model.tests compares a running gatekeeper with
a plain model of the spec, while two customers send and remove files, and src/choices.tests does the
same for answers, while matches come and go. src/lifecycle.tests does it for closing, repeats and the
listing, src/copies.tests for copies, and src/passed_over.tests for fonts that are moved, copied and
listed in other ways.

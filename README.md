# Print Job Gatekeeper

Customers' files trickle into a print shop's drop folder in any order. This Linux program watches that
folder, and releases each job only when its manifest, fonts and artwork are all there and have stopped
changing. Every waiting job has a note that says why, and when the program can't tell, it asks you.

## Try it

Build it with `stet build -o tmp/gatekeeper && cd tmp`. Then play a customer, acme, whose flyer needs a
font that hasn't arrived, and a text file that's empty.

    $ mkdir -p drop/acme/spring
    $ printf 'font Brand.otf\nfile words.txt\nend\n' > drop/acme/spring/flyer.job
    $ touch drop/acme/spring/words.txt
    $ ./gatekeeper watch --drop drop --shop shop --quiet 1s --once
    $ cat shop/waiting/*
    WAITING: acme/spring/flyer.job

    - The font "Brand.otf", listed in spring/flyer.job, hasn't arrived.
    - QUESTION: The file "words.txt", listed in spring/flyer.job, looks unfinished: it's empty. Use it as it is?
        9205a0e2feb7-1  spring/words.txt
      To answer, run: gatekeeper answer --shop FOLDER CODE

Send the font, and answer that the empty file will do.

    $ echo brand > drop/acme/spring/Brand.otf
    $ ./gatekeeper answer --shop shop 9205a0e2feb7-1
    $ ./gatekeeper watch --drop drop --shop shop --quiet 1s --once
    released acme_spring_flyer-de4aec16e5ef-r1
    $ find shop/ready -type f | LC_ALL=C sort
    shop/ready/acme_spring_flyer-de4aec16e5ef-r1/RELEASE.txt
    shop/ready/acme_spring_flyer-de4aec16e5ef-r1/files/spring/Brand.otf
    shop/ready/acme_spring_flyer-de4aec16e5ef-r1/files/spring/flyer.job
    shop/ready/acme_spring_flyer-de4aec16e5ef-r1/files/spring/words.txt

## Running it

Leave out `--once` to keep it watching. You may stop or kill it at any moment. A file has to be still
for the `--quiet` time, which is 30s by default. The kernel reports changes, and for network shares the
program also looks at every `--poll`, which is 10s by default. It exits with 1 for a failure, and with 2
for a wrong command line.

| Folder | What's in it |
|-|-|
| `drop/CUSTOMER/` | One customer's files, in any layout. Move a job or the whole folder out to withdraw it. |
| `shop/waiting/` | A note for each waiting job. |
| `shop/ready/JOB-r1/` | A released job, with `RELEASE.txt`, and `files/` laid out as the customer had them. It's yours to move or remove. |
| `shop/ready/JOB-r2-CORRECTION/` | A later revision, whole. Its `RELEASE.txt` says what it replaces and what changed. |
| `shop/private/` | Your answers and the program's records. Keep it, on the same disk as `ready/`. |

**A job's manifest** is a UTF-8 file whose name ends in `.job`. Each line is `font`, `artwork` or `file`,
then a name, and then if you like `size=BYTES` and `sha256=HEX`. The last line is `end`.

    # Spring flyer
    font     Brand Regular.otf
    font     ../house/Serif.otf
    artwork  poster.svg  size=48213
    file     extras.list
    end

A bare name may be anywhere in or below the folder of the file that lists it. A name with a slash is a
path from that folder, and can't leave the customer's. Case doesn't matter. The program also follows
`.list` and `.job` files, which have this form, the pictures, shapes and styles that an `.svg` links to,
and the `url(…)`, `image-set(…)` and `@import` in a `.css`.

**A note asks you a question** in four cases:
- Two files that differ match one name. Picking one *passes over* the others. Files with the same bytes
  are *copies*, and one of those is normally used with no question.
- A name's only match has no checksum, and you passed it over, or a bare name found it in another job's folder.
- A file looks unfinished, and has no checksum.
- A new job *repeats* one that was already released for that customer, as when its folder is renamed.

Answer with one of the note's codes, or remove the wrong file. To change an answer, give another of its codes.

**Closing a job** stops anything more of it from being released until you reopen it. These commands work
with or without a running watcher.

    ./gatekeeper jobs --shop shop             # prints each job's name, state and latest revision
    ./gatekeeper close --shop shop NAME...
    ./gatekeeper reopen --shop shop NAME...

NOTES.md has the rules in full.

## What's proved, and what's only tested

The proofs start from what a scan of the folder reported, and from the names that were read out of each
file. They take the system's file calls to do what they say. These things are proved:

- **A released job is complete.** It has its manifest and all that's listed, at any depth, with any size
  and checksum that was given, and nothing else. A file that was found to look unfinished has a checksum,
  a given size of 0 or your word. Spotting such a file is only tested.
- **Its files had settled.** No scan showed one changing for the whole quiet time, and no match for its
  name had a temporary name. Knowing which names are temporary is only tested.
- **They're the customer's own.** Each is an ordinary file that a scan of that customer's folder found, and
  is never a link. A path that leaves the folder is refused.
- **Each is the file that was meant.** It has the listed name, and is its only match, or your pick, or one
  of several copies. One that was found to be passed over, or that a bare name found in another job's
  folder, also needs a checksum or your pick. Finding what was passed over, which spellings count as one
  name, which answers still count, and which copy is used are only tested.
- **A pick passes over the other paths and bytes on offer.** It changes the word on no other path, and on
  no path for another name. That it leaves other bytes and another name's bytes alone is only tested.
- **A job is checked again after its copy.** Each file is checked for a writer, a new scan has to give the
  same job by freshly loaded answers, and the customer's folder is looked for again. That those checks
  notice each change, and that a lock holds new answers back until the release, is only tested.
- **Each revision reaches `ready/` whole, in order and never twice, and none on record is lost,** whatever
  crashes, closes and reopens come. Nothing of a closed job is released. This is proved of a model in
  src/once.stet, and claims on the code say when it takes each step. The model assumes one watcher, that
  nothing else changes `private/`, that locks hold, and that synced data and renames are kept. That it fits
  the code and the disk is only tested.
- **A new or changed file is never taken for one that's been released.** That a spare copy's coming or going
  makes no revision is only tested.
- **A repeat that was found needs your word,** and a correction never gets that question. Finding repeats is
  only tested.
- **A waiting job has a note.** After a pass over the drop folder that doesn't fail, each job that it found
  has a note, or is closed, or is complete and released, or else its customer's folder has a note. For the
  first quiet time after a start, a job that has ever been released may have none.

Take everything else as only tested. That includes scanning, hashing, reading manifests and artwork, what
the notes say, and that a job which has everything does get released.

As it runs, the program can only read the drop folder and only write in the shop's, and a customer's open
folder follows no link and can't be left.

The tests run the real program on a simulated machine, against plain models of the rules, and with kills,
power cuts and disk failures. Some have you answer, close a job or withdraw a folder at each file operation
of a run. The scripts in test/ try the built program, on real kills and the largest files among other things.

## Limits

- Without a checksum, a stalled copy can pass for a finished file. It's caught if it's still open, is the
  wrong size, ends in zeros or has holes, or is a list, SVG, PDF, PNG, JPEG, TIFF, EPS or font that stops
  early. So a `.psd` or a `.css` that stops early is released, and each test has a limit of its own:
  - Linux only says that a file is open for writing to root or the file's owner, and on a local disk.
    Otherwise, choose a longer quiet time.
  - Zeros only count if they're the last 512 bytes, or run to the end from a multiple of 4,096.
  - A hole only counts if it has 4,096 bytes or more, and leaves the file with less room on the disk than
    its size. It's missed if that room was set aside, or if the disk's own records make up for it, as they
    can for a huge or scattered file.
  - A picture or a font is known by its first bytes, so it's missed if it stops within those. Only a PDF may
    have white space or a byte order mark in front. The fonts that are known are OpenType, TrueType, their
    collections, WOFF and Type 1.
  - A PDF passes if it stops exactly at an earlier `%%EOF`, or in the white space after it.
  - A JPEG with several whole pictures passes if it stops between two, or in other data that follows them.
  - A TIFF that has all of its pages, or a font that has all of its tables, passes if it stops in anything
    else, such as Exif data.
  - An EPS, a PNG or a Type 1 font passes if its end marker (`%%EOF`, `IEND` or `cleartomark`) is anywhere
    in its last 1,024 bytes, even if that belongs to another that's placed in it.
- An old font is released while its replacement is arriving as `.syncthing.NAME.tmp` or in `.~tmp~/`, or in
  Safari's `NAME.download/` if it's listed by path.
- `Masse.tif` is taken for `Maße.tif`.
- The program doesn't look inside other formats, such as PDF, InDesign or `.svgz`. It ignores an SVG's font
  families, `xml:base` and `srcset`, and a `url`, `image-set` or `@import` that's spelled with escapes. List
  what those need in the manifest.
- An SVG that has everything is held if a label or an id begins like `URL(s)`, an entity's text has `&lt;`,
  or its metadata has a `<link>` to a web address. It's also held if a picture's name has an unescaped `#`
  or `%20`, comes from an entity, or has a letter that only Windows-1252 has.
- A folder whose manifest has gone, or has yet to come, can't be known for another job's. A bare name's
  only match there is used with no question.
- A hard link to another customer's file looks like any other file once they've removed theirs. Only the
  folders' permissions keep customers from taking each other's files.
- A file that you passed over counts as new if both its path and its bytes change. It's only known by its
  path if it was a link or unreadable, or if a build that didn't yet go by bytes asked about it. Moving or
  renaming the job forgets all that you passed over.
- A moved job counts as new if any file that it uses from its own folder differs, or if it was never
  released, even if you closed it.
- Renaming a customer's folder, even in case, releases all of their jobs again, even the closed ones.
- Some questions are needless. You're asked about a photo that looks unfinished, though it has a checksum, if
  it's sent twice and an SVG links to the other copy. You're asked about a sparse copy beside a whole one,
  and about two like SVGs while one's photo is a `.part`. A repeat is asked about again if a nearer copy
  arrives before its release, and a choice is after a `chmod` of a match.
- A closed job's note misses a change to a file that can't be read, or that only a spare SVG links to. If
  you close a job before its files could all be read, the note can also miss older files that arrive by
  moving their whole folder in. It can name an unchanged file once the released copy of an SVG goes.
- A job with a missing or misnamed manifest has no note if another job shares its top folder, as `jobs/a`
  and `jobs/b` do.
- A link in `waiting/` that's named like a note makes `jobs`, `answer` and `close` fail until the watcher
  next looks.
- The program reads one file at a time, so a huge one delays other jobs, and 4 GB took 11 s to release. After
  a restart it reads each job's files once more. Each release scans its customer's folder again, so one
  customer's 1,000 jobs of 11 files took 54 s. Thousands of nested folders stall the shop with no note, and
  3,000 made a run take 114 s.
- Don't go back to an older build, which may know nothing of closed jobs or repeats, and can't read this
  one's answers. src/older.stet says what this build makes of an older one's records.

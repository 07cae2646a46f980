# Reviews

Bugs 1, 3, 6, 8 and 9 have since been fixed, and a copy of a passed-over file is no longer trusted. Bugs 2
and 7 are now exceptions to NOTES.md's rules, and README.md gives the other findings as limits.

## 2027-01-06, at 70f561b

Tried on the built program: copies together with answers, checksums, lists, nested jobs, closing and
repeats; odd and non-UTF-8 names; links, a pipe and an open writer; and files that stop early.
These found nothing wrong: 1,000 random histories of copies and answers, 40 kills of a watcher while
spares came and went, a second watcher, 10,000 copies of one font (0.8 s), and 200 jobs that each
match 1,200 copies (6 s). Power cuts and network shares weren't tried.

Each case starts with an empty shop. Paths are in one customer's folder, a run is `watch --once`, and
every manifest and list ends with `end`.

### Bugs, worst first

1. **A spare copy of a list gets a passed-over font released, with no question.**
   - Input: `s/f.job` lists `file fonts.list` and `artwork a.txt`. `s/text/fonts.list` lists
     `font Brand.otf`. `s/text/old/Brand.otf` holds `older`, and `s/text/new/Brand.otf` holds `brand`.
     Run, and pick the new one. Remove `s/text/new`, add `s/a.txt`, and run: the note rightly says "you
     passed it over. Use it?". Now copy the list to `s/fonts.list`, and run.
   - Right: the job still waits for that answer. It's the same job, name and path, with no checksum
     (NOTES.md, rule 8), and the ticket says that every other reason to ask stays.
   - Seen: r1 is released with `s/text/old/Brand.otf`. A running watcher does the same.
   - It also happens after a release. Start with both lists and without the `artwork` line, pick the
     new font, and release r1. Remove `s/text/new` and `s/fonts.list`, and r2-CORRECTION has the old font.

2. **A spare copy's arrival makes a correction.**
   - Input: `s/f.job` lists `font Brand.otf`, and r1 is released with `s/cover/Brand.otf`. Add
     `s/cover/reprint.job`, which lists `artwork c.pdf`, and run: the note asks about the font, which is
     now in another job's folder. Copy the font to `s/text/Brand.otf`, and run.
   - Right: no new revision. Every file of r1 is still there unchanged, and "a spare copy's coming or
     going never makes a new revision" (rule 13). This isn't the exception that NOTES.md gives.
   - Seen: r2-CORRECTION, which swaps the font for the same bytes at `s/text/Brand.otf`.
   - The same correction comes if the spare arrives before `reprint.job`. A test in src/copies.tests
     expects that order to make one, so the owner may want to rule on both.

3. **A JPEG that stops just after its thumbnail is released.**
   - Input: `artwork a.jpg`, a 412,436-byte JPEG whose Exif thumbnail ends at byte 4,696. Only its first
     5,596 bytes have arrived.
   - Right: the "looks unfinished" question. README.md says that a JPEG or a PDF that stops early is
     caught, and gives this kind of exception only for an EPS.
   - Seen: r1 is released with 1% of the photo. So it is if the file stops 0 or 1,022 bytes after the
     thumbnail, though not 1,023. A PDF that stops 700 bytes into a stream that was added after an
     earlier `%%EOF` is released too.

4. **A photo that has a checksum needs an answer only because it was sent twice.**
   - Input: `s/f.job` lists `artwork white.tif`, with its right `sha256=`, and `artwork text/page.svg`,
     which is `<svg><image href="white.tif"/></svg>`. `s/text/white.tif` and `s/cover/white.tif` each
     hold `white` and 600 zero bytes.
   - Right: r1 with no question (rule 12), as happens without `s/cover/white.tif`.
   - Seen: nothing is released, and the note asks whether to use `s/text/white.tif`, which "looks
     unfinished".

5. **A closed job's note names a file that hasn't changed.**
   - Input: `s/f.job` lists `artwork logo.svg`. `s/cover` and `s/text` each have the same `p.tif`, and a
     `logo.svg` that is `<svg><image href="p.tif"/></svg>`. Release r1, close the job, remove `s/cover`,
     and run.
   - Right: no note, since nothing has arrived or changed since the close.
   - Seen: "This job is closed, but these files are new or have changed", with `s/text/p.tif`. The note
     is still there after another run.

### For the owner to decide

Each of these was seen, and is a stated gap or follows from a stated rule.

- **A copy of a passed-over file is trusted.** Pick `s/new/Brand.otf` over `s/old/Brand.otf`, release,
  remove `s/new`, and copy `s/old` to `s/old copy`. A correction goes out with the very bytes that were
  turned down, unasked, and its RELEASE.txt calls the passed-over file a copy left out.
- **Someone else's file can be released unasked:** a bare name's only match in a folder whose manifest
  has yet to come, and a hard link to another customer's file once they've removed theirs.
- **An incomplete job can be released:** a `.psd` or a `.css` that stops early with no size or checksum,
  and an SVG whose font family isn't in the manifest.
- **A job that was closed before its first release is released** if its folder is renamed.
- **A closed job's note misses a change behind a spare SVG.** In bug 5, change `s/text/p.tif` and remove
  nothing. There's no note, though the job asks which logo is meant once it's reopened.
- **`Masse.tif` is taken for `Maße.tif`,** as a difference of case, though they're different words.
- **Both open questions in NOTES.md are real.** If a catalog's cover and text each have a manifest too,
  its fonts are still asked about. And removing a spare can revive an answer and make a correction,
  which until now had only been reasoned out.
- **Copies can bring other needless questions.** The repeat question is asked again if a nearer spare
  arrives between the answer and the release. Two like SVGs are asked about while one's photo is still
  a `.part`. A sparse copy is asked about though another copy, with the same bytes, has no holes.

## 2027-01-06, a second look, at f05191d

The code is the same, so this looked where the review above didn't: answers and moves during a release,
renames, full-size files that aren't filled in, ordinary SVG content, and the shop's own folders.

These found nothing wrong: 832 releases while a font or its folder was being swapped for links to another
customer's, or for a pipe; customers' folders coming and going; a writer that only has a mapping; a linked
--drop and --shop; dates from 1601 to past 30000; 255-byte names; names that only look alike; a job of
50,000 files (5 s); 2,000 customers (9 s), and closing and reopening their 4,000 jobs; 5,000 questions in
one note; and a 140 MB SVG (1.4 s). It all ran as root, so permissions weren't tried. Nor were power cuts,
full disks or network shares. The cases are set out as above.

### Bugs, worst first

6. **A font is released after the operator has passed it over.**
   - Input: `s/f.job` lists `font B.otf` and `artwork big.psd`, which has 1 GB. `s/old/B.otf` holds
     `older`, and `s/new/B.otf` holds `brand`. With a watcher running, pick the old font by mistake. While
     the job is in staging, pick the new one. That exits with 0, and ready/ is still empty.
   - Right: r1 has the new font. An answer can be changed, and a file that was passed over is never
     released (rule 8).
   - Seen: 2 s later, r1 has `s/old/B.otf`. An r2-CORRECTION follows 12 s after that.
   - The copy needn't have begun. With 600 small jobs ahead of it, a job went out with the old font 22 s
     after the answer was changed.

7. **Renaming a released job's folder to another case releases it again, unasked.**
   - Input: `s/f.job` lists `font B.otf`. Release r1, rename `s` to `S`, and run.
   - Right: nothing more in ready/ without the operator's word, since the job has only been renamed (rule
     10). The exception is for another job's path, and this is its own.
   - Seen: r2-CORRECTION, with the same bytes. A running watcher does the same. So does renaming `f.job`
     to `F.job`, or a folder `café` to the other spelling of its accent, which looks no different.

8. **Some unfinished files that README.md says are caught are released.** None has a checksum. Each should
   get the "looks unfinished" question (rule 2, and "What it can't see"), and each went out as r1.
   - *It ends in zeros:* a full-size OpenType font of 66,000 bytes, listed with `size=66000`, that has its
     first 65,536 filled in. Up to 511 zeros pass, and 512 are caught.
   - *It has a hole:* a `.psd` of 1,048,876 bytes on ext4, listed with that size, whose 4,096 bytes from
     offset 8,192 were never written. The same hole is caught in a file that's 300 bytes longer.
   - *A Type 1 font stops early:* a `.pfa` that begins `%!PS-Adobe-3.0 Resource-Font`, and stops in its
     eexec part. It's caught if it begins `%!PS-AdobeFont-1.0`.
   - *A PDF stops early:* one with no `%%EOF`, that has a line break or a byte order mark before `%PDF-1.4`.
     It's caught without that.

9. **A job is released from a customer's folder that has left the drop folder.**
   - Input: `s/f.job` lists `font B.otf` and `artwork big.psd`, which has 1 GB. While the job is in
     staging, move the customer's whole folder out of the drop folder. Make a new one of the same name,
     with another `s/B.otf`, and an `s/f.job` that lists `other.psd` in place of `big.psd`.
   - Right: no release, since the spec has it check that nothing changed during the copy. That's what
     happens if only `s` is replaced.
   - Seen: r1 has the withdrawn job, and then a note warns that its files have changed. When a folder with
     400 jobs was moved out after its first release, the other 399 were all released too.

10. **A whole SVG is held for good, and no answer can release it.** The manifest lists `artwork p.svg`.
    Each of these has all that it needs, and should be released.
    - `<svg><g aria-label="URL(s) for orders"/></svg>`: the note says that the linked file "s" hasn't
      arrived. A layer with the `id` and `data-name` `URL(white)` likewise waits for "white".
    - `<!DOCTYPE svg [<!ENTITY t "Under &lt; 5">]><svg><text>&t;</text></svg>`: the note says that it
      "stops partway through, or is damaged".

### For the owner to decide

Each of these was seen, and is a stated gap, follows from a stated rule, or could be meant.

- **Renaming a job's folder forgets what was passed over.** Pick `s/new/B.otf` over `s/old/B.otf`, release,
  remove `s/new`, and rename `s` to `t`. The old font goes out in a plain r1, with no question.
- **Renaming a customer's folder releases their jobs again,** even a closed one, and even from `acme` to
  `Acme`. Each is a plain r1.
- **One customer can stall the shop with empty folders.** A chain of 3,000, one inside the next, made a run
  with one small job of another customer's take 114 s, and no note said why. With 2,000 it took 0.5 s.
- **A job whose manifest is missing or misnamed has no note** if the customer keeps their jobs under one
  folder, as with `jobs/b/f.job.txt` beside a released `jobs/a/f.job`.
- **An old font is released while its replacement is arriving** as `.syncthing.B.otf.tmp`, or as
  `.~tmp~/B.otf` (rsync's --delay-updates). `B.otf.download/B.otf` (Safari) holds up a bare name, but
  not the path `./B.otf`.
- **A picture that an SVG names only in a `srcset`,** inside a `<foreignObject>`, is left out of the
  release even if it's there.
- **An SVG can wait for a picture that has arrived,** if the name has an unescaped `#`, or a `%` before two
  hex digits (`20%back.tif`), comes from an entity, or has a letter that's in Windows-1252 but not in
  Latin-1 (`Š`). A `<link href="https://…">` in its metadata holds it up too.
- **A `chmod` of a passed-over file asks a released job's question again,** and its note says that the
  release's files have changed.
- **A link in waiting/ that's named like a note,** as Emacs's lock file is, makes `jobs`, `answer` and
  `close` fail until the next look removes it.

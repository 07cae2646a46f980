# Reviews

## 2027-01-06, at 70f561b

Tried on the built program: copies together with answers, checksums, lists, nested jobs, closing and
repeats; odd and non-UTF-8 names; links, a pipe and an open writer; and files that stop early.
These found nothing wrong: 1,000 random histories of copies and answers, 40 kills of a watcher while
spares came and went, a second watcher, 10,000 copies of one font (0.8 s), and 200 jobs that each
match 1,200 copies (6 s). Power cuts and network shares weren't tried.

Each case starts with an empty shop. Paths are in one customer's folder, a run is `watch --once`, and
every manifest and list ends with `end`.

### Bugs, worst first

1. **A spare copy of a list gets a passed-over font released, with no question.**
   - Input: `s/f.job` lists `file fonts.list` and `artwork a.txt`. `s/text/fonts.list` lists
     `font Brand.otf`. `s/text/old/Brand.otf` holds `older`, and `s/text/new/Brand.otf` holds `brand`.
     Run, and pick the new one. Remove `s/text/new`, add `s/a.txt`, and run: the note rightly says "you
     passed it over. Use it?". Now copy the list to `s/fonts.list`, and run.
   - Right: the job still waits for that answer. It's the same job, name and path, with no checksum
     (NOTES.md, rule 8), and the ticket says that every other reason to ask stays.
   - Seen: r1 is released with `s/text/old/Brand.otf`. A running watcher does the same.
   - It also happens after a release. Start with both lists and without the `artwork` line, pick the
     new font, and release r1. Remove `s/text/new` and `s/fonts.list`, and r2-CORRECTION has the old font.

2. **A spare copy's arrival makes a correction.**
   - Input: `s/f.job` lists `font Brand.otf`, and r1 is released with `s/cover/Brand.otf`. Add
     `s/cover/reprint.job`, which lists `artwork c.pdf`, and run: the note asks about the font, which is
     now in another job's folder. Copy the font to `s/text/Brand.otf`, and run.
   - Right: no new revision. Every file of r1 is still there unchanged, and "a spare copy's coming or
     going never makes a new revision" (rule 13). This isn't the exception that NOTES.md gives.
   - Seen: r2-CORRECTION, which swaps the font for the same bytes at `s/text/Brand.otf`.
   - The same correction comes if the spare arrives before `reprint.job`. A test in src/copies.tests
     expects that order to make one, so the owner may want to rule on both.

3. **A JPEG that stops just after its thumbnail is released.**
   - Input: `artwork a.jpg`, a 412,436-byte JPEG whose Exif thumbnail ends at byte 4,696. Only its first
     5,596 bytes have arrived.
   - Right: the "looks unfinished" question. README.md says that a JPEG or a PDF that stops early is
     caught, and gives this kind of exception only for an EPS.
   - Seen: r1 is released with 1% of the photo. So it is if the file stops 0 or 1,022 bytes after the
     thumbnail, though not 1,023. A PDF that stops 700 bytes into a stream that was added after an
     earlier `%%EOF` is released too.

4. **A photo that has a checksum needs an answer only because it was sent twice.**
   - Input: `s/f.job` lists `artwork white.tif`, with its right `sha256=`, and `artwork text/page.svg`,
     which is `<svg><image href="white.tif"/></svg>`. `s/text/white.tif` and `s/cover/white.tif` each
     hold `white` and 600 zero bytes.
   - Right: r1 with no question (rule 12), as happens without `s/cover/white.tif`.
   - Seen: nothing is released, and the note asks whether to use `s/text/white.tif`, which "looks
     unfinished".

5. **A closed job's note names a file that hasn't changed.**
   - Input: `s/f.job` lists `artwork logo.svg`. `s/cover` and `s/text` each have the same `p.tif`, and a
     `logo.svg` that is `<svg><image href="p.tif"/></svg>`. Release r1, close the job, remove `s/cover`,
     and run.
   - Right: no note, since nothing has arrived or changed since the close.
   - Seen: "This job is closed, but these files are new or have changed", with `s/text/p.tif`. The note
     is still there after another run.

### For the owner to decide

Each of these was seen, and is a stated gap or follows from a stated rule.

- **A copy of a passed-over file is trusted.** Pick `s/new/Brand.otf` over `s/old/Brand.otf`, release,
  remove `s/new`, and copy `s/old` to `s/old copy`. A correction goes out with the very bytes that were
  turned down, unasked, and its RELEASE.txt calls the passed-over file a copy left out.
- **Someone else's file can be released unasked:** a bare name's only match in a folder whose manifest
  has yet to come, and a hard link to another customer's file once they've removed theirs.
- **An incomplete job can be released:** a `.psd` or a `.css` that stops early with no size or checksum,
  and an SVG whose font family isn't in the manifest.
- **A job that was closed before its first release is released** if its folder is renamed.
- **A closed job's note misses a change behind a spare SVG.** In bug 5, change `s/text/p.tif` and remove
  nothing. There's no note, though the job asks which logo is meant once it's reopened.
- **`Masse.tif` is taken for `Maße.tif`,** as a difference of case, though they're different words.
- **Both open questions in NOTES.md are real.** If a catalog's cover and text each have a manifest too,
  its fonts are still asked about. And removing a spare can revive an answer and make a correction,
  which until now had only been reasoned out.
- **Copies can bring other needless questions.** The repeat question is asked again if a nearer spare
  arrives between the answer and the release. Two like SVGs are asked about while one's photo is still
  a `.part`. A sparse copy is asked about though another copy, with the same bytes, has no holes.

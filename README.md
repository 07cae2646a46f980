# Print Job Gatekeeper

Watches a print shop's drop folder on Linux, and releases each job only when its manifest, fonts and
artwork are all there and have stopped changing. Every waiting job has a note that says why.

## Try it

    stet build -o tmp/gatekeeper && cd tmp
    mkdir -p drop/acme/spring
    printf 'font Brand.otf size=6\nartwork poster.svg\nend\n' > drop/acme/spring/flyer.job
    echo '<svg><image href="photo.tif"/></svg>' > drop/acme/spring/poster.svg
    ./gatekeeper watch --drop drop --shop shop --quiet 1s --once
    cat shop/waiting/*              # the font and the photo haven't arrived

    echo brand > drop/acme/spring/Brand.otf
    echo photo > drop/acme/spring/photo.tif
    ./gatekeeper watch --drop drop --shop shop --quiet 1s --once
    cat shop/ready/*/RELEASE.txt

Without `--once` it keeps watching, and may be stopped or killed at any moment. A file has to be
still for `--quiet` (30s). The kernel reports changes, and it also looks every `--poll` (10s), for
network shares. It exits with 1 for a failure, and with 2 for a wrong command line.

| Folder | What's in it |
|-|-|
| `drop/CUSTOMER/` | One customer's files, in any layout. They're only ever read |
| `shop/waiting/` | A note for each waiting job |
| `shop/ready/JOB-r1/` | A released job: `RELEASE.txt`, and `files/` laid out as the customer had them. It's yours to move or remove |
| `shop/ready/JOB-r2-CORRECTION/` | A later revision, whole. Its `RELEASE.txt` says what it replaces and what changed |
| `shop/private/` | Staging, and the record of what's been released. Keep it, and on the same disk as `ready/` |

## Manifests

A job is a UTF-8 file whose name ends in `.job`. Each line is `font`, `artwork` or `file`, then a
name, and then if you like `size=BYTES` and `sha256=HEX`. The last line is `end`.

    # Spring flyer
    font     Brand Regular.otf
    font     ../house/Serif.otf
    artwork  poster.svg  size=48213
    file     extras.list
    end

A bare name may be anywhere in or below the folder of the file that lists it. A name with a slash is
a path from that folder, and can't leave the customer's. Case doesn't matter. These are followed in
turn: `.list` and `.job` files, which have the form above, the pictures, shapes and styles that an
`.svg` links to, and the `url(…)` and `@import` in a `.css`.

## Questions

If two files match one name, or one without a checksum looks unfinished, the note asks:

    - QUESTION: The font "Brand.otf", listed in spring/flyer.job, could be any of these. Which is it?
        3fa9c2d1ab07-1  spring/Brand.otf
        3fa9c2d1ab07-2  spring/old/BRAND.otf

Remove the wrong file, or run `./gatekeeper answer --shop shop CODE` with one of the note's codes.

## What it can't see

- **Without a checksum, a stalled copy can pass for a finished file.** It's caught if it's still
  open, is the wrong size, ends in zeros or has holes, or is a list, SVG, PDF, PNG, JPEG or font that
  stops early. Only a checksum is certain.
- Linux only says that a file is open for writing to root or the file's owner, and on a local disk.
  Otherwise, choose a longer quiet time.
- It doesn't look inside other formats, such as PDF, InDesign or `.svgz`, or at an SVG's font
  families. List what those need in the manifest.
- It reads one file at a time, so a huge one delays other jobs (4 GB took 11 s to release), and after
  a restart it reads each job's files once more.

## How sure it is

**Proved,** for what a scan of the folder reported:
- A complete job has its manifest and everything that its parts list, at any depth, each with any
  size and checksum that was given.
- Each of those is the only match for its name, or the one that the operator picked.
- Each is an ordinary file with one name, so never a link, and no scan showed it changing for the
  whole quiet time.
- A set of names and checksums is a new revision exactly when it differs from the last one.
- A revision is only committed after its copy and the second look both report no change, and is
  on record before it's renamed into `ready/`.

**Enforced as it runs:** it can only read the drop folder, and only write in the shop's.

**Only tested:** scanning and hashing, reading manifests and artwork, finding a name's matches and
keeping names inside the customer's folder, spotting unfinished files, that the copy and the second
look notice a change, the notes, comparing the right files with the right record, and that each
revision is released exactly once. That last is tried against simulated kills, power cuts and disk
failures, and against real kills.

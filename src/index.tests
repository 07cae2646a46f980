import ./needs { Kind }
import ./samples { scan_at, stamp }

fn scan_of(paths: [Text]) -> Scan {
  scan_at(Clock.monotonic(), paths.map(path => (path, stamp(1))))
}

fn look_up(scan: Scan, name: Str, kind: Kind = :artwork) -> Lookup {
  Index.new(scan).look_up(Need { kind, name, listed_in: "spring/flyer.job" })
}

test "a bare name matches anywhere below the manifest's folder, in any case, and nowhere else" {
  scan = scan_of([
    "a.tif", "spring2/a.tif", "spring/old/A.TIF", "spring/a.tif", "spring/.trash/a.tif",
    "spring/._a.tif", "spring/a.tif~", "spring/ba.tif",
  ])
  expect look_up(scan, "a.tif") == :matches(["spring/a.tif", "spring/old/A.TIF"])
  expect look_up(scan, "b.tif") == :matches([])
}

test "a path, or a name in artwork, matches in one place" {
  scan = scan_of(["fonts/a.otf", "spring/a.tif", "spring/old/a.tif", "spring/old/A.tif"])
  expect look_up(scan, "./a.tif") == :matches(["spring/a.tif"])
  expect look_up(scan, "a.tif", :linked) == :matches(["spring/a.tif"])
  expect look_up(scan, "../Fonts/a.otf") == :matches(["fonts/a.otf"])
  expect look_up(scan, "old/a.tif") == :matches(["spring/old/A.tif", "spring/old/a.tif"])
  expect look_up(scan, "../../rival/a.tif") == :blocked(:outside)
}

test "a copy in progress blocks the name, even beside a finished file" {
  temporary = each("spring/a.tif.part", "spring/.a.tif.Xy12ab", "spring.tmp/a.tif")
  expect look_up(scan_of(["spring/a.tif", temporary]), each("a.tif", "./a.tif"))
    == :blocked(:temporary_name(temporary))
}

test "rsync's copy of a font with no extension blocks its name" {
  expect look_up(scan_of(["spring/Helv", "spring/.Helv.Xy12ab"]), "Helv")
    == :blocked(:temporary_name("spring/.Helv.Xy12ab"))
}

test "a name that's listed with a temporary ending means no file" {
  scan = scan_of(["spring/a.tif", "spring/art/a.tif"])
  expect look_up(scan, each("a.tif.part", "./a.tif.part", "art.tmp/a.tif"), each(:file, :linked))
    == :blocked(:listed_as_temporary)
}

test "a folder that can't be read may hold a second match" {
  scan = Scan { ..scan_of(["spring/a.tif"]), unreadable_folders: ["autumn", "spring/art"] }
  expect look_up(scan, each("a.tif", "art/a.tif")) == :blocked(:unreadable_folder("spring/art"))
  expect look_up(scan, "./a.tif") == :matches(["spring/a.tif"])
}

test "a trash folder that can't be read doesn't hold up a bare name" {
  scan = Scan { ..scan_of(["spring/a.tif"]), unreadable_folders: ["spring/.trash"] }
  expect look_up(scan, "a.tif") == :matches(["spring/a.tif"])
}

test "a path doesn't go through a link" {
  scan = scan_at(Clock.monotonic(), [("spring/art", stamp(1, :link))])
  expect look_up(scan, "art/new/a.tif") == :blocked(:link("spring/art"))
}

test "each job is listed once, whatever its manifest is called for now" {
  scan = scan_of(["A.JOB", "a.job.part", "s/.b.job.Xy12ab", "._a.job", ".trash/c.job", "job"])
  expect Index.new(scan).manifests() == ["a.job", "s/b.job"]
}

test "a folder is a job's while its manifest is arriving or has just gone, but not if it's hidden" {
  need = Need { kind: :artwork, name: "a.tif", listed_in: "x.job" }
  manifest: Text = each("old/b.job", "OLD/B.JOB", "old/b.job.part")
  there = Index.new(scan_of(["old/a.tif", manifest]))
  just_gone = Index.new(scan_of(["old/a.tif"]), [manifest])
  expect each(there, just_gone).other_job("x.job", need, "old/a.tif") == manifest
  expect Index.new(scan_of(["old/a.tif", "old/._b.job"])).other_job("x.job", need, "old/a.tif")
    is none
}

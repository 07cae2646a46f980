import system { FileTime }
import ./answers { Answers }
import ./questions { which_of }
import ./samples { job, quiet, read_text, scan_at, stamp }

type Folder { survey: Survey, index: Index, answers: Answers = Answers {} }

// Returns a folder whose `files` have all settled. `others` are only listed.
fn folder_of(files: [(Text, Text)], others: [(Text, Stamp)] = []) -> Folder {
  start = Clock.monotonic()
  stamps = files.map(((path, text)) => (path, stamp(text.size))) + others
  var survey = Survey.new(quiet, start)
  for now in [start, start + quiet] { survey.update(scan_at(now, stamps)) }
  for (path, text) in files { survey.settle(path, read_text(path, text)) }
  Folder { survey, index: Index.new(scan_at(start, stamps)) }
}

fn Folder.follow(self, key: Str = "a.job") -> Progress { @follow_job(job(key)) }

fn Folder.follow_job(self, followed: Job) -> Progress {
  follow(Dossier {
    job: followed,
    survey: @survey,
    index: @index,
    answers: @answers,
    released: Map(),
  })
}

fn font(name: Str) -> Need { Need { kind: :font, name, listed_in: "a.job" } }

fn Folder.ask(self, need: Need, paths: [Text]) -> Problem {
  :ambiguous(which_of(job("a.job"), need, paths, @survey), paths)
}

fn Folder.problems(self) -> List<Problem> { @follow().holds.map(hold => hold.problem) }

// Returns the folder with the first option picked, for each question that's open.
fn Folder.answered(self) -> Folder {
  var folder = copy self
  for problem in @problems() {
    if problem is :ambiguous(question, _) | :suspect(question, _, _) | :in_doubt(question, _, _) {
      folder.answers.options[question] = 1
    }
  }

  folder
}

// Returns the folder once these files have settled too, each with its own path for its bytes.
fn Folder.settled(self, paths: [Text]) -> Folder {
  var folder = copy self
  for path in paths { folder.survey.settle(path, read_text(path, path)) }
  folder
}

const abc_checksum = "ba7816bf8f01cfea414140de5dae2223b00361a396177a9cb410ff61f20015ad"

test "a job has what its lists list, even in a circle, and nothing else" {
  progress = folder_of([
    ("a.job", "file b.list\nend"),
    ("sub/b.list", "font c.otf size=3 sha256={abc_checksum}\nfile ../a.job\nend"),
    ("sub/c.otf", "abc"),
    ("unlisted.tif", "x"),
  ]).follow()
  expect progress.is_complete() and progress.parts.keys() == ["a.job", "sub/b.list", "sub/c.otf"]
}

test "everything that's holding a job up is reported at once" {
  manifest = "font gone\nfont twin\nfont short size=4\nfont other sha256={abc_checksum}\n"
    + "file cut.list\nfont new\nfont ../rival\nend"
  files: List<(Text, Text)> = [
    ("a.job", manifest),
    ("twin", "1"),
    ("sub/twin", "2"),
    ("short", "abc"),
    ("other", "abd"),
    ("cut.list", "end"),
  ]
  folder = folder_of(files, [("new", stamp(1))])
  expect folder.problems() == [
    :missing,
    folder.ask(font("twin"), ["sub/twin", "twin"]),
    :flawed("short", :wrong_size(3, 4)),
    :flawed("other", :wrong_checksum),
    :flawed("cut.list", :malformed("it lists no files")),
    :flawed("new", :unsettled(:changing)),
    :blocked(:outside),
  ]
}

test "a file that's listed twice has to match both times" {
  folder = folder_of([("a.job", "font b size=3\nfont b size=4\nend"), ("b", "abc")])
  expect folder.problems() == [:flawed("b", :wrong_size(3, 4))]
}

test "links, pipes and devices are never parts of a job" {
  others: List<(Text, Stamp)> = [
    ("b", stamp(1, :link)),
    ("c", stamp(1, links: 2)),
    ("d", stamp(0, :pipe)),
  ]
  expect folder_of([("a.job", "font b\nfont c\nfont d\nend")], others).problems()
    == [:flawed("b", :symbolic_link), :flawed("c", :hard_link), :flawed("d", :not_a_file)]
}

test "two manifests that differ only in case are two matches" {
  folder = folder_of([("a.job", "font b\nend"), ("A.job", "file b\nend"), ("b", "x")])
  expect folder.problems() == [folder.ask(job("a.job").manifest(), ["A.job", "a.job"])]
}

test "a folder with an odd name doesn't make a second job of another's manifest" {
  odd = each("x.part.part/a.job", "x/ ../x/a.job")
  folder = folder_of([("x/a.job", "font b\nend"), ("x/b", "x")], [(odd, stamp(1))])
  expect folder.index.manifests().count(key => folder.follow(key).is_complete()) == 1
}

test "an answer picks one match, and only counts for the files that it was about" {
  files: List<(Text, Text)> = [("a.job", "font b\nend"), ("b", "1"), ("old/b", "2")]
  var folder = folder_of(files)
  question = which_of(job("a.job"), font("b"), ["b", "old/b"], folder.survey)
  folder.answers.options[question] = 3
  expect not folder.follow().is_complete()
  folder.answers.options[question] = 2
  expect folder.follow().is_complete() and folder.follow().parts.keys() == ["a.job", "old/b"]

  later = each(folder_of(files + [("new/b", "3")]), folder_of([files[0], ("b", "11"), files[2]]))
  expect Folder { ..later, answers: folder.answers }.problems() is [:ambiguous(_, _)]
}

test "an answer lapses when either match is corrected, even with the same size and date" {
  paths: List<Text> = ["b", "old/b"]
  manifest: List<(Text, Text)> = [("a.job", "font b\nend")]
  before = folder_of(manifest, paths.map(path => (path, stamp(1))))
  later = FileTime.from_seconds(0, 1)
  corrected =
    each(stamp(2), Stamp { ..stamp(1), modified: later }, Stamp { ..stamp(1), changed: later })
  at = each(0, 1)
  after = folder_of(manifest, [(paths[at], corrected), (paths[1 - at], stamp(1))])
  answers = before.settled(paths).answered().answers
  expect Folder { ..before, answers }.problems() == [:flawed("b", :unsettled(:changing))]
  expect Folder { ..before.settled(["b"]), answers }.problems() == []
  expect Folder { ..after.settled(paths), answers }.problems() is [:ambiguous(_, _)]
}

test "an answer is for one job of one customer, though another's files look just the same" {
  twins = folder_of([("a.job", "font b\nend"), ("b", "1"), ("old/b", "2")])
  doubtful = folder_of([("a.job", "font b\nend"), ("b", "")])
  folder = each(twins, doubtful).answered()
  expect folder.follow().is_complete()

  rivals = Job { ..job("a.job"), subject: "rival/a.job" }
  expect not folder.follow_job(rivals).is_complete()
}

test "one answer does for a name that's listed twice" {
  folder = folder_of([("a.job", "font b\nfont ./b\nend"), ("b", "1"), ("B", "2")])
  expect folder.problems() is [:ambiguous(first, _), :ambiguous(second, _)] and first == second
}

table Twin     | path: Str {
  plain        | "art/logo"
  capital      | "art/Logo"
  other_folder | "Art/logo"
}

test "the operator can give each name its own file, however alike the names are" (
  twins: Set<Twin>,
  is_bare: Bool,
) {
  // Each twin is named by a list of its own, which is beside it.
  var files = List<(Text, Text)>(), manifest = "file a.job\n"
  for twin in twins {
    list = "{names.folder_of(twin.path)}/{twin.name}.list"
    name = if is_bare { copy names.last_name(twin.path) } else { "../{twin.path}" }
    manifest.add("file {list}\n")
    files.append([(list, "artwork {name}\nend"), (copy twin.path, copy twin.name)])
  }

  files.push(("a.job", "{manifest}end"))
  var folder = folder_of(files)
  for hold in folder.follow().holds {
    :ambiguous(question, paths) = hold.problem else panic("only questions hold it up")
    meant = Twin.all.first_where(twin => hold.need.listed_in.ends_with("/{twin.name}.list"))
      else panic("a twin's list names it")
    folder.answers.options[question] = 1 + (paths.find(meant.path) else panic("it's offered"))
  }

  progress = folder.follow()
  expect progress.is_complete()
  expect progress.parts.keys().sorted() == files.map(file => file.0).sorted()
}

test "the operator's word on a file doesn't cover other bytes of the same size" {
  manifest: List<(Text, Text)> = [("a.job", "font b\nend")]
  vouched = folder_of(manifest + [("b", "%PDF one")]).answered()
  expect vouched.follow().is_complete()
  expect Folder { ..folder_of(manifest + [("b", "%PDF two")]), answers: vouched.answers }.problems()
    is [:in_doubt(_, "b", :cut_short)]
}

test "a file in doubt needs a checksum, or a size of 0 if it's empty" {
  blank = "\u{0}".repeat(3)
  expect folder_of([("a.job", "font b size=3\nend"), ("b", blank)]).problems()
    is [:in_doubt(_, "b", :ends_in_zeros)]
  expect folder_of([("a.job", "font b\nend"), ("b", "")]).problems() is [:in_doubt(_, "b", :empty)]

  vouched = "font b sha256={read_text("b", blank).sha256}\nfont b\nfont c size=0\nend"
  expect folder_of([("a.job", vouched), ("b", blank), ("c", "")]).problems() == []
}

test "a checksum settles a doubt even if the file is first named without one" {
  checksum = read_text("b", "%PDF").sha256
  files: List<(Text, Text)> = [
    ("a.job", "artwork a.svg\nfile a.list\nend"),
    ("a.svg", "<svg><image href='b'/></svg>"),
    ("a.list", "artwork b sha256={checksum}\nend"),
    ("b", "%PDF"),
  ]
  expect folder_of(files).problems() == []
}

type Mention = bare | sized | vouched | wrong_size

test "a doubtful file is used exactly when it's vouched for and as given, in any order" (
  mentions: List<Mention>,
) {
  lines = mentions.map(mention => match mention {
    :bare => copy "font b\n"
    :sized => copy "font b size=4\n"
    :vouched => "font b sha256={read_text("b", "%PDF").sha256}\n"
    :wrong_size => copy "font b size=5\n"
  })

  progress = folder_of([("a.job", "{lines.join("")}end"), ("b", "%PDF")]).follow()
  expect progress.is_complete() == (mentions.has(:vouched) and not mentions.has(:wrong_size))
}

// `above` has the places that this one is in or below, other than the top.
table Place | prefix: Str | above: Str {
  top       | ""          | ""
  a         | "a/"        | "a"
  a_b       | "a/b/"      | "a a_b"
  a_b_c     | "a/b/c/"    | "a a_b a_b_c"
  ab        | "ab/"       | "ab"
}

fn Place.is_in(self, other: Place) -> Bool { other is :top or @above.split(' ').has(other.name) }

// The job's manifest is in `home`, and names a list in `listing`, which has the bare name.
test "a name's only match is used unasked exactly when no other job's folder is on the way" (
  others: Set<Place>,
) {
  (home, listing, logo) = (each(Place.all), each(Place.all), each(Place.all))
  if not logo.is_in(listing) { return }
  to_top = "../".repeat(home.prefix.count("/"))
  var files: List<(Text, Text)> = [
    ("{home.prefix}x.job", "file ./{to_top}{listing.prefix}x.list\nend"),
    ("{listing.prefix}x.list", "artwork logo\nend"),
    ("{logo.prefix}logo", "1"),
  ]
  for other in others { files.push(("{other.prefix}other.job", "")) }

  is_anothers = others.any(other => {
    logo.is_in(other) and other.is_in(listing) and other != listing and other != home
  })

  expect folder_of(files).follow("{home.prefix}x.job").is_complete() == not is_anothers
}

// Returns a folder where b is only to be found beside another job's manifest.
fn with_old_job(lines: Str, b: Str = "abc", others: [(Text, Text)] = []) -> Folder {
  files: List<(Text, Text)> = [("a.job", "{lines}\nend"), ("old/old.job", ""), ("old/b", b)]
  folder_of(files + others)
}

test "an answer about another job's file lapses when it changes, or another match arrives" {
  answered = with_old_job("font b").answered()
  expect answered.follow().is_complete()
  expect Folder { ..with_old_job("font b", "abcd"), answers: answered.answers }.problems()
    is [:suspect(_, "old/b", [:in_other_job("old/old.job")])]
  expect Folder {
    ..with_old_job("font b", others: [("b", "1")]),
    answers: answered.answers,
  }.problems() is [:ambiguous(_, _)]
}

test "only a checksum that fits, and is given for that name, vouches for another job's file" {
  vouched = "font b sha256={abc_checksum}"
  for lines in [vouched, "font b\n{vouched}", "{vouched}\nfont b size=3"] {
    expect with_old_job(lines).problems() == []
  }

  expect with_old_job("font b\nfile c.list", others: [("c.list", "{vouched}\nend")]).problems()
    == []
  expect with_old_job(vouched, "abd").problems() == [:flawed("old/b", :wrong_checksum)]
  for lines in [
    "font b size=3",
    "font b size=4\n{vouched}",
    "font b\nfont old/b sha256={abc_checksum}",
  ] {
    expect with_old_job(lines).problems() is [:suspect(_, "old/b", _)]
  }
}

test "another job's file that looks unfinished is asked about for each reason" {
  answered_once = with_old_job("font b", "%PDF").answered()
  expect answered_once.problems() is [:in_doubt(_, "old/b", :cut_short)]
  expect answered_once.answered().follow().is_complete()
}

table Name | text: Str {
  a        | "a.job"
  b        | "b.list"
  c        | "c.list"
  d        | "d.list"
}

test "a job is complete exactly when all that can be reached from it is there" (
  mentions: List<(Name, Name)>,
  absent: Name?,
) {
  files = Name.all.filter(name => absent != name).map(name => {
    lines = mentions.filter(pair => pair.0 == name).map(pair => "file {pair.1.text}\n")
    (copy name.text, "{lines.join("")}file {name.text}\nend")
  })

  var reached: List<Name> = [:a]
  for _ in Name.all {
    for (from, to) in mentions {
      if reached.has(from) { reached.push_unique(to) }
    }
  }

  progress = folder_of(files).follow()
  expect progress.is_complete() == reached.all(name => absent != name)
  if progress.is_complete() {
    expect progress.parts.keys().sorted() == reached.map(name => copy name.text).sorted()
  }
}

test "an answer that was given about copies comes before the choice among them" {
  var folder = folder_of([("a.job", "font b\nend"), ("b", "1"), ("old/b", "1")])
  expect folder.follow().parts.keys() == ["a.job", "b"]
  folder.answers.options[which_of(job("a.job"), font("b"), ["b", "old/b"], folder.survey)] = 2
  expect folder.follow().parts.keys() == ["a.job", "old/b"]
}

// Returns a folder with two packages, each with a list that leads through a drawing to a photo.
fn with_packages(href: Str, photos: [(Text, Text)], others: [(Text, Stamp)] = []) -> Folder {
  var files: List<(Text, Text)> = [("a.job", "file art.list\nend")]
  for package in ["cover", "text"] {
    files.push(("{package}/art.list", "artwork logo.svg\nfile art.list\nend"))
    files.push(("{package}/logo.svg", "<svg><image href='{href}'/></svg>"))
  }

  folder_of(files + photos, others)
}

test "one copy of a list is used if each leads to the same files, or to copies of them" {
  (folder, photo) = each(
    (with_packages("p", [("cover/p", "1"), ("text/p", "1")]), "cover/p"),
    (with_packages("../p", [("p", "1")]), "p"),
  )
  progress = folder.follow()
  expect progress.is_complete() and progress.left_out() == ["text/art.list"]
  expect progress.parts.keys() == ["a.job", "cover/art.list", "cover/logo.svg", photo]
}

test "copies of a list are asked about if they lead to different files, or only one has its files" {
  folder = each(
    with_packages("p", [("cover/p", "1"), ("text/p", "2")]),
    with_packages("p", [("cover/p", "1")]),
    with_packages("p", [("text/p", "1")]),
    with_packages("p", [("cover/p", "1"), ("text/p", "1"), ("text/p.part", "2")]),
    with_packages("p", [("cover/p", "1")], [("text/p", stamp(1, :link))]),
  )
  expect folder.problems() is [:ambiguous(_, ["cover/art.list", "text/art.list"])]
}

test "copies of a list wait for what either leads to, and aren't asked about if both lack it" {
  expect with_packages("p", [("cover/p", "1")], [("text/p", stamp(1))]).problems()
    == [:flawed("text/p", :unsettled(:changing))]
  expect with_packages("p", []).problems() == [:missing]
}

import ./jobs { Problem }
import ./needs { Need }

fn said_of(problem: Problem) -> Text {
  explain([Hold { need: Need { kind: :font, name: "b", listed_in: "a.job" }, problem }]).join("\n")
}

test "each thing that can hold a job up is named, with the file that it's about" {
  cases: List<(Problem, Text)> = [
    (:blocked(:unreadable_folder("x")), "may be in the folder x, which can't be read"),
    (:blocked(:link("x")), "is behind x, a symbolic link"),
    (:flawed("x", :symbolic_link), "x is a symbolic link"),
    (:flawed("x", :hard_link), "x has a second hard link"),
    (:flawed("x", :not_a_file), "x isn't an ordinary file"),
    (:flawed("x", :unsettled(:unreadable("why"))), "x can't be read (why)"),
    (:flawed("x", :wrong_checksum), "x doesn't match its checksum"),
    (:flawed("x", :malformed("why")), "x can't be understood (why)"),
    (:suspect("q", "x", [:in_other_job("c.job")]), "in the folder of another job, c.job"),
    (:in_doubt("q", "x", :empty), "it's empty"),
    (:in_doubt("q", "x", :has_holes), "never written"),
    (:in_doubt("q", "x", :cut_short), "stops before the end"),
    (:in_doubt("q", "x", :garbled), "can't be made out"),
  ]
  for (problem, words) in cases {
    said = said_of(problem)
    expect said.contains(`The font "b", listed in a.job,`) and said.contains(words)
  }
}

test "a question says how to answer it" {
  question = each(
    Problem.ambiguous("q", ["x", "y"]),
    Problem.suspect("q", "x", [:in_other_job("c.job")]),
    Problem.in_doubt("q", "x", :empty),
  )
  expect said_of(question).contains("\n    q-1  x\n")
  expect said_of(question).ends_with("gatekeeper answer --shop FOLDER CODE")
}

test "a receipt has each file's checksum" {
  revision = Revision { number: 1, files: Map.of_pairs([("a.job", "12"), ("x/b", "34")]) }
  expect receipt("acme/a.job", "job", revision, none)
    == "RELEASED: acme/a.job, revision 1\n\n12  files/a.job\n34  files/x/b\n"
}

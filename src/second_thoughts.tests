// Tries the real main on an operator who steps in at each file operation of a run.

import sim
import server/scenarios { run_command }
import ./scene {
  all_notes, code_for, folders, listing, put, run_answer, run_once, spring, take_release,
  with_empty_drop,
}

with scenarios

const once = "watch {folders} --once"

fn is_on_record(name: Str) -> Bool { listing("private/released").has("{name}.json") }

fn font_in(revision: Str) -> List<Text> {
  take_release("{spring}-{revision}").filter(file => file.contains(".otf="))
}

test "nothing is released on an answer once it has been replaced, whenever in a run that comes" {
  set_time_limit(240s)
  operation = each(1..=900)
  with_empty_drop(() => {
    put("acme/s/f.job", "font B.otf\nend")
    put("acme/s/old/B.otf", "older")
    put("acme/s/new/B.otf", "brand")
    run_once()
    expect run_answer(code_for("s/old/B.otf")) == 0
    new_code = code_for("s/new/B.otf")

    // This job is ahead of the other, and has nothing to do with the answer.
    put("acme/a.job", "file a.job\nend")

    // The pause ends by itself, in case `answer` is waiting for the run to finish a delivery.
    (result, was_on_record) = sim.pause_at_file_operation(
      operation,
      5s,
      () => run_command(once),
      _ => {
        expect run_answer(new_code) == 0
        is_on_record(spring)
      },
    )

    if operation == 900 { expect was_on_record is none }  // So no operation was left out.
    expect result.exit_code == 0 and listing("private/staging").is_empty()
    expect listing("ready").size == 2 and all_notes() == ""
    if was_on_record is none { return }

    run_once()
    if was_on_record == true {
      expect font_in("r1") == ["s/old/B.otf=older"]
      expect font_in("r2-CORRECTION") == ["s/new/B.otf=brand"]
    } else {
      expect font_in("r1") == ["s/new/B.otf=brand"]
    }

    expect listing("ready").size == 1
  })
}

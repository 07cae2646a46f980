// Tries the real main on an operator who steps in at each file operation of a run.

import file_details
import io
import server/scenarios { start_command, wait }
import ./scene {
  all_notes, at_each_file_operation, code_for, first_release, folders, listing, on_machine, pick,
  put, run_answer, run_once, s_job, take_release, with_empty_drop,
}
import ./shop { name_for }

with scenarios

fn is_on_record(name: Str) -> Bool { listing("private/released").has("{name}.json") }

fn font_in(revision: Str) -> List<Text> {
  take_release("{s_job}-{revision}").filter(file => file.contains(".otf="))
}

test "nothing is released on an answer once it has been replaced, whenever in a run that comes" {
  set_time_limit(240s)
  with_empty_drop(() => {
    put("acme/s/f.job", "font B.otf\nend")
    put("acme/s/old/B.otf", "older")
    put("acme/s/new/B.otf", "brand")
    run_once()
    pick("s/old/B.otf")
    new_code = code_for("s/new/B.otf")

    // This job is ahead of the other, and has nothing to do with the answer.
    put("acme/a.job", "file a.job\nend")

    was_on_record = at_each_file_operation(600, 5s, () => {
      expect run_answer(new_code) == 0
      is_on_record(s_job)
    })

    expect listing("ready").size == 2 and all_notes() == ""
    if was_on_record is none { return }

    run_once()
    if was_on_record == true {
      expect font_in("r1") == ["s/old/B.otf=older"]
      expect font_in("r2-CORRECTION") == ["s/new/B.otf=brand"]
    } else {
      expect font_in("r1") == ["s/new/B.otf=brand"]
    }

    expect listing("ready").size == 1
  })
}

type Withdrawal = move_out | replace | leave_link | replace_drop

// Takes acme's folder out of the drop folder, and leaves it at away/acme.
fn withdraw(withdrawal: Withdrawal) {
  on_machine(() => {
    if withdrawal is :replace_drop {
      io.rename("drop", "away")
      io.make_folders("drop")
    } else {
      io.make_folders("away")
      io.rename("drop/acme", "away/acme")
    }

    if withdrawal is :leave_link { file_details.make_symlink("../away/acme", "drop/acme") }
  })

  if withdrawal is :replace { put("acme/s/f.job", "artwork other.psd\nend") }
}

// Returns whether the job's last file has reached staging.
fn is_copied(folder: Str) -> Bool {
  name = name_for("acme/{folder}/f.job")
  is_on_record(name) or listing("private/staging/{name}.1/files/{folder}").has("B.otf")
}

test "no job is released from a folder that leaves before the job is copied, whenever that is" {
  set_time_limit(240s)
  withdrawal = each(Withdrawal.all)
  with_empty_drop(() => {
    for folder in ["s", "t"] {
      put("acme/{folder}/f.job", "font B.otf\nend")
      put("acme/{folder}/B.otf", folder)
    }

    copied = at_each_file_operation(600, 1m, () => {
      withdraw(withdrawal)
      ["s", "t"].filter(is_copied).map(folder => first_release("acme/{folder}/f.job"))
    })

    may_be_released = copied else return
    run_once()
    expect listing("ready").all(name => may_be_released.has(name))
    if withdrawal is :replace {
      expect all_notes().contains("other.psd\", listed in s/f.job, hasn't")
    }

    on_machine(() => {
      io.remove_tree("drop")
      io.rename("away", "drop")
    })

    run_once()
    expect listing("ready") == ["s", "t"].map(folder => first_release("acme/{folder}/f.job"))
      and all_notes() == ""
  })
}

test "a new folder of the same name waits out the quiet time, even for files from the old one" {
  with_empty_drop(() => {
    put("acme/s/f.job", "font B.otf\nend")
    put("acme/s/B.otf", "brand")
    put("acme/s/old/B.otf", "older")
    _ = start_command("watch {folders}")
    wait(1m)
    code = code_for("s/B.otf")
    on_machine(() => {
      io.rename("drop/acme", "away")
      io.make_folders("drop/acme")
      io.rename("away/s", "drop/acme/s")
    })

    expect run_answer(code) == 0
    wait(29s)
    expect listing("ready").is_empty() and all_notes().contains("hasn't been quiet")
    wait(5s)
    expect listing("ready") == ["{s_job}-r1"]
  })
}

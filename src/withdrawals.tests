// Tries the real main on a customer's folder that's moved out of the drop folder, or replaced.

import file_details
import io
import server/scenarios { start_command, wait }
import ./scene {
  all_notes, at_each_file_operation, code_for, first_release, folders, is_on_record, listing,
  on_machine, put, run_answer, run_once, s_job, with_empty_drop,
}
import ./shop { name_for }

with scenarios

type Withdrawal = move_out | replace | leave_link | replace_drop

// Takes acme's folder out of the drop folder, and leaves it at away/acme.
fn withdraw(withdrawal: Withdrawal) {
  on_machine(() => {
    if withdrawal is :replace_drop {
      io.rename("drop", "away")
      io.make_folders("drop")
    } else {
      io.make_folders("away")
      io.rename("drop/acme", "away/acme")
    }

    if withdrawal is :leave_link { file_details.make_symlink("../away/acme", "drop/acme") }
  })

  if withdrawal is :replace { put("acme/s/f.job", "artwork other.psd\nend") }
}

// Returns whether the job's last file has reached staging.
fn is_copied(folder: Str) -> Bool {
  name = name_for("acme/{folder}/f.job")
  is_on_record(name) or listing("private/staging/{name}.1/files/{folder}").has("B.otf")
}

test "no job is released from a folder that leaves before the job is copied, whenever that is" {
  set_time_limit(240s)
  withdrawal = each(Withdrawal.all)
  with_empty_drop(() => {
    for folder in ["s", "t"] {
      put("acme/{folder}/f.job", "font B.otf\nend")
      put("acme/{folder}/B.otf", folder)
    }

    copied = at_each_file_operation(600, 1m, () => {
      withdraw(withdrawal)
      ["s", "t"].filter(is_copied).map(folder => first_release("acme/{folder}/f.job"))
    })

    may_be_released = copied else return
    run_once()
    expect listing("ready").all(name => may_be_released.has(name))
    if withdrawal is :replace {
      expect all_notes().contains("other.psd\", listed in s/f.job, hasn't")
    }

    on_machine(() => {
      io.remove_tree("drop")
      io.rename("away", "drop")
    })

    run_once()
    expect listing("ready") == ["s", "t"].map(folder => first_release("acme/{folder}/f.job"))
      and all_notes() == ""
  })
}

test "a new folder of the same name waits out the quiet time, even for files from the old one" {
  with_empty_drop(() => {
    put("acme/s/f.job", "font B.otf\nend")
    put("acme/s/B.otf", "brand")
    put("acme/s/old/B.otf", "older")
    _ = start_command("watch {folders}")
    wait(1m)
    code = code_for("s/B.otf")
    on_machine(() => {
      io.rename("drop/acme", "away")
      io.make_folders("drop/acme")
      io.rename("away/s", "drop/acme/s")
    })

    expect run_answer(code) == 0
    wait(29s)
    expect listing("ready").is_empty() and all_notes().contains("hasn't been quiet")
    wait(5s)
    expect listing("ready") == ["{s_job}-r1"]
  })
}

// Tries the real main's `jobs` command.

import file_details
import io
import server/scenarios { run_command, start_command, wait, write_file }
import ./scene {
  folders, list_jobs, listing, on_machine, once, put, run_once, s_job, with_empty_drop, with_s_job,
}
import ./shop { name_for }

with scenarios

test "each job is listed with its state and its latest revision, in the order of its name's bytes" {
  with_s_job(has_font: false, () => {
    put("Zed/a.job", "")
    zed = "{name_for("Zed/a.job")} waiting 0\n"
    run_once()
    expect list_jobs() == "{zed}{s_job} waiting 0\n"

    for revision in 1..=2 {
      put("acme/house/Brand.otf", "font {revision}")
      run_once()
      expect list_jobs() == "{zed}{s_job} released {revision}\n"
    }

    put("acme/s/f.job", "font")
    run_once()
    expect list_jobs() == "{zed}{s_job} waiting 2\n"

    on_machine(() => io.remove_tree("drop/acme"))
    run_once()
    expect list_jobs() == "{zed}{s_job} released 2\n"
  })
}

test "notes that aren't a job's aren't listed" {
  with_empty_drop(() => {
    for path in ["lost.job", "new.tmp/a", "acme/a.job/b", "acme/shut/a", "shut.job/a"] {
      put(path, "")
    }

    on_machine(() => {
      file_details.chmod("drop/acme/shut", 0)
      file_details.chmod("drop/shut.job", 0)
    })

    run_once()
    expect listing("waiting").size == 5 and list_jobs() == ""
  })
}

test "jobs are listed beside a watcher that has lost the drop folder" {
  with_s_job(has_font: false, () => {
    _ = start_command("watch {folders}")
    wait(1m)
    on_machine(() => io.rename("drop", "away"))
    wait(15s)
    expect listing("waiting").size == 2 and list_jobs() == "{s_job} waiting 0\n"
  })
}

test "a job that's stuck in staging is waiting, even if its manifest has gone" {
  with_s_job(has_font: true, () => {
    write_file("shop/ready/{s_job}-r1/in-the-way", "")
    expect run_command(once).exit_code == 1
    on_machine(() => io.remove_tree("drop/acme"))
    expect run_command(once).exit_code == 1
    expect list_jobs() == "{s_job} waiting 1\n"
  })
}

test "a damaged record is reported, and hides no job" {
  with_s_job(has_font: true, () => {
    run_once()
    write_file("shop/private/released/a.json", "")
    listed = run_command("jobs --shop shop")
    expect listed.exit_code == 1 and listed.stderr.contains("a.json")
    expect listed.stdout == "a released ?\n{s_job} released 1\n"
  })
}

test "an empty shop has no jobs, and a missing one is a failure" {
  with_empty_drop(() => {
    expect run_command("jobs --shop shop").exit_code == 1
    on_machine(() => io.make_folders("shop"))
    expect list_jobs() == "" and listing("").is_empty()
  })
}

// Tries the real main's `answer` command.

import server/scenarios { CommandResult, check_concurrent, run_command }
import ./scene {
  all_notes, at_each_file_operation, code_for, flyer, is_on_record, listing, pick, put, run_answer,
  run_once, s_job, take_release, with_empty_drop, with_flyer,
}

with scenarios

test "the operator says which of two matches is meant, and can change their mind" {
  with_flyer(() => {
    put("acme/spring/Brand.otf", "brand")
    put("acme/spring/old/BRAND.otf", "older")
    run_once()
    expect listing("ready").is_empty() and all_notes().contains("Which is it?")
    (newer, older) = (code_for("spring/Brand.otf"), code_for("spring/old/BRAND.otf"))
    expect run_answer("nonsense") == 2 and run_answer("abc-1") == 1 and run_answer("{older}0") == 1

    expect run_answer(older) == 0
    run_once()
    expect take_release("{flyer}-r1").filter(file => file.contains(".otf="))
      == ["spring/old/BRAND.otf=older"]

    expect run_answer(newer) == 0
    run_once()
    expect take_release("{flyer}-r2-CORRECTION").has("spring/Brand.otf=brand")
  })
}

test "a mistyped code doesn't wipe out the answer that was given" {
  with_flyer(() => {
    put("acme/spring/Brand.otf", "brand")
    put("acme/spring/old/Brand.otf", "older")
    run_once()
    code = code_for("spring/Brand.otf")
    expect run_answer(code) == 0 and run_answer("{code}1") == 1
    run_once()
    expect listing("ready") == ["{flyer}-r1"]
  })
}

test "a code that no note offers is refused, with the reason" {
  with_flyer(() => {
    put("acme/spring/Brand.otf", "brand")
    put("acme/spring/old/Brand.otf", "older")
    run_once()
    question = copy code_for("spring/Brand.otf").cut('-').0
    expect run_command("answer --shop shop {question}-3") == CommandResult {
      exit_code: 1,
      stderr: "gatekeeper: that question's last code is {question}-2\n",
    }

    expect run_command("answer --shop shop 000000000000-1") == CommandResult {
      exit_code: 1,
      stderr: "gatekeeper: no note offers 000000000000-1. If its files have changed, so has its code\n",
    }
  })
}

type Typed = Int where 1 <= it <= 5
type Attempts = List<Typed> where it.size <= 4

test "a code is accepted exactly when it was offered, and the last of those counts" (
  attempts: Attempts,
) {
  with_flyer(() => {
    for n in 1..=3 { put("acme/spring/{n}/Brand.otf", "font{n}") }
    run_once()
    question = copy code_for("spring/1/Brand.otf").cut('-').0
    var picked: Int? = none
    for option in attempts {
      expect run_answer("{question}-{option}") == if option <= 3 { 0 } else { 1 }
      if option <= 3 { picked = option }
      run_once()
    }

    if picked is some(n) {
      expect all_notes() == ""
      expect take_release(listing("ready").max() else "").has("spring/{n}/Brand.otf=font{n}")
    } else {
      expect listing("ready").is_empty()
    }
  })
}

test "two names that differ only in case each get their own answer" {
  with_flyer(() => {
    put("acme/spring/flyer.job", "artwork Logo.png\nartwork logo.png\nend")
    put("acme/spring/Logo.png", "big")
    put("acme/spring/logo.png", "small")
    run_once()
    pick("spring/Logo.png")
    run_once()
    expect listing("ready").is_empty()

    pick("spring/logo.png")
    run_once()
    expect take_release("{flyer}-r1").filter(file => file.contains(".png="))
      == ["spring/Logo.png=big", "spring/logo.png=small"]
  })
}

test "two answers at once are both kept" {
  with_flyer(() => {
    for path in ["Brand.otf", "cover.tif"] { put("acme/spring/{path}", "brand") }
    put("acme/spring/old/Brand.otf", "older")
    run_once()
    (brand, cover) = (code_for("spring/Brand.otf"), code_for("spring/cover.tif"))
    check_concurrent("answer --shop shop {brand}", "answer --shop shop {cover}")
  })
}

fn font_in(revision: Str) -> List<Text> {
  take_release("{s_job}-{revision}").filter(file => file.contains(".otf="))
}

test "nothing is released on an answer once it has been replaced, whenever in a run that comes" {
  set_time_limit(240s)
  with_empty_drop(() => {
    put("acme/s/f.job", "font B.otf\nend")
    put("acme/s/old/B.otf", "older")
    put("acme/s/new/B.otf", "brand")
    run_once()
    pick("s/old/B.otf")
    new_code = code_for("s/new/B.otf")

    // This job is ahead of the other, and has nothing to do with the answer.
    put("acme/a.job", "file a.job\nend")

    was_on_record = at_each_file_operation(600, 5s, () => {
      expect run_answer(new_code) == 0
      is_on_record(s_job)
    })

    expect listing("ready").size == 2 and all_notes() == ""
    if was_on_record is none { return }

    run_once()
    if was_on_record == true {
      expect font_in("r1") == ["s/old/B.otf=older"]
      expect font_in("r2-CORRECTION") == ["s/new/B.otf=brand"]
    } else {
      expect font_in("r1") == ["s/new/B.otf=brand"]
    }

    expect listing("ready").size == 1
  })
}

// What the saved report shows, and what it keeps private.
import file_details
import server/scenarios { run_command, read_file, start_command, wait, write_file }
import ../helpers { regulars }
import ../main { with_workers }
import ./line { Line, busy_line, slow_line, ten_calls }
import ./reports { figures, saved_page }

test "the saved report has the pinned templates, and none of their variable parts" with scenarios {
  with_workers(() => {
    pin = "advice: talking to * [call *]"
    process = start_command("--parent 10 --every 500ms --for 25s --out report.html --pin '{pin}'")
    slow_line(rounds: 8).play(process)
    expect process.wait_for_exit(1m) == 0

    page = saved_page()
    expect page.contains(pin)
    expect not page.contains(each("amina", "joseph", "Grace", "Otieno", "700123", "call 77"))
  })
}

test "learned states are saved with their numbers and figures, and without their words"
    with scenarios {
  reports = busy_line().watch("--for 2s")
  for name in regulars {
    expect reports.printed.contains("  advice: talking to {name.lower_ascii()}\n")
    expect not reports.saved.contains(name.lower_ascii())
  }

  for word in ["advice", "talking", "idle"] { expect not reports.saved.contains(word) }
  expect reports.saved.count("Pinning a state") == 1

  expect reports.state_numbers() == "S1 S2 S3 S4 S5 S6 S7"
  expect reports.saved_states().lines()
    == reports.states().pick(["state"] + figures).map(line => "{line} (not pinned)")
  expect reports.boxes() == reports.states().pick(["state"]).map(state => "{state} (not pinned)")
  expect reports.arrows().sorted() == reports.transitions().pick(["count"]).sorted()
}

test "longer names save the same page to the byte" with scenarios {
  longer = regulars.map(name => "{name}abcdefghij")
  expect Line { ..busy_line(), callers: longer }.watch("--for 2s").saved
    == busy_line().watch("--for 2s").saved
}

test "pinning a state names it in the saved report" with scenarios {
  one = busy_line().watch("--for 2s --pin 'advice: idle'")
  expect one.saved_states().having("template", "advice: idle  (pinned)").rows.size == 1
  expect one.saved_states().having("template", "(not pinned)").rows.size == 6
  expect one.saved.contains("Pinning a state") and not one.saved.contains("talking")

  both = busy_line().watch("--for 2s --pin 'advice: idle' --pin 'advice: talking to *'").saved
  expect both.count("<rect") == 2 and both.count("  (pinned)</td>") == 2
  expect both.contains("advice: idle") and both.contains("advice: talking to *")
  expect not both.contains("(not pinned)") and not both.contains("Pinning a state")
}

test "states from the file, from --pin and from learning share a page" with scenarios {
  reports =
    ten_calls().watch("--for 5s --states line --pin '* ringing *'", "Idle | auto | advice: idle")
  expect reports.boxes().has("S1 Idle") and not reports.saved.contains("advice")
  expect reports.boxes().has("S2 * ringing *  (pinned)")
  expect reports.saved_states().having("template", "(not pinned)").rows.size == 2
  expect not ten_calls()
    .watch("--for 5s --states line", "All | auto | *").saved
    .contains("Pinning a state")
}

test "a name that learning misses isn't saved, after SIGUSR1 or at the end" with scenarios {
  (round, missed) = each(
    (`idle/name ringing/talking to "mrs name x"`, "amina"),
    ("idle/talking to 'mary wanjiku otieno' call=N/saving call=N", "wanjiku"),
  )
  line = Line { round, beat: 30ms }
  line.set_up(() => {
    process = start_command("--parent 10 --every 10ms --for 2s --out report.html")
    line.play(process)
    process.signal(:usr1)
    wait(200ms)
    early = saved_page()
    expect process.wait_for_exit(1m) == 0
    expect process.stdout().contains(missed) and saved_page() != early
    for name in regulars + ["mary"] {
      expect not (early + saved_page()).contains(name.lower_ascii())
    }
  })
}

test "a report that can't be saved is still printed, and leaves the old one" with scenarios {
  with_workers(() => {
    write_file("report.html", "old")
    process = start_command("--parent 10 --for 5s --out report.html")
    wait(1s)
    scenarios.set_disk_fault(:full)
    expect process.wait_for_exit(1m) == 3
    expect process.stderr().contains("wasn't saved") and process.stdout().contains("advice: idle")
    expect read_file("report.html") == "old"
  })
}

test "a link at --out stays a link, and the file that it leads to gets the page" with scenarios {
  with_workers(() => {
    write_file("old.html", "old")
    scenarios.main_host().run_function(() => file_details.make_symlink("old.html", "link"))
    expect run_command("--parent 10 --for 1s --out link").exit_code == 0
    expect (read_file("old.html") else "").ends_with("</html>\n")
    scenarios.main_host()
      .run_function(() => { expect file_details.link_target("link") == "old.html".bytes })
  })
}

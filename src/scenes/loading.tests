// The states that --states loads, and the files that it refuses.
import server/scenarios { read_file, run_command, write_file }
import ../main { with_workers }
import ./line { Line, call_states, call_templates, eight_workers, stuck_in, ten_calls }
import ./reports { Reports }

// Returns the printed states and transitions, without the names of `call_states` or any padding.
fn Reports.figures(self) -> List<Text> {
  var text = copy @printed.cut_text("UNUSUALLY").0
  for name in ["Waiting for work", "Ringing", "Saving <notes>", "|"] {
    text = text.replace(name, "")
  }

  text.lines().map(line => line.words().list().join(" "))
}

test "the file's states are pins, with names in both reports, and templates only in print"
    with scenarios {
  named = ten_calls().watch("--for 5s --states line", call_states)
  pins = call_templates.map(template => "--pin '{template}'").join(" ")
  pinned = ten_calls().watch("--for 5s {pins}")
  expect named.figures() == pinned.figures() and named.long_stays().rows.is_empty()
  for template in call_templates { expect named.printed.contains("  {template}  (pinned)\n") }

  for name in ["S1 Waiting for work", "S2 Ringing", "S4 Saving <notes>"] {
    expect named.printed.contains("\n{name}  ")
    expect named.printed.contains("\n{name} | advice: ")
      and named.printed.contains("▶ {name} | advice: ")
  }

  for name in ["S1 Waiting for work", "S2 Ringing", "S3 (not named)", "S4 Saving &lt;notes&gt;"] {
    expect named.saved.contains(">{name}</td>") and named.saved.contains(">{name}</text>")
  }

  for word in ["advice", "talking", "call=", "(pinned)", ">template<"] {
    expect not named.saved.contains(word)
  }

  expect named.saved.count("naming it in a --states file") == 1
  expect named.say("None.") and not named.say("Too early")
  expect named.say("Never judged, as the --states file says: S1 Waiting for work.")
}

test "a pin in the file wins a tie with a --pin" with scenarios {
  tie = stuck_in("a b").watch("--for 1s --pin 'advice *' --states line", "Mine | auto | * b")
  expect tie.printed.contains("\nS1 Mine        8 ")
}

test "a template may have a | in it, and the file may be empty" with scenarios {
  states = "Idle | auto | advice: idle\nBusy | 1m30s | advice: a | b\n"
  expect stuck_in("a|b")
    .watch("--for 1s --states line", states).printed
    .contains("\nS1 Busy        8 ")
  expect stuck_in("idle").watch("--for 1s --states line", "").printed.contains("  advice: idle\n")
}

test "a wrong line in the file is refused before watching, by its number" with scenarios {
  with_workers(() => {
    cases = [
      ("Busy | advice: busy", "expected NAME | LIMIT | TEMPLATE"),
      ("Busy | 0s | advice: busy", "the limit"),
      ("Busy | soon | advice: busy", "the limit"),
      (" | auto | advice: busy", "the name"),
      ("Idle | auto | advice: busy", "an earlier line has the same name"),
      ("Busy | auto | advice:   idle", "can't pin the template: it's the same as an earlier pin"),
      ("Busy | auto | advice: bu*", "can't pin the template: a * has to stand for whole words"),
    ]
    for (line, complaint) in cases {
      write_file("line", "Idle | auto | advice: idle\n{line}\n")
      refusal = run_command("--parent 10 --states line")
      expect refusal.exit_code == 2 and refusal.stdout == ""
      expect refusal.stderr.contains("line 2: {complaint}")
    }
  })
}

test "a comment at the end of a line is refused, and one on a line of its own is skipped"
    with scenarios {
  with_workers(() => {
    write_file("line", "# mine\nSave | 1ms | advice: saving call=*  # the slow one\n")
    refusal = run_command("--parent 10 --for 1s --states line")
    expect refusal.exit_code == 2 and refusal.stdout == ""
    expect refusal.stderr.contains("line 2: a comment needs a line of its own")
  })

  states = "# the slow one\nSave | 1ms | advice: saving call=*\n"
  stays = Line {}.watch("--for 3s --states line", states).long_stays()
  expect Set.of(stays.pick(["pid", "state"])) == Set.of(eight_workers.map(pid => "{pid} S1 Save"))
}

test "a file that's missing, is also --out or has a --pin's template is refused" with scenarios {
  with_workers(() => {
    write_file("line", call_states)
    cases = [
      ("--states missing", "no such file"),
      ("--states line --out ./line", "--states and --out are the same file"),
      ("--states line --pin 'advice: idle'", "the same as an earlier pin"),
    ]
    for (arguments, complaint) in cases {
      refusal = run_command("--parent 10 {arguments}")
      expect refusal.exit_code == 2 and refusal.stderr.contains(complaint)
      expect refusal.stdout == "" and read_file("line") == call_states
    }
  })
}

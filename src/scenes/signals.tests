// What ends a watch, and the reports that SIGUSR1 asks for meanwhile.
import server/scenarios { read_file, start_command, wait, write_file }
import ../main { retitle, with_workers }
import ./line { stuck_in }
import ./reports { saved_page }

test "SIGUSR1 asks for a report, and the other signals end the watch with one" with scenarios {
  with_workers(() => {
    process = start_command("--prefix advice: --every 1s")
    wait(2500ms)
    process.signal(:usr1)
    wait(2s)
    expect process.stdout().starts_with("Watched 3 workers for 2.0s")
      and process.exit_code() is none

    process.signal(each(:int, :term, :hup))
    expect process.wait_for_exit(1s) == 0
    expect process.stdout().contains("Watched 3 workers for 4.0s")
  })
}

test "SIGUSR1 saves and prints nothing until a worker is found, and the watch goes on"
    with scenarios {
  stuck_in("idle").set_up(() => {
    write_file("report.html", "old")
    process = start_command("--prefix advise: --every 10ms --for 2s --out report.html")
    wait(500ms)
    process.signal(:usr1)
    wait(1400ms)
    expect saved_page() == "old" and process.stdout() == "" and process.exit_code() is none
    expect process.stderr() == "titles: no workers have been found yet\n"

    if each(false, true) {
      retitle(11, "advise: idle")
      expect process.wait_for_exit(1s) == 0
      expect process.stdout().starts_with("Watched 1 worker for 2.0s")
      expect saved_page().contains("Watched 1 worker for 2.0s")
    } else {
      expect process.wait_for_exit(1s) == 1
      expect saved_page() == "old" and process.stdout() == ""
    }
  })
}

test "the old report stays until SIGUSR1 saves one, which outlasts a kill" with scenarios {
  with_workers(() => {
    write_file("report.html", "old")
    process = start_command("--parent 10 --out report.html")
    wait(1s)
    expect read_file("report.html") == "old"

    process.signal(:usr1)
    wait(1s)
    process.signal(:kill)
    expect (read_file("report.html") else "").ends_with("</html>\n")
  })
}

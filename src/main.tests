// These tests run the real main on a simulated machine. They cover the basics of `run`, and
// end_to_end/ has a file for each other subject, which uses the helpers here.
import server/scenarios { CommandResult, run_command, write_file }

const small = """
  employer acme
  college tech
  log acme ana 8
  log tech ana 3
  correct tech ana 4
  show
  retire acme
  """

pub fn with_tool(scene: fn()) {
  scenarios.run(main, autostart: false, files: [("small", small)], scene)
}

// The scenario passes its audits, and prints exactly this.
pub fn expect_report(input: Str, expected: Str) {
  with_tool(() => {
    expect run_command("run -", input: input) == CommandResult { stdout: expected }
  })
}

// The scenario is rejected with this message, and none of it is played.
pub fn expect_mistake(input: Str, message: Str) {
  stderr = "hours-sync: {message}\n"
  with_tool(() => {
    expect run_command("run -", input: input) == CommandResult { exit_code: 2, stderr }
  })
}

const first_run: [u8] = embed "../scenarios/successor.txt"
const readme: [u8] = embed "../README.md"

test "README.md's first run has the whole of its scenario, and of what that prints" with scenarios {
  with_tool(() => {
    outcome = run_command("run -", input: first_run)
    expect outcome.exit_code == 0
    for text in [first_run.utf8_lossy(), outcome.stdout] {
      block = text.trim_end().lines().map(line => if line.is_empty() { "" } else { "    {line}" })
      expect readme.contains("\n\n" + block.join("\n") + "\n\n")
    }
  })
}

test "a run prints refusals, retirements and totals" with scenarios {
  expected = """
    tick 0: correct tech ana 4: refused, as the site hasn't that many hours of its own to take back
    tick 0: totals

         due      acme     tech
              employer  college
                active   active
    ana   11         8        3

    tick 0: retire acme
    tick 11: acme shuts down, as tech has saved its final figures
    tick 16: settled, and every active site shows the hours that are due

         due      acme     tech
              employer  college
               retired   active
    ana   11         -       11


    """

  expect_report(small, expected)
  with_tool(() => {
    expect run_command("run small") == CommandResult { stdout: expected }
  })
}

test "the report tells every state of a site, and every reason for a refusal" with scenarios {
  input = """
    employer gone
    employer leaving
    employer fallen
    employer down
    college busy
    log gone ana 8
    retire gone
    wait 100
    split leaving
    log leaving ana 2
    retire leaving
    retire fallen
    crash fallen
    crash down
    log busy ben 5
    log gone ana 1
    log leaving ana 1
    log down ana 1
    restart busy
    show
    heal
    record busy
    replay busy
    """

  expected = """
    tick 0: retire gone
    tick 11: gone shuts down, as leaving has saved its final figures
    tick 100: split leaving
    tick 100: retire leaving
    tick 100: retire fallen
    tick 100: crash fallen
    tick 100: crash down
    tick 100: log gone ana 1: refused, as the site has shut down
    tick 100: log leaving ana 1: refused, as the site is retiring
    tick 100: log down ana 1: refused, as the site has crashed
    tick 100: restart busy: refused, as the site is already up
    tick 100: totals

         due      gone   leaving    fallen      down     busy
              employer  employer  employer  employer  college
               retired  retiring   crashed   crashed   active
    ana   10         -        10         8         8        8
    ben    5         -         0         0         0        5

    tick 100: heal
    tick 100: replay busy
    tick 100: restart fallen
    tick 100: restart down
    tick 111: fallen shuts down, as down has saved its final figures
    tick 116: leaving shuts down, as down has saved its final figures
    tick 126: settled, and every active site shows the hours that are due

         due      gone   leaving    fallen      down     busy
              employer  employer  employer  employer  college
               retired   retired   retired    active   active
    ana   10         -         -         -        10       10
    ben    5         -         -         -         5        5


    """

  expect_report(input, expected)
}

test "the table shows what a site has saved, even if that's more than is due" with scenarios {
  input = "employer a\ncollege b\nlog a ana 8\nwait 20\ncorrect a ana 3\nshow"
  with_tool(() => {
    rows = run_command("run -", input: input).stdout
      .lines()
      .filter(line => line.starts_with("ana"))
      .map(line => line.words().list().join(" "))
    expect rows == ["ana 5 5 8", "ana 5 5 5"]
  })
}

test "each recorded message brings the figures from when it was sent" with scenarios {
  input = """
    employer a
    college b
    record a
    split a
    log a p0 8
    wait 5
    log a p1 8
    wait 5
    log a p2 8
    wait 5
    log a p0 8
    wait 5
    log a p1 8
    wait 5
    log a p2 8
    wait 5
    log a p0 8
    wait 5
    correct a p0 20
    wait 5
    log a p1 1
    replay a
    wait 2
    show
    """

  expected = """
    tick 0: split a
    tick 40: replay a
    tick 42: totals

        due         a        b
             employer  college
               active   active
    p0    4         4        4
    p1   17        17       16
    p2   16        16       16

    tick 56: settled, and every active site shows the hours that are due

        due         a        b
             employer  college
               active   active
    p0    4         4        4
    p1   17        17       17
    p2   16        16       16


    """

  expect_report(input, expected)
}

test "a file can have CR LF, tabs, comments and the largest entries" with scenarios {
  lines = [
    "# Two of the largest entries.",
    "employer acme",
    "\tcollege  northtech # the only college",
    "",
    "loss 100",
    "log acme ana 4294967295",
    "log acme ana 4294967295",
    "settle",
    "correct acme ana 90",
    "wait 100",
    "show",
  ]

  expected = """
    tick 16: settled, and every active site shows the hours that are due

                due        acme   northtech
                       employer     college
                         active      active
    ana  8589934590  8589934590  8589934590

    tick 116: totals

                due        acme   northtech
                       employer     college
                         active      active
    ana  8589934500  8589934500  8589934590

    tick 140: settled, and every active site shows the hours that are due

                due        acme   northtech
                       employer     college
                         active      active
    ana  8589934500  8589934500  8589934500


    """

  with_tool(() => {
    write_file("terms/autumn.txt", lines.join("\r\n") + "\r\n")
    expect run_command("run terms/autumn.txt") == CommandResult { stdout: expected }
  })
}

test "a trace shows each message, and its seed repeats it" with scenarios {
  input = "employer a\ncollege b\nloss 50\ndelay 1 9\nlog a ana 1\nwait 50"
  with_tool(() => {
    traced = run_command("run - --trace --seed 7", input: input)
    for part in [
      "tick 5:   offer 1 from a to b is sent\n",
      "is lost\n",
      "is delivered\n",
      "b saves\n",
    ] {
      expect traced.stdout.contains(part)
    }

    expect run_command("run - --trace --seed 7", input: input) == traced
    expect run_command("run - --trace --seed 8", input: input) != traced
  })
}

test "bad input exits with 2, and plays nothing" with scenarios {
  expect_mistake("college tech\nshow\ncrash acme", "line 3: there's no site named acme")
  with_tool(() => {
    expect run_command("run x")
      == CommandResult { exit_code: 2, stderr: "hours-sync: \"x\": no such file or folder\n" }
    expect run_command("run small --seed x").exit_code == 2
  })
}

test "a step with the wrong words is told the usage that's nearest to it" with scenarios {
  sites = "employer acme\ncollege northtech"
  expect_mistake("{sites}\nshow\nretire acme northtech\n", "line 4: expected `retire SITE`")
  expect_mistake(
    "{sites}\nretire acme to northtech closing 5\n",
    "line 3: expected `retire SITE to OTHER closing in TICKS`",
  )
}

// These tests run the real main on a simulated machine.
import server/scenarios { CommandResult, run_command }

const small = """
  employer acme
  college tech
  log acme ana 8
  log tech ana 3
  correct tech ana 4
  show
  retire acme
  """

fn with_tool(scene: fn()) {
  scenarios.run(main, autostart: false, files: [("small", small)], scene)
}

test "a run prints refusals, retirements and totals" with scenarios {
  expected = """
    tick 0: correct tech ana 4: refused, as the site hasn't that many hours of its own to take back
    tick 0: totals

         due      acme     tech
              employer  college
                active   active
    ana   11         8        3

    tick 0: retire acme
    tick 11: acme shuts down, as tech has saved its final figures
    tick 16: settled, and every active site shows the hours that are due

         due      acme     tech
              employer  college
               retired   active
    ana   11         -       11


    """

  with_tool(() => {
    expect run_command("run small") == CommandResult { stdout: expected }
    expect run_command("run -", input: small) == CommandResult { stdout: expected }
  })
}

test "the report tells every state of a site, and every reason for a refusal" with scenarios {
  input = """
    employer gone
    employer leaving
    employer fallen
    employer down
    college busy
    log gone ana 8
    retire gone
    wait 100
    split leaving
    log leaving ana 2
    retire leaving
    retire fallen
    crash fallen
    crash down
    log busy ben 5
    log gone ana 1
    log leaving ana 1
    log down ana 1
    restart busy
    show
    heal
    record busy
    replay busy
    """

  expected = """
    tick 0: retire gone
    tick 11: gone shuts down, as leaving has saved its final figures
    tick 100: split leaving
    tick 100: retire leaving
    tick 100: retire fallen
    tick 100: crash fallen
    tick 100: crash down
    tick 100: log gone ana 1: refused, as the site has shut down
    tick 100: log leaving ana 1: refused, as the site is retiring
    tick 100: log down ana 1: refused, as the site has crashed
    tick 100: restart busy: refused, as the site is already up
    tick 100: totals

         due      gone   leaving    fallen      down     busy
              employer  employer  employer  employer  college
               retired  retiring   crashed   crashed   active
    ana   10         -        10         8         8        8
    ben    5         -         0         0         0        5

    tick 100: heal
    tick 100: replay busy
    tick 100: restart fallen
    tick 100: restart down
    tick 111: fallen shuts down, as down has saved its final figures
    tick 116: leaving shuts down, as down has saved its final figures
    tick 126: settled, and every active site shows the hours that are due

         due      gone   leaving    fallen      down     busy
              employer  employer  employer  employer  college
               retired   retired   retired    active   active
    ana   10         -         -         -        10       10
    ben    5         -         -         -         5        5


    """

  with_tool(() => {
    expect run_command("run -", input: input) == CommandResult { stdout: expected }
  })
}

test "the table shows what a site has saved, even if that's more than is due" with scenarios {
  input = "employer a\ncollege b\nlog a ana 8\nwait 20\ncorrect a ana 3\nshow"
  with_tool(() => {
    rows = run_command("run -", input: input).stdout
      .lines()
      .filter(line => line.starts_with("ana"))
      .map(line => line.words().list().join(" "))
    expect rows == ["ana 5 5 8", "ana 5 5 5"]
  })
}

test "a trace shows each message, and its seed repeats it" with scenarios {
  input = "employer a\ncollege b\nloss 50\ndelay 1 9\nlog a ana 1\nwait 50"
  with_tool(() => {
    traced = run_command("run - --trace --seed 7", input: input)
    for part in [
      "tick 5:   offer 1 from a to b is sent\n",
      "is lost\n",
      "is delivered\n",
      "b saves\n",
    ] {
      expect traced.stdout.contains(part)
    }

    expect run_command("run - --trace --seed 7", input: input) == traced
    expect run_command("run - --trace --seed 8", input: input) != traced
  })
}

test "the report says so if no site is left" with scenarios {
  with_tool(() => {
    outcome = run_command("run -", input: "college tech\nretire tech")
    expect outcome.exit_code == 0 and outcome.stdout.contains("no site is active")
  })
}

test "the first site to retire can be one that stays up, and the report says so" with scenarios {
  input = """
    employer first
    employer second
    college third
    split first
    retire first
    wait 100
    retire second
    wait 100
    retire third
    """

  with_tool(() => {
    lines = run_command("run -", input: input).stdout.lines().map(line => "{line}")
    expect lines[3] == "tick 111: second shuts down, as third has saved its final figures"
    expect lines[5] == "tick 216: settled, but no site is active, so these stay up: first third"
  })
}

test "bad input exits with 2, and plays nothing" with scenarios {
  with_tool(() => {
    expect run_command("run x")
      == CommandResult { exit_code: 2, stderr: "hours-sync: \"x\": no such file or folder\n" }
    expect run_command("run -", input: "college tech\nshow\ncrash acme")
      == CommandResult { exit_code: 2, stderr: "hours-sync: line 3: there's no site named acme\n" }
    expect run_command("run small --seed x").exit_code == 2
  })
}

test "a generated scenario can be played" with scenarios {
  with_tool(() => {
    made = run_command("generate --seed 3 --sites 2 --entries 10")
    expect made.stdout.starts_with("employer employer1\ncollege college2\nrecord ")
    expect run_command("run -", input: made.stdout).exit_code == 0
    expect run_command("generate --sites 0").exit_code == 2
  })
}

test "a stress run can be played again from its seed" with scenarios {
  with_tool(() => {
    outcome = run_command("stress --runs 1 --seed 4 --sites 3 --entries 20")
    expect outcome.exit_code == 0
    expect outcome.stdout.ends_with("every run settled with the right totals\n")

    made = run_command("generate --seed 4 --sites 3 --entries 20")
    traced = run_command("run - --seed 4 --trace", input: made.stdout).stdout
    expect outcome.stdout.contains(
      "{traced.count("is sent")} sent, {traced.count("is lost")} copies lost"
    )
  })
}

test "stress counts just what its runs print when they're played one by one" with scenarios {
  sizes = "--sites 4 --apprentices 7 --entries 30"
  with_tool(() => {
    var lines = List<Text>()
    for seed in 11..=13 {
      made = run_command("generate --seed {seed} {sizes}")
      traced = run_command("run - --seed {seed} --trace", input: made.stdout)
      for line in traced.stdout.lines() { lines.push(line) }
    }

    entries = lines.filter(line => line.contains(": log ") or line.contains(": correct "))
    refused = entries.count(line => line.contains("refused"))
    crashes = lines.count(line => line.contains(": crash ") and not line.contains("refused"))
    (sent, lost, delivered) = (
      count_with(lines, "is sent"),
      count_with(lines, "is lost"),
      count_with(lines, "is delivered"),
    )
    expect lines.any(line => line.contains(": crash ") and line.contains("refused"))
    expect run_command("stress --runs 3 --seed 11 {sizes}").stdout == """
      entries   {entries.size - refused} accepted, {refused} refused
      messages  {sent} sent, {lost} copies lost, {delivered} delivered
      sites     {crashes} crashed, {count_with(lines, "shuts down")} retired
      every run settled with the right totals

      """
  })
}

fn count_with(lines: [Text], part: Str) -> Int { lines.count(line => line.contains(part)) }

test "a statement has what the site has saved, in the order that the sites were named"
    with scenarios {
  input = """
    employer a
    employer b
    employer c
    college d
    log d ana 3
    correct d ana 3
    log c ben 1
    log b ana 10
    log a ana 80
    retire b
    wait 100
    split a
    log a ana 8
    retire a to d
    crash c
    statement a ana
    statement b ana
    statement c ana
    statement d ana
    statement d cy
    """

  expected = """
    tick 100: crash c
    tick 100: statement a ana
      a: 88 logged, 0 taken back, 88 left, d in charge
      b: 10 logged, 0 taken back, 10 left, no one in charge
      d: 3 logged, 3 taken back, 0 left, d in charge
      total 98
    tick 100: statement b ana: refused, as the site has shut down
    tick 100: statement c ana: refused, as the site has crashed
    tick 100: statement d ana
      a: 80 logged, 0 taken back, 80 left, a in charge
      b: 10 logged, 0 taken back, 10 left, no one in charge
      d: 3 logged, 3 taken back, 0 left, d in charge
      total 90
    tick 100: statement d cy
      total 0
    tick
    """

  with_tool(
    () => for command in ["run -", "run - --trace"] {
      expect run_command(command, input: input).stdout.contains(expected)
    }
  )
}

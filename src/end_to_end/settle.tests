// When `settle` audits, and what it says if no site is active.
import server/scenarios { run_command }
import ../main { expect_report, with_tool }

test "settling audits on the closing tick, though it has just restarted the site" with scenarios {
  input = """
    employer a
    college b
    log a ana 8
    retire a closing in 100
    wait 99
    crash a
    settle
    statement b ana
    """

  expected = """
    tick 0: retire a closing in 100
    tick 99: crash a
    tick 99: restart a
    tick 100: a shuts down, as its closing time has come
    tick 100: settled, and every active site shows the hours that are due

         due         a        b
              employer  college
               retired   active
    ana    8         -        8

    tick 100: statement b ana
      a: 8 logged, 0 taken back, 8 left, no one in charge
      total 8
    tick 100: settled, and every active site shows the hours that are due

         due         a        b
              employer  college
               retired   active
    ana    8         -        8


    """

  expect_report(input, expected)
}

test "settling audits on the closing tick, though the site had an offer planned" with scenarios {
  input = """
    college a
    college b
    college c
    college d
    retire a closing in 103
    wait 8
    retire d
    wait 94
    settle
    """

  expected = """
    tick 0: retire a closing in 103
    tick 8: retire d
    tick 16: d shuts down, as b has saved its final figures
    tick 103: a shuts down, as its closing time has come
    tick 103: settled, and every active site shows the hours that are due

      due        a        b        c        d
           college  college  college  college
           retired   active   active  retired


    """

  expect_report(input, expected)
}

test "settling goes on past the closing tick while there's news" with scenarios {
  input = """
    employer acme
    employer brightwire
    college northtech
    log acme ana 40
    retire acme closing in 100
    wait 99
    log brightwire ana 2
    settle
    """

  expected = """
    tick 0: retire acme closing in 100
    tick 100: acme shuts down, as its closing time has come
    tick 123: settled, and every active site shows the hours that are due

         due      acme  brightwire  northtech
              employer    employer    college
               retired      active     active
    ana   42         -          42         42


    """

  expect_report(input, expected)
}

test "the report says so if no site is left" with scenarios {
  with_tool(() => {
    outcome = run_command("run -", input: "college tech\nretire tech")
    expect outcome.exit_code == 0 and outcome.stdout.contains("no site is active")
  })
}

test "the first site to retire can be one that stays up, and the report says so" with scenarios {
  input = """
    employer first
    employer second
    college third
    split first
    retire first
    wait 100
    retire second
    wait 100
    retire third
    """

  with_tool(() => {
    lines = run_command("run -", input: input).stdout.lines().map(line => "{line}")
    expect lines[3] == "tick 111: second shuts down, as third has saved its final figures"
    expect lines[5] == "tick 216: settled, but no site is active, so these stay up: first third"
  })
}

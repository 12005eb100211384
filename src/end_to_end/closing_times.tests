// Retiring with a closing time.
import server/scenarios { CommandResult, run_command }
import ../main { expect_mistake, expect_report, with_tool }

// Closing on time

test "a site answers statements until its closing time, and refuses entries" with scenarios {
  input = """
    employer acme
    college northtech
    log acme ana 40
    wait 30
    retire acme closing in 100
    wait 99
    log acme ana 8
    statement acme ana
    show
    wait 1
    statement acme ana
    wait 50
    """

  expected = """
    tick 30: retire acme closing in 100
    tick 129: log acme ana 8: refused, as the site is retiring
    tick 129: statement acme ana
      acme: 40 logged, 0 taken back, 40 left, no one in charge
      total 40
      these figures were frozen when acme retired, and may be out of date
    tick 129: totals

         due      acme  northtech
              employer    college
              retiring     active
    ana   40        40         40

    tick 130: acme shuts down, as its closing time has come
    tick 130: statement acme ana: refused, as the site has shut down
    tick 180: settled, and every active site shows the hours that are due

         due      acme  northtech
              employer    college
               retired     active
    ana   40         -         40


    """

  expect_report(input, expected)
}

test "a site can close as soon as the tick after its receipt" with scenarios {
  input = """
    employer acme
    college northtech
    log acme ana 8
    retire acme closing in 10
    wait 10
    statement acme ana
    wait 20
    """

  expected = """
    tick 0: retire acme closing in 10
    tick 10: acme shuts down, as its closing time has come
    tick 10: statement acme ana: refused, as the site has shut down
    tick 30: settled, and every active site shows the hours that are due

         due      acme  northtech
              employer    college
               retired     active
    ana    8         -          8


    """

  expect_report(input, expected)
}

test "a successor takes charge before the site closes" with scenarios {
  input = """
    employer acme
    employer brightwire
    college northtech
    log acme ana 80
    wait 30
    retire acme to northtech closing in 200
    wait 60
    correct northtech ana 72 for acme
    wait 60
    statement acme ana
    statement brightwire ana
    wait 150
    """

  expected = """
    tick 30: retire acme to northtech closing in 200
    tick 150: statement acme ana
      acme: 80 logged, 0 taken back, 80 left, northtech in charge
      total 80
      these figures were frozen when acme retired, and may be out of date
    tick 150: statement brightwire ana
      acme: 80 logged, 72 taken back, 8 left, northtech in charge
      total 8
    tick 230: acme shuts down, as its closing time has come
    tick 300: settled, and every active site shows the hours that are due

         due      acme  brightwire  northtech
              employer    employer    college
               retired      active     active
    ana    8         -           8          8


    """

  expect_report(input, expected)
}

test "a crash and restart leave the closing time as it was" with scenarios {
  input = """
    employer acme
    college northtech
    log acme ana 40
    wait 30
    retire acme closing in 200
    wait 50
    crash acme
    wait 20
    restart acme
    wait 129
    statement acme ana
    wait 71
    """

  expected = """
    tick 30: retire acme closing in 200
    tick 80: crash acme
    tick 100: restart acme
    tick 229: statement acme ana
      acme: 40 logged, 0 taken back, 40 left, no one in charge
      total 40
      these figures were frozen when acme retired, and may be out of date
    tick 230: acme shuts down, as its closing time has come
    tick 300: settled, and every active site shows the hours that are due

         due      acme  northtech
              employer    college
               retired     active
    ana   40         -         40


    """

  expect_report(input, expected)
}

test "sites close in the order that they retired, and settling waits for them" with scenarios {
  input = """
    employer acme
    employer brightwire
    college northtech
    log acme ana 40
    log brightwire ana 6
    wait 30
    retire brightwire closing in 200
    wait 50
    retire acme to northtech closing in 150
    settle
    """

  expected = """
    tick 30: retire brightwire closing in 200
    tick 80: retire acme to northtech closing in 150
    tick 230: brightwire shuts down, as its closing time has come
    tick 230: acme shuts down, as its closing time has come
    tick 230: settled, and every active site shows the hours that are due

         due      acme  brightwire  northtech
              employer    employer    college
               retired     retired     active
    ana   46         -           -         46


    """

  expect_report(input, expected)
}

test "a refused retirement sets no closing time" with scenarios {
  input = """
    employer acme
    college northtech
    log acme ana 40
    wait 30
    crash acme
    retire acme closing in 40
    restart acme
    wait 50
    log acme ana 2
    retire acme closing in 100
    retire acme closing in 30
    retire acme
    wait 200
    """

  expected = """
    tick 30: crash acme
    tick 30: retire acme closing in 40: refused, as the site has crashed
    tick 30: restart acme
    tick 80: retire acme closing in 100
    tick 80: retire acme closing in 30: refused, as the site is retiring
    tick 80: retire acme: refused, as the site is retiring
    tick 180: acme shuts down, as its closing time has come
    tick 280: settled, and every active site shows the hours that are due

         due      acme  northtech
              employer    college
               retired     active
    ana   42         -         42


    """

  expect_report(input, expected)
}

test "a run goes on to the latest closing time that there can be" with scenarios {
  input = """
    employer acme
    college northtech
    log acme ana 40
    wait 30
    retire acme closing in 4294967295
    """

  expected = """
    tick 30: retire acme closing in 4294967295
    tick 4294967325: acme shuts down, as its closing time has come
    tick 4294967325: settled, and every active site shows the hours that are due

         due      acme  northtech
              employer    college
               retired     active
    ana   40         -         40


    """

  expect_report(input, expected)
}

test "a closing time of no ticks is a mistake, and nothing is played" with scenarios {
  input = """
    employer acme
    college northtech
    log acme ana 40
    show
    retire acme to northtech closing in 0
    """

  expect_mistake(input, "line 5: ticks must be a whole number from 1 to 4294967295")
}

// Missing a closing time

test "a site that's cut off says that it misses its closing time" with scenarios {
  input = """
    employer acme
    college northtech
    log acme ana 40
    split acme
    retire acme closing in 100
    wait 200
    statement acme ana
    heal
    wait 100
    """

  expected = """
    tick 0: split acme
    tick 0: retire acme closing in 100
    tick 100: acme misses its closing time, as no site has confirmed its final figures
    tick 200: statement acme ana
      acme: 40 logged, 0 taken back, 40 left, no one in charge
      total 40
      these figures were frozen when acme retired, and may be out of date
    tick 200: heal
    tick 211: acme shuts down, as northtech has saved its final figures
    tick 300: settled, and every active site shows the hours that are due

         due      acme  northtech
              employer    college
               retired     active
    ana   40         -         40


    """

  expect_report(input, expected)
}

test "a site that's crashed at its closing time shuts down after a new handover" with scenarios {
  input = """
    employer acme
    college northtech
    log acme ana 40
    wait 30
    retire acme closing in 50
    wait 40
    crash acme
    wait 30
    restart acme
    wait 100
    """

  expected = """
    tick 30: retire acme closing in 50
    tick 70: crash acme
    tick 80: acme misses its closing time, as it has crashed
    tick 100: restart acme
    tick 111: acme shuts down, as northtech has saved its final figures
    tick 200: settled, and every active site shows the hours that are due

         due      acme  northtech
              employer    college
               retired     active
    ana   40         -         40


    """

  expect_report(input, expected)
}

test "closings and misses on one tick come in the order that the sites retired" with scenarios {
  input = """
    employer acme
    employer brightwire
    employer cogs
    college northtech
    log acme ana 1
    log brightwire ana 2
    log cogs ana 4
    wait 50
    split cogs acme
    retire cogs closing in 100
    retire brightwire closing in 100
    retire acme closing in 100
    crash acme
    wait 100
    statement northtech ana
    restart acme
    heal
    wait 100
    """

  expected = """
    tick 50: split cogs acme
    tick 50: retire cogs closing in 100
    tick 50: retire brightwire closing in 100
    tick 50: retire acme closing in 100
    tick 50: crash acme
    tick 150: cogs misses its closing time, as no site has confirmed its final figures
    tick 150: brightwire shuts down, as its closing time has come
    tick 150: acme misses its closing time, as it has crashed
    tick 150: statement northtech ana
      acme: 1 logged, 0 taken back, 1 left, acme in charge
      brightwire: 2 logged, 0 taken back, 2 left, no one in charge
      cogs: 4 logged, 0 taken back, 4 left, cogs in charge
      total 7
    tick 150: restart acme
    tick 150: heal
    tick 161: cogs shuts down, as northtech has saved its final figures
    tick 166: acme shuts down, as northtech has saved its final figures
    tick 250: settled, and every active site shows the hours that are due

         due      acme  brightwire      cogs  northtech
              employer    employer  employer    college
               retired     retired   retired     active
    ana    7         -           -         -          7


    """

  expect_report(input, expected)
}

test "each site misses its closing time if all of them retire" with scenarios {
  input = """
    employer acme
    college northtech
    log acme ana 1
    log northtech ana 2
    retire northtech closing in 50
    retire acme closing in 80
    settle
    """

  expected = """
    tick 0: retire northtech closing in 50
    tick 0: retire acme closing in 80
    tick 50: northtech misses its closing time, as no site has confirmed its final figures
    tick 80: acme misses its closing time, as no site has confirmed its final figures
    tick 80: settled, but no site is active, so these stay up: acme northtech

         due      acme  northtech
              employer    college
              retiring   retiring
    ana    3         1          2


    """

  expect_report(input, expected)
}

test "a receipt that arrives on the closing tick is too late" with scenarios {
  input = """
    employer acme
    college northtech
    log acme ana 8
    retire acme closing in 9
    """

  expected = """
    tick 0: log acme ana 8
    tick 0: retire acme closing in 9
    tick 0: settle
    tick 5:   offer 1 from acme to northtech is sent
    tick 5:   offer 2 from northtech to acme is sent
    tick 6:   offer 1 from acme to northtech is delivered
    tick 6:   offer 2 from northtech to acme is delivered
    tick 8:   northtech saves
    tick 8:   answer 3 from northtech to acme is sent
    tick 8:   acme saves
    tick 8:   answer 4 from acme to northtech is sent
    tick 9: acme misses its closing time, as no site has confirmed its final figures
    tick 9:   answer 3 from northtech to acme is delivered
    tick 9:   answer 4 from acme to northtech is delivered
    tick 11:   acme saves
    tick 11: acme shuts down, as northtech has saved its final figures
    tick 11:   northtech saves
    tick 16: settled, and every active site shows the hours that are due

         due      acme  northtech
              employer    college
               retired     active
    ana    8         -          8


    """

  with_tool(() => {
    expect run_command("run - --trace", input: input) == CommandResult { stdout: expected }
  })
}

test "a site whose receipt is saved later on its closing tick hasn't missed it" with scenarios {
  input = """
    employer a
    employer b
    college c
    record c
    delay 3 3
    retire a closing in 13
    wait 10
    retire c closing in 3
    wait 1
    replay c
    """

  expected = """
    tick 11: replay c
    tick 13: c misses its closing time, as no site has confirmed its final figures
    tick 13: a shuts down, as b has saved its final figures
    """

  with_tool(() => {
    expect run_command("run -", input: input).stdout.contains(expected)
    expect run_command("run - --trace", input: input).stdout.contains(
      "tick 13: c misses its closing time, as no site has confirmed its final figures\ntick 13:   b saves"
    )
  })
}

test "a site that shuts down later on its closing tick has just the one line" with scenarios {
  input = """
    employer acme
    employer brightwire
    college northtech
    record northtech
    delay 3 3
    log acme ana 8
    retire acme closing in 13
    wait 11
    replay northtech
    wait 89
    """

  expected = """
    tick 0: retire acme closing in 13
    tick 11: replay northtech
    tick 13: acme shuts down, as brightwire has saved its final figures
    tick 100: settled, and every active site shows the hours that are due

         due      acme  brightwire  northtech
              employer    employer    college
               retired      active     active
    ana    8         -           8          8


    """

  expect_report(input, expected)
}

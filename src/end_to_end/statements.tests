// What `statement` prints.
import server/scenarios { run_command }
import ../main { expect_report, with_tool }

test "a statement has what the site has saved, in the order that the sites were named"
    with scenarios {
  input = """
    employer a
    employer b
    employer c
    college d
    log d ana 3
    correct d ana 3
    log c ben 1
    log b ana 10
    log a ana 80
    retire b
    wait 100
    split a
    log a ana 8
    retire a to d
    crash c
    statement a ana
    statement b ana
    statement c ana
    statement d ana
    statement d cy
    """

  expected = """
    tick 100: crash c
    tick 100: statement a ana
      a: 88 logged, 0 taken back, 88 left, d in charge
      b: 10 logged, 0 taken back, 10 left, no one in charge
      d: 3 logged, 3 taken back, 0 left, d in charge
      total 98
      these figures were frozen when a retired, and may be out of date
    tick 100: statement b ana: refused, as the site has shut down
    tick 100: statement c ana: refused, as the site has crashed
    tick 100: statement d ana
      a: 80 logged, 0 taken back, 80 left, a in charge
      b: 10 logged, 0 taken back, 10 left, no one in charge
      d: 3 logged, 3 taken back, 0 left, d in charge
      total 90
    tick 100: statement d cy
      total 0
    tick
    """

  with_tool(
    () => for command in ["run -", "run - --trace"] {
      expect run_command(command, input: input).stdout.contains(expected)
    }
  )
}

test "a retiring site warns that its figures may be out of date" with scenarios {
  input = """
    employer acme
    employer brightwire
    college northtech
    log acme ana 80
    retire acme to brightwire closing in 1000
    wait 50
    correct brightwire ana 72 for acme
    retire brightwire to northtech
    statement brightwire ana
    wait 500
    statement acme ana
    statement acme ben
    statement northtech ana
    crash acme
    statement acme ana
    restart acme
    statement acme ben
    """

  expected = """
    tick 0: retire acme to brightwire closing in 1000
    tick 50: retire brightwire to northtech
    tick 50: statement brightwire ana
      acme: 80 logged, 72 taken back, 8 left, northtech in charge
      total 8
      these figures were frozen when brightwire retired, and may be out of date
    tick 61: brightwire shuts down, as northtech has saved its final figures
    tick 550: statement acme ana
      acme: 80 logged, 0 taken back, 80 left, brightwire in charge
      total 80
      these figures were frozen when acme retired, and may be out of date
    tick 550: statement acme ben
      total 0
      these figures were frozen when acme retired, and may be out of date
    tick 550: statement northtech ana
      acme: 80 logged, 72 taken back, 8 left, northtech in charge
      total 8
    tick 550: crash acme
    tick 550: statement acme ana: refused, as the site has crashed
    tick 550: restart acme
    tick 550: statement acme ben
      total 0
      these figures were frozen when acme retired, and may be out of date
    tick 1000: acme shuts down, as its closing time has come
    tick 1000: settled, and every active site shows the hours that are due

         due      acme  brightwire  northtech
              employer    employer    college
               retired     retired     active
    ana    8         -           -          8
    ben    0         -           -          0


    """

  expect_report(input, expected)
}

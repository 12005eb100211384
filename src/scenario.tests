const every_step = """
  employer acme
  college tech
  loss 20
  repeat 0
  delay 1 15
  record acme
  log acme ana 8
  log tech björn 4294967295
  correct acme ana 2
  split acme tech
  crash tech
  wait 10
  restart tech
  heal
  retire acme
  correct tech ana 1 for acme
  retire tech to acme
  retire acme closing in 1
  retire tech to acme closing in 4294967295
  settle
  replay acme
  show
  statement tech ana

  """

fn mistake_in(line: Str) -> Text {
  _ = parse("employer acme\n{line}") catch mistake {
    return "{mistake.line_number}: {mistake.message}"
  }

  "no mistake"
}

test "every step reads back as it was written" {
  scenario = parse(every_step)
  expect scenario.text() == every_step
  expect scenario.apprentices == ["ana", "björn"]
  expect scenario.steps[6]
    == :enter(Entry { account: Account { site: 0, apprentice: 0 }, change: :correct, hours: 2 })
}

test "sites and apprentices can be named to and for" {
  text = "college to\ncollege for\nretire to to for\ncorrect for for 1 for to\ncorrect to for 1\n"
  expect parse(text).text() == text
}

test "sites can be named closing and in" {
  text = """
    college closing
    college in
    retire closing
    retire in to closing
    retire closing closing in 5
    retire in to closing closing in 5

    """

  expect parse(text).text() == text
}

test "comments, blank lines and extra spaces are skipped" {
  expect parse("# A test.\r\n\r\n  college \t tech # The only site.\nshow").text()
    == "college tech\nshow\n"
}

test mistake_in {
  "jump acme"                   => "2: there's no step named jump"
  "log acme 8"                  => "2: expected `log SITE APPRENTICE HOURS`"
  "split"                       => "2: expected `split SITE...`"
  "heal acme"                   => "2: expected `heal`"
  "crash tech"                  => "2: there's no site named tech"
  "college acme"                => "2: there's already a site named acme"
  "show\ncollege tech"          => "3: sites have to be named before the first step"
  "log acme a\u{1b}b 1"         => "2: a name can't have a control character"
  "log acme ana 0"              => "2: hours must be a whole number from 1 to 4294967295"
  "correct acme ana -1"         => "2: hours must be a whole number from 1 to 4294967295"
  "log acme ana 1.5"            => "2: hours must be a whole number from 1 to 4294967295"
  "wait 4294967296"             => "2: ticks must be a whole number from 1 to 4294967295"
  "loss 101"                    => "2: a percentage must be a whole number from 0 to 100"
  "delay 5 4"                   => "2: the shortest delay has to come first"
  "retire acme tech"            => "2: expected `retire SITE`"
  "retire acme to"              => "2: expected `retire SITE to OTHER`"
  "retire acme to tech"         => "2: there's no site named tech"
  "retire acme to acme"         => "2: acme can't be a successor to itself"
  "statement acme"              => "2: expected `statement SITE APPRENTICE`"
  "statement tech ana"          => "2: there's no site named tech"
  "correct acme ana"            => "2: expected `correct SITE APPRENTICE HOURS`"
  "correct acme ana 1 for"      => "2: expected `correct SITE APPRENTICE HOURS for OTHER`"
  "correct acme ana 1 for tech" => "2: there's no site named tech"
  "correct tech ana 1 for acme" => "2: there's no site named tech"
  "correct acme ana 1 for acme" => "2: acme can't be a successor to itself"
  "replay acme"                 => "2: there's no `record acme` above this replay"
}

test "every kind of line has a usage, which begins with its first word" {
  for line in every_step.lines() {
    word = line.cut(' ').0

    // A split can name any number of sites.
    if word != "split" {
      expect mistake_in("{word} 1 2 3 4 5").starts_with("2: expected `{word}")
    }
  }
}

test "a closing time has the limits of a wait, and nothing follows it" {
  form = each("retire acme", "retire acme to tech")
  ticks = each("0", "-1", "1.5", "soon", "4294967296")
  expect mistake_in("college tech\n{form} closing in {ticks}")
    == "3: ticks must be a whole number from 1 to 4294967295"

  ending = each("closing", "closing in", "closing 5", "closing at 5", "closing in 5 to tech")
  usage = form.replace("acme", "SITE").replace("tech", "OTHER")
  expect mistake_in("college tech\n{form} {ending}") == "3: expected `{usage} closing in TICKS`"
}

expect mistake_in("retire acme to acme closing in 5") == "2: acme can't be a successor to itself"
expect parse("") fails Mistake { line_number: 1, .. }

test "a line has to be UTF-8" {
  var parser = Parser.new()
  expect parser.read_line([0xff]) fails Mistake { line_number: 1, message: "the line isn't UTF-8" }
}

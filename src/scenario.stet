// A scenario is a text that names the sites, and then says what happens to them, a step per line.
import ./ledger { Account, Apprentice, Change, Entry, Site, max_hours }

pub type Percent = Int where 0 <= it <= 100
const max_ticks = 4_294_967_295
pub type Ticks = Int where 1 <= it <= max_ticks
pub data Delay { shortest: Ticks, longest: Ticks } where shortest <= longest

pub type SiteKind = employer | college
pub data Member { name: Text, kind: SiteKind }

pub type Step =
  | enter(Entry)
  | retire(site: Site, successor: Site?, closing_in: Ticks?)
  | crash(Site)
  | restart(Site)
  | loss(Percent)
  | repeat(Percent)
  | delay(Delay)
  | split(List<Site>)  // These sites are cut off from the rest.
  | heal
  | record(Site)  // The network starts to keep a copy of what this site sends.
  | replay(Site)  // It delivers those copies.
  | wait(Ticks)
  | show
  | statement(Site, Apprentice)
  | settle

pub data Scenario { sites: List<Member>, apprentices: List<Text>, steps: List<Step> }

pub data Mistake { line_number: Int, message: Text }

pub type Parser {
  scenario: Scenario = Scenario { sites: [], apprentices: [], steps: [] },
  site_numbers: Map<Text, Site> = Map(),
  apprentice_numbers: Map<Text, Apprentice> = Map(),
  recorded: Set<Site> = Set(),
  line_number: Int = 0,
}

pub fn parse(text: Str) -> Scenario {
  var parser = Parser.new()
  for line in text.lines() { parser.read_line(line) }
  parser.finish()
}

pub fn Parser.new() -> Parser { Parser {} }

pub fn Parser.finish(take self) -> Scenario {
  if @scenario.sites.is_empty() {
    fail Mistake { line_number: 1, message: "a scenario needs an employer or a college" }
  }

  @scenario
}

fn Parser.mistake(self, message: Str) -> Mistake { Mistake { line_number: @line_number, message } }

pub fn Parser.read_line(edit self, line: [u8]) {
  @line_number += 1
  text = line.utf8() else fail @mistake("the line isn't UTF-8")
  words = text.cut('#').0.words().list()
  match words {
    [] => {}
    ["employer", name] => @add_site(name, :employer)
    ["college", name] => @add_site(name, :college)
    else => {
      step = @step(words)
      @scenario.steps.push(step)
    }
  }
}

fn Parser.add_site(edit self, name: Str, kind: SiteKind) {
  if not @scenario.steps.is_empty() {
    fail @mistake("sites have to be named before the first step")
  }

  if @site_numbers.has(name) { fail @mistake("there's already a site named {name}") }
  @check_name(name)
  @site_numbers[name] = @scenario.sites.size
  @scenario.sites.push(Member { name, kind })
}

fn Parser.step(edit self, words: [Str]) -> Step {
  match words {
    ["log", site, apprentice, hours] => :enter(@entry(:log, site, apprentice, hours))
    ["correct", site, apprentice, hours] => :enter(@entry(:correct, site, apprentice, hours))
    ["correct", site, apprentice, hours, "for", other] => {
      successor = @successor(site, other)
      :enter(Entry { ..@entry(:correct, other, apprentice, hours), successor })
    }
    ["retire", site] => :retire(@site(site), none, none)
    ["retire", site, "to", other] => :retire(@site(site), @successor(other, site), none)
    ["retire", site, "closing", "in", ticks] => :retire(@site(site), none, @ticks(ticks))
    ["retire", site, "to", other, "closing", "in", ticks] =>
      :retire(@site(site), @successor(other, site), @ticks(ticks))
    ["crash", site] => :crash(@site(site))
    ["restart", site] => :restart(@site(site))
    ["loss", percent] => :loss(@percent(percent))
    ["repeat", percent] => :repeat(@percent(percent))
    ["delay", shortest, longest] => :delay(@delay(shortest, longest))
    ["split", _, ..] => :split(words[1..].map(site => @site(site)))
    ["heal"] => :heal
    ["record", name] => {
      site = @site(name)
      @recorded.add(site)
      :record(site)
    }
    ["replay", name] => {
      site = @site(name)
      if not @recorded.has(site) {
        fail @mistake("there's no `record {name}` above this replay")
      }

      :replay(site)
    }
    ["wait", ticks] => :wait(@ticks(ticks))
    ["show"] => :show
    ["statement", site, apprentice] => :statement(@site(site), @apprentice(apprentice))
    ["settle"] => :settle
    else => {
      expected = usage(words) else fail @mistake("there's no step named {words[0]}")
      fail @mistake("expected `{expected}`")
    }
  }
}

// What a line with the wrong words was probably meant to be. The first row that matches wins.
table usage(words: [Str]) -> Str? {
  ["employer", ..]                      => "employer NAME"
  ["college", ..]                       => "college NAME"
  ["log", ..]                           => "log SITE APPRENTICE HOURS"
  ["correct", _, _, _, "for", ..]       => "correct SITE APPRENTICE HOURS for OTHER"
  ["correct", ..]                       => "correct SITE APPRENTICE HOURS"
  ["retire", _, "closing", ..]          => "retire SITE closing in TICKS"
  ["retire", _, "to", _, "closing", ..] => "retire SITE to OTHER closing in TICKS"
  ["retire", _, "to", ..]               => "retire SITE to OTHER"
  ["retire", ..]                        => "retire SITE"
  ["crash", ..]                         => "crash SITE"
  ["restart", ..]                       => "restart SITE"
  ["loss", ..]                          => "loss PERCENT"
  ["repeat", ..]                        => "repeat PERCENT"
  ["delay", ..]                         => "delay SHORTEST LONGEST"
  ["split", ..]                         => "split SITE..."
  ["heal", ..]                          => "heal"
  ["record", ..]                        => "record SITE"
  ["replay", ..]                        => "replay SITE"
  ["wait", ..]                          => "wait TICKS"
  ["show", ..]                          => "show"
  ["statement", ..]                     => "statement SITE APPRENTICE"
  ["settle", ..]                        => "settle"
  else                                  => none
}

fn Parser.entry(edit self, change: Change, site: Str, name: Str, digits: Str) -> Entry {
  account = Account { site: @site(site), apprentice: @apprentice(name) }
  hours = @number(digits, "hours", 1, max_hours)
  Entry { account, change, hours }
}

fn Parser.site(self, name: Str) -> Site {
  @site_numbers.get(name) else fail @mistake("there's no site named {name}")
}

fn Parser.successor(self, name: Str, leaver: Str) -> Site {
  successor = @site(name)
  if name == leaver { fail @mistake("{name} can't be a successor to itself") }
  successor
}

// An apprentice joins by being named.
fn Parser.apprentice(edit self, name: Str) -> Apprentice {
  if @apprentice_numbers.get(name) is some(known) { return known }
  @check_name(name)
  number = @scenario.apprentices.size
  @apprentice_numbers[name] = number
  @scenario.apprentices.push(name)
  number
}

// Names are printed in the report.
fn Parser.check_name(self, name: Str) {
  if name.char_list().any(c => c.is_unsafe_to_print()) {
    fail @mistake("a name can't have a control character")
  }
}

fn Parser.percent(self, digits: Str) -> Percent { @number(digits, "a percentage", 0, 100) }

fn Parser.ticks(self, digits: Str) -> Ticks { @number(digits, "ticks", 1, max_ticks) }

fn Parser.delay(self, from: Str, to: Str) -> Delay {
  shortest = @ticks(from)
  longest = @ticks(to)
  if shortest > longest { fail @mistake("the shortest delay has to come first") }
  Delay { shortest, longest }
}

fn Parser.number(self, digits: Str, what: Str, low: Int, high: Int) -> Int {
  claim if succeeds { low <= result <= high }

  if digits.to_int() is some(number) and low <= number <= high { return number }
  fail @mistake("{what} must be a whole number from {low} to {high}")
}

// The step as a line of a scenario.
pub fn Scenario.line(self, step: Step) -> Text {
  match step {
    :enter(entry) => {
      apprentice = @apprentices[entry.account.apprentice]
      line = "{entry.change.name} {@name(entry.entered_at())} {apprentice} {entry.hours}"
      if entry.successor is none { line } else { "{line} for {@name(entry.account.site)}" }
    }
    :retire(site, successor, closing_in) => {
      var line = "retire {@name(site)}"
      if successor is some(other) { line.add(" to {@name(other)}") }
      if closing_in is some(ticks) { line.add(" closing in {ticks}") }
      line
    }
    :crash(site) => "crash {@name(site)}"
    :restart(site) => "restart {@name(site)}"
    :loss(percent) => "loss {percent}"
    :repeat(percent) => "repeat {percent}"
    :delay(delay) => "delay {delay.shortest} {delay.longest}"
    :split(sites) => "split " + sites.map(site => @name(site)).join(" ")
    :heal => "heal"
    :record(site) => "record {@name(site)}"
    :replay(site) => "replay {@name(site)}"
    :wait(ticks) => "wait {ticks}"
    :show => "show"
    :statement(site, apprentice) => "statement {@name(site)} {@apprentices[apprentice]}"
    :settle => "settle"
  }
}

pub fn Scenario.name(self, site: Site) -> Str { @sites[site].name }

pub fn Scenario.text(self) -> Text {
  var text = ""
  for site in @sites { text.add("{site.kind.name} {site.name}\n") }
  for step in @steps { text.add("{@line(step)}\n") }
  text
}

// Prints what happens in a run.
import unicode { Align }
import ./audit { Fault }
import ./cluster { Cluster, Power }
import ./ledger { Account, Apprentice }
import ./node { Node }
import ./observer { Event, Observer, Obstacle }
import ./scenario { Scenario }

pub data Report {
  scenario: Scenario,
  is_tracing: Bool,  // Whether to print every step, message and save.
}

pub Report is Observer {
  fn notice(self, tick: Int, event: Event) {
    if @is_tracing or is_notable(event) { Console.print("tick {tick}: {@describe(event)}") }
  }

  fn show(self, tick: Int, cluster: Cluster) {
    Console.print("tick {tick}: totals\n\n{@totals(cluster)}")
  }

  // `notice` has printed the first line.
  fn statement(self, node: Node, apprentice: Apprentice) {
    saved = node.saved
    for site, member in @scenario.sites {
      hours = saved.counters(Account { site, apprentice })
      if hours.added == 0 { continue }
      figures = "{hours.added} logged, {hours.taken_back} taken back, {hours.balance()} left"
      who = if saved.in_charge_of(site) is some(other) { @scenario.name(other) } else { "no one" }
      Console.print("  {member.name}: {figures}, {who} in charge")
    }

    Console.print("  total {saved.total(apprentice, @scenario.sites.size)}")
    if node.is_retiring() {
      name = @scenario.name(node.site)
      Console.print("  these figures were frozen when {name} retired, and may be out of date")
    }
  }

  fn audited(self, tick: Int, cluster: Cluster, faults: [Fault]) {
    verdict = if not faults.is_empty() {
      "the audit FAILED"
    } else if cluster.nodes.all(node => node.is_retiring()) {
      waiting = cluster.nodes.map(node => node.site).filter(site => cluster.is_up(site))
      names = waiting.map(site => @scenario.name(site)).join(" ")
      "settled, but no site is active, so these stay up: {names}"
    } else {
      "settled, and every active site shows the hours that are due"
    }

    Console.print("tick {tick}: {verdict}")
    for fault in faults { Console.print("  {@explain(fault)}") }
    Console.print("\n{@totals(cluster)}")
  }
}

fn is_notable(event: Event) -> Bool {
  match event {
    :step(:statement(_, _), _) => true
    :step(step, obstacle) => obstacle is not none
      or step is :retire(_, _, _) | :crash(_) | :restart(_) | :split(_) | :heal | :replay(_)
    :shut_down(_, _) | :closed(_) | :missed(_, _) => true
    :message(_, _, _) | :saved(_) => false
  }
}

fn Report.describe(self, event: Event) -> Text {
  match event {
    :step(step, none) => @scenario.line(step)
    :step(step, some(obstacle)) => "{@scenario.line(step)}: refused, as {reason(obstacle)}"
    :message(id, message, fate) => {
      route = "from {@scenario.name(message.from)} to {@scenario.name(message.to)}"
      "  {message.kind.name} {id} {route} is {fate.name}"
    }
    :saved(site) => "  {@scenario.name(site)} saves"
    :shut_down(site, peer) =>
      "{@scenario.name(site)} shuts down, as {@scenario.name(peer)} has saved its final figures"
    :closed(site) => "{@scenario.name(site)} shuts down, as its closing time has come"
    :missed(site, :crashed) => "{@scenario.name(site)} misses its closing time, as it has crashed"
    :missed(site, :no_receipt) =>
      "{@scenario.name(site)} misses its closing time, as no site has confirmed its final figures"
  }
}

table reason(obstacle: Obstacle) -> Str {
  :refused(:too_few_own_hours)     => "the site hasn't that many hours of its own to take back"
  :refused(:too_few_for_successor) => "too few of those hours are left"
  :refused(:not_in_charge)         => "the site isn't in charge of those hours"
  :refused(:retiring)              => "the site is retiring"
  :power(:up)                      => "the site is already up"
  :power(:crashed)                 => "the site has crashed"
  :power(:shut_down)               => "the site has shut down"
}

fn Report.explain(self, fault: Fault) -> Text {
  match fault {
    :unsettled => "the sites didn't fall quiet"
    :wrong_total(site, apprentice) =>
      "{@scenario.name(site)} has the wrong total for {@scenario.apprentices[apprentice]}"
    :still_up(site) => "{@scenario.name(site)} didn't finish retiring"
  }
}

// A row for each apprentice: the hours that are due, and then what each site has saved.
fn Report.totals(self, cluster: Cluster) -> Text {
  var rows: List<List<Text>> = [
    ["", "due"] + @scenario.sites.map(site => site.name),
    ["", ""] + @scenario.sites.map(site => "{site.kind.name}"),
    ["", ""] + cluster.nodes.map(node => "{status(cluster.power[node.site], node.is_retiring())}"),
  ]

  for apprentice, due in audit.totals_due(cluster.journal, @scenario.apprentices.size) {
    var row: List<Text> = [@scenario.apprentices[apprentice], "{due}"]
    for site, node in cluster.nodes {
      row.push(
        if cluster.power[site] is :shut_down {
          "-"
        } else {
          "{node.saved.total(apprentice, node.site_count)}"
        }
      )
    }

    rows.push(row)
  }

  unicode.format_table(rows, [Align.left] + List.filled(@scenario.sites.size + 1, Align.right))
}

// Elsewhere a site has retired from its `retire` step on. The table calls that "retiring", and
// keeps "retired" for a site that has also shut down.
table status(power: Power, is_retiring: Bool) -> Str {
  :up        | false => "active"
  :up        | true  => "retiring"
  :crashed   | _     => "crashed"
  :shut_down | _     => "retired"
}

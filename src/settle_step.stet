// The `settle` step, with which every run ends.
part of simulation

// Ends every fault until the sites fall quiet and the last closing time has come, and then audits.
fn Simulation.settle(edit self) {
  claim @has_faults == (old @has_faults or has_found_fault())
  claim audit.faults called

  @restart_crashed_sites()
  @network.cut_off.clear()
  faulty = replace(edit @network, Network {})
  @run_until_quiet()
  @network = faulty
  @run_audit()
}

fn Simulation.restart_crashed_sites(edit self) {
  for site in 0..@cluster.nodes.size {
    if @cluster.power[site] is :crashed { @play(:restart(site)) }
  }
}

fn Simulation.run_until_quiet(edit self) {
  deadline = @settling_deadline()
  if @last_closing_tick() is some(tick) and tick >= @now {
    @fast_forward(tick)

    // Timers that have nothing to do don't keep the audit from that tick.
    if @agenda.unordered().all(appointment => @is_idle(appointment.action)) {
      @agenda = Heap()
      @timers.clear()
    }
  }

  @fast_forward(deadline)
}

// A node gets round all its peers in as many offers as there are sites. One such lap hands over the
// retiring sites' figures, one spreads them and one confirms it. A cluster that needs a fifth is at
// fault.
fn Simulation.settling_deadline(self) -> Int {
  last_straggler = @agenda.unordered().map(appointment => appointment.tick).max() else @now
  last_straggler + 4 * @cluster.nodes.size * ticks_between_offers
}

fn Simulation.last_closing_tick(self) -> Int? {
  @cluster.nodes.filter_map(node => node.closing?.tick).max()
}

// Like `run_until`, but skips the offers of a site that's only waiting to close.
fn Simulation.fast_forward(edit self, end: Int) {
  while @next_action(end) is some(action) {
    if action is :offer(site) and @is_only_waiting_to_close(site) { continue }
    @act(action)
  }
}

// Nobody sends news to a retiring site, so it may never hear that a peer has shut down. Its offers
// to that peer can change nothing, and there could be nearly a billion before it closes.
fn Simulation.is_only_waiting_to_close(self, site: Site) -> Bool {
  waiting = @cluster.nodes[site]
  waiting.closing?.confirmer is not none
    and @cluster.nodes.all(
      peer => @cluster.power[peer.site] is :shut_down or not waiting.owes_offer(peer.site)
    )
}

// Whether `fast_forward` would get past the action with no message, save or closing.
fn Simulation.is_idle(self, action: Action) -> Bool {
  match action {
    :offer(site) =>
      not @cluster.is_up(site) or @cluster.nodes[site].is_quiet() or @is_only_waiting_to_close(site)
    :save(site) => not @cluster.is_up(site)
    :close(_) | :arrive(_, _) => false
  }
}

fn Simulation.run_audit(edit self) {
  faults = audit.faults(@cluster, @apprentice_count)
  if not faults.is_empty() { @has_faults = true }
  Observer.audited(@now, @cluster, faults)
}

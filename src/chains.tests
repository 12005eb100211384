// Who is in charge of site 0's hours, after each of these sites has retired to its successor.
fn in_charge_after(retirements: [(Site, Site?)]) -> Site? {
  var ledger = Ledger.new()
  for (site, successor) in retirements { ledger.mark_retired(site, successor) }
  ledger.in_charge_of(0)
}

test in_charge_after {
  []                       => 0
  [(1, 0)]                 => 0
  [(0, 1)]                 => 1
  [(2, 3), (0, 1), (1, 2)] => 3
  [(0, none)]              => none
  [(0, 1), (1, none)]      => none
  [(0, 1), (1, 0)]         => none
  [(0, 1), (1, 2), (2, 1)] => none
}

// One apprentice's hours at one site. A correction doesn't lower `added`, but raises `taken_back`,
// so both counters only grow.
pub data Counters { added: Int = 0, taken_back: Int = 0 } where 0 <= taken_back <= added

pub fn Counters.balance(self) -> Int {
  claim 0 <= result <= @added

  @added - @taken_back
}

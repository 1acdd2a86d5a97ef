// Audits the cards that the built program, $PROGRAM, deals at par 16 in the junction.
import ./audit { Audit }

const junction: [u8] = embed "../yards/junction.yard"

fn main() {
  audit = Audit.new(junction.utf8_lossy(), radius: 8)
  _ = audit.deal(par: 16, count: 20)
}

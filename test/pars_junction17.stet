// Audits the cards that the built program, $PROGRAM, deals and solves at par 17 in the junction.
import ./audit { Audit }

const junction: [u8] = embed "../yards/junction.yard"

fn main() {
  audit = Audit.new(junction.utf8_lossy(), radius: 8)
  audit.solve(audit.deal(par: 17, count: 20))
}

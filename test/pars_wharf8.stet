// Audits what the built program, $PROGRAM, deals, solves and surveys in wharf8.
import ./audit { Audit }

const wharf8: [u8] = embed "../yards/wharf8.yard"

fn main() {
  audit = Audit.new(wharf8.utf8_lossy(), radius: 24)
  audit.solve(audit.deal(par: 40, count: 30))
  audit.survey()
}

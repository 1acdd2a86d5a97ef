// Audits the built program, $PROGRAM, in wharf8 with wagons barred from its through tracks. The
// search by shapes works differently there.
import ./audit { Audit }

const wharf8: [u8] = embed "../yards/wharf8.yard"

fn main() {
  audit = Audit.new("{wharf8.utf8_lossy()}\nbar milk from loop\nbar flat from main\n", radius: 24)
  audit.solve(audit.deal(par: 40, count: 10))
  audit.survey()
}

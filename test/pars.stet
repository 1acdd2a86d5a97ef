// Runs the built program, $PROGRAM, on its largest yards, and audits what it prints.
import ./audit { Audit }

const junction: [u8] = embed "../yards/junction.yard"
const wharf: [u8] = embed "../yards/wharf8.yard"

// Its wagons are nearly all alike, so the program uses its plain search.
const colliery = """
  track a 9
  track b 9
  track c 9
  track d 9
  track e 9
  track f 9
  track g 9
  switch a b | c d
  switch c d | e f g
  wagon coal count 12
  wagon van
  bar van from c
  home b
  goal a: engine coal coal coal coal coal coal coal van
  goal g: coal coal coal coal coal
  """

fn main() {
  var audit = Audit.new(junction.utf8_lossy(), 8)
  hardest = audit.deal(17, 20)
  _ = audit.deal(16, 20)
  audit.solve(hardest)

  audit = Audit.new(wharf.utf8_lossy(), 24)
  audit.solve(audit.deal(40, 30))
  audit.survey()

  // The fast search works differently once a wagon is barred from a through track.
  audit = Audit.new("{wharf.utf8_lossy()}\nbar milk from loop\nbar flat from main\n", 24)
  audit.solve(audit.deal(40, 10))
  audit.survey()

  audit = Audit.new(colliery, 7)
  audit.solve(audit.deal(12, 10))
  audit.survey()
}

// Audits the built program, $PROGRAM, in a yard whose wagons are nearly all alike. It never
// searches such a yard by shapes.
import ./audit { Audit }

const colliery = """
  track a 9
  track b 9
  track c 9
  track d 9
  track e 9
  track f 9
  track g 9
  switch a b | c d
  switch c d | e f g
  wagon coal count 12
  wagon van
  bar van from c
  home b
  goal a: engine coal coal coal coal coal coal coal van
  goal g: coal coal coal coal coal
  """

fn main() {
  audit = Audit.new(colliery, radius: 7)
  audit.solve(audit.deal(par: 12, count: 10))
  audit.survey()
}

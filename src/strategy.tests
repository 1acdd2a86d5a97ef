// Lists the searches that are begun for a job of some size, whose frontiers may outgrow their tags.
fn attempts(allowance: Int, limit: Int, size: Int, outgrows: Bool) -> Text {
  var begun = List<Text>()
  run(allowance, limit, (method, most) => {
    begun.push("{method.name} to {most}")
    if outgrows and method is :shapes { fail Outgrown {} }
    if size > most { fail OverLimit {} }
  }) catch OverLimit {} {
    begun.push("over the limit")
  }

  begun.join(", ")
}

test attempts {
  10, 50, 10, false => "sweep to 10"
  10, 50, 11, false => "sweep to 10, shapes to 50"
  10, 50, 51, false => "sweep to 10, shapes to 50, over the limit"
  10, 50, 11, true  => "sweep to 10, shapes to 50, sweep to 50"
  10, 50, 51, true  => "sweep to 10, shapes to 50, sweep to 50, over the limit"
  50, 50, 51, false => "sweep to 50, over the limit"
  90, 50, 50, false => "sweep to 50"
}

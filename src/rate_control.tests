// The step after each attempt, where + is acknowledged and - isn't. There are steps 0 to 2.
fn steps(start: Size, attempts: Str) -> Text {
  var control = RateControl(start, fastest: 2, up_after: 3, down_after: 2), seen = ""
  for attempt in attempts.bytes {
    control.record(attempt == '+')
    seen.add_int(control.step)
  }

  seen
}

test steps {
  0, "+++++++++" => "001112222"
  2, "------"    => "211000"
  1, "++-++-++"  => "11111111"
  0, "+++-+++"   => "0010001"
  0, "++++-+"    => "001111"
}

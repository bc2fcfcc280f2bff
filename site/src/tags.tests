import ./shapes { at }

test "a tag that has room stands the way its flag leans" {
  found = places([Flag { pin: at(0, 0), lean: 0.0 }, Flag { pin: at(0, 100), lean: pi / 2.0 }])
  expect found[0].distance(at(58, 0)) < 0.001 and found[1].distance(at(0, 158)) < 0.001
}

test "flags that crowd a corner stay on the sheet, and hide no pin" (pins: List<(u8, u8, u8)>) {
  flags =
    pins.map(((x, y, lean)) => Flag { pin: at(405.0 - F64(x), 405.0 - F64(y)), lean: F64(lean) })

  // The sheet has 315 places, and these pins can be under 35 of them.
  for index, tag in places(flags) {
    expect index >= 280 or (tag.x.abs() < 467.5 and tag.y.abs() < 478.0)
    expect flags.all(it => (it.pin.x - tag.x).abs() > 32.5 or (it.pin.y - tag.y).abs() > 22.0)
  }
}

test "there's room on the sheet for 250 flags that are scattered over a corner" {
  set_time_limit(120s)
  flags = List.filled_by(250, index => Flag {
    pin: at(405.0 - F64(index * 37 % 256), 405.0 - F64(index * 101 % 256)),
    lean: F64(index),
  })

  expect places(flags).all(tag => is_on_sheet(tag))
}

test "there's room on the sheet for 314 flags on one pin, and any more still get a place" {
  set_time_limit(120s)
  found = places(List.filled(330, Flag { pin: at(400, -400), lean: 0.0 }))
  expect found.size == 330 and found[..314].all(tag => is_on_sheet(tag))
  expect not is_on_sheet(found[314])
}

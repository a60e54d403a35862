import ../geometry/geometry { Coordinate }
import ../geometry/millimeters

fn written(write: fn(edit Buffer)) -> List<u8> {
  var out = Buffer.new(0)
  write(edit out)
  copy out.text()
}

test "a length is written as the plain code writes it" (length: Coordinate) {
  for places in 0..=12 {
    for near in [length / 10.pow(places), length - length % 10.pow(places)] {
      expect written((edit out) => out.put_length(near)) == millimeters.text(near).bytes
    }
  }
}

test "a count of any size is written whole" {
  count = 10.pow(each(0..16)) + each(-1, 0, 1)
  expect written((edit out) => out.put_count(count)) == "{count}".bytes
}

test "a buffer grows to fit its lines" {
  var out = Buffer.new(3)
  for _ in 0..100 {
    out.make_room()
    out.put("line\n")
  }

  expect out.text() == "line\n".repeat(100).bytes
}

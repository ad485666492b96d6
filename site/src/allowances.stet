// The allowances that the slider offers, which are round numbers in the quilter's units.
import ./units { Units }

const in_inches = [0.0, 0.25, 0.5, 0.75, 1.0, 1.5, 2.0, 3.0, 4.0, 6.0, 8.0, 12.0, 18.0, 24.0, 36.0]
const in_millimeters = [0, 5, 10, 20, 30, 40, 50, 75, 100, 150, 200, 300, 450, 600, 900]

// They rise from 0, and the last accepts any length. One that was chosen in the other units takes
// the place of its neighbor, so that the slider has somewhere to show it.
pub fn offered(units: Units, chosen: Size?) -> List<Size?> {
  amounts = if units is :inches {
    in_inches.map(it => it)
  } else {
    in_millimeters.map(it => F64(it))
  }

  var lengths: List<Size> = amounts.map(amount => Size(units.length(amount)))
  if chosen is some(length) and not lengths.has(length) {
    lengths[min(lengths.partition_point(it => it < length), lengths.size - 1)] = length
  }

  lengths.map(length => some(length)) + [none]
}

test "an allowance in the other units is offered in its place" {
  expect offered(:inches, none)[..3] == [0, 2500, 5000] and offered(:inches, none)[15] is none
  expect offered(:inches, 3937)[..4] == [0, 2500, 3937, 7500]
}

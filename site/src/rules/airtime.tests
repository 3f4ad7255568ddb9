import ./day { Sellout }
import ./fixtures { day_of, kettle, minutes, pitch_of, quilt, sellout_of }

// The counted, sold-out and turned-away seconds of a pitch from minute 10 to minute 20.
fn parts(sellouts: [Sellout]) -> List<Int> {
  pitch = pitch_of(kettle, :demonstration, 10, 20)
  airtime = of_pitch(day_of([pitch], sellouts: sellouts), pitch, Lag(60))
  [airtime.counted, airtime.sold_out, airtime.turned_away].map(whole_seconds)
}

test "all of the airtime counts while there's stock" {
  expect parts([]) == [600, 0, 0]
  expect parts([sellout_of(quilt, 0, 60)]) == [600, 0, 0]
  expect parts([sellout_of(kettle, 0, 10), sellout_of(kettle, 25, 60)]) == [600, 0, 0]
}

test "none of it counts while the product is sold out" {
  expect parts([sellout_of(kettle, 10, 20)]) == [0, 600, 0]
}

// With a usual lag of a minute, the mean is 69 seconds.
test "a sellout also takes off the time whose callers came too late" {
  expect parts([sellout_of(kettle, 16, 60)]) == [291, 240, 69]
  expect parts([sellout_of(kettle, 20, 60)]) == [531, 0, 69]
}

test "a sellout splits a pitch into the parts that had stock" {
  pitch = pitch_of(kettle, :demonstration, 10, 20)
  day = day_of([pitch], sellouts: [sellout_of(kettle, 12, 15), sellout_of(kettle, 19, 30)])
  expect stocked_spans(day, pitch) == [minutes(10, 12), minutes(15, 19)]
}

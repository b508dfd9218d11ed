import ../rules/dive { Water }
import ./reader { Problem }

// The last reading's depth in millimetres, and its water.
fn last_of(text: Str) -> (Int, Water) {
  readings = reader.read(text).record.readings
  (readings[readings.size - 1].depth, readings[readings.size - 1].water)
}

const expected = (5000, Water { temperature: 170_000, salinity: 340_000 })

test "a column isn't read in place of another whose name it resembles" {
  expect last_of(
    each(
      "time,bottom depth,depth,air temp,temp,sal\n0,1500,0,25,18,34\n5,1500,5,25,17,34",
      "time,depth,temp_qc,temp,sal_qc,sal\n0,0,1,18,1,34\n5,5,1,17,1,34",
      "時刻,水深,深度,水温,塩分\n0,1500,0,18,34\n5,1500,5,17,34",
    )
  ) == expected
}

test "between spaces, a unit in brackets isn't a column" {
  expect last_of("Time (s) Depth Temp Sal Oxygen\n0 0 18 34 5.1\n5 5 17 34 5.2") == expected
}

test "times that aren't in seconds are refused, and a date's mm isn't millimetres" {
  heading = each("time (msec)", "time (hrs)", "時刻（分）", "elapsed (mm:ss)")
  expect reader.read("{heading},depth,temp,sal") fails Problem.header(:foreign_unit(_))
  expect last_of(
    "time (yyyy/mm/dd hh:mm),depth,temp,sal\n2027/01/08 9:00,0,18,34\n2027/01/08 9:01,5,17,34"
  ) == expected
}

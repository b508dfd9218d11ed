// Why a record is refused or one of its rows is left out, and how the page words it.
import ./columns { HeaderProblem }

pub type Problem =
  | header(HeaderProblem)
  | other_header(line: Int)
  | malformed(line: Int)
  | too_few_readings(first_skip: Skip?)
  | too_long
  | unclear_day(line: Int)

pub table Fault | label: Str {
  time          | "its time can’t be read"
  depth         | "its depth isn’t a number from 0 to 12,000 m"
  temperature   | "its temperature isn’t a number from −5 to 60 °C"
  salinity      | "its salinity isn’t a number from 0 to 50"
  repeated      | "it has the same time as another reading"
  spike         | "its depth leaps away from the rest of the track"
}

pub data Skip { line: Int, fault: Fault }

pub fn Skip.sentence(self) -> Text { "Line {@line} is left out, as {@fault.label}." }

pub fn Problem.sentence(self) -> Text {
  match self {
    :header(:missing(field)) => "The first line names no {field.name} column. It needs time, depth or pressure, temperature and salinity."
    :header(:unclear(field)) =>
      "Several columns could be the {field.name}. Call the right one just “{field.name}”."
    :header(:foreign_unit(heading)) =>
      "“{heading}” is in another unit. Use seconds, metres or decibars, and °C."
    :other_header(line) => "Line {line} is a header that doesn’t match the readings above it. Give the whole record the same columns and units."
    :malformed(line) => "Line {line} has a quotation mark that isn’t closed."
    :too_few_readings(none) => "A dive needs at least two readings."
    :too_few_readings(some(skip)) => "A dive needs at least two readings. {skip.sentence()}"
    :unclear_day(line) => "Line {line}’s time is about 12 hours from the reading before it. Check AM and PM, or give dates."
    :too_long => "The times span 30 days or more, so one of them is probably mistyped."
  }
}

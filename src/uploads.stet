// Reads the CSV files and the sightings that an officer sends. Any fault is a 400 that says where
// it is.
import csv
import error
import ./local_time
import ./periods { Minute, Period }
import ./series { Celsius, Sample, Series }
import ./sightings { longest_sighting, shortest_sighting }
import ./tides { Metres, Turn }

// The years 2000 to 2099. A time outside them comes from a slip, or a clock that was never set.
const this_century = Period { start: 15_777_900, end: 68_373_900 }

pub fn read_turns(file: [u8]) -> List<Turn> {
  read_rows(file, "height_m").map(row => {
    error.check(-20.0 <= row.value <= 20.0, "line {row.line}: height_m must be from -20 to 20")
    height = Metres.from_float(row.value, :half_even) else panic("it's in range")
    Turn { at: row.at, height }
  })
}

// How far ahead of the server's clock a logger's may be, in minutes.
const clock_allowance = 60

pub fn read_series(file: [u8], now: Minute) -> Series {
  samples = read_rows(file, "temperature_c").map(row => {
    error.check(row.at <= now + clock_allowance, "line {row.line}: the time is in the future")
    error.check(0.0 <= row.value <= 80.0, "line {row.line}: temperature_c must be from 0 to 80")
    temperature = Celsius.from_float(row.value, :half_even) else panic("it's in range")
    Sample { at: row.at, temperature }
  })

  Series.of(samples) catch bad {
    fail match bad {
      :same_minute(at) =>
        error.bad_request("the minute at {local_time.for_message(at)} has two temperatures")
      :too_sparse =>
        error.bad_request("a file needs two readings or more, at most an hour apart as a rule")
    }
  }
}

pub fn read_sighting(left_at: Str, returned_at: Str, now: Minute) -> Period {
  (start, end) = (read_time("left_at", left_at, now), read_time("returned_at", returned_at, now))
  error.check(
    shortest_sighting <= end - start <= longest_sighting,
    "returned_at must be 30 minutes to 6 hours after left_at",
  )
  Period { start, end }
}

fn read_time(field: Literal, text: Str, now: Minute) -> Minute {
  at = local_time.parse(text.trim())
    else fail error.bad_request("{field} must be like 2026-03-01 06:10")
  error.check(this_century.has(at), "{field}: the year must be from 2000 to 2099")
  error.check(at <= now + clock_allowance, "{field} is in the future")
  at
}

data Row { line: Int, at: Minute, value: F64 }

// Reads each row's time, and its number in `column`. Other columns are ignored.
fn read_rows(file: [u8], column: Literal) -> List<Row> {
  text = file.utf8() else fail error.bad_request("the file must be UTF-8 text")
  var reader = csv.named_reader(text, ',', max_cells: 100) catch e { fail e.error() }
  reader.rename_columns(name => name.trim().lower_ascii()) catch e { fail e.error() }
  error.check(
    reader.names.has("time") and reader.names.has("{column}"),
    "the first line must name the columns time and {column}",
  )

  var rows = List<Row>()
  while (reader.next() catch e { fail e.error() }) {
    line = reader.line
    at = local_time.parse(cell(reader, "time"))
      else fail error.bad_request("line {line}: time must be like 2026-03-01 06:10")
    error.check(this_century.has(at), "line {line}: the year must be from 2000 to 2099")
    value = cell(reader, column).to_float()
      else fail error.bad_request("line {line}: {column} must be a number")
    rows.push(Row { line, at, value })
  }

  error.check(not rows.is_empty(), "the file has no rows")
  rows
}

fn cell(reader: csv.Reader, column: Str) -> Str {
  (reader.get(column) else panic("every row has the header's columns")).trim()
}

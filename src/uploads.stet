// Reads the CSV files that an officer sends. Any fault is a 400 that says where it is.
import csv
import error
import ./local_time
import ./periods { Minute }
import ./sent_times
import ./series { Celsius, Sample, Series }
import ./tides { Metres, Turn }

pub fn read_turns(file: [u8]) -> List<Turn> {
  read_rows(file, "height_m").map(row => {
    error.check(-20.0 <= row.value <= 20.0, "line {row.line}: height_m must be from -20 to 20")
    height = Metres.from_float(row.value, :half_even) else panic("it's in range")
    Turn { at: row.at, height }
  })
}

pub fn read_series(file: [u8], now: Minute) -> Series {
  samples = read_rows(file, "temperature_c").map(row => {
    sent_times.check_not_future(row.at, now, :line(row.line))
    error.check(0.0 <= row.value <= 80.0, "line {row.line}: temperature_c must be from 0 to 80")
    temperature = Celsius.from_float(row.value, :half_even) else panic("it's in range")
    Sample { at: row.at, temperature }
  })

  Series.of(samples) catch bad {
    fail match bad {
      :same_minute(at) =>
        error.bad_request("the minute at {local_time.for_message(at)} has two temperatures")
      :too_sparse =>
        error.bad_request("a file needs two readings or more, at most an hour apart as a rule")
    }
  }
}

data Row { line: Int, at: Minute, value: F64 }

// Reads each row's time, and its number in `column`. Other columns are ignored.
fn read_rows(file: [u8], column: Literal) -> List<Row> {
  text = file.utf8() else fail error.bad_request("the file must be UTF-8 text")
  var reader = csv.named_reader(text, ',', max_cells: 100) catch e { fail e.error() }
  reader.rename_columns(name => name.trim().lower_ascii()) catch e { fail e.error() }
  error.check(
    reader.names.has("time") and reader.names.has("{column}"),
    "the first line must name the columns time and {column}",
  )

  var rows = List<Row>()
  while (reader.next() catch e { fail e.error() }) {
    line = reader.line
    at = sent_times.read_record(cell(reader, "time"), :line(line))
    value = cell(reader, column).trim().to_float()
      else fail error.bad_request("line {line}: {column} must be a number")
    rows.push(Row { line, at, value })
  }

  error.check(not rows.is_empty(), "the file has no rows")
  rows
}

fn cell(reader: csv.Reader, column: Str) -> Str {
  reader.get(column) else panic("every row has the header's columns")
}

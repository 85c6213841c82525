import ./sent_times { refusal_from, this_century }

test "a spreadsheet's tide table is read" {
  file = "\u{feff}Kind, Time ,Height_m\r\nlow,2000-01-01 00:10, -0.15\r\n\r\n"
  expect read_turns(file) == [Turn { at: this_century.start + 10, height: -0.15 }]
}

test "a bad tide table is refused, with the line at fault" {
  (file, reason) = each(
    ("", "the first line must name the columns time and height_m"),
    ("time,height_m\n", "the file has no rows"),
    ("time,height_m\n1/3/26,1", "line 2: time must be like 2026-03-01 06:10"),
    ("time,height_m\n1970-01-01 00:00,1", "line 2: the year must be from 2000 to 2099"),
    ("time,height_m\n2100-01-01 00:00,1", "line 2: the year must be from 2000 to 2099"),
    ("time,height_m\n2026-03-01 06:10,-20.1", "line 2: height_m must be from -20 to 20"),
    ("time,height_m\n2026-03-01 06:10,", "line 2: height_m must be a number"),
    ("time,height_m\n2026-03-01 06:10,410", "line 2: height_m must be from -20 to 20"),
  )

  expect refusal_from(() => { _ = read_turns(file) }) == "400 {reason}"
}

const now = this_century.start + 24 * 60

test "a logger's temperatures are rounded to hundredths" {
  series = read_series("time,temperature_c\n2000-01-01 00:00,28.0625\n2000-01-01 00:15,29", now)
  expect series.readings.map(reading => "{reading.temperature}") == ["28.06", "29.00"]
}

type Step = Int where 1 <= it <= 60
type Hundredths = Int where 0 <= it <= 8_000
type TimeStyle = local | with_seconds | utc
type Lines = List<(Step, Hundredths, TimeStyle)> where it.size >= 2

fn TimeStyle.write(self, at: Minute) -> Text {
  match self {
    :local => local_time.format(at).first_bytes(16).replace("T", " ")
    :with_seconds => "{local_time.format(at).first_bytes(16)}:59"
    :utc => "{Moment.from_seconds(60 * at)}"
  }
}

test "every line of a file becomes one reading, with its own time and temperature" (
  lines: Lines,
  is_newest_first: Bool,
) {
  var at = this_century.start, rows = List<Text>(), expected = List<(Minute, Int)>()
  for (step, hundredths, style) in lines {
    at += step
    rows.push("{hundredths / 100}.{(hundredths % 100).zero_pad(2)},\"a, note\",{style.write(at)}")
    expected.push((at, hundredths))
  }

  if is_newest_first { rows.reverse() }
  readings = read_series("temperature_c,note,time\n{rows.join("\n")}", at).readings
  expect readings.map(reading => (reading.period.start, reading.temperature.units)) == expected
}

test "a reading may be 0 or 80 °C, and an hour in the future" {
  file = "time,temperature_c\n2000-01-02 00:00,0\n2000-01-02 01:00,80"
  expect read_series(file, now).readings.size == 2
}

test "a bad logger file is refused" {
  (row, reason) = each(
    ("2000-01-01 00:10,-888.88", "line 3: temperature_c must be from 0 to 80"),
    ("2000-01-01 00:10,-0.01", "line 3: temperature_c must be from 0 to 80"),
    ("2000-01-01 00:10,80.01", "line 3: temperature_c must be from 0 to 80"),
    ("2000-01-01 00:10,84.2", "line 3: temperature_c must be from 0 to 80"),
    ("2000-01-02 01:01,28", "line 3: the time is in the future"),
    ("2000-01-01 00:00:30,29", "the minute at 2000-01-01T00:00:00+03:00 has two temperatures"),
    ("", "a file needs two readings or more, at most an hour apart as a rule"),
  )

  file = "time,temperature_c\n2000-01-01 00:00,28\n{row}"
  expect refusal_from(() => { _ = read_series(file, now) }) == "400 {reason}"
}

test "no file makes the reader panic" (rest: List<u8>) {
  _ = refusal_from(() => {
    _ = read_turns(concat(["time,height_m\n2026-03-01 06:10,", rest]))
  })
}

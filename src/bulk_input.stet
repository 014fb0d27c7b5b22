// Reads a large input quickly, in stripes of the file that are scanned on all cores. It either
// gives what input.stet would, or fails. Then input.stet has to read it, and explains what's wrong,
// if anything is.
import cores
import csv
import ./belt { Belt }
import ./conveyor { Conveyor, Sensor, are_whole, have_no_events }
import ./event_log { EventLog, Packer }
import ./input {
  EventRow, Places, SpeedChange, SpeedRow, check_header, give_events, read_sensors, set_speeds,
}
import ./row_scanner { Row, margin, scan_rows }
import ./sensor_names { Names }
import ./units { MetersPerSecond, Seconds, Speed, Time }

// The input has to be read some other way. It may be invalid, but a valid file is declined too if a
// row isn't one line of ordinary length. So is a valid log that's read in rounds, if a sensor's
// events are out of order, or a later round changes which arrivals are set aside.
pub data Declined {}

// A stripe is one core's job, and it's read a window at a time so that the text stays in cache. A
// round is a number of jobs that are read before anything else is done.
pub data Sizes { stripe: Size = 4 << 20, window: Size = 128 << 10, round: Size = 32 }
  where stripe > 0 and window > 0 and round > 0

pub const in_rounds = Sizes { stripe: 2 << 20 }

// The lines that begin in `start..end`.
type Stripe { start: Size, end: Size }

// Fills the buffer from an offset in a file, or as much as it can, and returns the number of bytes.
pub fn read_from_bytes(contents: [u8], offset: Int, edit buffer: [u8]) -> Int {
  bytes = contents[min(offset, contents.size)..].first_items(buffer.size)
  buffer[..bytes.size].copy_from(bytes)
  bytes.size
}

// What's needed to read any of a file's lines.
type Layout { header: List<u8>, names: Names, places: Places }

fn Layout.new<Record: csv.Csv + Owned, E>(
  places: Places,
  sizes: Sizes,
  read_at: fn(Int, edit [u8]) -> Int fails E,
) -> Layout {
  var window = List.filled(sizes.window, u8(0))
  size = read_at(0, edit window)
  header = window[..1 + (window[..size].find('\n') else fail Declined {})]
  check_header<Record>(header.utf8() else fail Declined {}) catch _ { fail Declined {} }

  // With other columns no row is simple, so the scanner is given no names to recognize.
  usual_header = csv.column_names<Record>().join(",")
  is_usual =
    header.trim_end() == usual_header.bytes or header.trim_end() == "\u{feff}{usual_header}".bytes
  layout = Layout {
    header: copy header,
    names: Names.new(if is_usual { places.keys() } else { [] }),
    places,
  }

  _ = layout.csv_reader()
  layout
}

fn Layout.csv_reader(self) -> csv.LineReader {
  var reader = csv.named_line_reader(',')
  if reader.add_line(@header) is not :need_input or reader.names.is_empty() { fail Declined {} }
  reader
}

// Passes the stripe's rows to `handle`, with lines counted from 0, and returns the number of lines.
inline fn Layout.each_row<Record: csv.Csv + Owned, E>(
  self,
  stripe: Stripe,
  sizes: Sizes,
  read_at: fn(Int, edit [u8]) -> Int fails E,
  parts: fn(Record) -> (Text, Int, Int),
  handle: fn(Row, Size) fails Declined,
) -> Size {
  var reader = @csv_reader(), line: Size = 0
  each_window(stripe, sizes.window, read_at, (text, start, end) => {
    line = scan_rows(text, start, end, line, @names, other => {
      (name, first, second) = parts(try decode<Record>(edit reader, other))
      Row { place: @places.get(name) else fail Declined {}, first, second }
    }, handle)
  })

  line
}

// Returns none for a blank line.
fn decode<Record: csv.Csv + Owned>(edit reader: csv.LineReader, line: [u8]) -> Record? {
  match reader.add_line(line) {
    :row => reader.decode<Record>(csv.RecordOptions { trim_cells: true }) catch _ {
      fail Declined {}
    }
    :need_input if not reader.is_mid_row() => none
    :need_input | :invalid(_) => fail Declined {}
  }
}

// Passes the stripe's lines to `handle`, many at a time, as a range of a text that has margins.
inline fn each_window<E>(
  stripe: Stripe,
  size: Size,
  read_at: fn(Int, edit [u8]) -> Int fails E,
  handle: fn([u8], Size, Size) fails E,
) {
  // Each window begins with the end of a line that has been dealt with.
  var text = List.filled(margin + size + margin, u8(0)), offset = stripe.start - 1
  while offset + 1 < stripe.end {
    var end = margin + read_at(offset, edit text[margin..margin + size])
    if end < margin + size {
      // The last line needs no ending, but a CR alone isn't one.
      if text[end - 1] == '\r' { fail Declined {} }
      text[end] = '\n'
      end += 1
    }

    window = text[margin..end]
    stripe_end = min(stripe.end - 1 - offset, window.size)
    first = window.find('\n') else fail Declined {}
    last = if window[stripe_end..].find('\n') is some(at) {
      stripe_end + at
    } else {
      window.find_last('\n') else first
    }

    if last == 0 { fail Declined {} }
    handle(text, margin + first + 1, margin + last + 1)
    offset += last
  }
}

// The events in one stripe, by the place of each sensor that has any.
type Events { line_count: Size, logs: List<(Size, EventLog)> }
  claim every found in @logs { found.1.forgotten() == 0 }

fn read_events<E>(
  layout: Layout,
  stripe: Stripe,
  sizes: Sizes,
  read_at: fn(Int, edit [u8]) -> Int fails E,
) -> Events {
  var packers = List.filled(layout.places.size, Packer.new())
  line_count = layout.each_row<EventRow>(
    stripe,
    sizes,
    read_at,
    row => (row.sensor, row.blocked_s.units, row.cleared_s.units),
    (row, line) => {
      if not 0 <= row.first < row.second or Time.of(Seconds.units(row.second)) is none {
        fail Declined {}
      }

      packers[row.place].add(row.first, row.second, line)
    },
  )

  var logs = List<(Size, EventLog)>()
  for place, packer in take packers {
    log = packer.finish()
    if log.size > 0 { logs.push((place, log)) }
  }

  Events { line_count, logs }
}

fn read_belts(speeds_csv: Str?, sensors: [Sensor], places: Places, sizes: Sizes) -> List<Belt> {
  var belts = sensors.map(sensor => sensor.belt)
  text = speeds_csv else return belts
  layout = Layout.new<SpeedRow>(
    places,
    sizes,
    (offset, edit buffer) => read_from_bytes(text, offset, edit buffer),
  )
  var changes_by_sensor = List.filled(sensors.size, List<SpeedChange>())
  _ = layout.each_row<SpeedRow>(
    Stripe { start: layout.header.size, end: text.size },
    sizes,
    (offset, edit buffer) => read_from_bytes(text, offset, edit buffer),
    row => (row.sensor, row.time_s.units, row.speed_m_s.units),
    (row, line) => changes_by_sensor[row.place].push(SpeedChange {
      time: Time.of(Seconds.units(row.first)) else fail Declined {},
      speed: Speed.of(MetersPerSecond.units(row.second)) else fail Declined {},
      line: line + 2,
    }),
  )

  for place, changes in take changes_by_sensor { set_speeds(edit belts[place], changes) }
  belts
}

// The speeds are read beside the first stripes of events.
type Job = speeds | events(Stripe)
type Found = belts(List<Belt>) | events(Events)

// `sensors` have no events. `done` of the jobs have been read, and the next begins at `first_line`.
pub type BulkReader {
  sensors: List<Sensor>,
  speeds_csv: Str?,
  layout: Layout,
  sizes: Sizes,
  jobs: List<Job>,
  done: Size = 0,
  first_line: Size = 2,
}
  claim have_no_events(@sensors)
  claim every k in 1..@jobs.size { @jobs[k] is :events(_) }

// Here and below, `read_at` reads from the events file, as `read_from_bytes` does from memory.
pub fn BulkReader.new<E>(
  sensors_csv: Str,
  speeds_csv: Str?,
  events_size: Size,
  sizes: Sizes,
  read_at: fn(Int, edit [u8]) -> Int fails E,
) -> BulkReader {
  (sensors, places) = read_sensors(sensors_csv)
  layout = Layout.new<EventRow>(places, sizes, read_at)
  var jobs: List<Job> = [:speeds]
  for start in layout.header.size..events_size by sizes.stripe {
    jobs.push(:events(Stripe { start, end: min(start + sizes.stripe, events_size) }))
  }

  BulkReader { sensors, speeds_csv, layout, sizes, jobs }
}

// Returns the line of sensors, as it is before anything has been read into it.
pub fn BulkReader.empty_conveyor(self) -> Conveyor {
  claim have_no_events(result.sensors)

  Conveyor { sensors: @sensors }
}

// The speeds come first, so no belt changes after this.
pub spec fn BulkReader.has_begun(self) -> Bool { @done > 0 }

pub fn BulkReader.is_done(self) -> Bool { @done >= @jobs.size }

pub fn BulkReader.read_all<E: Copy>(
  take self,
  read_at: concurrent fn(Int, edit [u8]) -> Int fails E,
) -> Conveyor {
  claim if succeeds { are_whole(result.sensors) }

  var conveyor = @empty_conveyor()
  logs = @read_jobs(@jobs.size, edit conveyor, read_at)
  give_events(edit conveyor.sensors, logs)
  conveyor
}

// Adds the next round's events to the conveyor. They have to be in order already.
pub fn BulkReader.read_round<E: Copy>(
  edit self,
  edit conveyor: Conveyor,
  read_at: concurrent fn(Int, edit [u8]) -> Int fails E,
) {
  claim if succeeds { conveyor.goes_on_from(old conveyor) }
  claim if succeeds and (old self).has_begun() { conveyor.adds_to(old conveyor) }
  claim if succeeds { @has_begun() or (old self).is_done() }

  logs = @read_jobs(@sizes.round, edit conveyor, read_at)
  for place, log in take logs {
    if not conveyor.sensors[place].add_events(log) { fail Declined {} }
  }
}

// Does up to `count` more jobs, and returns each sensor's events. Speeds go into the conveyor.
fn BulkReader.read_jobs<E: Copy>(
  edit self,
  count: Size,
  edit conveyor: Conveyor,
  read_at: concurrent fn(Int, edit [u8]) -> Int fails E,
) -> List<EventLog> {
  claim if succeeds {
    every log in result { log.forgotten() == 0 }
  }

  claim if succeeds { conveyor.goes_on_from(old conveyor) }

  claim if succeeds and (old self).has_begun() { conveyor.adds_to(old conveyor) }
  claim if succeeds { @has_begun() or (old self).is_done() or count == 0 }

  results = cores.map(@jobs[@done..].first_items(count), job => match job {
    :speeds => Found.belts(read_belts(@speeds_csv, @sensors, @layout.places, @sizes))
    :events(stripe) => Found.events(read_events(@layout, stripe, @sizes, read_at))
  })

  prove if @has_begun() {
    every found in results { found is :events(_) }
  }

  @done += results.size
  var logs = List.filled(conveyor.sensors.size, EventLog.new())
  for found in take results {
    invariant every log in logs { log.forgotten() == 0 }

    invariant conveyor.goes_on_from(old conveyor)

    invariant if (old self).has_begun() { conveyor.adds_to(old conveyor) }

    match take found {
      :belts(belts) => for place, belt in take belts {
        invariant conveyor.goes_on_from(old conveyor)

        conveyor.sensors[place].belt = belt
      }
      :events(events) => {
        for (place, log) in take events.logs { logs[place].append(log, @first_line) }
        @first_line += events.line_count
      }
    }
  }

  logs
}

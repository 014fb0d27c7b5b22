// The command: it reads the files that it's given, and prints one report.
import cli
import cores
import io
import system
import ./bulk_input { BulkReader, Sizes, in_rounds, read_from_bytes }
import ./conveyor { Conveyor, are_whole }
import ./entries_report { entries_header, entry_rows }
import ./input { InputError, read_conveyor, read_transfers }
import ./journeys_report { JourneysReport, journeys_header }
import ./pieces { divide_into_pieces }
import ./ranking_report { ranking_table }
import ./rounds { tally_while_reading }
import ./section { Piece, Settings, sections_of }
import ./stops { find_busy_stop, have_quiet_stops }
import ./tallies { tally_sections }
import ./tracking { track }
import ./transfers_report { transfers_table }
import ./units { Distance }

pub type Report = ranking | journeys | entries | transfers

// Aligns the bags seen at successive conveyor sensors, and finds where tracking goes wrong.
data Options {
  sensors: cli.File,          // CSV of sensor,position_m,speed_m_s
  events: cli.File,           // CSV of sensor,blocked_s,cleared_s
  speeds: cli.File?,          // CSV of sensor,time_s,speed_m_s, for belts that change speed
  transfers: cli.File?,       // CSV of kind,position_m,time_s, for planned diverts and feeds
  scanners: List<Text>,       // a sensor at which a label scanner stands
  report: Report = :ranking,  // what to print
  reach: Distance = 5,        // the farthest that a bag can slip and still be recognized
  tolerance: Distance = 0.3,  // the farthest that a bag can be off without having slipped
} where report is not :transfers or transfers is not none, "--report transfers needs --transfers"

Options is cli.Cli {
  sensors as "SENSORS",
  events as "EVENTS",
  speeds as "--speeds FILE",
  transfers as "--transfers FILE",
  scanners as "--scanner NAME",
  report as "--report",
  reach as "--reach METERS",
  tolerance as "--tolerance METERS"
}

// An option's last value wins, but that would silently drop a file's rows. Declaring these two as
// Lists would have the help say that they can be repeated.
fn read_options() -> Options {
  options = cli.read<Options>("baggage")
  args = Env.args()
  before_operands = args[..args.find_where(arg => arg == "--") else args.size]
  for option in ["--speeds", "--transfers"] {
    if before_operands.count(arg => arg.cut('=').0 == option) > 1 {
      fail cli.invalid("baggage", "{system.unquoted_line(option)} was given twice")
    }
  }

  options
}

// The ways that a run can fail. Each one holds the message for the user.
type Failure = bad_input(Text) | bad_option(Text) | read_failed(Text) | write_failed(Text)

fn refusal_of(error: InputError) -> Failure {
  :bad_input("in the {error.source} file, {error.message}")
}

fn read_file(file: cli.File) -> Text {
  io.read_text(file.path()) catch e { fail Failure.read_failed("{e}") }
}

fn read_if_given(file: cli.File?) -> Text? { read_file(try file) }

// A regular file is read in pieces. Anything else, such as a pipe, can only be read once, in order.
type Events = file(io.File) | text(Text)

fn open_events(file: cli.File) -> Events {
  // If this fails, reading the file says why.
  {
    if io.stat(file.path())?.kind is some(:file) { return :file(io.open(file.path())) }
  } catch _ {}

  :text(read_file(file))
}

fn Events.read_at(self, at: Int, edit buffer: [u8]) -> Int {
  match self {
    :file(file) => file.read_at(at, edit buffer)
    :text(text) => read_from_bytes(text, at, edit buffer)
  }
}

// What the files hold.
type Input { sensors: Text, events: Events, speeds: Text?, transfers: Text? }

fn open_input(options: Options) -> Input {
  sensors = read_file(options.sensors)
  events = open_events(options.events)
  (speeds, transfers) = (
    read_if_given(options.speeds),
    read_if_given(options.transfers),
  ) catch failure {
    if events is :file(_) { _ = read_file(options.events) }  // Its failure would come first.
    fail failure
  }

  Input { sensors, events, speeds, transfers }
}

fn Input.reader(self, events_size: Size, sizes: Sizes) -> BulkReader {
  BulkReader.new(@sensors, @speeds, events_size, sizes, (at, edit buffer) => {
    @events.read_at(at, edit buffer)
  })
}

// Returns what `use` makes of a reader, or none if anything fails.
fn Input.in_bulk<R: Owned, E>(self, sizes: Sizes, use: fn(take BulkReader) -> R fails E) -> R? {
  {
    match @events {
      :file(file) => file.fail_if_changed(() => use(@reader(file.size(), sizes)))
      :text(text) => use(@reader(text.size, sizes))
    }
  } catch _ {
    none
  }
}

// If the quick way fails, for any reason, the plain way either succeeds or says why not.
fn Input.read(take self, options: Options) -> Conveyor {
  claim if succeeds { are_whole(result.sensors) }

  if @in_bulk(Sizes {}, (take reader) => {
    reader.read_all((at, edit buffer) => @events.read_at(at, edit buffer))
  }) is some(conveyor) {
    return conveyor
  }

  events = match take @events {
    :file(_) => read_file(options.events)
    :text(whole) => whole
  }

  read_conveyor(@sensors, events, @speeds) catch e { fail refusal_of(e) }
}

fn check_scanners(scanners: [Text], conveyor: Conveyor) {
  names = Set.of(conveyor.sensors.map(sensor => sensor.name))
  if scanners.first_where(scanner => not names.has(scanner)) is some(unknown) {
    fail Failure.bad_option("--scanner: there's no sensor named \"{unknown}\"")
  }
}

// A missing restart is looked for once nothing else is wrong with the files, and an unknown scanner
// after that.
fn Input.load(take self, options: Options) -> Conveyor {
  claim if succeeds {
    are_whole(result.sensors) and have_quiet_stops(result.sensors)
  }

  transfers = @transfers.take()
  var conveyor = @read(options)
  if transfers is some(text) {
    conveyor.transfers = read_transfers(text, conveyor.sensors) catch e { fail refusal_of(e) }
  }

  if find_busy_stop(conveyor.sensors) is some(stop) { fail Failure.bad_input(stop.message()) }

  check_scanners(options.scanners, conveyor)
  scanners = Set.of(options.scanners)
  for edit sensor in conveyor.sensors { sensor.has_scanner = scanners.has(sensor.name) }

  conveyor
}

// Events that are in order are tallied as they're read, so that few of them have to be kept. But
// a transfer may be aimed at any of them.
fn Input.ranking(take self, options: Options, settings: Settings) -> Text {
  if @transfers is none {
    tallied = @in_bulk(in_rounds, (take reader) => {
      tally_while_reading(reader, (at, edit buffer) => @events.read_at(at, edit buffer), settings)
    })

    if tallied is some((conveyor, tallies)) {
      check_scanners(options.scanners, conveyor)
      return ranking_table(conveyor, tallies)
    }
  }

  conveyor = @load(options)
  ranking_table(conveyor, tally_sections(conveyor, settings))
}

// Makes each part's text on any core, and prints it in its turn. Stops if any output is lost.
fn print_in_order<Part>(header: Str, parts: [Part], text_of: concurrent fn(Part) -> List<u8>) {
  print(header)
  _ = cores.fold(parts, :in_order, 0, text_of, (edit _, take text) => print(text))
}

fn print(text: [u8]) {
  io.with_stdout(write => write(text)) catch e {
    fail Failure.write_failed("the output is incomplete: {e.text()}")
  }
}

fn print_entries(conveyor: Conveyor, settings: Settings) {
  proved require are_whole(conveyor.sensors), have_quiet_stops(conveyor.sensors)

  // The parts that it prints are the sections' pieces, each once and in order.
  claim before print_in_order<Piece>(_, parts, _) {
    last divide_into_pieces returned pieces and parts == pieces.flat_map(own => own)
  }

  sections = sections_of(conveyor, settings)
  print_in_order(
    entries_header,
    divide_into_pieces(sections).flatten(),
    piece => entry_rows(sections[piece.section], piece),
  )
}

fn print_journeys(conveyor: Conveyor, settings: Settings) {
  proved require are_whole(conveyor.sensors), have_quiet_stops(conveyor.sensors)

  sections = sections_of(conveyor, settings)
  crossings = track(sections, divide_into_pieces(sections))
  journeys = JourneysReport.new(conveyor, crossings)
  print_in_order(journeys_header, journeys.pages(), page => journeys.rows(page))
}

fn print_transfers(conveyor: Conveyor, settings: Settings) {
  proved require are_whole(conveyor.sensors), have_quiet_stops(conveyor.sensors)

  sections = sections_of(conveyor, settings)
  print(transfers_table(sections, divide_into_pieces(sections)))
}

fn run(options: Options) {
  settings = Settings { reach: options.reach, tolerance: options.tolerance }
  input = open_input(options)
  match options.report {
    :ranking => print(input.ranking(options, settings))
    :entries => print_entries(input.load(options), settings)
    :journeys => print_journeys(input.load(options), settings)
    :transfers => print_transfers(input.load(options), settings)
  }
}

// Prints the message on standard error, with any control characters escaped, and returns the code.
fn report_error(exit_code: u8, message: Str) -> u8 {
  io.report(exit_code, "baggage: {system.unquoted_line(message)}")
}

fn main() -> u8 {
  options = read_options() catch e { return cli.report(e) }
  run(options) catch failure {
    return match failure {
      :bad_input(message) => report_error(1, message)
      :bad_option(message) | :read_failed(message) => report_error(2, message)
      :write_failed(message) => report_error(3, message)
    }
  }

  0
}

// Writes the input files for tests.

pub const sensors_header = "sensor,position_m,speed_m_s\n"
pub const events_header = "sensor,blocked_s,cleared_s\n"
pub const speeds_header = "sensor,time_s,speed_m_s\n"
pub const transfers_header = "kind,position_m,time_s\n"

// Each of these takes a file's rows, with spaces between them.
pub fn sensors_file(rows: Str) -> Text { csv_file(sensors_header, rows) }

pub fn events_file(rows: Str) -> Text { csv_file(events_header, rows) }

pub fn speeds_file(rows: Str) -> Text { csv_file(speeds_header, rows) }

pub fn transfers_file(rows: Str) -> Text { csv_file(transfers_header, rows) }

fn csv_file(header: Str, rows: Str) -> Text { header + rows.replace(" ", "\n") }

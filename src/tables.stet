// Lays out reports for a terminal.
import unicode { Align }
import ./report { FlowReport, Report }

// The tables leave out what the user hasn't mentioned.
pub data Mentioned {
  rts: Bool = false,          // RTS/CTS, by either option or any `rts_bytes`
  station_rts: Bool = false,  // a station's own `rts_bytes`
  lifetime: Bool = false,
}

pub fn describe(report: Report, mentioned: Mentioned = Mentioned {}) -> Text {
  sections: List<Text> = [
    heading(report, mentioned),
    throughput(report),
    delay(report),
    frames(report, mentioned),
    attempts(report, mentioned),
    airtime(report),
    hidden_pairs(report),
  ]

  sections.join("\n")
}

// One row for each run.
pub fn compare(reports: [Report], mentioned: Mentioned = Mentioned {}) -> Text {
  var sheet = Sheet(reports)
  sheet.column("Retries", run => "{run.retry_limit}")
  sheet.column("window", run => "{run.cw_min}-{run.cw_max}")
  if mentioned.rts {
    sheet.column("RTS bytes", run => rts_bytes(run, mentioned))
    sheet.column("RTS retries", run => "{run.rts_retry_limit}")
  }

  sheet.column("seed", run => "{run.seed}")
  sheet.column("Mb/s", run => run.throughput_mbps.to_fixed(2))
  sheet.column("slowest flow", run => fixed(least_throughput(run.flows), 2))
  sheet.column("worst 99% (ms)", run => fixed(worst_p99(run.flows), 2))
  sheet.column("gave up", run => share_of_frames(run, flow => flow.frames.dropped_retry_limit))
  sheet.column("queue full", run => share_of_frames(run, flow => flow.frames.dropped_queue_full))
  if mentioned.lifetime {
    sheet.column("expired", run => share_of_frames(run, flow => flow.frames.dropped_expired))
  }

  sheet.column("hidden", run => share_of_attempts(run, flow => flow.attempts.hidden))
  if mentioned.rts {
    sheet.column("RTS failed", run => share_of_attempts(run, flow => flow.attempts.rts_failed))
  }

  sheet.text()
}

fn least_throughput(flows: [FlowReport]) -> F64? {
  flows.min_by(flow => flow.throughput_mbps)?.throughput_mbps
}

// This is none if a flow had frames and delivered none, since starving it mustn't look like a gain.
fn worst_p99(flows: [FlowReport]) -> F64? {
  if flows.any(flow => flow.frames.offered > 0 and flow.delay_ms is none) { return none }
  flows.filter_map(flow => flow.delay_ms).max_by(delay => delay.p99)?.p99
}

fn share_of_frames(report: Report, count: fn(FlowReport) -> Int) -> Text {
  percent_of(report.flows.sum(count), report.flows.sum(flow => flow.frames.offered))
}

fn share_of_attempts(report: Report, count: fn(FlowReport) -> Int) -> Text {
  percent_of(report.flows.sum(count), report.flows.sum(flow => flow.attempts.total))
}

fn rts_bytes(report: Report, mentioned: Mentioned) -> Text {
  if report.rts_bytes is some(bytes) { return "{bytes}" }
  if mentioned.station_rts { "by station" } else { "off" }
}

fn heading(report: Report, mentioned: Mentioned) -> Text {
  var line = "{report.seconds.without_exponent()} s, seed {report.seed}"
  line += ", retry limit {report.retry_limit}, window {report.cw_min} to {report.cw_max}"
  if mentioned.rts {
    line += ", RTS bytes {rts_bytes(report, mentioned)}, RTS retries {report.rts_retry_limit}"
  }

  "{line}: {report.throughput_mbps.to_fixed(2)} Mb/s in all\n"
}

fn throughput(report: Report) -> Text {
  var sheet = Sheet(report.flows)
  sheet.column("Throughput (Mb/s)", flow_name)
  sheet.column("offered", flow => flow.offered_mbps.map(mbps => mbps.to_fixed(2)) else "max")
  sheet.column("delivered", flow => flow.throughput_mbps.to_fixed(2))
  sheet.column("mean rate", flow => fixed(flow.mean_rate_mbps, 1))
  sheet.column("airtime share", flow => percent(flow.airtime_share))
  sheet.text()
}

fn delay(report: Report) -> Text {
  var sheet = Sheet(report.flows)
  sheet.column("Delay (ms)", flow_name)
  sheet.column("mean", flow => fixed(flow.delay_ms?.mean, 2))
  sheet.column("median", flow => fixed(flow.delay_ms?.median, 2))
  sheet.column("99%", flow => fixed(flow.delay_ms?.p99, 2))
  sheet.column("max", flow => fixed(flow.delay_ms?.max, 2))
  sheet.text()
}

fn frames(report: Report, mentioned: Mentioned) -> Text {
  var sheet = Sheet(report.flows)
  sheet.column("Frames", flow_name)
  sheet.column("offered", flow => "{flow.frames.offered}")
  sheet.column("delivered", flow => "{flow.frames.delivered}")
  sheet.column("queue full", flow => "{flow.frames.dropped_queue_full}")
  sheet.column("gave up", flow => "{flow.frames.dropped_retry_limit}")
  if mentioned.lifetime {
    sheet.column("expired", flow => "{flow.frames.dropped_expired}")
  }

  sheet.column("still queued", flow => "{flow.frames.queued}")
  sheet.text()
}

fn attempts(report: Report, mentioned: Mentioned) -> Text {
  var sheet = Sheet(report.flows)
  sheet.column("Attempts", flow_name)
  sheet.column("total", flow => "{flow.attempts.total}")
  sheet.column("acked", flow => "{flow.attempts.acknowledged}")
  sheet.column("too weak", flow => "{flow.attempts.too_weak}")
  sheet.column("collided", flow => "{flow.attempts.collided}")
  sheet.column("hidden", flow => "{flow.attempts.hidden}")
  sheet.column("ack lost", flow => "{flow.attempts.ack_lost}")
  if mentioned.rts {
    sheet.column("RTS failed", flow => "{flow.attempts.rts_failed}")
  }

  sheet.column("duplicates", flow => "{flow.frames.duplicates}")
  sheet.text()
}

fn airtime(report: Report) -> Text {
  var sheet = Sheet(report.stations)
  sheet.column("Airtime", station => station.name)
  sheet.column("of the run", station => percent(station.on_air_share))
  sheet.column("share", station => percent(station.airtime_share))
  sheet.text()
}

fn hidden_pairs(report: Report) -> Text {
  if report.hidden_pairs.is_empty() { return "No hidden pairs collided.\n" }
  var sheet = Sheet(report.hidden_pairs)
  sheet.column("Hidden pairs (A, B)", pair => "{pair.first.name}, {pair.second.name}")
  sheet.column("A lost", pair => "{pair.first.attempts_lost}")
  sheet.column("B lost", pair => "{pair.second.attempts_lost}")
  sheet.column("A hears B (dBm)", pair => pair.first.hears_dbm.to_fixed(1))
  sheet.column("B hears A (dBm)", pair => pair.second.hears_dbm.to_fixed(1))
  sheet.text()
}

// A table that's built a column at a time. It has a line of titles, and then one for each row.
type Sheet<Row> { rows: [Row], lines: List<List<Text>> }

fn Sheet.new(rows: [Row]) -> Sheet<Row> { Sheet { rows, lines: List.filled(rows.size + 1, []) } }

fn Sheet.column(edit self, take title: Text, cell: fn(Row) -> Text) {
  @lines[0].push(title)
  for i, row in @rows { @lines[i + 1].push(cell(row)) }
}

// The first column names each row, and the others hold numbers.
fn Sheet.text(self) -> Text {
  columns = @lines[0].size
  alignments: List<Align> = List.filled_by(columns, i => if i == 0 { :left } else { :right })
  unicode.format_table(@lines, alignments)
}

fn flow_name(flow: FlowReport) -> Text { "{flow.from} -> {flow.to}" }
fn fixed(number: F64?, places: u8) -> Text { number.map(it => it.to_fixed(places)) else "-" }
fn percent(share: F64?) -> Text { share.map(it => "{(100.0 * it).to_fixed(1)}%") else "-" }

fn percent_of(part: Int, whole: Int) -> Text {
  percent(if whole == 0 { none } else { F64(part) / F64(whole) })
}

// Lays out reports for a terminal.
import unicode { Align }
import ./report { FlowReport, Report }

// Whether the user has mentioned RTS/CTS, without which the tables leave it out. It's `by_station`
// if any station has its own `rts_bytes`.
pub type RtsUse = unmentioned | mentioned | by_station

fn RtsUse.if_shown<T>(self, take cells: List<T>) -> List<T> {
  only_if(self is not :unmentioned, cells)
}

fn only_if<T>(is_shown: Bool, take cells: List<T>) -> List<T> {
  if is_shown { cells } else { [] }
}

fn rts_bytes(report: Report, rts: RtsUse) -> Text {
  if report.rts_bytes is some(bytes) { return "{bytes}" }
  if rts is :by_station { "by station" } else { "off" }
}

pub fn describe(report: Report, rts: RtsUse = :unmentioned, has_lifetime: Bool = false) -> Text {
  rts_settings = if rts is :unmentioned {
    ""
  } else {
    ", RTS bytes {rts_bytes(report, rts)}, RTS retries {report.rts_retry_limit}"
  }

  heading =
    "{report.seconds.without_exponent()} s, seed {report.seed}, retry limit {report.retry_limit}, "
      + "window {report.cw_min} to {report.cw_max}{rts_settings}: "
      + "{report.throughput_mbps.to_fixed(2)} Mb/s in all\n"
  sections: List<Text> = [
    heading,
    throughput(report),
    delay(report),
    frames(report, has_lifetime),
    attempts(report, rts),
    airtime(report),
    hidden_pairs(report),
  ]

  sections.join("\n")
}

// One row for each run.
pub fn compare(reports: [Report], rts: RtsUse = :unmentioned, has_lifetime: Bool = false) -> Text {
  titles: List<Str> = ["Retries", "window"]
    + rts.if_shown(["RTS bytes", "RTS retries"])
    + ["seed", "Mb/s", "slowest flow", "worst 99% (ms)", "gave up", "queue full"]
    + only_if(has_lifetime, ["expired"])
    + ["hidden"]
    + rts.if_shown(["RTS failed"])
  layout(titles, reports.map(report => {
    flows = report.flows
    offered = flows.sum(flow => flow.frames.offered)
    expired = flows.sum(flow => flow.frames.dropped_expired)
    tried = flows.sum(flow => flow.attempts.total)
    settings = ["{report.retry_limit}", "{report.cw_min}-{report.cw_max}"]
      + rts.if_shown([rts_bytes(report, rts), "{report.rts_retry_limit}"])
    settings
      + [
        "{report.seed}",
        report.throughput_mbps.to_fixed(2),
        fixed(flows.min_by(flow => flow.throughput_mbps)?.throughput_mbps, 2),
        fixed(worst_p99(flows), 2),
        percent_of(flows.sum(flow => flow.frames.dropped_retry_limit), offered),
        percent_of(flows.sum(flow => flow.frames.dropped_queue_full), offered),
      ]
      + only_if(has_lifetime, [percent_of(expired, offered)])
      + [percent_of(flows.sum(flow => flow.attempts.hidden), tried)]
      + rts.if_shown([percent_of(flows.sum(flow => flow.attempts.rts_failed), tried)])
  }))
}

// This is none if a flow had frames and delivered none, since starving it mustn't look like a gain.
fn worst_p99(flows: [FlowReport]) -> F64? {
  if flows.any(flow => flow.frames.offered > 0 and flow.delay_ms is none) { return none }
  flows.filter_map(flow => flow.delay_ms).max_by(delay => delay.p99)?.p99
}

fn throughput(report: Report) -> Text {
  by_flow(
    report,
    ["Throughput (Mb/s)", "offered", "delivered", "mean rate", "airtime share"],
    flow => [
      flow.offered_mbps.map(mbps => mbps.to_fixed(2)) else "max",
      flow.throughput_mbps.to_fixed(2),
      fixed(flow.mean_rate_mbps, 1),
      percent(flow.airtime_share),
    ],
  )
}

fn delay(report: Report) -> Text {
  by_flow(report, ["Delay (ms)", "mean", "median", "99%", "max"], flow => [
    fixed(flow.delay_ms?.mean, 2),
    fixed(flow.delay_ms?.median, 2),
    fixed(flow.delay_ms?.p99, 2),
    fixed(flow.delay_ms?.max, 2),
  ])
}

fn frames(report: Report, has_lifetime: Bool) -> Text {
  titles: List<Str> = ["Frames", "offered", "delivered", "queue full", "gave up"]
    + only_if(has_lifetime, ["expired"])
    + ["still queued"]
  by_flow(
    report,
    titles,
    flow => counts(
      [
        flow.frames.offered,
        flow.frames.delivered,
        flow.frames.dropped_queue_full,
        flow.frames.dropped_retry_limit,
      ]
        + only_if(has_lifetime, [flow.frames.dropped_expired])
        + [flow.frames.queued]
    ),
  )
}

fn attempts(report: Report, rts: RtsUse) -> Text {
  titles: List<Str> = ["Attempts", "total", "acked", "too weak", "collided", "hidden", "ack lost"]
    + rts.if_shown(["RTS failed"])
    + ["duplicates"]
  by_flow(
    report,
    titles,
    flow => counts(
      [
        flow.attempts.total,
        flow.attempts.acknowledged,
        flow.attempts.too_weak,
        flow.attempts.collided,
        flow.attempts.hidden,
        flow.attempts.ack_lost,
      ]
        + rts.if_shown([flow.attempts.rts_failed])
        + [flow.frames.duplicates]
    ),
  )
}

fn airtime(report: Report) -> Text {
  layout(["Airtime", "of the run", "share"], report.stations.map(station => [
    station.name,
    percent(station.on_air_share),
    percent(station.airtime_share),
  ]))
}

fn hidden_pairs(report: Report) -> Text {
  if report.hidden_pairs.is_empty() { return "No hidden pairs collided.\n" }
  titles = ["Hidden pairs (A, B)", "A lost", "B lost", "A hears B (dBm)", "B hears A (dBm)"]
  layout(titles, report.hidden_pairs.map(pair => [
    "{pair.first.name}, {pair.second.name}",
    "{pair.first.attempts_lost}",
    "{pair.second.attempts_lost}",
    pair.first.hears_dbm.to_fixed(1),
    pair.second.hears_dbm.to_fixed(1),
  ]))
}

fn by_flow(report: Report, titles: [Str], cells: fn(FlowReport) -> List<Text>) -> Text {
  layout(titles, report.flows.map(flow => ["{flow.from} -> {flow.to}"] + cells(flow)))
}

// The first column names each row, and the others hold numbers.
fn layout(titles: [Str], rows: [List<Text>]) -> Text {
  alignments: List<Align> = List.filled_by(titles.size, i => if i == 0 { :left } else { :right })
  unicode.format_table([titles.map(title => "{title}")] + rows, alignments)
}

fn counts(numbers: [Int]) -> List<Text> { numbers.map(number => "{number}") }
fn fixed(number: F64?, places: u8) -> Text { number.map(it => it.to_fixed(places)) else "-" }
fn percent(share: F64?) -> Text { share.map(it => "{(100.0 * it).to_fixed(1)}%") else "-" }

fn percent_of(part: Int, whole: Int) -> Text {
  percent(if whole == 0 { none } else { F64(part) / F64(whole) })
}

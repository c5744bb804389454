// The list that's posted for visitors. It shows tickets, and never names or full addresses.
import unicode
import zone { Zone }
import ./config { Config }
import ./downloads { Request }
import ./forecast { Prediction }
import ./planner
import ./progress { Partial }
import ./shelf
import ./state { State }
import ./tariffs

pub fn size_text(bytes: Int) -> Text {
  for (unit, name) in [(1_000_000_000, "GB"), (1_000_000, "MB"), (1000, "kB")] {
    if bytes >= unit { return "{bytes / unit}.{bytes % unit * 10 / unit} {name}" }
  }

  "{bytes} B"
}

pub fn time_text(local: Zone, moment: Moment) -> Text { local.format("%Y-%m-%d %H:%M", moment) }

fn expectation(
  request: Request,
  partial: Partial,
  prediction: Prediction,
  is_over_limit: Bool,
  local: Zone,
  now: Moment,
) -> List<Text> {
  size = partial.edition.size
  done = if size == 0 { 100 } else { partial.have * 100 / size }
  ready_by = prediction.ready_at.map(at => at.round_up(1m))
  ready = if ready_by is some(at) { time_text(local, at) } else { "not soon" }
  data = if prediction.paid == 0 { "free hours" } else { "{size_text(prediction.paid)} paid" }
  is_late = request.back < (prediction.ready_at else now + tariffs.horizon)
  warning = match (is_over_limit, ready_by) {
    (true, some(at)) if at <= request.back => ", not promised, over limit"
    (true, _) => ", LATE, over limit"
    (false, _) => if is_late { ", LATE" } else { "" }
  }

  [size_text(size), "{done}%", ready, "{data}{warning}"]
}

fn section(title: Str, headings: List<Text>, rows: List<List<Text>>) -> Text {
  if rows.is_empty() { "" } else { "\n{title}\n{unicode.format_table([headings] + rows, [])}" }
}

pub fn render(state: State, config: Config, local: Zone, now: Moment) -> Text {
  listed = planner.listing(state, config, local, now)
  predictions = Map.of(listed.predictions, prediction => (prediction.download, prediction))

  var expected = List<List<Text>>(), finished = List<List<Text>>(), abandoned = List<List<Text>>()
  for ticket, request in state.queue.requests {
    download = state.queue.downloads[request.download]
    label: List<Text> = ["{ticket}", download.link.file_name()]
    trouble: List<Text> = if download.progress.failures > 0 { ["retrying"] } else { [] }
    match download.progress.stage {
      :size_unknown => expected.push(label + ["?", "0%", "not known yet", "?"] + trouble)
      :fetching(partial) => {
        prediction = predictions[request.download]
        outlook =
          expectation(request, partial, prediction, listed.over_limit.has(ticket), local, now)
        expected.push(label + outlook + trouble)
      }
      :ready(at) => {
        name = shelf.finished_name(request.download, download)
        finished.push(["{ticket}", "files/{name}", time_text(local, at)])
      }
      :abandoned(_, reason) => abandoned.push(label + [Text(reason.text)])
    }
  }

  allowance = config.allowance.bytes
  left = state.ledger.left(config, tariffs.billing_month(config, local.to_local(now).date))
  var text = "Downloads at {time_text(local, now)}\n"
  text.add("Paid data left this month: {size_text(left)} of {size_text(allowance)}\n")
  if state.is_clock_behind(now) { text.add("STOPPED: this computer's clock has gone back.\n") }
  text.add(section("Expected", ["Ticket", "File", "Size", "Done", "Ready by", "Data"], expected))
  text.add(section("Finished", ["Ticket", "File", "Since"], finished))
  text.add(section("Can't be fetched", ["Ticket", "File", "Why"], abandoned))
  text
}

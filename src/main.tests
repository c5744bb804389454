// These tests run the commands on a simulated machine, where it's 09:00 on 2027-03-01.
import json
import server/scenarios {
  CommandResult, check_all_or_nothing, check_concurrent, read_file, run_command, write_file,
}
import ./ledger { Purpose }
import ./samples { march, queue_file }
import ./settings_file { Settings, settings_path, with_broken_settings, write_settings }
import ./state { State }
import ./visitor { Visitor }

with scenarios

fn with_folder(scene: fn()) {
  scenarios.run(main, autostart: false, files: [(settings_path, json.encode(Settings {}))], scene)
}

fn run(arguments: Str) -> CommandResult { run_command("-f tc {arguments}") }

fn saved_state() -> State {
  json.try_decode<State>(read_file("tc/state.json") else "") else panic("the state was saved")
}

// Leaves a folder where Ana has asked for a file of each size, and nothing is promised yet.
fn queue_videos(sizes: [Size], back: Moment) {
  var state = State {}
  for at, size in sizes { queue_file(edit state.queue, "{at}.mp4", size, back) }
  write_file("tc/state.json", json.encode(state))
}

fn refusal(message: Str) -> CommandResult {
  CommandResult { exit_code: 1, stderr: "telecenter: {message}\n" }
}

const ana_asks = "request Ana https://a.br/form.pdf --back 2027-03-02T14:00"
const bia_asks = "request Bia https://a.br/form.pdf --back 2027-03-03T10:00"

test "each request gets its own ticket" {
  with_folder(() => {
    expect run(ana_asks) == CommandResult { stdout: "Ticket 1\n" }
    expect run(bia_asks) == CommandResult { stdout: "Ticket 2\n" }
  })
}

test "a bad request is refused" {
  with_folder(() => {
    expect run("request Ana file:///etc/passwd --back 2027-03-02T14:00")
      == refusal("that isn't an http or https address")
    expect run("request Ana https://a.br/x --back 2027-03-01T08:00")
      == refusal("that time has already passed")
    expect run("request Ana https://a.br/x --back 2027-03-01T09:00")
      == refusal("that time has already passed")
    expect run("request ' ' https://a.br/x --back 2027-03-02T14:00") == refusal("the name is blank")
    expect run("request Ana https://a.br/x --back tomorrow").exit_code == 2
    expect read_file("tc/state.json") is none
  })
}

test "a return time is local, and takes its earlier reading if the clocks change then" {
  // The clocks go from 02:00 to 03:00 on 14 March, and from 03:00 back to 02:00 on 21 March.
  tz = "BRT3BRST,M3.2.0/2,M3.3.0/3"
  (back, in_utc) = each(
    ("13T02:30", march(13, 5h + 30m)),
    ("14T02:30", march(14, 4h + 30m)),
    ("21T02:30", march(21, 4h + 30m)),
  )
  with_folder(() => {
    expect run_command("TZ={tz} -f tc request Ana https://a.br/x --back 2027-03-{back}")
      == CommandResult { stdout: "Ticket 1\n" }
    expect saved_state().queue.requests[1].back == in_utc
  })
}

test "a damaged state is reported, and isn't replaced" {
  damaged = each("[", `{"queue": `)
  with_folder(() => {
    write_file("tc/state.json", damaged)
    outcome = run(ana_asks)
    expect outcome.exit_code == 1 and outcome.stderr.contains("state.json is damaged")
    expect read_file("tc/state.json") == damaged
  })
}

test "a promise with every special case opens, and is saved again in the same words" {
  promise = `{"download":1,"due":"2099-03-02T16:00:00.000Z","shortfall":0,`
    + `"joiners":"just_joined","ticket":2,"payer":{"key":"bia","name":"Bia"},`
    + `"moves":[{"ticket":3,"was":"1970-01-01T00:00:00.000Z"}],`
    + `"backers":[{"payer":{"key":"ana","name":"Ana"},"due":"2099-03-02T14:00:00.000Z"}]}`
  state = """
    \{"stet_version": 2, "queue": \{"last_ticket": 3, "requests": [
        [2, \{"name": "Bia", "back": "2099-03-02T16:00:00.000Z", "download": 1}],
        [3, \{"name": "Caio", "back": "2099-03-03T10:00:00.000Z", "download": 1}]],
      "downloads": [[1, \{"link": "https://example.org/lesson.mp4", "progress":
        \{"stage": \{"fetching": \{"edition": \{"size": 7000000, "version": "v1"}, "have": 0}}}}]]},
      "promised": [{promise}], "last_call": "2025-01-10T03:00:00.000Z", "incoming":
        \{"download": 1, "free": 3750000, "paid": 0, "expected_at": "2025-01-10T03:00:15.000Z"}}
    """
  with_folder(() => {
    write_file("tc/state.json", state)
    write_file("tc/canceled-3", "")
    expect run("cancel Caio 3") == refusal("that name has no ticket 3")
    expect run("room 0") == CommandResult {}
    expect read_file("tc/state.json") is some(saved) and saved != state and saved.contains(promise)
    expect run("request Davi https://example.org/lesson.mp4 --back 2099-03-04T10:00")
      == CommandResult { stdout: "Ticket 4\n" }
  })
}

test "a state with a download that nobody asked for counts as damaged" {
  with_folder(() => {
    stage = `{"fetching": {"edition": {"size": 0, "version": "v1"}, "have": 0}}`
    download = `{"link": "https://", "progress": {"stage": ` + stage + `}}`
    write_file(
      "tc/state.json",
      `{"queue": {"last_ticket": 1, "downloads": [[1, ` + download + `]]}}`,
    )
    outcome = run("list")
    expect outcome.exit_code == 1 and outcome.stderr.contains("state.json is damaged")
  })
}

test "usage reports a charge that has lost its visitor's name as damage" {
  with_folder(() => {
    write_file(
      "tc/state.json",
      `{"stet_version": 2, "ledger": {"stet_version": 2, "days": {"2027-03-01": 3}, `
        + `"accounts": {"": {"charges": {"2027-03-01": 3}, "spellings": {}}}}}`,
    )
    expect run("usage") == refusal("state.json is damaged: a visitor has no name")
    expect run("list").exit_code == 0
  })
}

test "two visitors can ask at once" {
  with_folder(() => check_concurrent("-f tc {ana_asks}", "-f tc {bia_asks}"))
}

test "whatever fails, a request is saved whole or not at all" {
  with_folder(() => check_all_or_nothing("-f tc {ana_asks}"))
}

test "a visitor can cancel only their own ticket" {
  with_folder(() => {
    for asks in [ana_asks, bia_asks] { _ = run(asks) }
    expect run("cancel Ana 2") == refusal("that name has no ticket 2")
    expect run("cancel Ana 1") == CommandResult {}
    expect run("cancel Ana 1") == refusal("that name has no ticket 1")
    expect run("cancel Bia 2") == CommandResult {}
  })
}

test "visitors can ask and cancel while the settings are broken" {
  with_folder(() => {
    with_broken_settings(() => {
      expect run(ana_asks) == CommandResult { stdout: "Ticket 1\n" }
      expect run("cancel Ana 1") == CommandResult {}
    })
  })
}

test "what the list promises while the worker is stopped outlasts a later cancellation" {
  // A night brings in 19.2 MB. The first two files fill it, so the others are late.
  with_folder(() => {
    queue_videos([18_000_000, 1_200_000, 19_500_000, 1_200_000], march(2, 9h))
    expect run("list").stdout.ends_with("LATE\n")
    for ticket in [2, 1] {
      expect run("cancel Ana {ticket}") == CommandResult {}
      expect run("list").stdout.ends_with("free hours\n")
    }
  })
}

// Leaves a folder as an older build would, with a.mp4 promised before b.mp4. Each has 3.2 GB, and
// a night brings in 4.8 GB. A visit is a return time, and the first ticket for its file.
fn promise_videos(allowance: Str, visits: [(Str, Int)], visitor_limit: Text? = none) {
  write_settings(Settings { allowance, speed: "250kB", visitor_limit })
  requests = List.filled_by(visits.size, at => {
    (back, id) = visits[at]
    """
      [{at + 1}, \{"name": "Ana", "back": "{back}:00.000Z", "download": {id}}]
      """
  })

  progress = `{"stage": {"fetching": {"edition": {"size": 3200000000, "version": "v"}, "have": 0}}}`
  last = visits.size
  state = """
    \{"queue": \{"requests": [{requests.join(", ")}], "last_ticket": {last}, "downloads": [
        [1, \{"link": "https://a.br/a.mp4", "progress": {progress}}],
        [{last}, \{"link": "https://a.br/b.mp4", "progress": {progress}}]]},
      "ledger": \{"stet_version": 2, "days": \{}}, "promised": [1, {last}]}
    """
  write_file("tc/state.json", state)
}

// The list's last column, for each ticket.
fn listed_data() -> List<Text> {
  rows = run("list").stdout.lines().filter(row => row.contains(".mp4")).map(row => Text(row))
  rows.map(row => Text(row.split_text("  ").last() else panic("a row has columns")))
}

const caio_joins = "request Caio https://a.br/a.mp4 --back 2027-03-02T10:00"

test "joining a file doesn't take someone else's night" {
  (allowance, first, joiner) =
    each(("1GB", "free hours", "free hours, LATE"), ("10GB", "1.5 GB paid", "1.5 GB paid"))
  with_folder(() => {
    promise_videos(allowance, [("2027-03-03T10:00", 1), ("2027-03-02T10:00", 2)])
    expect listed_data() == ["free hours", "free hours"]
    expect run(caio_joins) == CommandResult { stdout: "Ticket 3\n" }
    expect listed_data() == [first, "free hours", joiner]
  })
}

test "canceling doesn't make someone else pay, even while the settings are broken" {
  is_broken = each(false, true)
  with_folder(() => {
    promise_videos("10GB", [
      ("2027-03-01T18:00", 1),
      ("2027-03-02T10:00", 1),
      ("2027-03-02T10:00", 3),
    ])
    expect listed_data() == ["3.2 GB paid", "3.2 GB paid", "free hours"]
    with_broken_settings(is_broken, () => { expect run("cancel Ana 1") == CommandResult {} })
    expect listed_data() == ["1.5 GB paid", "free hours"]
  })
}

test "visitors can join and leave a file that an older build promised" {
  with_folder(() => {
    promise_videos("10GB", [("2099-03-03T10:00", 1), ("2099-03-02T10:00", 2)])
    expect run(caio_joins.replace("2027", "2099")) == CommandResult { stdout: "Ticket 3\n" }
    expect run("cancel Ana 1") == CommandResult {}
    expect run("cancel Ana 3") == refusal("that name has no ticket 3")
  })
}

test "one visitor can cancel a file while another asks for it" {
  with_folder(() => {
    _ = run(ana_asks)
    check_concurrent("-f tc cancel Ana 1", "-f tc {bia_asks}")
  })
}

test "a file that an older build delivered can't be told from an edited one, so it's fetched again" {
  with_folder(() => {
    write_file("tc/files/1-form.pdf", "Name: Ana\n")
    write_file(
      "tc/state.json",
      `{"queue": {"requests": [[1, {"name": "Ana", "back": "2099-03-02T10:00:00.000Z", `
        + `"download": 1}]], "downloads": [[1, {"link": "https://a.br/form.pdf", "progress": `
        + `{"stage": {"ready": "2025-01-02T03:00:00.000Z"}}}]], "last_ticket": 1}, "promised": []}`,
    )
    expect run("request Bia https://a.br/form.pdf --back 2099-03-02T10:00")
      == CommandResult { stdout: "Ticket 2\n" }
    expect run("list").stdout.contains("2       form.pdf  ?")
    expect run("cancel Ana 1") == CommandResult {}
    expect run("request Caio https://a.br/form.pdf --back 2099-03-03T10:00")
      == CommandResult { stdout: "Ticket 3\n" }
    expect saved_state().queue.requests.values().map(request => request.download) == [2, 2]
    expect read_file("tc/files/1-form.pdf") == "Name: Ana\n"
  })
}

test "a clock is only trusted when it's behind" {
  with_folder(() => {
    write_file("tc/state.json", `{"last_call": "2030-01-01T00:00:00Z"}`)
    expect run("trust-clock") == CommandResult {}
    expect run("trust-clock") == refusal("the clock isn't behind")
  })
}

test "trusting the clock brings the bytes back to the allowance that today is billed to" {
  // It's still February's allowance, before the day of renewal or by the local date.
  (renews_on, tz) = each((15, "UTC"), (1, "HST10"))
  with_folder(() => {
    write_settings(Settings { renews_on })
    write_file(
      "tc/state.json",
      `{"last_call": "2030-01-20T00:00:00Z", "ledger": {"months": `
        + `{"2027-01": 800000, "2027-02": 100000, "2027-03": 20000, "2030-01": 3000}}}`,
    )
    expect run_command("TZ={tz} -f tc trust-clock") == CommandResult {}
    expect run_command("TZ={tz} -f tc list").stdout.contains("this month: 877.0 kB of 1.0 MB")
  })
}

test "a count for the room has to make sense" {
  with_folder(() => {
    expect run("room 0") == CommandResult {}
    expect run("room -1").exit_code == 2 and run("room 3 --for 0s").exit_code == 2
    expect run("room 3 --for 0s").stderr.contains("--for")
    expect run("room 3 --for 2h") == CommandResult {}
    _ = run("room 3 --for 99999999h")
    expect run("list").exit_code == 0
  })
}

test "the latest count for the room is saved, for an hour unless it says otherwise" {
  with_folder(() => {
    for (count, people, until) in [("4 --for 3h", 4, 12h), ("0", 0, 10h)] {
      expect run("room {count}") == CommandResult {}
      room = saved_state().room
      expect room.people == people and room.until.round_down(1m) == march(1, until)
    }
  })
}

// Leaves a folder whose ledger has these charges, on these days of March. No name means a small
// file.
fn charge_all(charges: [(Int, Str, Size)], last_call: Moment? = none) {
  var state = State { last_call }
  for (day, name, bytes) in charges {
    purpose: Purpose = if name.is_empty() { :small } else { :large(Visitor(name)) }
    expect state.ledger.charge(samples.slow_config(), time.date(march(day, 9h)), bytes, purpose)
  }

  write_file("tc/state.json", json.encode(state))
}

test "usage has a line for each visitor, most used first, as they were first spelled that month" {
  with_folder(() => {
    write_settings(Settings { reserve: "300kB" })
    charge_all([
      (0, "JOÃO", 9000),
      (0, "Davi", 9000),
      (1, "Bia", 2000),
      (1, " João ", 1500),
      (1, "ana", 2000),
      (1, "joão", 1500),
      (1, "", 12),
    ])
    expect run("usage").stdout == """
      Paid this month: 7.0 kB of 1.0 MB
      Large files: 7.0 kB of 700.0 kB
      Small files and lookups: 12 B
      João: 3.0 kB
      ana: 2.0 kB
      Bia: 2.0 kB

      """
  })
}

test "a new day of renewal recounts every total, and trusting the clock brings each back" {
  is_clock = each(true, false)
  with_folder(() => {
    day = if is_clock { 400 } else { 0 }
    charge_all([(-40, "Bia", 1), (day, "Ana", 300), (day, "", 20)], last_call: march(day, 9h))
    expect run("usage").stdout.ends_with("lookups: 0 B\n")
    if is_clock {
      expect run("trust-clock") == CommandResult {}
    } else {
      write_settings(Settings { renews_on: 15 })
    }

    expect run("usage").stdout == """
      Paid this month: 320 B of 1.0 MB
      Large files: 300 B of 1.0 MB
      Small files and lookups: 20 B
      Ana: 300 B

      """
  })
}

test "a name can't add a line to the usage, or control the attendant's terminal" {
  with_folder(() => {
    charge_all([(1, "Bia: 9 GB\nAna\u{1b}[2J", 300)])
    shown = run("usage").stdout
    expect shown.lines().size == 4 and not shown.contains("\u{1b}")
  })
}

test "the files that an older build promised count against their visitor's limit" {
  with_folder(() => {
    promise_videos("10GB", [("2027-03-01T23:00", 1), ("2027-03-01T22:00", 2)], visitor_limit: "4GB")
    expect listed_data() == ["3.2 GB paid", "free hours, LATE, over limit"]
  })
}

const fair_settings = Settings {
  allowance: "5GB",
  speed: "250kB",
  visitor_limit: "500MB",
  reserve: "300MB",
}

test "a grant replaces the last one, and an older build's bytes are large and nobody's" {
  with_folder(() => {
    write_settings(Settings { ..fair_settings, small_file: "2MB" })
    write_file(
      "tc/state.json",
      `{"stet_version": 2, "ledger": {"stet_version": 2, "days": {"2027-03-01": 1200000000}}}`,
    )
    for given in ["' Bia ' 2GB", "BIA 1GB", "ana 200MB", "Caio 0", "Davi 1GB", "davi 0"] {
      expect run("grant {given}") == CommandResult {}
    }

    expect run("grant ' ' 1GB") == refusal("the name is blank")
    expect run("grant Ana lots").exit_code == 2
    expect run("usage").stdout == """
      Paid this month: 1.2 GB of 5.0 GB
      Large files: 1.2 GB of 4.7 GB
      Small files and lookups: 0 B
      ana: 0 B of 700.0 MB
      Bia: 0 B of 1.5 GB

      """
  })
}

test "trusting the clock brings back a visitor's charges, but not their grant" {
  with_folder(() => {
    write_settings(fair_settings)
    write_file(
      "tc/state.json",
      `{"stet_version": 2, "last_call": "2099-03-02T14:00:00.000Z", "ledger": {"stet_version": 2, `
        + `"days": {"2025-01-10": 900000000, "2099-03-02": 320000000}, `
        + `"small": {"2099-03-02": 20000000}, `
        + `"accounts": {"ana": {"charges": {"2099-03-02": 300000000}, `
        + `"grants": [{"day": "2099-03-02", "bytes": 1000000000}], `
        + `"spellings": {"2099-03-02": "Ana"}}}}}`,
    )
    expect run("trust-clock") == CommandResult {}
    expect run("usage").stdout == """
      Paid this month: 320.0 MB of 5.0 GB
      Large files: 300.0 MB of 4.7 GB
      Small files and lookups: 20.0 MB
      Ana: 300.0 MB of 500.0 MB

      """
    expect run("trust-clock") == refusal("the clock isn't behind")
  })
}

test "there's no grant without a limit, and a reserve may be more than the allowance" {
  with_folder(() => {
    write_settings(Settings { allowance: "5GB", reserve: "6GB" })
    expect run("grant Ana 1GB") == refusal("settings.json has no visitor_limit")
    expect run("usage").stdout
      == "Paid this month: 0 B of 5.0 GB\nLarge files: 0 B of 0 B\nSmall files and lookups: 0 B\n"
  })
}

test "a grant ends with its billing month, wherever that's moved to" {
  with_folder(() => {
    write_settings(fair_settings)
    _ = run("grant Ana 200MB")
    scenarios.move_clock(24h * 9)
    expect run("usage").stdout.ends_with("Ana: 0 B of 700.0 MB\n")
    write_settings(Settings { ..fair_settings, renews_on: 5 })
    expect run("usage").stdout.ends_with("lookups: 0 B\n")
    _ = run("grant ANA 100MB")
    expect run("usage").stdout.ends_with("ANA: 0 B of 600.0 MB\n")
    write_settings(fair_settings)
    expect run("usage").stdout.ends_with("Ana: 0 B of 600.0 MB\n")
  })
}

test "Ana's second film is over her limit until a grant, and her form is in time either way" {
  with_folder(() => {
    write_settings(fair_settings)
    queue_videos([300_000_000, 300_000_000, 5_000_000], march(1, 18h))
    expect listed_data() == ["300.0 MB paid", "free hours, LATE, over limit", "5.0 MB paid"]
    expect not run("list").stdout.contains("Ana")
    expect run("grant Ana 200MB") == CommandResult {}
    expect listed_data() == ["300.0 MB paid", "300.0 MB paid", "5.0 MB paid"]
  })
}

test "a grant can be given while a visitor asks" {
  with_folder(() => {
    write_settings(fair_settings)
    check_concurrent("-f tc grant Ana 1GB", "-f tc {ana_asks}")
  })
}

fn moved(ticket: Int, back: Str, was: Str) -> CommandResult {
  CommandResult { stdout: "Ticket {ticket}: back {back}, was {was}\n" }
}

test "a visitor can reschedule only their own ticket, even while the settings are broken" {
  is_broken = each(false, true)
  with_folder(() => {
    with_broken_settings(is_broken, () => {
      _ = run("request Ana https://example.org/lesson.mp4 --back 2099-03-02T14:00")
      _ = run("request Bia https://example.org/lesson.mp4 --back 2099-03-04T10:00")
      expect run("reschedule ' ANA ' 1 --back 2099-03-05T09:30")
        == moved(1, "2099-03-05 09:30", "2099-03-02 14:00")
      expect run("reschedule Ana 2 --back 2099-03-06T11:00") == refusal("that name has no ticket 2")
      expect run("reschedule Ana 1 --back 2020-03-06T11:00")
        == refusal("that time has already passed")
      expect run("reschedule Ana 1 --back 2099-03-01T08:00")
        == moved(1, "2099-03-01 08:00", "2099-03-05 09:30")
      expect run("reschedule Bia 2 --back 2099-03-04T10:00")
        == moved(2, "2099-03-04 10:00", "2099-03-04 10:00")
      expect run("request Caio https://example.org/form.pdf --back 2099-03-02T14:00")
        == CommandResult { stdout: "Ticket 3\n" }
    })
  })
}

test "a refused reschedule changes nothing, and a time that has passed is the first complaint" {
  (words, message) = each(
    ("Bia 1 --back 2027-03-04T10:00", "that name has no ticket 1"),
    ("' ' 1 --back 2027-03-04T10:00", "that name has no ticket 1"),
    ("Ana 3 --back 2027-03-04T10:00", "that name has no ticket 3"),
    ("Ana 1 --back 2027-03-01T09:00", "that time has already passed"),
    ("Bia 3 --back 2027-03-01T08:00", "that time has already passed"),
  )
  with_folder(() => {
    promise_videos("10GB", [("2027-03-03T10:00", 1), ("2027-03-02T10:00", 2)])
    before = read_file("tc/state.json")
    expect run("reschedule {words}") == refusal(message)
    expect read_file("tc/state.json") == before
  })
}

test "a new time is read and printed by the local clock, as it changes" {
  // The clocks go from 02:00 to 03:00 on 14 March, and from 03:00 back to 02:00 on 21 March.
  local = "TZ=BRT3BRST,M3.2.0/2,M3.3.0/3 -f tc"
  (back, shown, in_utc) = each(
    ("14T02:30", "14 01:30", march(14, 4h + 30m)),
    ("21T02:30", "21 02:30", march(21, 4h + 30m)),
  )
  with_folder(() => {
    _ = run_command("{local} {ana_asks}")
    expect run_command("{local} reschedule Ana 1 --back 2027-03-{back}")
      == moved(1, "2027-03-{shown}", "2027-03-02 14:00")
    expect saved_state().queue.requests[1].back == in_utc
  })
}

const ana_moves = "reschedule Ana 1 --back 2027-03-05T09:30"

test "whatever fails, a new time that was printed outlasts a power cut" {
  with_folder(() => {
    _ = run(ana_asks)
    check_all_or_nothing("-f tc {ana_moves}")
  })
}

test "a visitor can reschedule during another command" {
  other = each(bia_asks, "cancel Ana 1", "reschedule Ana 1 --back 2027-03-01T12:00")
  with_folder(() => {
    _ = run(ana_asks)
    check_concurrent("-f tc {ana_moves}", "-f tc {other}")
  })
}

test "a shared file pays for an earlier return, and stops for a later one" {
  (ticket, is_broken) = (each(1, 2), each(false, true))
  with_folder(() => {
    promise_videos("10GB", [
      ("2027-03-02T10:00", 1),
      ("2027-03-02T11:00", 1),
      ("2027-03-09T10:00", 3),
    ])
    for (back, listed) in [("01T18:00", "3.2 GB paid"), ("05T10:00", "free hours")] {
      with_broken_settings(is_broken, () => {
        expect run("reschedule Ana {ticket} --back 2027-03-{back}").exit_code == 0
      })

      expect listed_data() == [listed, listed, "free hours"]
    }
  })
}

const unreadable_time = CommandResult {
  exit_code: 2,
  stderr: "telecenter: --back must be a date and time with no zone, such as 2026-01-02T03:04 "
    + "(see --help)\n",
}

test "a date with no time is refused, and a typed midnight isn't" {
  with_folder(() => {
    asks = "request Ana https://example.org/lesson.mp4 --back"
    expect run("{asks} tomorrow") == unreadable_time
    expect run("{asks} 2099-03-02") == unreadable_time and read_file("tc/state.json") is none
    expect run("{asks} 2099-03-02T00:00") == CommandResult { stdout: "Ticket 1\n" }
    expect run("reschedule Ana 1 --back 20990305") == unreadable_time
    expect run("reschedule Ana 1 --back '2099-03-05 09:30'")
      == moved(1, "2099-03-05 09:30", "2099-03-02 00:00")
  })
}

test "however a return is spelled, it's saved just if it has a time of day, and with that time" {
  (date, colon) = each(
    ("2027-03-05", ":"),
    ("2027-W09-5", ":"),
    ("2027-064", ":"),
    ("20270305", ""),
    ("2027W095", ""),
    ("2027064", ""),
  )
  (clock, meant): (Text, Duration?) = each(
    ("", none),
    ("T", none),
    (" ", none),
    ("T00", 0h),
    ("t00{colon}00", 0h),
    (if colon.is_empty() { "T0930" } else { " 09:30" }, 9h + 30m),
    ("T09{colon}30{colon}15,5", 9h + 30m + 15500ms),
    ("T24{colon}00", 24h),
  )
  (words, ticket) =
    each((ana_asks.replace("2027-03-02T14:00", ""), 2), ("reschedule Ana 1 --back", 1))
  with_folder(() => {
    _ = run(ana_asks)
    before = read_file("tc/state.json")
    outcome = run("{words} '{date}{clock}'")
    if meant is some(time_of_day) {
      expect outcome.exit_code == 0
      expect saved_state().queue.requests[ticket].back == march(5, time_of_day)
    } else {
      expect outcome == unreadable_time and read_file("tc/state.json") == before
    }
  })
}

test "an address is refused if the helper would get over 8,000 characters" {
  // That's 22 characters, and 7,974 for the accents.
  asks = "request Bia https://e.org/f.pdf?q={"ç".repeat(1329)}"
  with_folder(() => {
    for rest in ["aaaaa", "ç".repeat(20_671)] {
      expect run("{asks}{rest} --back 2099-03-02T14:00") == refusal("that address is too long")
    }

    expect read_file("tc/state.json") is none
    expect run("{asks}aaaa#page=2 --back 2099-03-02T14:00")
      == CommandResult { stdout: "Ticket 1\n" }
  })
}

test "a longer address that's already queued stays" {
  var state = State {}
  _ = state.queue.request("Ana", samples.link("f.pdf?q={"a".repeat(8100)}"), march(2, 14h))
  with_folder(() => {
    write_file("tc/state.json", json.encode(state))
    expect run(bia_asks) == CommandResult { stdout: "Ticket 2\n" }
    expect run("list").stdout.contains("1       f.pdf")
    expect run("cancel Ana 1") == CommandResult {}
  })
}

test "a request for a file whose return was missed takes nobody's night, even with broken settings" {
  (allowance, joiner) = each(("1MB", "free hours, LATE"), ("10GB", "1.5 GB paid"))
  is_broken = each(false, true)
  with_folder(() => {
    promise_videos(allowance, [("2027-03-01T08:00", 1), ("2027-03-02T10:00", 2)])
    with_broken_settings(is_broken, () => {
      expect run(caio_joins) == CommandResult { stdout: "Ticket 3\n" }
    })

    expect listed_data()[1..] == ["free hours", joiner]
  })
}

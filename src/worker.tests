// These tests run the real main on a simulated machine, where it's 09:00 on 2027-03-01. The fake
// helper is a child process, and meters what it's asked for as the provider would.
import json
import server/scenarios {
  HostProcess, becomes_true, main_host, move_clock, power_loss, read_file, remove_file, run_command,
  start_command, wait, write_file,
}
import time
import ./main
import ./progress { Edition }
import ./samples { link, march }
import ./settings_file { Settings, settings_path, write_settings }
import ./state { State }

data Hosted { version: Text, text: Text }
data Asked { at: Moment, name: Text, offset: Int, length: Int, speed: Int }

type Servers { files: Map<Text, Hosted> = Map(), asked: List<Asked> = [], is_down: Bool = false }

shared port Web = Servers { publish, set_down, ask, history }

fn Servers.publish(edit self, name: Str, version: Str, text: Str) {
  @files[name] = Hosted { version, text }
}

fn Servers.set_down(edit self, is_down: Bool) { @is_down = is_down }
fn Servers.history(self) -> List<Asked> { @asked }

// Returns the helper's exit code and output.
fn Servers.ask(edit self, asked: Asked) -> (u8, Text) {
  @asked.push(asked)
  if @is_down { return (1, "") }
  Hosted { version, text } = @files.get(asked.name) else return (3, "")
  piece = text[min(asked.offset, text.size)..].first_bytes(asked.length)
  (0, "{text.size} {version}\n{piece}")
}

fn fake_helper() -> u8 {
  words = Env.args()
  [offset, length, speed] = words.filter_map(word => word.to_int()) else panic("three numbers")
  name = words[0].trim_prefix("https://a.br/")
  (code, output) = Web.ask(Asked { at: Clock.now(), name, offset, length, speed })
  _ = tasks.sleep(if name == "slow" { 1s * length } else { 200ms })
  io.write_stdout(output) catch _ { return 1 }
  code
}

with scenarios, Web = Servers {}

// A whole piece is 150 bytes.
const usual_settings = Settings {
  allowance: "100000",
  speed: "10",
  overhead: "5",
  free_from: "09:10",
  free_until: "10:00",
}

fn with_telecenter(allowance: Int = 100_000, zone: Str = "UTC", scene: fn()) {
  scenarios.run(
    main.main,
    autostart: false,
    settings: ["TZ={zone}"],
    files: [(settings_path, json.encode(Settings { ..usual_settings, allowance: "{allowance}" }))],
    other_programs: _ => fake_helper(),
    scene,
  )
}

fn start_worker() -> HostProcess { start_command("-f tc run --helper helper") }

fn run_worker_briefly() {
  worker = start_worker()
  wait(3s)
  worker.signal(:kill)
}

fn command(arguments: Str) -> Text {
  outcome = run_command("-f tc {arguments}")
  expect outcome.exit_code == 0
  outcome.stdout
}

fn request(name: Str, file: Str, back: Str) {
  _ = command("request {name} https://a.br/{file} --back 2027-03-01T{back}")
}

// Every line is different, so that a piece in the wrong place shows.
fn contents(letter: Str, size: Int) -> Text {
  List.filled_by(size, n => "{letter}{n}\n").join("").first_bytes(size)
}

fn arrives(file: Str, text: Str, patience: Duration = 3m) -> Bool {
  becomes_true(patience, () => read_file("tc/files/{file}") is not none)
    and read_file("tc/files/{file}") == text
}

fn paid_bytes() -> Int {
  Web.history().sum(asked => {
    clock = time.time_of_day(asked.at)
    if clock.hour == 9 and clock.minute >= 10 { 0 } else { asked.length + 5 }
  })
}

fn charged(day: Str) -> Int {
  saved = json.parse(read_file("tc/state.json") else panic("the request was saved"))
  saved.at("ledger").at("days").at(day).int()
}

fn wait_for_calls(count: Int) { expect becomes_true(2m, () => Web.history().size >= count) }

test "a form is fetched at once, and a video waits for the free hours" {
  with_telecenter(() => {
    Web.publish("video", "v1", contents("v", 1000))
    Web.publish("form", "v1", contents("f", 200))
    request("Ana", "video", "11:00")
    request("Bia", "form", "09:05")
    _ = start_worker()
    expect arrives("2-form", contents("f", 200), 1m)
    expect arrives("1-video", contents("v", 1000), 15m)
    expect paid_bytes() == 200 + 4 * 5  // Two lookups, and the form's two pieces.
  })
}

test "the free hours and the posted times are by the local clock" {
  // The worker starts at 06:20 in Brazil. That's 09:20 in UTC, which would be in the free hours.
  with_telecenter(zone: "<-03>3", () => {
    Web.publish("video", "v1", contents("v", 300))
    Web.publish("form", "v1", contents("f", 200))
    move_clock(20m)
    request("Ana", "video", "11:00")
    request("Bia", "form", "06:30")
    _ = start_worker()
    expect arrives("2-form", contents("f", 200), 1m)
    expect posts("Downloads at 2027-03-01 06:21") and posts("09:12  free hours")
    expect read_file("tc/list.txt") == command("list")
    expect Web.history().sum(asked => asked.length) == 200

    move_clock(2h + 50m)
    expect arrives("1-video", contents("v", 300))
    expect charged("2027-03-01") == 200 + 4 * 5
  })
}

test "a shared file is fetched once, and outlasts its first visitor's cancellation" {
  with_telecenter(() => {
    Web.publish("a", "v1", contents("a", 600))
    _ = start_worker()
    _ = tasks.all(() => request("Ana", "a", "09:05"), () => request("Ana", "a", "09:06"))
    wait_for_calls(3)
    _ = command("cancel Ana 1")
    expect arrives("1-a", contents("a", 600))
    expect Web.history().sum(asked => asked.length) == 600
  })
}

test "a file that's joined or left pays for itself, and for no other, also after a restart" {
  is_joined = each(true, false)
  with_telecenter(() => {
    // These free hours bring in 1,080 bytes, and b books 30 more than it needs.
    write_settings(Settings { ..usual_settings, free_until: "09:15" })
    for file in ["a", "b"] { Web.publish(file, "v1", contents(file, 750)) }
    first = if is_joined { "2027-03-02T09:30" } else { "2027-03-01T09:08" }
    _ = command("request Ana https://a.br/a --back {first}")
    if not is_joined { request("Caio", "a", "09:30") }
    run_worker_briefly()
    request("Bia", "b", "09:30")
    run_worker_briefly()
    if is_joined { request("Caio", "a", "09:30") } else { _ = command("cancel Ana 1") }
    power_loss()
    _ = start_worker()
    expect arrives("1-a", contents("a", 750), 15m)
    expect arrives(if is_joined { "2-b" } else { "3-b" }, contents("b", 750))
    by_day = Web.history().filter(asked => asked.at < march(1, 9h + 10m) and asked.length > 0)
    expect by_day.all(asked => asked.name == "a") and by_day.sum(asked => asked.length) == 450
  })
}

test "the last cancellation stops a download, and removes its pieces" {
  with_telecenter(() => {
    Web.publish("a", "v1", contents("a", 600))
    request("Ana", "a", "09:05")
    _ = start_worker()
    wait_for_calls(3)
    expect read_file("tc/parts/1") is not none
    _ = command("cancel Ana 1")
    wait(1m)
    expect Web.history().size == 3 and read_file("tc/parts/1") is none
  })
}

test "a file that changes halfway is fetched again from the start" {
  with_telecenter(() => {
    Web.publish("a", "v1", contents("a", 600))
    request("Ana", "a", "09:05")
    _ = start_worker()
    wait_for_calls(3)
    newer = contents("b", each(600, 100, 700, 300, 0))
    Web.publish("a", "v2", newer)
    expect arrives("1-a", newer)
  })
}

test "pieces that someone removed are fetched again" {
  with_telecenter(() => {
    Web.publish("a", "v1", contents("a", 600))
    request("Ana", "a", "09:05")
    _ = start_worker()
    wait_for_calls(3)
    wait(2s)
    remove_file("tc/parts/1")
    expect arrives("1-a", contents("a", 600))
  })
}

test "failed pieces count against the allowance, and the file is finished for free" {
  with_telecenter(allowance: 400, () => {
    Web.publish("a", "v1", contents("a", 300))
    request("Ana", "a", "09:07")
    _ = start_worker()
    wait_for_calls(2)
    Web.set_down(true)
    wait_for_calls(3)
    Web.set_down(false)
    expect arrives("1-a", contents("a", 300), 15m)
    expect paid_bytes() == 5 + 155 + 155
  })
}

test "correcting the day of renewal doesn't bring a second allowance" {
  with_telecenter(allowance: 400, () => {
    for file in ["a", "b"] {
      Web.publish(file, "v1", contents(file, 300))
      request("Ana", file, "09:07")
    }

    _ = start_worker()
    expect arrives("1-a", contents("a", 300))
    write_settings(Settings { ..usual_settings, allowance: "400", renews_on: 15 })
    wait(2m)
    expect paid_bytes() == 300 + 4 * 5  // Two lookups, and the first file's two pieces.
    expect command("list").contains("this month: 80 B of 400 B")
  })
}

test "pieces from a slow server shrink until they arrive, and stay small" {
  with_telecenter(() => {
    Web.publish("slow", "v1", contents("a", 152))
    request("Ana", "slow", "09:09")
    _ = start_worker()
    expect arrives("1-slow", contents("a", 152), 7m)
    expect Web.history().map(asked => asked.length) == [0, 150, 75, 38, 38, 38, 38]
  })
}

test "a call is stopped on time, even if the machine sleeps or its clock goes back" {
  with_telecenter(() => {
    (jump, limit) = each((2m, 2s), (-1h, 61s))
    Web.publish("slow", "v1", contents("a", 150))
    request("Ana", "slow", "09:09")
    worker = start_worker()
    wait_for_calls(2)
    move_clock(jump)
    expect becomes_true(limit, () => worker.stderr().contains("it took too long"))
  })
}

test "a piece that can't be stored is charged, and isn't fetched again at once" {
  with_telecenter(() => {
    Web.publish("a", "v1", contents("a", 600))
    request("Ana", "a", "09:07")
    _ = start_worker()
    wait_for_calls(2)
    wait(1s)
    remove_file("tc/parts/1")
    write_file("tc/parts/1/in-the-way", "")
    wait(90s)
    expect Web.history().map(asked => asked.length) == [0, 150, 150, 75]
    expect charged("2027-03-01") == paid_bytes()
  })
}

test "a file that can't be moved to files/ doesn't stop the next" {
  with_telecenter(() => {
    for file in ["a", "b"] {
      Web.publish(file, "v1", "form")
      request("Ana", file, "09:07")
    }

    write_file("tc/files/1-a/in-the-way", "")
    _ = start_worker()
    expect arrives("2-b", "form")
  })
}

test "lasting trouble with any one name holds up no other file, and none once it's put right" {
  blocked = each("files/1-a", "parts/1", "parts/9", "list.txt")
  text = each("", "form")
  with_telecenter(() => {
    Web.publish("a", "v1", text)
    Web.publish("b", "v1", contents("b", 300))
    for file in ["a", "b"] { request("Ana", file, "09:07") }
    write_file("tc/{blocked}/in-the-way", "")
    _ = start_worker()
    expect arrives("2-b", contents("b", 300), 1m)
    remove_file("tc/{blocked}/in-the-way")
    main_host().edit_disk(disk => disk.folders.retain((name, _) => not name.ends_with(blocked)))
    expect arrives("1-a", text) and posts("files/1-a") and posts("files/2-b")
  })
}

// Lets the video of the first tickets fill the disk. The ticket after those waits for a form.
fn fill_disk(tickets: Int, free_bytes: Int = 9000) -> HostProcess {
  write_settings(Settings { ..usual_settings, speed: "400" })
  Web.publish("video", "v1", contents("v", 18_000))
  Web.publish("form", "v1", "form")
  for _ in 0..tickets { request("Ana", "video", "09:05") }
  request("Bia", "form", "09:07")
  main_host().edit_disk(disk => { disk.free_bytes = free_bytes })
  worker = start_worker()
  expect becomes_true(1m, () => worker.stderr().contains("can't go on for now"))
  worker
}

test "a download that has filled the disk can be canceled, and the others go on" {
  with_telecenter(() => {
    _ = fill_disk(1)
    _ = command("cancel Ana 1")
    expect read_file("tc/parts/1") is none
    request("Caio", "form", "09:07")
    expect arrives("2-form", "form") and posts("3       files/2-form")
  })
}

type Meanwhile = worker_runs | worker_is_stopped | power_fails

test "each visitor can cancel on a full disk, and the pieces stay until the last one has" {
  (tickets, meanwhile) = (each(1, 3), each(Meanwhile.all))

  // The disk fills in the middle of a piece, or when a whole piece is to be put on record.
  (free_bytes, is_midway) = each((10_000, true), (7300, false))
  with_telecenter(() => {
    worker = fill_disk(tickets, free_bytes)
    expect worker.stderr().contains("can't store a piece") == is_midway
    main_host().edit_disk(disk => { disk.free_bytes = 0 })
    if meanwhile is not :worker_runs { worker.signal(:kill) }
    for ticket in 1..=tickets {
      expect read_file("tc/parts/1")?.starts_with(contents("v", 6000)) == true
      expect run_command("-f tc cancel Bia {ticket}").exit_code == 1
      _ = command("cancel Ana {ticket}")
      if meanwhile is :power_fails { power_loss() }
      wait(31s)
      expect command("list").count("video") == tickets - ticket
      expect run_command("-f tc cancel Ana {ticket}").stderr.contains("no ticket")
    }

    expect read_file("tc/parts/1") is none
    request("Caio", "form", "09:07")
    if meanwhile is not :worker_runs { _ = start_worker() }
    expect arrives("{tickets + 1}-form", "form")
  })
}

test "a cancellation on a full disk that's cut off leaves no ticket without its pieces" {
  with_telecenter(() => {
    fill_disk(1).signal(:kill)
    outcome = simulate(only: [:crash, :power_loss], () => run_command("-f tc cancel Ana 1"))
    if command("list").contains("video") {
      expect outcome.exit_code != 0 and read_file("tc/parts/1") is not none
      _ = command("cancel Ana 1")
    }

    _ = start_worker()
    expect arrives("2-form", "form") and read_file("tc/canceled-1") is none
  })
}

test "two visitors can cancel at once on a full disk" {
  with_telecenter(() => {
    _ = fill_disk(2)
    _ = simulate(
      only: [],
      () => tasks.all(() => command("cancel Ana 1"), () => command("cancel Ana 2")),
    )
    expect read_file("tc/parts/1") is none and arrives("3-form", "form")
  })
}

test "a power cut costs no more than one piece" {
  with_telecenter(() => {
    Web.publish("a", "v1", contents("a", 600))
    request("Ana", "a", "09:05")
    _ = start_worker()
    wait_for_calls(3)
    wait(each(0s, 5s))
    power_loss()
    _ = start_worker()
    expect arrives("1-a", contents("a", 600))
    expect Web.history().sum(asked => asked.length) <= 600 + 150
  })
}

// Leaves the folder as it is once the last piece is on record, with the bytes at `path`.
fn stop_before_delivery(path: Str, text: Str) {
  Web.publish("a", "v1", "form")
  var state = State {}
  id = state.queue.request("Ana", link("a"), march(1, 9h + 5m))
  whole = Piece { edition: Edition { size: 4, version: "v1" }, offset: 0, bytes: "form" }
  state.queue.advance(id, (edit progress) => progress.add(whole, march(1, 9h)))
  write_file("tc/state.json", json.encode(state))
  write_file(path, text)
}

test "a file that was moved to files/ just before a power cut isn't fetched again" {
  with_telecenter(() => {
    stop_before_delivery("tc/files/1-a", "form")
    _ = start_worker()
    expect posts("files/1-a") and Web.history().is_empty()
  })
}

test "a whole file that's lost or cut short before it's delivered is fetched again" {
  with_telecenter(() => {
    stop_before_delivery(each("tc/parts/1", "tc/files/1-a", "tc/elsewhere"), "fo")
    _ = start_worker()
    expect posts("files/1-a") and read_file("tc/files/1-a") == "form"
  })
}

test "whatever interrupts a delivery, the file then outlasts a power cut" {
  with_telecenter(() => {
    stop_before_delivery("tc/parts/1", "form")
    worker = simulate(() => {
      started = start_worker()
      wait(1s)
      started
    })

    worker.signal(:kill)
    _ = start_worker()
    expect posts("files/1-a")
    power_loss()
    expect read_file("tc/files/1-a") == "form" and Web.history().is_empty()
  })
}

test "a kill or a power cut at any moment of the last piece costs no more than that piece" {
  with_telecenter(() => {
    Web.publish("a", "v1", contents("a", 310))
    request("Ana", "a", "09:07")
    worker = start_worker()
    wait(29s)
    simulate(only: [:crash, :power_loss], () => wait(3s))
    worker.signal(:kill)
    _ = start_worker()
    expect arrives("1-a", contents("a", 310)) and posts("files/1-a")
    expect Web.history().sum(asked => asked.length) <= 310 + 10
  })
}

test "the worker slows down for a busy room, even with a helper that doesn't" {
  with_telecenter(() => {
    Web.publish("a", "v1", contents("a", 900))
    request("Ana", "a", "09:09")
    _ = start_worker()
    wait_for_calls(2)
    _ = command("room 8 --for 2m")
    wait(2m)
    while_busy = copy Web.history()[2..]
    expect while_busy.all(asked => asked.speed == 2)
    expect 0 < while_busy.sum(asked => asked.length) <= 2 * 120
    for at in 1..while_busy.size { expect while_busy[at].at - while_busy[at - 1].at >= 15s }
    expect arrives("1-a", contents("a", 900))
    expect Web.history().last()?.speed == 10
  })
}

test "a busy speed that the operator sets is used without a restart, up to the line's speed" {
  with_telecenter(() => {
    (setting, speed) = each((1, 1), (6, 6), (99, 10))
    Web.publish("a", "v1", contents("a", 900))
    request("Ana", "a", "09:09")
    _ = start_worker()
    wait_for_calls(2)
    write_settings(Settings { ..usual_settings, busy_speed: "{setting}" })
    _ = command("room 8 --for 1m")
    wait(50s)
    expect Web.history()[2..].map(asked => (asked.speed, asked.length))
      == List.filled(3, (speed, 15 * speed))
  })
}

fn posts(text: Str) -> Bool {
  becomes_true(1m, () => (read_file("tc/list.txt") else "").contains(text))
}

test "the posted list follows the downloads, and names nobody" {
  with_telecenter(() => {
    Web.publish("a", "v1", contents("a", 300))
    request("Ana", "a", "09:05")
    request("Ana", "typo", "09:05")
    _ = start_worker()
    expect posts("50%") and posts("files/1-a") and posts("not found")
    expect read_file("tc/list.txt") == command("list")
    expect not command("list").contains("Ana")
  })
}

test "a finished file is shared for as long as it's there" {
  with_telecenter(() => {
    Web.publish("a", "v1", "form")
    request("Ana", "a", "09:05")
    _ = start_worker()
    expect posts("files/1-a")
    request("Bia", "a", "09:05")
    expect posts("2       files/1-a") and Web.history().size == 2

    remove_file("tc/files/1-a")
    expect posts("removed from files/")
    request("Caio", "a", "09:05")
    expect arrives("3-a", "form")
  })
}

test "a file that was removed while the worker was stopped is fetched again for a new visitor" {
  with_telecenter(() => {
    Web.publish("a", "v1", "form")
    request("Ana", "a", "09:05")
    worker = start_worker()
    expect posts("files/1-a")
    worker.signal(:kill)
    remove_file("tc/files/1-a")
    request("Bia", "a", "09:05")
    _ = start_worker()
    expect arrives("2-a", "form")
  })
}

test "a form that was filled in stays with its ticket, and later visitors share a new one" {
  with_telecenter(() => {
    Web.publish("a", "v1", "Name: ___")
    request("Ana", "a", "09:05")
    _ = start_worker()
    expect posts("files/1-a")
    write_file("tc/files/1-a", "Name: Ana")
    for name in ["Bia", "Caio"] { request(name, "a", "09:05") }
    expect arrives("2-a", "Name: ___") and posts("2       files/2-a")
    request("Davi", "a", "09:05")
    expect posts("3       files/2-a") and posts("4       files/2-a")
    expect posts("1       files/1-a") and read_file("tc/files/1-a") == "Name: Ana"
  })
}

// The file that the list gives for this ticket.
fn collect(ticket: Str) -> Text? {
  row = command("list").lines().filter(line => line.starts_with("{ticket} ")).join("")
  read_file("tc/{row.words().get(1) else ""}")
}

type Edit = untouched | same_size | longer | longer_at_same_time | by_a_slow_clock | made_a_folder

fn make_edit(kind: Edit, path: Str) {
  match kind {
    :untouched => {}
    :same_size => write_file(path, "Ana!")
    :longer => write_file(path, "form of Ana")
    :longer_at_same_time => main_host().edit_disk(disk => disk.files[path].push('!'))
    :by_a_slow_clock => {
      move_clock(-1h)
      write_file(path, "Ana!")
      move_clock(1h)
    }
    :made_a_folder => {
      remove_file(path)
      write_file("{path}/Ana", "")
    }
  }
}

test "however and whenever a file is edited, a new request gets the server's bytes" {
  (kind, is_recorded, runs_first) = (each(Edit.all), each(true, false), each(true, false))
  with_telecenter(() => {
    // The power may fail between a file's move to files/ and the record of that.
    stop_before_delivery(if is_recorded { "tc/parts/1" } else { "tc/files/1-a" }, "form")
    if is_recorded { run_worker_briefly() }
    make_edit(kind, "tc/files/1-a")
    edited = read_file("tc/files/1-a")
    if runs_first { run_worker_briefly() }
    request("Bia", "a", "09:05")
    run_worker_briefly()
    expect collect("2") == "form"
    if is_recorded {
      expect collect("1") == edited and Web.history().is_empty() == (kind is :untouched)
    }
  })
}

type Errand = ask | take_away | cancel_first | let_worker_run

test "whatever became of a file before, a new request for it is served" {
  errands = [each(Errand.all), each(Errand.all), each(Errand.all)]
  with_telecenter(() => {
    Web.publish("a", "v1", "form")
    request("Ana", "a", "09:05")
    _ = start_worker()
    wait(1s)
    for errand in errands {
      match errand {
        :ask => request("Ana", "a", "09:05")
        :take_away => for id in 1..=3 {
          if read_file("tc/files/{id}-a") is not none { remove_file("tc/files/{id}-a") }
        }
        :cancel_first => _ = run_command("-f tc cancel Ana 1")
        :let_worker_run => wait(6s)
      }
    }

    ticket = command("request Bia https://a.br/a --back 2027-03-01T09:05")
      .words()
      .map(word => Text(word))[1]
    wait(6s)
    expect collect(ticket) == "form"
  })
}

test "the worker clears a ticket after a week, and keeps its file" {
  with_telecenter(() => {
    Web.publish("a", "v1", "form")
    request("Ana", "a", "09:05")
    _ = start_worker()
    expect posts("files/1-a")
    move_clock(24h * 7 + 10m)
    expect becomes_true(1m, () => not command("list").contains("files/1-a"))
    expect read_file("tc/files/1-a") == "form"
  })
}

test "an empty file is delivered" {
  with_telecenter(() => {
    Web.publish("a", "v1", "")
    request("Ana", "a", "09:05")
    _ = start_worker()
    expect arrives("1-a", "")
  })
}

test "a second worker, or one with bad settings, doesn't start" {
  with_telecenter(() => {
    first = start_worker()
    wait(1s)
    expect start_worker().wait_for_exit(1s) == 1
    first.signal(:term)
    wait(1s)
    write_file(settings_path, "[]")
    expect start_worker().wait_for_exit(1s) == 1
  })
}

test "whatever fails, the allowance holds and the file is one version" {
  with_telecenter(allowance: 700, () => {
    Web.publish("a", "v1", contents("a", 200))
    request("Ana", "a", "09:07")
    worker = simulate(() => {
      started = start_worker()
      wait(10s)
      Web.publish("a", "v2", contents("b", 200))
      wait(30s)
      started
    })

    worker.signal(:kill)
    power_loss()
    _ = start_worker()
    expect arrives("1-a", contents("b", 200), 30m)
    expect paid_bytes() <= 700

    // The ledger has every byte that the provider counted.
    expect charged("2027-03-01") >= paid_bytes()
  })
}

test "visitors can ask and cancel while the worker stores a piece" {
  with_telecenter(() => {
    Web.publish("a", "v1", contents("a", 300))
    for name in ["Ana", "Bia"] { request(name, "a", "09:07") }
    _ = simulate(
      only: [],
      () => tasks.all(
        () => {
          _ = start_worker()
          wait(1s)
        },
        () => command("cancel Ana 1"),
        () => request("Caio", "a", "09:08"),
      ),
    )

    expect arrives("1-a", contents("a", 300))
    expect posts("2       files/1-a") and posts("3       files/1-a")
    expect Web.history().sum(asked => asked.length) == 300
  })
}

test "whatever fails, no visitor passes their limit and no large file uses the reserve" {
  limited = each(
    Settings { ..usual_settings, visitor_limit: "400" },
    Settings { ..usual_settings, reserve: "99600" },
  )
  with_telecenter(() => {
    write_settings(Settings { ..limited, small_file: "100" })
    Web.publish("a", "v1", contents("a", 300))
    request("Ana", "a", "09:07")
    worker = simulate(() => {
      started = start_worker()
      wait(2s)
      started
    })

    worker.signal(:kill)
    power_loss()
    _ = start_worker()
    expect arrives("1-a", contents("a", 300), 30m)
    by_day = Web.history().filter(asked => asked.at < march(1, 9h + 10m) and asked.length > 0)
    ledger = json.decode_saved<State>(read_file("tc/state.json") else "").ledger
    recorded = ledger.account("ana").charges.values().sum(bytes => Int(bytes))
    expect by_day.sum(asked => asked.length + 5) <= recorded <= 400
  })
}

test "visitors and the attendant can act at once while a piece is on its way, and it keeps its room" {
  with_telecenter(allowance: 80, () => {
    write_settings(Settings {
      ..usual_settings,
      allowance: "80",
      small_file: "10",
      visitor_limit: "55",
    })

    for (file, size) in [("slow", 50), ("b", 11)] { Web.publish(file, "v1", contents(file, size)) }
    request("Ana", "slow", "09:06")
    request("Bia", "b", "09:07")
    _ = start_worker()
    wait_for_calls(3)
    _ = tasks.all(
      () => request("Caio", "slow", "09:07"),
      () => command("grant Bia 100"),
      () => command("usage"),
    )

    expect command("list").count("50 B paid\n") == 2
    expect arrives("1-slow", contents("slow", 50))
    expect command("usage").ends_with("lookups: 10 B\nAna: 55 B of 55 B\nBia: 0 B of 155 B\n")
  })
}

test "a rescheduled ticket whose download has ended stays for a week, and nothing is fetched again" {
  exists = each(true, false)
  with_telecenter(() => {
    if exists { Web.publish("a", "v1", "form") }
    row = if exists { "files/1-a" } else { "not found" }
    request("Ana", "a", "09:05")
    _ = start_worker()
    expect posts(row)
    calls = Web.history().size
    move_clock(24h)
    _ = command("reschedule Ana 1 --back 2027-03-04T09:05")
    move_clock(24h * 9)
    wait(1m)
    expect command("list").contains(row)
    move_clock(5m)
    expect becomes_true(1m, () => not command("list").contains(row))
    expect Web.history().size == calls
  })
}

test "a running worker stops paying for a later return, and goes on for an earlier one" {
  with_telecenter(() => {
    Web.publish("a", "v1", contents("a", 600))
    request("Ana", "a", "09:07")
    _ = start_worker()
    wait_for_calls(3)
    _ = command("reschedule Ana 1 --back 2027-03-01T11:00")
    wait(1m)
    expect Web.history().size == 3 and read_file("tc/parts/1") == contents("a", 300)
    _ = command("reschedule Ana 1 --back 2027-03-01T09:05")
    expect arrives("1-a", contents("a", 600), 1m)
    expect Web.history().sum(asked => asked.length) == 600
  })
}

test "two visitors can reschedule while the worker stores a piece" {
  with_telecenter(() => {
    Web.publish("a", "v1", contents("a", 300))
    for name in ["Ana", "Bia"] { request(name, "a", "09:07") }
    _ = simulate(
      only: [],
      () => tasks.all(
        () => {
          _ = start_worker()
          wait(1s)
        },
        () => command("reschedule Ana 1 --back 2027-03-01T11:00"),
        () => command("reschedule Bia 2 --back 2027-03-01T09:06"),
      ),
    )

    expect arrives("1-a", contents("a", 300))
    expect Web.history().sum(asked => asked.length) == 300
    power_loss()
    queue = json.decode_saved<State>(read_file("tc/state.json") else "").queue
    expect queue.requests.values().map(request => request.back)
      == [march(1, 11h), march(1, 9h + 6m)]
  })
}

test "a file that fills the night has it, though the worker is asleep as it begins" {
  // These free hours bring in 1,080 bytes, so one file pays for 20 and the other just fits.
  (size, offset) = (each(1100, 1080), each(0s, 2s, 4s))
  with_telecenter(() => {
    write_settings(Settings {
      ..usual_settings,
      free_until: "09:15",
      small_file: "100",
      visitor_limit: "100",
    })

    Web.publish("a", "v1", contents("a", size))
    Web.publish("b", "v1", contents("b", 600))
    move_clock(7m + offset)
    request("Ana", "a", "09:15")
    request("Bia", "b", "09:15")
    _ = start_worker()
    expect arrives("1-a", contents("a", size), 7m)
    by_day = Web.history().filter(asked => asked.at < march(1, 9h + 10m))
    expect by_day.sum(asked => asked.length) == size - 1080
  })
}

test "a download goes on for its joiner if the payer leaves during a last piece that's lost" {
  leaves = each("cancel Ana 1", "reschedule Ana 1 --back 2027-03-04T09:05")
  is_killed = each(true, false)
  with_telecenter(() => {
    write_settings(Settings { ..usual_settings, small_file: "10", visitor_limit: "10" })
    Web.publish("a", "v1", contents("a", 280))
    _ = command("grant Ana 1000")
    request("Ana", "a", "09:06")
    request("Bia", "a", "09:07")
    worker = start_worker()
    wait_for_calls(2)
    Web.set_down(true)
    while Web.history().size < 3 { wait(50ms) }
    Web.set_down(false)
    if is_killed { worker.signal(:kill) }
    _ = command(leaves)
    if is_killed { _ = start_worker() }
    expect arrives("1-a", contents("a", 280))
    expect command("usage").contains("Ana: ") and not command("usage").contains("Bia: ")
  })
}

// Runs the supplied helper, as `HELPER URL OFFSET LENGTH SPEED`. README.md has its contract.
import clock
import exec { any_argument }
import system
import tasks
import ./progress { Edition, Piece }
import ./schedule { Call }

pub type Reply = piece(Piece) | missing | failed(Text) | cannot_start(Text)

const missing_exit_code = 3
const max_header_bytes = 4096

// The output is a line with the file's size and version, and then exactly the bytes that were asked
// for, or as many of them as the file has.
fn parse(output: [u8], offset: Size, length: Size) -> Piece? {
  claim if result is some(piece) {
    piece.offset == offset and piece.bytes.size == min(length, max(piece.edition.size - offset, 0))
  }

  // The version is all the rest of the line, so two that differ anywhere are told apart.
  claim if result is some(piece) {
    header = output[..output.find_or_end('\n')]
    piece.edition.version.bytes == header[header.find_or_end(' ') + 1..]
      and piece.bytes == output[header.size + 1..]
  }

  (header, some(body)) = output.cut('\n') else return none
  (digits, some(version)) = (try header.utf8()).cut(' ') else return none
  size = try Size.of(try digits.parse_digits(10))
  if version.is_blank() or body.size != min(length, max(size - offset, 0)) { return none }
  Piece { edition: Edition { size, version }, offset, bytes: copy body }
}

pub fn fetch(program: system.Setting, call: Call) -> Reply {
  // Saving the charge may have been slow, and the machine may have slept.
  time_left = call.ends_by - Clock.now()
  if time_left <= 0s { return :failed("it couldn't start in time") }

  // In a tree, nothing that the helper starts can go on downloading after it, or after the worker.
  options = exec.Start { error: :inherit, group: :tree(0s), overrides: exec.any_environment() }
  outcome = tasks.cancel_when(
    () => exec.run(
      "{program} {any_argument(Text(call.link))} {call.offset} {call.length} {call.speed}",
      options,
      timeout: time_left,
      max_output_bytes: call.length + max_header_bytes,
      stop: exec.StopOptions { grace: 0s },
    ) catch e {
      e.result
    },
    () => { _ = clock.sleep_until(call.ends_by, check_every: 1s) },
  )

  match outcome.status {
    :exited(0) => {
      output = outcome.output_if_ok() else return :failed("it left a process running")
      :piece(parse(output, call.offset, call.length) else return :failed("its output is wrong"))
    }
    :exited(code) => if code == missing_exit_code { :missing } else { :failed("exit code {code}") }
    :killed(signal) => :failed("it was killed by signal {signal}")
    :timed_out | :canceled => :failed("it took too long")
    :too_large => :failed("it sent more than was asked for")
    :needs_terminal => :failed("it needed the terminal")
    :not_runnable => :cannot_start("it isn't a program")
    :failed(:too_large) if call.link.is_too_long() => :failed("the address is too long")
    :failed(e) => :cannot_start("{e}")
  }
}

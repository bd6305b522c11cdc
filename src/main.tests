// These tests run the real main on a simulated machine. They cover the command line, reading the
// list and the exit codes. Those in end_to_end/ do the same for the rules of a report and a plan.
import tasks
import server/scenarios { CommandResult, read_file, run_command, start_command, write_file }

const hillside: Str = embed "../examples/hillside.txt"
const hillside_report: Str = embed "../examples/hillside.report"

const sound = """
  generator g volts=120 ohms=0.2
  wire w ohms-per-km=1 amps=40
  pole p from=g metres=100 wire=w phases=ABC fuse=20
  house Ana pole=p phase=A watts=600
  house Ben pole=p phase=B watts=600
  house Cai pole=p phase=C watts=600
  """

pub fn with_tool(scene: fn()) {
  scenarios.run(main, autostart: false, files: [("hillside.txt", hillside)], scene)
}

// Checks the whole output for a list in a file, and that the file is left as it was.
pub fn expect_output(options: Str, input: Str, exit_code: u8, stdout: Str) {
  with_tool(() => {
    write_file("v.txt", input)
    expect run_command("{options} v.txt") == CommandResult { exit_code, stdout }
    expect read_file("v.txt") == input
  })
}

test "a network with findings exits with 1" with scenarios {
  with_tool(() => {
    expect run_command("hillside.txt") == CommandResult { exit_code: 1, stdout: hillside_report }
  })
}

test "a sound network exits with 0" with scenarios {
  stdout = """
    g: 120 V, 1 pole, 3 houses
    Evening load: 600 W on A, 600 W on B, 600 W on C
    Limits: at least 112.8 V at a house, a fault of 3 times the fuse,
      each phase's load within 20% of the average, phases within 6 V at a pole

    No findings.

    """
  with_tool(() => {
    expect run_command("-", input: sound) == CommandResult { stdout }
  })
}

// The spur's 5 A leaves the neutral carrying 5 A too, which raises B and C by a quarter of a volt.
test "--spans adds a row for each span" with scenarios {
  input = "{sound}\npole q from=p metres=100 wire=w phases=A\nhouse Dee pole=q phase=A watts=600"
  rows = """
    Span     Load A  Load B  Load C  Volts A  Volts B  Volts C    Fault
    g -> p  1,200 W   600 W   600 W  118.5 V  119.7 V  119.7 V  300.0 A
    p -> q    600 W       -       -  117.5 V        -        -  200.0 A
    """
  with_tool(() => {
    without = run_command("-", input: input).stdout
    expect run_command("--spans -", input: input)
      == CommandResult { exit_code: 1, stdout: without.replace("\n1. ", "\n{rows}\n\n1. ") }
  })
}

test "a list on standard input may have comments, CR LF, small letters and any order"
    with scenarios {
  lines = """
    # The far end comes first.
    house Ana  Quispe pole=p phase=a watts=2000  # a note
    pole p from=g metres=30000 wire=w phases=a fuse=10

    limits drop=7.5% fault=100
    wire w ohms-per-km=1 amps=40
    generator g volts=200 ohms=0.1

    """
  stdout = """
    g: 200 V, 1 pole, 1 house
    Evening load: 2,000 W on A, 0 W on B, 0 W on C
    Limits: at least 185 V at a house, a fault of 100 times the fuse,
      each phase's load within 20% of the average, phases within 10 V at a pole

    1. Fuse too large to notice a far fault: 10 A on g -> p
       A fault at p draws 3.3 A, and this fuse needs 1000 A. It would miss a fault at 1 pole.
       Most resistance: g -> p (30000 m of w), with 60.000 ohms of 60.100 ohms.
       No fuse of 0.1 A or more would notice that fault.

    2. 1 dim house, losing most in g -> p (30000 m of w)
       Ana Quispe (pole p, phase A) gets no voltage, losing 600.0 V of 600.0 V in that span.

    3. Uneven load at the generator
       One phase is 200.0% from the average.
       Phase A carries 2,000 W, and phase B carries 0 W.

    3 findings.

    """
  with_tool(() => {
    expect run_command("-", input: lines.replace("\n", "\r\n"))
      == CommandResult { exit_code: 1, stdout }
  })
}

test "a bad command line exits with 2, and --help with 0" with scenarios {
  with_tool(() => {
    expect run_command("--span hillside.txt").exit_code == 2
    expect run_command("hillside.txt hillside.txt").exit_code == 2
    help = run_command("--help")
    expect help.exit_code == 0 and help.stdout.starts_with("usage: dimlights")
    expect help.stdout.contains("house Grain Mill pole=p1 phase=ABC watts=6000\n")
  })
}

test "the number of moves is a whole number from 1 to 1000" with scenarios {
  count = each("0", "1001", "-1", "1.5", "few", "")
  with_tool(() => {
    result = run_command("hillside.txt --moves {count}")
    expect (result.exit_code, result.stdout) == (2, "")
  })
}

test "a list that can't be read exits with 2" with scenarios {
  with_tool(() => {
    expect run_command("x")
      == CommandResult { exit_code: 2, stderr: "dimlights: \"x\": no such file or folder\n" }
    write_file("latin1", [u8(0xf1)])
    expect run_command("latin1")
      == CommandResult { exit_code: 2, stderr: "dimlights: the list isn't UTF-8 text\n" }
    expect run_command("").exit_code == 2
  })
}

test "a list with mistakes gets no verdict" with scenarios {
  input = hillside.replace("ridge2 phase=A", "ridge2 phase=B")
  stderr = """
    dimlights: line 20: house Rosa Condori needs phase B, but pole ridge2 has only A
    dimlights: line 21: house Juan Huanca needs phase B, but pole ridge2 has only A

    """
  with_tool(() => {
    expect run_command("-", input: input) == CommandResult { exit_code: 2, stderr }
    expect run_command("-", input: "")
      == CommandResult { exit_code: 2, stderr: "dimlights: the list has no generator\n" }
  })
}

test "a house that may or may not be fixed gets no plan" with scenarios {
  input = """
    generator g volts=200 ohms=0.1
    wire w ohms-per-km=1 amps=100
    pole p1 from=g metres=100 wire=w phases=ABC fuse=20
    house Ana pole=p1 phase=A watts=1000 fixed=maybe
    house Ben pole=p1 phase=A watts=200
    house Cruz pole=p1 phase=B watts=1000
    house Dora pole=p1 phase=C watts=800
    """
  stderr = "dimlights: line 4: fixed=maybe should be yes or no\n"
  with_tool(() => {
    expect run_command("--moves 5 -", input: input) == CommandResult { exit_code: 2, stderr }
  })
}

test "a report that's lost exits with 3" with scenarios {
  with_tool(() => {
    process = start_command("hillside.txt")
    process.close_output()
    expect process.wait_for_exit(1m) == 3
  })
}

fn findings_or_mistakes(text: Str) -> Int {
  listed = read_listing(text) catch refused { return refused.mistakes.size }
  all_findings(listed.network, listed.limits).size
}

test "a damaged list doesn't crash or hang the checker" (position: u16, new_byte: u8?) {
  var input = copy hillside.bytes
  index = Int(position) % input.size
  if new_byte is some(byte) { input[index] = byte } else { input.truncate(index) }
  _ = tasks.isolated(
    limits: tasks.Limits { cpu: :total(1s), memory: 1 << 28 },
    () => findings_or_mistakes(input.utf8_lossy()),
  )
}

// The command: reads the list, checks the network and prints the report.
import cli
import error
import io
import ./findings { all_findings }
import ./listing { read_listing }
import ./plans { plan_moves }
import ./problems { is_sound }
import ./report

type MoveCount = Int where 1 <= it <= 1000

// Checks a village power network for low voltage, uneven phases and badly sized fuses.
//
// FILE has lines like these, in any order. Use - for standard input.
//
//   generator hydro volts=230 ohms=0.3
//   wire al25 ohms-per-km=1.2 amps=90
//   pole p1 from=hydro metres=250 wire=al25 phases=ABC fuse=63
//   house Ana Quispe pole=p1 phase=A watts=450
//   house Clinic pole=p1 phase=B watts=1200 fixed=yes
//   house Grain Mill pole=p1 phase=ABC watts=6000
//   limits drop=6 fault=3 imbalance=20 gap=5
//
// Exits with 0 if all is well, 1 if there are findings, 2 if the list can't be used, and 3 if the
// report couldn't be written.
data Options {
  file: cli.FileOrDash,
  spans: Bool,        // also print each span's load, voltage and fault current
  moves: MoveCount?,  // also plan at most N moves of houses or branches to another phase
}

Options is cli.Cli { file as "FILE" }

fn read_input(file: cli.FileOrDash) -> Text {
  claim if succeeds {
    any io.Reader.read_all(_, _) returned bytes { result.bytes == bytes }
  }

  bytes = io.reader_or_stdin(file.path()).read_all()
  bytes.into_text() else fail error.other("the list isn't UTF-8 text")
}

fn main() -> u8 {
  // 0 means that the village as listed is sound, and 1 that it isn't. Either way, the output ends
  // with its findings, unless a plan follows. --help doesn't get this far, since `cli.read` ends
  // the program.
  claim if result <= 1 {
    any read_listing(_) returned listed {
      (result == 0) == is_sound(listed.network, listed.limits)
        and io.printed() is some(out)
        and (plan_moves called
          or out.ends_with(report.verdict(all_findings(listed.network, listed.limits))))
    }
  }

  // With or without a plan, the output begins with the whole report on the village as listed.
  claim if result <= 1 {
    any report.full_report(network, limits, findings, _) returned usual {
      (any read_listing(_) returned listed {
        listed.network == network and listed.limits == limits
      })
        and findings == all_findings(network, limits)
        and io.printed() is some(out)
        and out.starts_with(usual)
    }
  }

  // A plan is made only if it's asked for, and for the village as listed.
  claim before plan_moves(network, limits, most) {
    (any read_listing(_) returned listed { listed.network == network and listed.limits == limits })
      and any cli.read<Options>(_) returned options { options.moves == most }
  }

  // If it has moves, the output ends with the findings of the village that they leave.
  claim if result <= 1 {
    every plan_moves(_, limits, _) returned plan {
      plan.steps.is_empty()
        or (io.printed() is some(out)
          and out.ends_with(report.verdict(all_findings(plan.after, limits))))
    }
  }

  // A list that's accepted gets its verdict, unless that can't be written.
  claim read_listing never returned _ or result <= 1 or (result == 3 and io.write_stdout failed _)

  // What's checked is all of the text that was read.
  claim before read_listing(text) {
    any read_input(_) returned input { input == text }
  }

  // A list with a mistake gets no verdict. 2 means that, a bad command line or a failed read.
  claim before io.write_stdout(_) { read_listing returned _ }
  claim (result == 2)
    == (cli.read<Options> failed _ or read_input failed _ or read_listing failed _)
  claim never uses Console except [cli.read, cli.report, io.write_stdout]

  options = cli.read<Options>("dimlights") catch e {
    _ = cli.report(e)
    return 2
  }

  text = read_input(options.file) catch e { return io.report(2, "dimlights: {e}") }
  listed = read_listing(text) catch refused {
    for mistake in refused.mistakes {
      place = if mistake.line is some(line) { "line {line}: " } else { "" }
      io.print_error("dimlights: {place}{mistake.message}")
    }

    return 2
  }

  findings = all_findings(listed.network, listed.limits)
  var output = report.full_report(listed.network, listed.limits, findings, options.spans)
  if options.moves is some(most) {
    plan = plan_moves(listed.network, listed.limits, most)
    output.add("\n{report.advice(plan, listed.limits, options.spans)}")
  }

  io.write_stdout(output) catch e {
    return io.report(3, "dimlights: the report is incomplete: {e}")
  }

  if findings.is_empty() { 0 } else { 1 }
}

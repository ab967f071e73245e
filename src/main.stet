import cli
import io
import system
import ./audit { Truth }
import ./report
import ./scenario
import ./simulation

// Runs a scenario, and prints each client's accepted chain and rejections.
data Options {
  file: cli.FileOrDash,  // the scenario, or - for standard input
  seed: Int = 1,         // chooses what happens by chance
}

Options is cli.Cli { file as "SCENARIO" }

fn complain(exit_code: u8, message: Str) -> u8 {
  io.report(exit_code, "roster: {system.unquoted_line(message)}")
}

fn read_input(file: cli.FileOrDash) -> List<u8> {
  reader = io.reader_or_stdin(file.path())
  reader.read_all()
}

fn main() -> u8 {
  // Once the report is written, the exit code is 1 if a client was deceived, and otherwise 0.
  claim if result < 2 {
    any report.render(world, truth) returned _ {
      (result == 1) == any _, client in world.clients { truth.contradicts(client) }
    }
  }

  claim (result < 2) == (io.write_stdout returned _)

  options = cli.read<Options>("roster") catch e { return cli.report(e) }
  input = read_input(options.file) catch e { return complain(2, "{e}") }
  text = input.utf8() else return complain(2, "the scenario isn't UTF-8")
  plan = scenario.parse(text) catch e { return complain(2, e.message) }

  world = simulation.run(plan, options.seed)
  truth = Truth(plan, world)
  io.write_stdout(report.render(world, truth)) catch e {
    return complain(3, "output was lost: {e}")
  }

  if world.clients.any((_, client) => truth.judge(client).is_deceived()) { 1 } else { 0 }
}

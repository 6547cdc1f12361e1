import cli
import io
import system
import ./journey
import ./notes
import ./page
import ./rules
import ./street { Street }
import ./street_file

// Tows a cathedral down a bumpy street, and draws the engineer's notebook as SVG.
data Options {
  seed: Int = 1,       // picks the street, from -9223372036854775808 to 9223372036854775807
  rules: cli.File?,    // what sprouts from what, in place of the standard rules
  street: cli.File?,   // the hazards in order, one to a line, in place of the seed's
  out: cli.File?,      // save to this file, and don't print
  notes: Bool,         // give the notes as plain text, in place of the picture
  print_rules: Bool,   // give the standard rules, to edit, in place of the picture
  print_street: Bool,  // give the journey's street, to edit, in place of the picture
}
  where not (print_street and (notes or print_rules)),
    "--print-street can't go with --notes or --print-rules"

Options is cli.Cli { seed as "SEED", rules as "-r --rules", out as "-o --out" }

type Failure = bad_input(Text) | lost_output(Text)

fn read_rules(options: Options) -> List<rules.Rule> {
  file = options.rules else return rules.standard()
  text = io.read_text(file.path()) catch e { fail Failure.bad_input("{e}") }
  rules.parse(text) catch e { fail Failure.bad_input("{file.text()}: {e.message()}") }
}

fn read_street(options: Options) -> Street? {
  file = try options.street
  text = io.read_text(file.path()) catch e { fail Failure.bad_input("{e}") }
  street_file.parse(text) catch e { fail Failure.bad_input("{file.text()}: {e.message()}") }
}

fn compose(options: Options) -> Text {
  if options.print_rules { return rules.standard_text }
  book = read_rules(options)
  trials = journey.tow(options.seed, book, read_street(options))
  if options.print_street {
    return street_file.write(trials.map(trial => trial.hazard()))
  }

  if options.notes {
    return notes.write(options.seed, trials).map(note => "{note.text()}\n").join("")
  }

  page.render(options.seed, book, trials)
}

fn run(options: Options) {
  // Whatever else the options ask for, nothing is written over the user's rules or street.
  claim never uses files except [io.read_text, io.is_same_file, io.save_or_print]
  claim before io.save_or_print(saved, _) {
    if options.rules is some(file) and saved is some(out) {
      last io.is_same_file(file.path(), out) returned false
    }
  }

  claim before io.save_or_print(saved, _) {
    if options.street is some(file) and saved is some(out) {
      last io.is_same_file(file.path(), out) returned false
    }
  }

  text = compose(options)
  if options.rules is some(file) and options.out is some(out) {
    is_same = io.is_same_file(file.path(), out.path()) catch e { fail Failure.lost_output("{e}") }
    if is_same { fail Failure.bad_input("--out would overwrite the rules") }
  }

  if options.street is some(file) and options.out is some(out) {
    is_same = io.is_same_file(file.path(), out.path()) catch e { fail Failure.lost_output("{e}") }
    if is_same { fail Failure.bad_input("--out would overwrite the street") }
  }

  io.save_or_print(options.out?.path(), add => add(text)) catch e {
    fail Failure.lost_output("{e}")
  }
}

fn main() -> u8 {
  options = cli.read<Options>("buttress") catch e { return cli.report(e) }
  run(options) catch failure {
    return match failure {
      :bad_input(message) => io.report(2, "buttress: {system.unquoted_line(message)}")
      :lost_output(message) => io.report(1, "buttress: {system.unquoted_line(message)}")
    }
  }

  0
}

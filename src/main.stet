// The command line. This is the only module that reads or prints.
import cli
import io
import system
import ./class { Student }
import ./compare
import ./document { Document }
import ./line_ends
import ./links
import ./outline
import ./roster
import ./rules { Rules }

// Turns bracketed analyses of Greek sentences into word-to-word links and clause outlines.
type Command =
  | links(file: cli.FileOrDash, Options)           // print the word that each word depends on
  | outline(file: cli.FileOrDash, OutlineOptions)  // print each sentence with its clauses indented
  // show where a student's links differ
  | compare(teacher: cli.File, student: cli.FileOrDash, Options)
  // score each student, and tally the links that they missed
  | class(teacher: cli.File, student: StudentFiles, Options)

type StudentFiles = List<cli.FileOrDash> where it.size > 0

data Options {
  rules: cli.File,  // the rules that say which word leads each kind of phrase
}

data OutlineOptions {
  rules: cli.File,  // the rules that say which word leads each kind of phrase
  phrases: Bool,    // give each phrase of a clause its own line
}

Command is cli.Cli
Options is cli.Cli { rules as "-r --rules RULES" }
OutlineOptions is cli.Cli { rules as "-r --rules RULES", phrases as "-p --phrases" }

type BadInput { message: Text }

data Output { text: Text, reports: List<Text>, differs: Bool = false, has_unread: Bool = false }

fn read_text(name: Str, path: Path?) -> Text {
  contents = io.reader_or_stdin(path).read_all() catch e {
    fail BadInput { message: "phrases: {e}" }
  }

  text = contents.utf8() else fail BadInput { message: "{name}: this isn't UTF-8 text" }
  line_ends.unify(text)
}

fn read_rules(file: cli.File) -> Rules {
  text = read_text(file.text(), file.path())
  rules.parse(text) catch e {
    fail BadInput { message: "{file.text()}:{e.line}: {e.message}" }
  }
}

fn read_document(name: Str, path: Path?, head_rules: Rules) -> Document {
  text = read_text(name, path)
  document.read(name, text, head_rules) catch e {
    fail BadInput { message: "{name}:{e.line}:{e.column}: {e.message}" }
  }
}

fn mark_class(rules_file: cli.File, teacher: cli.File, files: [cli.FileOrDash]) -> Output {
  paths = files.map(file => "{file.text()}")
  if roster.find_repeat(paths) is some(path) {
    fail BadInput { message: "phrases: {path} is given twice" }
  }

  head_rules = read_rules(rules_file)
  hers = read_document(teacher.text(), teacher.path(), head_rules)
  var students = List<Student>(), reports = hers.reports
  for at, name in roster.names(paths) {
    theirs = read_document(paths[at], files[at].path(), head_rules) catch e {
      reports.push("{system.unquoted_line(e.message)}")
      students.push(Student { name, marks: none })
      continue
    }

    reports.extend(theirs.reports)
    students.push(Student { name, marks: compare.mark(hers, theirs) })
  }

  Output {
    text: class.report(hers, students),
    reports,
    differs: students.any(student => student.marks is some(marks) and not marks.is_same()),
    has_unread: students.any(student => student.marks is none),
  }
}

fn run(command: Command) -> Output {
  match command {
    :links(file, options) => {
      analyzed = read_document(file.text(), file.path(), read_rules(options.rules))
      Output { text: analyzed.text(found => links.text(found)), reports: analyzed.reports }
    }
    :outline(file, options) => {
      analyzed = read_document(file.text(), file.path(), read_rules(options.rules))
      detail: outline.Detail = if options.phrases { :phrases } else { :clauses }
      Output {
        text: analyzed.text(found => outline.text(found, detail)),
        reports: analyzed.reports,
      }
    }
    :compare(teacher, student, options) => {
      head_rules = read_rules(options.rules)
      hers = read_document(teacher.text(), teacher.path(), head_rules)
      theirs = read_document(student.text(), student.path(), head_rules)
      found = compare.compare(hers, theirs)
      Output {
        text: found.text,
        reports: hers.reports + theirs.reports,
        differs: not found.is_same,
      }
    }
    :class(teacher, students, options) => mark_class(options.rules, teacher, students)
  }
}

fn main() -> u8 {
  command = cli.read<Command>("phrases") catch e { return cli.report(e) }
  output = run(command) catch e { return io.report(2, system.unquoted_line(e.message)) }
  io.with_stdout(add => add(output.text)) catch e {
    return io.report(3, "phrases: the output is incomplete: {e}")
  }

  for report in output.reports { io.print_error(report) }

  if output.has_unread { return 2 }

  if output.differs or not output.reports.is_empty() { 1 } else { 0 }
}

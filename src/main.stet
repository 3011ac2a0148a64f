// lessonplan FILE [--prior CONCEPTS]... [--period N] [--start H:MM]
//
// Prints a lesson's plan on standard output, or else the reasons why not on standard error.
import cli
import io
import system
import ./concept_list
import ./gaps { Gap, SoundLesson }
import ./lesson { Concept, Lesson }
import ./parser { Mistake }
import ./period { ClockTime, Length, Period }
import ./plan
import ./report
import ./schedule { Overrun }
import ./syntax

// Prints a lesson's plan, if every path through it teaches each concept before it's needed.
data Options {
  file: cli.FileOrDash,    // the lesson, or - for standard input
  prior: List<Text>,       // what this class also knows, with commas between concepts
  period: List<Length>,    // the class period's minutes, in place of the file's
  start: List<ClockTime>,  // when the period begins, on a 24-hour clock
}

Options is cli.Cli {
  file as "FILE", prior as "--prior CONCEPTS", period as "--period N", start as "--start H:MM"
}

const exit_rejected: u8 = 1
const exit_bad_input: u8 = 2
const exit_output_lost: u8 = 3

// Apart from --help, all that's printed is the plan of the lesson that was parsed, and only a
// SoundLesson has a plan.
claim never uses Stdout except [io.write_stdout, cli.read, cli.report]

claim before io.write_stdout(output) {
  any plan.render(sound, _) returned text {
    output == text.bytes and any parser.parse(_, _) returned lesson { sound.lesson == lesson }
  }
}

// The period is the last --period, or else the file's.
spec fn is_chosen(length: Length?, lesson: Lesson) -> Bool {
  any cli.read<Options>(_, _, _, _, _) returned options {
    length == (options.period.last() else lesson.period_length)
  }
}

// A plan is drawn for the period that was asked for, and only if some path fits it.
claim before plan.render(sound, period) {
  is_chosen(period?.length, sound.lesson)
    and if period is some(given) { schedule.fits(sound.lesson.steps, given.length.minutes) }
}

// A lesson is refused for its length just when it has a period that no path fits.
claim before reject(_, lesson, _, overrun) {
  parser.parse returned lesson
    and if overrun is some(found) {
      is_chosen(found.period_length, lesson)
        and not schedule.fits(lesson.steps, found.period_length.minutes)
    } else {
      any length: Length? {
        is_chosen(length, lesson)
          and if length is some(given) { schedule.fits(lesson.steps, given.minutes) }
      }
    }
}

// A period is asked for only if there's a start and no period.
claim before ask_for_period() {
  any cli.read<Options>(_, _, _, _, _) returned options {
    options.start.size > 0 and any parser.parse(_, _) returned lesson { is_chosen(none, lesson) }
  }
}

// What's parsed is all that was read, with just the prior knowledge that the command line gave.
claim before parser.parse(file, prior) {
  (any io.Reader.read_all(_, _) returned contents { file == contents })
    and any cli.read<Options>(_, _, _, _, _) returned options {
      prior == concept_list.read_arguments(options.prior)
    }
}

fn main() -> u8 {
  // The lesson's verdict is always acted on, and the exit code says what it was.
  claim after parser.parse(_, _) returned lesson {
    gaps.check(lesson) called or ask_for_period called
  }

  claim after parser.parse(_, _) failed _ { report_mistakes called }
  claim after gaps.check(_) returned :sound(_) {
    io.write_stdout called or any reject(overrun: overrun) returned _ { overrun is not none }
  }

  claim after gaps.check(_) returned :unsound(found) { reject(found: found) called }
  claim after schedule.find_overrun(_, _) returned some(found) { reject(overrun: found) called }
  claim if io.write_stdout called {
    result == if io.write_stdout returned _ { 0 } else { 3 }
  }

  claim if reject called { result == 1 }
  claim if report_mistakes called or ask_for_period called { result == 2 }

  // A script can trust exit code 0: the plan was written, or else cli answered --help.
  claim if result == 0 { io.write_stdout returned _ or cli.report returned 0 }

  options = cli.read<Options>("lessonplan") catch e { return cli.report(e) }
  prior = concept_list.read_arguments(options.prior) catch e {
    reason = system.unquoted_line(e.message(:argument))
    return cli.report(cli.invalid("lessonplan", "--prior: {reason}"))
  }

  file = io.reader_or_stdin(options.file.path()).read_all() catch e {
    return io.report(exit_bad_input, "lessonplan: {e}")
  }

  file_name = options.file.text()
  lesson = parser.parse(file, prior) catch e { return report_mistakes(file_name, e.all) }

  // These options are lists so that each value is checked, though only the last is used.
  start = options.start.last()
  period = (options.period.last() else lesson.period_length).map(length => Period { length, start })
  if period is none and start is not none { return ask_for_period() }

  overrun = if period is some(given) {
    schedule.find_overrun(lesson.steps, given.length)
  } else {
    none
  }

  match gaps.check(lesson) {
    :sound(sound) if overrun is none => print_plan(sound, period)
    :sound(_) => reject(file_name, lesson, [], overrun)
    :unsound(found) => reject(file_name, lesson, found, overrun)
  }
}

fn ask_for_period() -> u8 {
  cli.report(
    cli.invalid("lessonplan", "--start needs a period; give --period or a \"period:\" line")
  )
}

fn print_plan(sound: SoundLesson, period: Period?) -> u8 {
  io.write_stdout(plan.render(sound, period)) catch e {
    return io.report(exit_output_lost, "lessonplan: the plan is incomplete: {e}")
  }

  0
}

fn report_mistakes(file_name: Str, mistakes: [Mistake]) -> u8 {
  claim every mistake in mistakes {
    any io.print_error(text) returned _ { text == report.mistake(file_name, mistake) }
  }

  for mistake in mistakes { io.print_error(report.mistake(file_name, mistake)) }
  io.print_error(report.syntax_conclusion(mistakes))
  exit_bad_input
}

fn reject(file_name: Str, lesson: Lesson, found: [Gap], overrun: Overrun?) -> u8 {
  claim if found.size > 0 { report_gaps(found: found) called }
  claim if overrun is some(too_long) {
    any io.print_error(text) returned _ { text == report.overrun(file_name, too_long) + "\n" }
  }

  if found.size > 0 { report_gaps(file_name, found, report.Sources.of(lesson)) }
  if overrun is some(too_long) { io.print_error(report.overrun(file_name, too_long) + "\n") }
  io.print_error(report.rejection_conclusion(found, overrun))
  exit_rejected
}

fn report_gaps(file_name: Str, found: [Gap], sources: report.Sources) {
  claim every gap in found {
    any io.print_error(text) returned _ { text == report.gap(file_name, gap, sources) + "\n" }
  }

  for gap in found { io.print_error(report.gap(file_name, gap, sources) + "\n") }
}

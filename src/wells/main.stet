// wells [FILE] [--format text|json|csv|next]
//
// Reads a week's request as JSON, and prints its plan. It exits with 1 if the request is faulty,
// and with 2 if the command line is wrong or the file can't be read. Deferring orders is no
// failure.
import cli
import io
import json
import system
import wells { Request }

// Plans a week of genotyping plates.
data Options {
  file: cli.File?,         // the week's request, as JSON. Standard input is read if there's none
  format: Format = :text,  // json has the whole plan, csv each well, and next the following request
}

type Format = text | json | csv | next

Options is cli.Cli { file as "FILE", format as "--format" }

fn render(given: Request, format: Format) -> Text {
  match format {
    :text => wells.report_text(wells.plan_week(given))
    :json => wells.json_text(wells.plan_week(given))
    :csv => wells.csv_text(wells.plan_week(given))
    :next => wells.request_text(wells.next_request(given))
  }
}

fn report_error(exit_code: u8, message: Str) -> u8 {
  io.report(exit_code, "wells: {system.unquoted_line(message)}")
}

fn main() -> u8 {
  options = cli.read<Options>("wells") catch e { return cli.report(e) }
  input = io.reader_or_stdin(options.file?.path()).read_all() catch e {
    return report_error(2, "{e}")
  }

  // Unknown fields are refused, since a misspelled cap or rerun flag would change the plan unseen.
  given = json.decode_strict<Request>(input) catch e { return report_error(1, "{e}") }
  output = render(given, options.format) catch e { return report_error(1, "{e}") }

  io.with_stdout(add => add(output)) catch e {
    return report_error(3, "the output is incomplete: {e.text()}")
  }

  0
}

// mailplay SCRIPT OUT
//
// Plays a script of who wrote to whom, and writes the mailboxes into a new folder.
import cli
import file_trees
import io
import system
import ./mailboxes { Format }
import ./story { Story }
import ./trees
import ./truth

// Expands a script of who replied to whom into test mailboxes, in the new folder OUT.
data Options {
  script: cli.FileOrDash,
  out: cli.File,
  format: Format = :mbox,  // how the mailboxes are stored
}

Options is cli.Cli { script as "SCRIPT", out as "OUT", format as "--format" }

const mistake_in_script: u8 = 1
const cannot_start: u8 = 2
const cannot_write: u8 = 3

// The folder appears whole or not at all, so mailboxes are never beside another run's answers.
fn save(played: Story, out: Path, format: Format) {
  options = system.TreeOptions {
    max_total_bytes: Size.largest(),
    max_entries: Size.largest(),
    mode: 0o666,
    allow_empty_target: true,
  }

  file_trees.save_tree_with(out, options, tree => {
    mailboxes.add_all(edit tree, played, format)
    tree.add_file("conversations.txt", fill: add => add(trees.outline(played)))
    answers = truth.of(played)
    tree.add_file("links.txt", fill: add => add(answers.links_note()))
    tree.add_file("truth.json", fill: add => add(answers.json_text()))
  })
}

fn report_error(exit_code: u8, message: Str) -> u8 {
  io.report(exit_code, "mailplay: {system.unquoted_line(message)}")
}

fn main() -> u8 {
  options = cli.read<Options>("mailplay") catch e { return cli.report(e) }
  source = io.reader_or_stdin(options.script.path()).read_all() catch e {
    return report_error(cannot_start, "{e}")
  }

  played = story.play(source) catch mistake {
    place = "{options.script.text()}:{mistake.line}"
    return report_error(mistake_in_script, "{place}: {mistake.message}")
  }

  save(played, options.out.path(), options.format) catch e {
    return report_error(cannot_write, "can't write {options.out.text()}: {e}")
  }

  0
}

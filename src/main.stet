// The command: reads a listing, and prints or saves what's made from it.
import cli
import io
import ./atlas
import ./branch
import ./chart
import ./folder
import ./group { Group }
import ./interest { Assessment }
import ./listing
import ./report

// Shows who owns and who controls each company of a hotel group.
data Options { command: Command }

type Command =
  | chart(file: cli.FileOrDash, Choices)   // draw the group as an SVG picture
  | table(file: cli.FileOrDash, Choices)   // list each company's stake and votes, exactly
  | sheets(file: cli.FileOrDash, Choices)  // save the chart as A3 sheets, and print their index

data Choices {
  parent: Text?,     // the parent, in place of the file's
  threshold: Text?,  // control needs more of the votes than this, such as 50% or 2/3
  branch: Text?,     // show only this company, what it holds, and their holders
  out: cli.File?,    // the file to save in place of printing, or the folder that sheets needs
}

Options is cli.Cli { command as "COMMAND" }

Choices is cli.Cli {
  parent as "--parent NAME",
  threshold as "--threshold PORTION",
  branch as "--branch NAME",
  out as "-o --out"
}

type Failure = refused(reasons: List<Text>) | cannot_start(Text) | output_lost(Text)

// A listing that's refused leaves the output as it was.
claim before io.save_or_print(_, _) { assess returned _ }
claim before folder.save_sheets(_, _) { assess returned _ }
claim never uses files except [files.read, io.save_or_print, folder.save_sheets]

fn main() -> u8 {
  options = cli.read<Options>("ownership", reject_repeats: true) catch e { return cli.report(e) }
  run(options.command) catch failure {
    return match failure {
      :refused(reasons) => complain(1, reasons)
      :cannot_start(reason) => complain(2, [reason])
      :output_lost(reason) => complain(3, [reason])
    }
  }

  0
}

fn complain(exit_code: u8, reasons: [Text]) -> u8 {
  for reason in reasons { io.print_error("ownership: {reason}") }
  exit_code
}

fn run(command: Command) fails Failure {
  // What's drawn or listed is the chosen part of the assessment of the listing that was read.
  claim before listing.parse(text) {
    any read_bytes(_) returned bytes { bytes == text.bytes }
  }

  claim before assess(listed, _) { listing.parse returned listed }
  claim before chosen_part(whole, _) { assess returned whole }
  claim before chart.svg(assessment, _) { chosen_part returned assessment }
  claim before report.table_text(assessment) { chosen_part returned assessment }
  claim before atlas.draw(assessment, _) { chosen_part returned assessment }

  match command {
    :chart(file, choices) => {
      (assessment, title) = load(file, choices)
      save_or_print(choices.out?.path(), chart.svg(assessment, title))
    }
    :table(file, choices) => {
      (assessment, _) = load(file, choices)
      save_or_print(choices.out?.path(), report.table_text(assessment))
    }
    :sheets(file, choices) => {
      out = choices.out else fail Failure.cannot_start("sheets needs a folder: pass -o FOLDER")
      (assessment, title) = load(file, choices)
      save_atlas(out.path(), atlas.draw(assessment, title))
    }
  }
}

// Returns the part of the group that's to be shown, and the listing's title.
fn load(file: cli.FileOrDash, choices: Choices) -> (Assessment, Text?) fails Failure {
  bytes = read_bytes(file)
  if choices.out is some(out) { refuse_to_overwrite(out.path(), bytes) }

  text = bytes.into_text() else fail Failure.refused(["the listing isn't UTF-8 text"])
  listed = listing.parse(text) catch mistakes {
    fail Failure.refused(mistakes.all.map(found => "line {found.line}: {found.problem.message()}"))
  }

  (chosen_part(assess(listed, choices), choices.branch), listed.title)
}

fn save_or_print(out: Path?, output: Str) fails Failure {
  io.save_or_print(out, add => add(output)) catch e {
    fail Failure.output_lost("couldn't write the output: {e}")
  }
}

fn save_atlas(out: Path, drawn: atlas.Atlas) fails Failure {
  // There's no index unless every sheet was saved.
  claim before io.save_or_print(_, _) { folder.save_sheets returned _ }

  folder.save_sheets(out, drawn.pictures) catch failure {
    fail match failure {
      folder.NotEmpty(_) => Failure.cannot_start("the folder \"{out}\" isn't empty")
      io.Error(e) => Failure.output_lost("couldn't write the sheets: {e}")
    }
  }

  save_or_print(none, drawn.index)
}

fn read_bytes(file: cli.FileOrDash) -> List<u8> fails Failure {
  io.reader_or_stdin(file.path()).read_all() catch e { fail Failure.cannot_start("{e}") }
}

// This goes by contents, since a pipe hides where the listing is from.
fn refuse_to_overwrite(out: Path, listing_bytes: [u8]) fails Failure {
  if listing_bytes.is_empty() { return }
  is_listing = has_contents(out, listing_bytes) catch e { fail Failure.cannot_start("{e}") }
  if is_listing {
    fail Failure.cannot_start("--out would overwrite the listing")
  }
}

fn has_contents(path: Path, bytes: [u8]) -> Bool {
  stat = io.stat(path) else return false
  stat.kind is :file and stat.size == bytes.size and io.read(path) == bytes
}

fn assess(listed: listing.Listing, choices: Choices) -> Assessment fails Failure {
  // It's the listed group, with the listed parent and threshold unless an option replaces them.
  spec chosen_parent = if choices.parent is some(name) { listed.find(name) } else { listed.parent }
  claim if succeeds {
    chosen_parent is some(at) and result.group.is_as_listed(listed.companies, at)
  }

  claim if succeeds {
    if choices.threshold is some(written) {
      result.threshold == listing.parse_threshold(written)
    } else {
      result.threshold == listed.threshold
    }
  }

  parent = if choices.parent is some(name) {
    listed.find(name) else fail Failure.cannot_start("--parent: \"{name}\" isn't listed")
  } else {
    listed.parent else fail Failure.refused(["no parent: add a \"parent:\" line, or pass --parent"])
  }

  threshold = if choices.threshold is some(written) {
    listing.parse_threshold(written) catch problem { fail Failure.cannot_start(problem.message()) }
  } else {
    listed.threshold
      else fail Failure.refused(["no threshold: add a \"threshold:\" line, or pass --threshold"])
  }

  group = Group(listed.companies, parent) catch refusal {
    fail Failure.refused(refusal.flaws.map(flaw => report.flaw_text(flaw)))
  }

  Assessment(group, threshold)
}

fn chosen_part(whole: Assessment, branch_name: Text?) -> Assessment fails Failure {
  claim if branch_name is none { succeeds and identical(result, whole) }
  claim if succeeds and branch_name is not none { branch.extract returned result }
  claim before branch.extract(source, head) {
    identical(source, whole)
      and branch_name is some(given)
      and listing.find_company(whole.group.companies, given) == head
  }

  name = branch_name else return whole
  head = listing.find_company(whole.group.companies, name)
    else fail Failure.cannot_start("--branch: \"{name}\" isn't listed")
  branch.extract(whole, head)
}

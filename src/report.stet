// The figures behind the chart as a plain-text table, the index to its sheets, and the reasons why
// a group was refused.
import unicode
import ./fraction { Fraction }
import ./group { Flaw, Group }
import ./interest { Assessment }
import ./percent

pub fn table_text(assessment: Assessment) -> Text {
  var sentences = preamble(assessment, name => name), rows = List<List<Text>>()
  rows.push(["Company", "Standing", "Stake", "Votes", "Exact stake", "Exact votes"])
  for at, company in assessment.group.companies {
    if assessment.own_threshold(at) is some(own) {
      sentences.push("For {company.name}, control needs more than {percent.exact_text(own)}.")
    }

    found = assessment.interests[at]
    var row: List<Text> = [company.name, interest.describe(assessment.standing(at))]
    if at != assessment.group.parent {
      row.append([percent.text(found.stake), percent.text(found.votes)])
      row.append([found.stake.exact_text(), found.votes.exact_text()])
    }

    rows.push(row)
  }

  columns = unicode.format_table(rows, [:left, :left, :right, :right])
  "{sentences.join("\n")}\n\n{columns}"
}

// `homes` has the number of each company's sheet.
pub fn index_text(group: Group, homes: [Int]) -> Text {
  var rows: List<List<Text>> = [["Company", "Sheet"]]
  for at, company in group.companies { rows.push([company.name, "{homes[at]}"]) }
  unicode.format_table(rows, [:left, :left])
}

// The sentences above the table and each picture. `written` gives the text for a name.
pub fn preamble(assessment: Assessment, written: fn(Str) -> Text) -> List<Text> {
  rule = control_rule(written(assessment.parent_name()), assessment.threshold)
  extract = assessment.extract else return [rule]
  shown = assessment.group.companies.size
  [rule, "Extract for {written(extract.name)}: {shown} of {extract.whole_size} companies."]
}

fn control_rule(parent: Str, threshold: Fraction) -> Text {
  "A company is controlled when {parent} and the companies that it controls "
    + "hold more than {percent.exact_text(threshold)} of its votes."
}

pub fn flaw_text(flaw: Flaw) -> Text {
  match flaw {
    :circle(names) => "circular holding: {quoted(names + [names[0]]).join(" -> ")}"
    :above_whole(company, right, total, holders) =>
      "the {right.name} in \"{company}\" add up to {percent.exact_text(total)}, which is more "
        + "than the whole: held by {quoted(holders).join(", ")}"
  }
}

fn quoted(names: [Text]) -> List<Text> { names.map(name => "\"{name}\"") }

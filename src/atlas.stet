// The chart as a set of sheets, with an index of where each company is at home.
import ./cuts
import ./interest { Assessment }
import ./paper { Paper }
import ./report
import ./sheets { Deck }
import ./stacks

// `pictures` has each sheet's SVG, from sheet 1.
pub data Atlas { pictures: List<Text>, index: Text }

pub fn draw(assessment: Assessment, given_title: Text?) -> Atlas {
  deck = Deck(stacks.fold(assessment.group), assessment.group.parent)
  paper = Paper(assessment, given_title, deck)
  homes = cuts.choose_homes(assessment, deck, paper)
  set = deck.deal(homes, assessment.group.companies.size)
  count = set.sheets.size
  Atlas {
    pictures: List.filled_by(count, at => paper.svg(set.sheets[at], at + 1, count)),
    index: report.index_text(assessment.group, set.index),
  }
}

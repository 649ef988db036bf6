// Reads the legal team's list of companies and holdings. README.md describes the format.
import unicode
import ./fraction { Fraction }
import ./group { Company, Holding }
import ./percent

// `parent` is a position in `companies`, which are in the order that they were listed.
pub data Listing {
  title: Text? = none,
  parent: Size? = none,
  threshold: Fraction? = none,
  companies: List<Company> = [],
}

pub data Mistake { line: Int, problem: Problem }
pub data Mistakes { all: List<Mistake> }

pub type Problem =
  | unknown_keyword
  | unprintable
  | stray_line_break
  | malformed(Keyword)
  | repeated_setting(Keyword)
  | repeated_company(name: Text)
  | repeated_holding(holder: Text, company: Text)
  | repeated_control(company: Text)
  | unknown_company(name: Text)
  | bad_portion(written: Text)
  | bad_threshold(written: Text)

pub table Keyword | form: Str {
  title           | "TEXT"
  parent          | "NAME"
  threshold       | "PORTION"
  company         | "NAME [| NOTE]"
  hotel           | "NAME [| NOTE]"
  holding         | "HOLDER | COMPANY | SHARES [| VOTES]"
  control         | "COMPANY | PORTION"
}

pub fn Problem.message(self) -> Text {
  match self {
    :unknown_keyword => "expected one of {Keyword.all.map(keyword => "{keyword.name}:").join(" ")}"
    :unprintable => "there's a control character in this line"
    :stray_line_break => "there's a line break in this line that isn't LF or CR LF"
    :malformed(keyword) => "expected \"{keyword.name}: {keyword.form}\""
    :repeated_setting(keyword) => "the {keyword.name} is already given"
    :repeated_company(name) => "\"{name}\" is already listed"
    :repeated_holding(holder, company) => "\"{holder}\" already has a holding in \"{company}\""
    :repeated_control(company) => "\"{company}\" already has a \"control:\" line"
    :unknown_company(name) => "\"{name}\" isn't listed as a company or a hotel"
    :bad_portion(written) => "\"{written}\" isn't a percentage or a fraction, such as 12.5% or 1/3"
    :bad_threshold(written) => "the threshold \"{written}\" isn't from 0% to 100%, as in 50% or 2/3"
  }
}

// Reports the mistaken lines together, so that they can be mended at once. A repeat may go unlisted
// while the first such line has a mistake of its own.
pub fn parse(text: Str) -> Listing fails Mistakes {
  var entries = List<Entry>(), mistakes = List<Mistake>()
  for at, line in text.trim_prefix("\u{feff}").lines() {
    if has_stray_break(line) {
      mistakes.push(Mistake { line: at + 1, problem: :stray_line_break })
      continue
    }

    content = unicode.words(line).join(" ")
    if content.is_empty() or content.starts_with("#") { continue }
    entries.push(Entry.parse(at + 1, content)) catch problem {
      mistakes.push(Mistake { line: at + 1, problem })
    }
  }

  // Companies go first, so that a line can name one that's listed below it.
  var reader = Reader {}
  for entry in entries.sorted_by(entry => entry.keyword is not :company | :hotel) {
    reader.add(entry) catch problem { mistakes.push(Mistake { line: entry.line, problem }) }
  }

  if not mistakes.is_empty() {
    fail Mistakes { all: mistakes.sorted_by(mistake => mistake.line) }
  }

  reader.listing
}

// Only some editors show these as line ends, so there's no telling whether what follows one is
// meant as a line of its own. That goes for a comment too.
fn has_stray_break(line: Str) -> Bool {
  breaks: [Char] = ['\r', '\u{b}', '\u{c}', '\u{85}', '\u{2028}', '\u{2029}']
  unicode.trim(line).char_list().any(char => breaks.has(char))
}

pub fn parse_threshold(written: Str) -> Fraction fails Problem {
  if percent.parse(written) is some(value) and not value.exceeds(fraction.whole()) { return value }
  fail Problem.bad_threshold(written)
}

pub fn Listing.find(self, name: Str) -> Size? { find_company(@companies, name) }

pub fn find_company(companies: [Company], name: Str) -> Size? {
  key = name_key(name)
  companies.find_where(company => name_key(company.name) == key)
}

// Invisible characters go first, since one can stand between two spaces, or a letter and its
// accent.
fn name_key(name: Str) -> Text {
  var visible = ""
  for char in name.chars {
    if not unicode.is_default_ignorable(char) { visible.push_char(char) }
  }

  unicode.name_key(unicode.words(visible).join(" "))
}

type Entry { line: Int, keyword: Keyword, fields: List<Text> }

fn Entry.parse(line: Int, content: Str) -> Entry fails Problem {
  if content.char_list().any(char => char.is_unsafe_to_print()) { fail Problem.unprintable }
  (word, some(rest)) = content.cut(':') else fail Problem.unknown_keyword
  keyword = Keyword.from_name(word.trim().lower_ascii()) else fail Problem.unknown_keyword
  fields: List<Text> = rest.split('|').map(field => copy field.trim())
  if fields.any(field => field.is_empty()) { fail Problem.malformed(keyword) }
  Entry { line, keyword, fields }
}

type Reader {
  listing: Listing = Listing {},
  positions: Map<Text, Size> = Map(),
  held_pairs: Set<(Int, Int)> = Set(),
  with_control_line: Set<Size> = Set(),
}

fn Reader.add(edit self, entry: Entry) fails Problem {
  keyword = entry.keyword
  match (keyword, entry.fields) {
    (:title, [title]) => set_once(edit @listing.title, copy title, keyword)
    (:parent, [name]) => {
      parent = @position(name)
      set_once(edit @listing.parent, parent, keyword)
    }
    (:threshold, [written]) => set_once(edit @listing.threshold, parse_threshold(written), keyword)
    (:company | :hotel, [name]) => @add_company(Company { name, is_hotel: keyword is :hotel })
    (:company | :hotel, [name, note]) =>
      @add_company(Company { name, note, is_hotel: keyword is :hotel })
    (:holding, [holder, company, both]) => @add_holding(holder, company, both, both)
    (:holding, [holder, company, shares, votes]) => @add_holding(holder, company, shares, votes)
    (:control, [company, written]) => @add_control(company, written)
    else => fail Problem.malformed(keyword)
  }
}

fn set_once<T>(edit setting: T?, take value: T, keyword: Keyword) fails Problem {
  if setting is not none { fail Problem.repeated_setting(keyword) }
  setting = value
}

fn Reader.add_company(edit self, take company: Company) fails Problem {
  key = name_key(company.name)
  if key.is_empty() {
    fail Problem.malformed(if company.is_hotel { :hotel } else { :company })
  }

  if @positions.has(key) { fail Problem.repeated_company(company.name) }
  @positions[key] = @listing.companies.size
  @listing.companies.push(company)
}

fn Reader.add_holding(edit self, holder: Str, company: Str, shares: Str, votes: Str) fails Problem {
  holding = Holding {
    holder: @position(holder),
    shares: percent.parse(shares) else fail Problem.bad_portion(shares),
    votes: percent.parse(votes) else fail Problem.bad_portion(votes),
  }

  held = @position(company)

  // Adding them up would let a line that was pasted twice double a stake.
  if not @held_pairs.add((holding.holder, held)) { fail Problem.repeated_holding(holder, company) }
  @listing.companies[held].holdings.push(holding)
}

fn Reader.add_control(edit self, company: Str, written: Str) fails Problem {
  at = @position(company)
  if not @with_control_line.add(at) { fail Problem.repeated_control(company) }
  @listing.companies[at].threshold = parse_threshold(written)
}

fn Reader.position(self, name: Str) -> Size fails Problem {
  @positions.get(name_key(name)) else fail Problem.unknown_company(name)
}

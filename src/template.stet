// A template: one wording for each level and language, and the notices that begin corrections.
// README.md has its syntax.
import scan
import unicode
import ./figures { Column }
import ./locales { Locale }
import ./names { Level, Name }
import ./refusals { Refusal, refusal }
import ./tags { Node }
import ./texts { Words }

pub data Wording { locale: Locale, nodes: List<Node> }
pub data Template { wordings: Map<(Level, Name), Wording>, notices: Map<Name, Words> }

type Purpose = wording(Level, Locale) | notice

// `line` is the heading's. The body's lines are already joined, at the offsets in `joins`.
// `is_mid_line` is whether the next line will follow something that a reader can see. So it's false
// after a lone backslash, which joins the next line to nothing.
data Section {
  purpose: Purpose,
  language: Name,
  line: Int,
  body: Text = "",
  joins: List<Size> = [],
  is_mid_line: Bool = false,
}

fn Section.add_line(edit self, line: Str) {
  // Two backslashes stand for one, so only an odd one at the end joins.
  backslashes = line.size - (line.bytes.find_last_where(byte => byte != '\\') else -1) - 1
  if backslashes % 2 == 0 {
    @body.add("{line}\n")
    @is_mid_line = false
    return
  }

  start = line.trim_suffix(`\`)
  @body.add(start)
  @joins.push(@body.size)
  @is_mid_line = @is_mid_line or start.chars.any(c => texts.is_visible(c))
}

// The template's line, as the office wrote it, that has this mistake.
fn Section.line_of(self, mistake: scan.ParseError) -> Int {
  @line + mistake.line + @joins.count(offset => offset <= mistake.offset)
}

// If the office gives too small a size, what arrives is often a valid template that stops short.
pub fn check_not_cut_off(bytes: [u8]) fails Refusal {
  if bytes.last() == '\n' { return }
  fail problem(
    bytes.count(byte => byte == '\n') + 1,
    "it has to end with a line feed, so check that it does, "
      + "and that its size is given in bytes and not characters",
  )
}

// Every wording is checked against the table's columns, even one that no subscriber reads yet.
pub fn parse(text: Str, columns: [Column]) -> Template fails Refusal {
  if columns.first_where(column => tags.is_keyword(column.name)) is some(column) {
    fail refusal(:table, "line 1: {column.name} is a template's word, so it can't name a column")
  }

  var template = Template { wordings: Map(), notices: Map() }
  for section in split_sections(unicode.nfc(text.trim_prefix("\u{feff}"))) {
    {
      match section.purpose {
        :wording(level, locale) => template.add_wording(section, level, locale, columns)
        :notice => template.add_notice(section)
      }
    } catch scan.ParseError(e) {
      fail problem(section.line_of(e), e.message)
    }
  }

  if template.wordings.is_empty() { fail problem(1, "the template has no wordings") }
  template
}

fn Template.add_wording(
  edit self,
  section: Section,
  level: Level,
  locale: Locale,
  columns: [Column],
) {
  key = (level, section.language)
  if @wordings.has(key) {
    fail problem(section.line, "there's an earlier wording with this heading")
  }

  if section.body.is_blank() { fail problem(section.line, "this wording is empty") }
  @wordings[key] = Wording {
    locale,
    nodes: tags.parse(section.body, columns, locale.plurals.forms),
  }
}

fn Template.add_notice(edit self, section: Section) {
  if @notices.has(section.language) {
    fail problem(section.line, "there's an earlier notice in this language")
  }

  @notices[section.language] = Words.of(unicode.trim(tags.parse_words(section.body)))
    else fail problem(section.line, "this notice is empty")
}

fn problem(line: Int, message: Str) -> Refusal { refusal(:template, "line {line}: {message}") }

fn split_sections(text: Str) -> List<Section> {
  var sections = List<Section>()
  for index, line in text.lines() {
    if line.chars.any(c => c != '\t' and unicode.category(c) is :control) {
      fail problem(index + 1, "it has a control character")
    }

    if is_meant_as_heading(line, is_mid_line: sections.last()?.is_mid_line else false) {
      sections.push(begin_section(line.trim(), index + 1))
    } else if not sections.is_empty() {
      sections[sections.size - 1].add_line(line)
    } else if not line.is_blank() {
      fail problem(index + 1, "expected a heading such as [clinic en]")
    }
  }

  sections
}

// Any line that looks like a heading has to be one. Otherwise a misspelled heading would put a
// district's wording at the end of a clinic's. So would a stray backslash before a heading, but in
// the middle of a line, any other bracket is just text.
fn is_meant_as_heading(line: Str, is_mid_line: Bool) -> Bool {
  seen = unicode.trim_where(line, c => not texts.is_visible(c))
  if is_mid_line { split_heading(seen) is not none } else { seen.starts_with("[") }
}

// A notice's heading has no `level`. `rest` is the words after the first.
data Heading { level: Level?, rest: List<Str> }

// This is none unless the line is in brackets, and begins with one of a heading's first words.
fn split_heading(line: Str) -> Heading? {
  var words = (try line.strip_prefix("[")?.strip_suffix("]")).words()
  first = try words.next()
  level: Level? = if first == "correction" { none } else { try Level.from_name(first) }
  Heading { level, rest: words.list() }
}

fn begin_section(text: Str, line: Int) -> Section {
  bad_heading = problem(line, `expected a heading such as [clinic en], or else write \[`)
  heading = split_heading(text) else fail bad_heading
  (language, like) = match heading.rest {
    [language] => (language, language)
    [language, "like", like] => (language, like)
    else => fail bad_heading
  }

  name = names.parse(language) else fail bad_heading

  // A notice has no numbers or plurals, so its language needn't be built in.
  level = heading.level else return Section { purpose: :notice, language: name, line }
  locale = Locale.from_name(like.lower_ascii())
    else fail problem(line, "{like} isn't built in, so write it as in [clinic lg like sw]")
  Section { purpose: :wording(level, locale), language: name, line }
}

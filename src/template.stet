// A template: one wording for each level and language, and the notices that begin corrections.
// README.md has its syntax.
import scan
import unicode
import ./figures { Column }
import ./locales { Locale }
import ./names { Level, Name }
import ./refusals { Refusal, refusal }
import ./tags { Node }
import ./texts { Words }

pub data Wording { locale: Locale, nodes: List<Node> }
pub data Template { wordings: Map<(Level, Name), Wording>, notices: Map<Name, Words> }

type Purpose = wording(Level, Locale) | notice

// `line` is the heading's. The body's lines are already joined, at the offsets in `joins`.
data Section {
  purpose: Purpose,
  language: Name,
  line: Int,
  body: Text = "",
  joins: List<Size> = [],
}

// Returns whether the line is joined to the next.
fn Section.add_line(edit self, line: Str) -> Bool {
  // Two backslashes stand for one, so only an odd one at the end joins.
  backslashes = line.size - (line.bytes.find_last_where(byte => byte != '\\') else -1) - 1
  if backslashes % 2 == 0 {
    @body.add("{line}\n")
    return false
  }

  @body.add(line.trim_suffix(`\`))
  @joins.push(@body.size)
  true
}

// The template's line, as the office wrote it, that has this mistake.
fn Section.line_of(self, mistake: scan.ParseError) -> Int {
  @line + mistake.line + @joins.count(offset => offset <= mistake.offset)
}

// If the office gives too small a size, what arrives is often a valid template that stops short.
pub fn check_not_cut_off(bytes: [u8]) fails Refusal {
  if bytes.last() == '\n' { return }
  fail problem(
    bytes.count(byte => byte == '\n') + 1,
    "it has to end with a line feed, so check that it does, "
      + "and that its size is given in bytes and not characters",
  )
}

// Every wording is checked against the table's columns, even one that no subscriber reads yet.
pub fn parse(text: Str, columns: [Column]) -> Template fails Refusal {
  if columns.first_where(column => tags.is_keyword(column.name)) is some(column) {
    fail refusal(:table, "line 1: {column.name} is a template's word, so it can't name a column")
  }

  var template = Template { wordings: Map(), notices: Map() }
  for section in split_sections(unicode.nfc(text.trim_prefix("\u{feff}"))) {
    {
      match section.purpose {
        :wording(level, locale) => template.add_wording(section, level, locale, columns)
        :notice => template.add_notice(section)
      }
    } catch scan.ParseError(e) {
      fail problem(section.line_of(e), e.message)
    }
  }

  if template.wordings.is_empty() { fail problem(1, "the template has no wordings") }
  template
}

fn Template.add_wording(
  edit self,
  section: Section,
  level: Level,
  locale: Locale,
  columns: [Column],
) {
  key = (level, section.language)
  if @wordings.has(key) {
    fail problem(section.line, "there's an earlier wording with this heading")
  }

  if section.body.is_blank() { fail problem(section.line, "this wording is empty") }
  @wordings[key] = Wording {
    locale,
    nodes: tags.parse(section.body, columns, locale.plurals.forms),
  }
}

fn Template.add_notice(edit self, section: Section) {
  if @notices.has(section.language) {
    fail problem(section.line, "there's an earlier notice in this language")
  }

  @notices[section.language] = Words.of(unicode.trim(tags.parse_words(section.body)))
    else fail problem(section.line, "this notice is empty")
}

fn problem(line: Int, message: Str) -> Refusal { refusal(:template, "line {line}: {message}") }

fn split_sections(text: Str) -> List<Section> {
  var sections = List<Section>(), is_mid_line = false
  for index, line in text.lines() {
    if line.chars.any(c => c != '\t' and unicode.category(c) is :control) {
      fail problem(index + 1, "it has a control character")
    }

    // Any line that looks like a heading has to be one. Otherwise a misspelled heading would put a
    // district's wording at the end of a clinic's. So would a stray backslash before a heading.
    seen = unicode.trim_where(line, c => not texts.is_visible(c))
    if seen.starts_with("[") and (not is_mid_line or names_a_section(seen)) {
      sections.push(parse_heading(line.trim(), index + 1))
      is_mid_line = false
    } else if not sections.is_empty() {
      is_joined = sections[sections.size - 1].add_line(line)
      is_mid_line = is_joined and (is_mid_line or seen != `\`)
    } else if not line.is_blank() {
      fail problem(index + 1, "expected a heading such as [clinic en]")
    }
  }

  sections
}

// Whether the line is in brackets, and begins as a heading does.
fn names_a_section(line: Str) -> Bool {
  inside = line.strip_prefix("[")?.strip_suffix("]") else return false
  inside.words().first() is some("clinic" | "district" | "correction")
}

fn parse_heading(heading: Str, line: Int) -> Section {
  bad_heading = problem(line, `expected a heading such as [clinic en], or else write \[`)
  inside = heading.strip_prefix("[")?.strip_suffix("]") else fail bad_heading
  (kind, language, like) = match inside.words().list() {
    [kind, language] => (kind, language, language)
    [kind, language, "like", like] => (kind, language, like)
    else => fail bad_heading
  }

  name = names.parse(language) else fail bad_heading

  // A notice has no numbers or plurals, so its language needn't be built in.
  if kind == "correction" { return Section { purpose: :notice, language: name, line } }

  level = Level.from_name(kind) else fail bad_heading
  locale = Locale.from_name(like.lower_ascii())
    else fail problem(line, "{like} isn't built in, so write it as in [clinic lg like sw]")
  Section { purpose: :wording(level, locale), language: name, line }
}

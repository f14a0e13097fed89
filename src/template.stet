// A template: one wording for each level and language. README.md has its syntax.
import unicode
import ./figures { Column }
import ./locales { Locale }
import ./names { Level, Name }
import ./refusals { Refusal, refusal }
import ./tags { Node }
import ./texts

pub data Wording { locale: Locale, nodes: List<Node> }
pub type Template = Map<(Level, Name), Wording>

data Section { level: Level, language: Name, locale: Locale, line: Int, body: Text = "" }

// Every wording is checked against the table's columns, even one that no subscriber reads yet.
pub fn parse(text: Str, columns: [Column]) -> Template fails Refusal {
  if columns.first_where(column => tags.is_keyword(column.name)) is some(column) {
    fail refusal(:table, "line 1: {column.name} is a template's word, so it can't name a column")
  }

  var template = Template()
  for section in split_sections(unicode.nfc(text.trim_prefix("\u{feff}"))) {
    key = (section.level, section.language)
    if template.has(key) {
      fail problem(section.line, "there's an earlier wording with this heading")
    }

    if section.body.is_blank() { fail problem(section.line, "this wording is empty") }

    nodes = tags.parse(section.body, columns, section.locale.plurals.forms) catch e {
      fail problem(section.line + e.line, e.message)
    }

    template[key] = Wording { locale: section.locale, nodes }
  }

  if template.is_empty() { fail problem(1, "the template has no wordings") }
  template
}

fn problem(line: Int, message: Str) -> Refusal { refusal(:template, "line {line}: {message}") }

fn split_sections(text: Str) -> List<Section> {
  var sections = List<Section>()
  for index, line in text.lines() {
    if line.chars.any(c => c != '\t' and unicode.category(c) is :control) {
      fail problem(index + 1, "it has a control character")
    }

    // Any line that looks like a heading has to be one. Otherwise a misspelled heading would put a
    // district's wording at the end of a clinic's.
    if unicode.trim_where(line, c => not texts.is_visible(c)).starts_with("[") {
      sections.push(parse_heading(line.trim(), index + 1))
    } else if not sections.is_empty() {
      sections[sections.size - 1].body.add("{line}\n")
    } else if not line.is_blank() {
      fail problem(index + 1, "expected a heading such as [clinic en]")
    }
  }

  sections
}

fn parse_heading(heading: Str, line: Int) -> Section {
  bad_heading = problem(line, `expected a heading such as [clinic en], or else write \[`)
  inside = heading.strip_prefix("[")?.strip_suffix("]") else fail bad_heading
  (level, language, like) = match inside.words().list() {
    [level, language] => (level, language, language)
    [level, language, "like", like] => (level, language, like)
    else => fail bad_heading
  }

  Section {
    level: Level.from_name(level) else fail bad_heading,
    language: names.parse(language) else fail bad_heading,
    locale: Locale.from_name(like.lower_ascii())
      else fail problem(line, "{like} isn't built in, so write it as in [clinic lg like sw]"),
    line,
  }
}

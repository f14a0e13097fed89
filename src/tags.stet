// Reads one wording's text and tags into a tree. template.stet has already joined its lines.
import scan
import time
import unicode
import ./figures { Column, column_characters, Kind }
import ./locales { Form }
import ./names { Level }
import ./texts
import ./values { Value }

// Something to work out from the rows in hand.
pub type Operand =
  | total(Column)
  | common(Column)
  | earliest(Column)
  | latest(Column)
  | distinct(Column)
  | constant(Value)

// A sign comes after any longer one that begins with it.
pub table Comparison | sign: Str {
  at_most            | "<="
  at_least           | ">="
  unequal            | "!="
  below              | "<"
  above              | ">"
  equal              | "="
}

// Both sides are of one kind. It's about names if either is the `clinic` or the `district` column,
// and then A to Z count as a to z on both.
pub type Condition {
  pub readonly left: Operand,
  pub readonly comparison: Comparison,
  pub readonly right: Operand,
  pub readonly is_about_names: Bool,
}
  claim @is_about_names == (reads_a_name(@left) or reads_a_name(@right))

spec fn reads_a_name(operand: Operand) -> Bool {
  operand is :common(column) and column.name is "clinic" | "district"
}

pub type Node =
  | words(Text)
  | show(Operand)
  | choice(condition: Condition, then: List<Node>, otherwise: List<Node>)
  | plural(count: Operand, forms: Map<Form, List<Node>>)
  | list(Listing)

// A list has an entry for each of its column's values. `last` goes before the last entry.
pub data Listing {
  column: Column,
  entry: List<Node>,
  between: Text,
  last: Text,
  otherwise: List<Node>?,
}

// Each tag may read every row, so this bounds the work of making all the copies.
const max_tags = 500

const special_in_words = ascii_set(`{}\`)
const special_in_quotes = ascii_set(`"\`)

const literal_characters = ascii_set("0123456789-.")

// Whether a tag with this word ends the block before it.
fn is_divider(word: Str) -> Bool {
  word is "end" | "else" | "between" | "last" or Form.from_name(word) is not none
}

pub fn is_keyword(word: Str) -> Bool {
  is_divider(word) or word is "if" | "plural" | "each" | "earliest" | "latest" | "distinct"
}

fn Operand.kind(self) -> Kind {
  match self {
    :total(_) | :distinct(_) | :constant(:number(_)) => :number
    :earliest(_) | :latest(_) | :constant(:date(_)) => :date
    :constant(:text(_)) => :text
    :common(column) => column.kind
  }
}

fn Operand.is_name(self) -> Bool {
  self is :common(column) and Level.from_name(column.name) is not none
}

type Parser { input: scan.Scanner, columns: [Column], forms: [Form], tag_count: Int = 0 }

// `forms` are the plural forms of the wording's language.
pub fn parse(text: Str, columns: [Column], forms: [Form]) -> List<Node> fails scan.ParseError {
  var parser = Parser { input: scan.new(text), columns, forms }
  nodes = parser.block() catch TooDeep(_) { fail parser.input.error("the tags nest too deeply") }
  if parser.next_divider() is some(word) { fail parser.input.error("\{{word}} is out of place") }
  nodes
}

// Reads a notice, which has a wording's escapes but none of its tags.
pub fn parse_words(text: Str) -> Text fails scan.ParseError {
  var parser = Parser { input: scan.new(text), columns: [], forms: [] }
  words = parser.words()
  if not parser.input.is_at_end() { fail parser.input.error("a notice can't have tags") }
  words
}

// Reads up to a divider, such as {else}, or to the end of the wording.
fn Parser.block(edit self) -> List<Node> {
  max_depth 20

  var nodes = List<Node>()
  while not @input.is_at_end() and @next_divider() is none {
    nodes.push(if @input.eat("\{") { @tag() } else { :words(@words()) })
  }

  nodes
}

fn Parser.next_divider(self) -> Text? {
  var ahead = @input
  if not ahead.eat("\{") { return none }
  word = ahead.eat_word(column_characters)
  if is_divider(word) { word } else { none }
}

// Reads the divider `word` if it comes next.
fn Parser.divider(edit self, word: Str) -> Bool {
  if @next_divider() != word { return false }
  @input.expect_token("\{")
  @input.expect_token(word)
  @input.expect_token("}")
  true
}

// Reads the divider `word` and the block after it, if they come next.
fn Parser.block_after(edit self, word: Str) -> List<Node>? {
  if @divider(word) { @block() } else { none }
}

fn Parser.end(edit self, tag_start: Size) {
  if @divider("end") { return }
  word = @next_divider() else fail @input.error_at(tag_start, `this tag has no {end}`)
  fail @input.error("\{{word}} is out of place")
}

// Reads up to the next tag.
fn Parser.words(edit self) -> Text {
  words = @text_until(special_in_words)
  if @input.peek_byte() == '}' { fail @input.error(`this } closes nothing, so write \}`) }
  unicode.nfc(words)  // A letter and its accent may have been on two lines.
}

// Reads up to a special character, other than a backslash and what that escapes.
fn Parser.text_until(edit self, special: AsciiSet) -> Text {
  var text = ""
  loop {
    text.add(@input.eat_until_one_of(special))
    if not @input.eat(`\`) { return text }
    match @input.next() {
      some(c) if c is '{' | '}' | '[' | '\\' => text.push_char(c)
      else => fail @input.error(`a \ has to come before {, }, [, \ or the end of a line`)
    }
  }
}

// Reads what follows a tag's opening brace.
fn Parser.tag(edit self) -> Node {
  @tag_count += 1
  if @tag_count > max_tags { fail @input.error("a wording may have {max_tags} tags") }

  start = @input.offset()
  if @keyword("if") { return @choice(start) }
  if @keyword("plural") { return @plural(start) }
  if @keyword("each") { return @list(start) }
  operand = @operand()
  @input.expect_token("}")
  :show(operand)
}

fn Parser.choice(edit self, start: Size) -> Node {
  condition = @condition()
  @input.expect_token("}")
  then = @block()
  otherwise = @block_after("else") else []
  @end(start)
  :choice(condition, then, otherwise)
}

fn Parser.plural(edit self, start: Size) -> Node {
  count = @operand()
  if count.kind() is not :number { fail @input.error("a plural needs a number") }
  @input.expect_token("}")

  var forms = Map<Form, List<Node>>()
  for at in 0..@forms.size {
    form = @forms[at]
    forms[form] = @block_after(form.name) else {
      expected = @forms.map(each => "\{{each.name}}").join("")
      fail @input.error("in this language a plural has {expected}, in that order")
    }
  }

  @end(start)
  :plural(count, forms)
}

fn Parser.list(edit self, start: Size) -> Node {
  column = @column()
  if column.kind is :number { fail @input.error("a list needs a text or date column") }
  @input.expect_token("}")

  entry = @block()
  between = if @divider("between") { @words() } else { "" }
  last = if @divider("last") { @words() } else { between }
  if not @input.is_at_end() and @next_divider() is none {
    fail @input.error("what goes between entries can't have tags")
  }

  otherwise = @block_after("else")
  @end(start)
  :list(Listing { column, entry, between, last, otherwise })
}

fn Parser.condition(edit self) -> Condition {
  left = @operand()
  comparison = @comparison()
  right = if @constant() is some(value) { Operand.constant(value) } else { @operand() }
  if left.kind() != right.kind() {
    fail @input.error("a {left.kind().name} can't be compared with a {right.kind().name}")
  }

  if left.kind() is :text and comparison is not :equal | :unequal {
    fail @input.error("texts can be compared only by = and !=")
  }

  Condition { left, comparison, right, is_about_names: left.is_name() or right.is_name() }
}

fn Parser.comparison(edit self) -> Comparison {
  for comparison in Comparison.all {
    if @input.eat_token(comparison.sign) { return comparison }
  }

  fail @input.error("expected =, !=, <, <=, > or >=")
}

// Reads a number, a date or a quoted text, if one comes next.
fn Parser.constant(edit self) -> Value? {
  if @input.eat_token(`"`) {
    text = @text_until(special_in_quotes)
    @input.expect_token(`"`)
    return :text(texts.canonical(text) else fail @input.error("a blank can't be tested for"))
  }

  word = @input.eat_word(literal_characters)
  if word.is_empty() { return none }
  if time.Date.parse(word) is some(date) { return :date(date) }
  :number(figures.parse_number(word) else fail @input.error("{word} isn't a number or a date"))
}

fn Parser.operand(edit self) -> Operand {
  if @keyword("earliest") { return :earliest(@date_column()) }
  if @keyword("latest") { return :latest(@date_column()) }
  if @keyword("distinct") { return :distinct(@column()) }
  column = @column()
  if column.kind is :number { :total(column) } else { :common(column) }
}

fn Parser.keyword(edit self, word: Str) -> Bool { @input.eat_keyword(word, column_characters) }

fn Parser.column(edit self) -> Column {
  name = @input.eat_word(column_characters)
  if name.is_empty() { fail @input.error("expected a column's name, in lower case") }
  @columns.first_where(column => column.name == name)
    else fail @input.error("the table has no column named {name}")
}

fn Parser.date_column(edit self) -> Column {
  column = @column()
  if column.kind is not :date { fail @input.error("{column.name} isn't a date column") }
  column
}

// Reads one wording's text and tags into a tree.
import scan
import ./figures { Column, column_characters }

// Something to work out from the rows in hand.
pub type Operand =
  | total(Column)
  | common(Column)
  | earliest(Column)
  | latest(Column)
  | distinct(Column)

pub type Node = words(Text) | show(Operand)

// Each tag may read every row, so this bounds the work of making all the copies.
const max_tags = 500

const special_characters = ascii_set(`{}\`)

pub fn is_keyword(word: Str) -> Bool { word is "earliest" | "latest" | "distinct" }

type Parser { input: scan.Scanner, columns: [Column], tag_count: Int = 0 }

pub fn parse(text: Str, columns: [Column]) -> List<Node> fails scan.ParseError {
  var parser = Parser { input: scan.new(text), columns }
  parser.block()
}

fn Parser.block(edit self) -> List<Node> {
  var nodes = List<Node>()
  while not @input.is_at_end() {
    nodes.push(if @input.eat("\{") { @tag() } else { :words(@words()) })
  }

  nodes
}

// Reads up to the next tag.
fn Parser.words(edit self) -> Text {
  var words = ""
  loop {
    words.add(@input.eat_until_one_of(special_characters))
    if @input.peek_byte() == '}' { fail @input.error(`this } closes nothing, so write \}`) }
    if not @input.eat(`\`) { return words }
    match @input.next() {
      some('\n') => {}
      some(c) if c is '{' | '}' | '[' | '\\' => words.push_char(c)
      else => fail @input.error(`a \ has to come before {, }, [, \ or the end of a line`)
    }
  }
}

// Reads what follows a tag's opening brace.
fn Parser.tag(edit self) -> Node {
  @tag_count += 1
  if @tag_count > max_tags { fail @input.error("a wording may have {max_tags} tags") }

  operand = @operand()
  @input.expect_token("}")
  :show(operand)
}

fn Parser.operand(edit self) -> Operand {
  if @keyword("earliest") { return :earliest(@date_column()) }
  if @keyword("latest") { return :latest(@date_column()) }
  if @keyword("distinct") { return :distinct(@column()) }
  column = @column()
  if column.kind is :number { :total(column) } else { :common(column) }
}

fn Parser.keyword(edit self, word: Str) -> Bool { @input.eat_keyword(word, column_characters) }

fn Parser.column(edit self) -> Column {
  name = @input.eat_word(column_characters)
  if name.is_empty() { fail @input.error("expected a column's name, in lower case") }
  @columns.first_where(column => column.name == name)
    else fail @input.error("the table has no column named {name}")
}

fn Parser.date_column(edit self) -> Column {
  column = @column()
  if column.kind is not :date { fail @input.error("{column.name} isn't a date column") }
  column
}

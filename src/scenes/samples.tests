// The bulletins that scenes in more than one file send.
import ./broker { Subscriber, upload }

// ## The bulletin in example/

pub const example_subscribers: List<Subscriber> = [
  Subscriber("clinic/amani"),
  Subscriber("clinic/bellevue", "fr 70 bytes"),
  Subscriber("clinic/kisima"),
  Subscriber("district/north"),
]

pub const example_report = """
  OK 4
  clinic amani waiting
  clinic bellevue waiting
  clinic kisima held missing due line 7
  district north waiting

  """

pub const amani_part =
  `"(1/1) Amani Clinic: on 14/01/2027 you will get 1,200 boxes of ORS and 1 box of zinc."`

// ## A bulletin with dates, in two languages

pub const jan_wordings = """
  [clinic en]
  \{if boxes > 0}\{boxes} boxes on \{due}.\{else}No delivery.\{end}
  [clinic fr]
  \{boxes} cartons le \{due}.
  [district en]
  \{boxes} boxes in all.
  [correction en]
  CORRECTION:
  [correction fr]
  RECTIFICATIF :

  """

pub fn jan_table(
  amani: Str = "10",
  bellevue: Str = "20",
  bellevue_due: Str = "2027-01-20",
) -> Text {
  "clinic,district,boxes:number,due:date\namani,north,{amani},2027-01-14\n"
    + "bellevue,north,{bellevue},{bellevue_due}"
}

pub fn upload_jan(command: Str, table_text: Str, wordings: Str = jan_wordings) -> Text {
  upload("{command} jan", table_text, wordings)
}

// The broker wrote these before it had AMEND. Amani has confirmed jan, and the others are held for
// Bellevue's blank.
pub const old_data_with_holds: [(Str, [u8])] = embed "../../test/old_data_with_holds/"

// ## A bulletin with nothing but boxes

pub const total_wordings = "[clinic en]\n\{boxes} boxes\n[district en]\nTotal \{boxes}\n"
pub const total_template = total_wordings + "[correction en]\nCORRECTION:\n"

// In `figures`, a=10 stands for a row of clinic a, in district n.
pub fn upload_boxes(command: Str, figures: Str, wordings: Str = total_template) -> Text {
  rows = figures.words().map(figure => figure.replace("=", ",n,") + "\n")
  upload("{command} jan", "clinic,district,boxes:number\n" + rows.join(""), wordings)
}

// ## A bulletin that lists items, for clinic a and district n

pub const a_and_n: List<Subscriber> = [Subscriber("clinic/a"), Subscriber("district/n")]

pub const ors = "a,n,ORS,10"
pub const zinc = "a,n,zinc,5"

pub const items_template = """
  [clinic en]
  \{each item}\{boxes} \{item}\{between}, \{end}
  [district en]
  Total \{boxes}
  [correction en]
  CORRECTION:

  """

pub fn items_table(rows: [Text]) -> Text {
  "clinic,district,item,boxes:number\n" + rows.map(row => "{row}\n").join("")
}

pub fn upload_items(command: Str, rows: [Text], template: Str = items_template) -> Text {
  upload("{command} jan", items_table(rows), template)
}

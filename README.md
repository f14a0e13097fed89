# One Bulletin for Every Clinic

This is a message broker for a health ministry's supply office, which has to tell hundreds of clinics what they'll be sent and when. The office publishes one table of figures and one template in several languages, over TCP. Each clinic that subscribes gets its own text from its own rows, in its own language, and in numbered parts that fit its phone gateway. District offices get the sums of their clinics' rows.

A copy that lacks a value is held back, and the office gets a report of which were held and why. If the figures change, the office amends the bulletin, and only those whose text changes are told.

## An example
This table is example/table.csv. A clinic may have many rows, and Kisima's has no date yet.

    clinic,district,name,item,item_fr,boxes:number,due:date
    amani,north,Amani Clinic,ORS,SRO,1200,2027-01-14
    amani,north,Amani Clinic,zinc,zinc,1,2027-01-14
    bellevue,north,Centre Bellevue,ORS,SRO,2500,2027-01-20
    bellevue,north,Centre Bellevue,amoxicillin,amoxicilline,40,2027-01-20
    bellevue,north,Centre Bellevue,zinc,zinc,0,2027-01-20
    kisima,north,Kisima Dispensary,ORS,SRO,300,

This template is example/template.txt. It has two wordings for clinics, in English and French, and one for districts.

    [clinic en]
    {name}: on {due} you will get \
    {each item}{if boxes > 0}{boxes} {plural boxes}{one}box{other}boxes{end} of {item}{end}\
    {between}, {last} and {else}nothing{end}.

    [clinic fr]
    {name} : le {due}, vous recevrez \
    {each item_fr}{if boxes > 0}{boxes} {plural boxes}{one}carton{other}cartons{end} ({item_fr}){end}\
    {between}, {last} et {end}.

    [district en]
    Boxes for {distinct clinic} {plural distinct clinic}{one}clinic{other}clinics{end} in {district}:
    {each item}{item}: {boxes}
    {end}

Build the broker with `stet build`. Then, in Bash, give everyone a token and start it:

    for holder in office/supply clinic/bellevue; do
      echo "$holder 0 $(od -An -N16 -tx1 /dev/urandom | tr -d ' ')"
    done > tmp/tokens
    tmp/main --listen 127.0.0.1:7000 --tokens tmp/tokens --data tmp/data &

A holder is `office/NAME`, `clinic/NAME` or `district/NAME`, and the `0` is unused. The file is read at startup. Once the broker says that it's listening, subscribe a clinic and publish the bulletin:

    log_in() { echo "LOGIN $(grep "^$1 " tmp/tokens | cut -d' ' -f3)"; }
    exec 3<> /dev/tcp/127.0.0.1/7000 4<> /dev/tcp/127.0.0.1/7000
    { log_in clinic/bellevue; echo 'SUBSCRIBE fr 70 bytes'; echo LISTEN; } >&3
    timeout 1 cat <&3
    { log_in office/supply
      echo "PUBLISH jan $(wc -c < example/table.csv) $(wc -c < example/template.txt)"
      cat example/table.csv example/template.txt; } >&4
    timeout 1 cat <&4
    timeout 1 cat <&3

The clinic's three commands are accepted, the office gets its report, and then the clinic gets its copy. The copy's number comes from the clock, so yours will differ.

    OK clinic/bellevue
    OK
    OK
    OK office/supply
    OK 4
    clinic amani held not_subscribed
    clinic bellevue waiting
    clinic kisima held not_subscribed
    district north held not_subscribed
    COPY 1799496000000001 jan 2
    "(1/2) Centre Bellevue : le 20/01/2027, vous recevrez 2 500 cartons "
    "(2/2) (SRO) et 40 cartons (amoxicilline)."

Stop the broker with `kill %1`.

## Running it for real
Only those who hold a token can use the broker. It has no TLS, so anything beyond a private network needs a tunnel.

The example prints two notices about environment variables. Neither is an error.
- **`DATA_THERE`.** The broker found no saved data in its folder, and started with none. That's right the first time, but later it would mean a mistyped `--data` or a missing disk. So after the first run, set `DATA_THERE=1`, and the broker will refuse to start without its data.
- **`BACKUP_SENT`.** The broker knows of no backup on another machine, and it doesn't make one itself. If you send backups with the `out/backup send` that `stet deploy backup` writes, set this to the folder where that leaves its receipt. If the data needs no such backup, set `BACKUP_SENT=none`, and the notice stops.

A restored backup may offer a copy that was since replaced, or miss a correction. **After a restore, the office should publish its current figures under a new name.**

## The protocol
A request is a line of UTF-8, and the first is `LOGIN token`. A reply starts with `OK`, or is `ERR code explanation`. A change is on disk before its `OK`. Names are 1 to 64 of `a-z 0-9 - _ .`, and capitals count as lower case.

| A clinic or a district sends | To |
|-|-|
| `SUBSCRIBE language size unit` | Subscribe, or change its terms. This outlasts the connection. The size is 20 to 65,536 and includes the part's label. The unit is `bytes` of UTF-8, or `sms`, where 160 means 160 GSM characters, or 70 UTF-16 units if the copy has any others. `plain` is `sms` with plain letters, as below |
| `UNSUBSCRIBE`, `STATUS` | End its subscription, or see it |
| `LISTEN` | Get its oldest waiting copy, now or when there is one: `COPY number bulletin count`, and then `count` parts, each a JSON string on its own line |
| `ACK number` | Confirm a copy, and get the next. Until then, each `LISTEN` sends it again, so a gateway should skip a number that it has already passed on |

| An office sends | To |
|-|-|
| `PUBLISH name table-bytes template-bytes`, then those bytes | Make the copies, and get the report |
| `AMEND name table-bytes template-bytes`, then those bytes | Correct the copies that would now read differently, and get the report |
| `TRY name table-bytes template-bytes`, then those bytes | Get the reply that `AMEND` would, and change nothing |
| `REPORT name` | Get `OK n` and n lines, one for everyone who subscribed or is in the table. Each is `waiting`, `delivered` (confirmed by its gateway), `held` or `outdated` |
| `BULLETINS` | Get `OK n` and n names |
| `WITHDRAW name` | Forget a bulletin, and drop its waiting copies and corrections |

All offices share the bulletins, so any of them can see, amend or withdraw one that another published.

**A new copy's number is higher than every number before it,** even after the data is restored from a backup or lost. For that, **the machine's clock has to be right whenever the broker starts,** since numbers count on from that time in microseconds. With its data intact, they rise even if the clock goes back. They're whole, positive and below 2^53, so a gateway needs more than 32 bits for one.

**To release held copies, publish again under the same name.** Only those who have no copy get one, so it's also safe to repeat a `PUBLISH` whose reply was lost. It's refused with `ERR changed` if anyone's newest copy would now read differently, apart from its notice. It leaves those who are outdated as they are.

**Always send the whole table,** and not just the mended rows, or a district's sum would be short. `PUBLISH`, `AMEND` and `TRY` give `ERR changed`, name a missing clinic and change nothing, if the table:
- leaves out a clinic that has had a copy, outdated or not; or
- leaves out any clinic of the bulletin's last accepted table, and has fewer rows than that table. So a misspelled name can still be mended.

A copy is held for one of these reasons: `missing`, `unreadable` or `ambiguous`, each with the column and the table's line; `not_subscribed`, `no_rows`, `no_wording`, `empty_list`, `empty`, `too_long`, `indivisible` (a number or a character is wider than a part) or `backlog`. src/holds.stet explains those, and src/refusals.stet the codes after `ERR`.

## Numbers stay whole
No part ends inside a character or a number. Digits count as one number if no more than one space or mark stands between them, as in a date or a phone number. So separate a list of bare numbers with a comma and a space.

A no-break space counts as one such space, and it also keeps a percent or currency sign with the number before it. So the French `12 %` stays whole only if its space is a no-break one.

## Plain letters
One curly apostrophe takes a text message from 160 characters to 70. With the unit `plain`, as in `SUBSCRIBE fr 160 plain`, these characters are replaced, whether they come from the template, the table or a notice:

| Written | Sent |
|-|-|
| `‘` `’` | `'` |
| `“` `”` `«` `»` | `"` |
| `–` `—` `−` (U+2013, U+2014, U+2212) | `-` |
| `…` | `...` |
| No-break spaces (U+00A0, U+202F) | A plain space |
| `œ` `Œ` | `oe` `OE` |
| `â` `ê` `î` `ô` `û` `ë` `ï` `ç` | `a` `e` `i` `o` `u` `e` `i` `c` |
| `Â` `Ê` `Î` `Ô` `Û` `Ë` `Ï` | `A` `E` `I` `O` `U` `E` `I` |

Each is a single code point, and nothing else is replaced. A part's size counts what's sent. If a part has no ordinary space to end at, it ends after a written no-break one where it can. What was written as one character or one number stays in one part, such as the `oe` of `œ` or the `1...5` of `1…5`. **If a copy would still have a character outside the GSM alphabet,** such as `✓` or `À`, that whole copy goes as it does for `sms`.

Conditions, lists and sums go by the table as it's typed, and `PUBLISH` and `AMEND` compare texts as they're written. So an `AMEND` that only retypes `’` as `'` sends a correction that reads the same. Waiting copies follow a subscriber that changes to `plain` or away from it, under the same numbers.

## Amending a bulletin
`AMEND` takes the whole table and template again, with the same checks and limits as `PUBLISH`. An unknown name gets `ERR unknown`. To cancel a delivery, set it to 0. A text message can't be called back, so send `TRY` first.

For everyone who has had a copy, the text is worked out again in the language of their newest copy. Notices aren't compared.
- **If it's the same,** nothing changes for them.
- **If it differs or can't be made,** they're due a correction. That's the notice, a line break and the whole new text, in the language that they subscribe in now. It's a new copy at the back of their queue, so a gateway handles it like any other. The report says `waiting correction 1` and then `delivered correction 1`, counting their corrections of this bulletin.
- **If the correction can't be made,** the report says `outdated` and a reason that would hold a copy, or `outdated no_notice fr`. They aren't told anything, so their phone may still show the old figures. They get a correction from the next `AMEND` that can make one, even if their text is back to what it was.

Once a correction is due, the earlier copy stops waiting, and an `ACK` of it gets `ERR unknown`. A listener that was sent it is sent its next copy. Those who have never had a copy are treated as by `PUBLISH`, with no notice. It's safe to repeat an `AMEND` whose reply was lost.

**Keep the table's rows in the same order.** A list follows the table's order, so sorting the table differently reorders it. An `AMEND` then corrects clinics whose figures are the same, as when `10 ORS, 5 zinc` becomes `5 zinc, 10 ORS`, and a `PUBLISH` gets `ERR changed`. `TRY` shows this first, by reporting those clinics as `waiting correction 1`.

A notice is a section of the template, one for each language, for clinics and districts alike. It has words and no tags. `PUBLISH` checks notices, but never sends one.

    [correction en]
    CORRECTION:
    [correction fr]
    RECTIFICATIF :

## Tables
A table is CSV with a header. It needs `clinic` and `district` columns, and a clinic may have many rows. A heading such as `boxes:number`, `due:date` or `pack:text` gives a column's kind, and the rest are text. Numbers look like `1200` or `-0.25`, with up to 12 digits and 2 decimal places, and dates look like `2027-01-14`.

A text cell that reads exactly `#N/A`, `#REF!`, `#VALUE!`, `#DIV/0!`, `#NAME?`, `#NUM!` or `#NULL!`, apart from invisible characters and spaces at its ends, is `unreadable`, and holds the copies that need it. `N/A`, `-` and `#4 forceps` are values.

These mistakes get the whole table refused, with `ERR table line N: …`, and nothing changes:
- **A number in a column whose heading gives no kind,** even if the template doesn't use it. That's a cell with one or more of the digits 0 to 9, and otherwise only spaces, commas, full stops, invisible characters and a leading minus. N is the first line that has one. Head the column `:number`, or `:text` if it isn't to be summed. `clinic` and `district` may have numbers.
- **A line break (LF or CR) inside a cell or a heading,** even in a real note. Two ditto marks (`"`) would otherwise make one row of several lines. N is the line where that row starts. Quoted commas and doubled quotation marks work as usual.
- **A second header,** which is any row whose clinic and district are both names of the table's columns, whatever their capitals.

## Templates
Each wording begins with a line such as `[clinic en]` or `[district fr]`. Plural rules and number formats are built in for am, ar, en, es, fr, ha, id, pt, ru, sw, uk and vi. Any other language borrows one of those, as in `[clinic lg like sw]`. The built-in rules follow Unicode CLDR, but were written without its data to hand, so **a speaker should check each language before it's used.**

A subscriber's language has to match a heading exactly, or its copy is held as `no_wording`. So `en-ke` doesn't get `[clinic en]`, and needs a `[clinic en-ke like en]` of its own.

**A template has to end with a line feed,** or it gets `ERR template line N: …`, where N is its last line. That catches one that was cut off because its size was counted in characters and not bytes.

A tag reads the rows in hand: all of the clinic's or the district's, or inside a list, those of one entry. So the same tags give a clinic its figures and a district its sums.

| Tag | Gives |
|-|-|
| `{boxes}` | The sum of a number column. For what shouldn't be summed, such as a pack size, use a `:text` column |
| `{item}`, `{due}` | The text or date that the rows share. If they differ, the copy is held as `ambiguous` |
| `{earliest due}`, `{latest due}`, `{distinct clinic}` | The first or last date, or the number of different values |
| `{if boxes > 0}…{else}…{end}` | A condition, by `=`, `!=`, `<`, `<=`, `>` or `>=`. On the right goes another value, a number, a date or a `"text"`. `{else}` is optional |
| `{plural boxes}{one}box{other}boxes{end}` | A plural. It needs exactly the language's forms, in the order `zero one two few many other` |
| `{each item}…{between}, {last} and {else}nothing{end}` | A list, with an entry for each value, in the table's order. An entry that comes to nothing is left out. The last three sections are optional, but an empty list with no `{else}` holds the copy |

**Texts that look the same are the same,** in a list, a count or a condition. Invisible characters and spaces at either end don't count, and any run of spaces counts as one ordinary space. Where rows type one text in several ways, it prints as the first of them has it.

**Texts are compared only by `=` and `!=`.** If either side is the `clinic` or the `district` column, A to Z count as a to z on both sides, so `{if district = "North"}` and `{if hub = clinic}` work however the name is capitalized, even if that varies from row to row. A text that is nobody's name is simply unequal, and a blank holds the copy. Any other comparison tells capitals apart, so `{if item = "ors"}` doesn't match `ORS`. `{clinic}` and `{district}` print in lower case, and other cells as they're written.

A backslash escapes `{`, `}`, `\`, or a `[` that starts a line. That works in a condition's `"text"` too, which can't have a `"` in it. At the end of a line, a backslash joins that line to the next, anywhere in a wording, even inside a tag. It never joins a heading, which is a line in brackets whose first word is `clinic`, `district` or `correction`. A template's own words, such as `end` and `other`, can't name a column.

## Limits
- A table may have 8 MiB, 50,000 rows, 64 columns and 5,000 clinics.
- A template may have 256 KiB, and each wording may have 500 tags, nested 19 deep.
- A copy may have 64 KiB in 999 parts. That's counted before the copy is trimmed, so the line feed that ends its wording counts too. A line of 65,535 letters is sent, and one of 65,536 is held as `too_long`.
- A bulletin's copies may have 16 MiB in all, including those that are held as `indivisible`. A correction's notice counts toward both this and its copy's 64 KiB.
- A subscriber may have 100 copies waiting, and the broker keeps 10,000 bulletins.
- A phone number such as `(020) 123 4567` can be cut after `(020) `, since two characters stand between its digits there. `020 123 4567` can't be cut.
- Prices such as `$12 $13 $14 $15` count as one number if there are only no-break spaces between them, since each sign could belong to the digits before it, as in the French `12 €50`. If such a list is wider than a part, its copy is held as `indivisible`. With ordinary spaces, it's sent.
- Each `PUBLISH` or `AMEND` uses up a copy number for every subscriber. Numbers are new after a restore only if the broker has averaged under a million of them a second since it started.

## Mistakes that aren't caught
In a table:
- A table that has lost only some of a clinic's rows is accepted.
- A subtotal row counts as a clinic, so it's added to its district's sum. Repeated rows are all summed.
- A column isn't summed if its quantities are all written like `10 boxes`, `+10`, `ten` or `١٠`, or if it's headed `:text` by mistake. So two clinics with `10 boxes` each give their district `10 boxes`.
- A second table is accepted if it's added without its header, or if its header has another word for `clinic` or `district`, such as `facility`. Its rows are read in the first header's order, so if its own is different, a clinic can be told its price as its boxes.
- A spreadsheet's other errors, such as `#SPILL!`, `#ERROR!` and the French `#VALEUR!`, go out as they are in a text column.

In a template:
- A template that's cut off just after a line feed is accepted.
- A heading counts only after a line feed or at the template's start. Anywhere else, it's sent as text.
- A misspelled heading is usually refused, but not if the line before it ends with a backslash. A `[distrct en]` is then joined to that line, so clinics are sent it and the district's wording, and the district is held as `no_wording`.

## How long it takes
The broker saves one change at a time, so other writes wait for each of these.
- Publishing 50,000 rows to 500 clinics took under 0.1 s. The costliest template that was tried, which was a contrived one, took 29 s.
- An `AMEND` or a `TRY` works each changed text out twice, so it can take twice as long as a `PUBLISH`.
- A copy whose letters are replaced takes two or three times as long to divide, and is saved in both forms while it waits. Publishing 16 MiB of such copies took up to 2.3 s.
- Changing the gateway of a subscriber with 100 long copies waiting took 0.2 s, or up to 1 s with plain letters. Nothing limits how often a subscriber does that.
- Publishing without a pause used 350,000 copy numbers a second.

## What's proved, and what's only tested
What's proved holds for every input, and `stet prove` checks it. What's only tested has been tried on examples and on generated inputs, by `stet test`.

### What a copy says
It's proved that a copy is made only if its rows have every value that it needs. Its text is the wording for clinics or for districts in its subscriber's language, with the right sum, text, date or count in each place, and the right branch of each condition. A sum is exactly that of its rows, and a list's entry has just the rows with its value. No clinic is in two districts, and a district's sum is the total of its clinics' sums.

It's proved that a condition on the `clinic` or `district` column takes the same branch however either side is capitalized. Capitals alone never make it hold a copy, but rows with different names do.

Reading the table and the template is only tested. That includes which cells are blank or unreadable, putting names in lower case, ignoring invisible characters, reading each line as one row, and refusing a second header or a number in a column with no kind. It also includes joining lines, refusing a template that was cut off, and which wording belongs to which heading. The order of a list, which entries it leaves out as empty, the choice of a plural form, and the printing of numbers, dates and texts are only tested too.

### Dividing a copy
It's proved that when a copy is made, its parts in order are its whole text, and each fits the gateway with its label, as the broker measures them. For `sms` and `bytes`, that text is exactly the written one. For `plain`, it's the written text with just the broker's replacements, unless that wouldn't all be GSM, and then it's the written text. No replacement is empty, has a digit or replaces an ASCII character.

It's proved that no part ends inside a character or a number. A number includes a mark that touches it, one space or mark between its digits, and a percent or currency sign after a no-break space, whatever invisible characters are among them. With `plain`, that holds of the written text, and no part ends inside a replacement. It holds of the sent text too, except where a part ends as a last resort, as between the marks of `1 €/2`.

With `sms` and `bytes`, it's proved that a copy is `indivisible` only if a character, or a number with its marks, doesn't fit beside the widest label, `(999/999)`. With `plain`, it's proved only that some stretch between two allowed cuts doesn't fit.

It's only tested:
- that the broker measures a message and a part as a gateway does, and knows which characters are GSM's;
- that its replacements are those in the table under "Plain letters";
- that it finds where characters start, and which are digits, marks, signs, spaces or invisible (a number keeps its `%` or `€`, but not its `°`);
- that it chooses the best of the allowed cuts, such as an ordinary space before a no-break one;
- that a shorter copy has the room that its narrower labels leave, and that `plain` allows every cut that the written text does.

If a subscriber changes its terms while a copy waits, it's proved that the copy keeps its text, as written or in plain letters. It's only tested that it's in the right one of those, and is properly divided for the new gateway.

### Privacy
It's proved that a subscriber's copy is filled in from all of its own rows and no others, and that no other row changes its text or its number. A subscriber can change only its own terms, and they're saved as it asked. It's sent only its own copies and status, and the refusal of an `ACK` or of a new gateway names nothing of another's.

Signing in is only tested. So is that a subscriber's replies, taken together, don't depend on the others' rows. A clinic can still tell how long a reply takes, and whether a bulletin went out at all, and a mistake in another's row can get the whole table refused.

### Delivery and the report
It's proved that an `ACK` removes just the caller's copy with that number, a `WITHDRAW` just its bulletin's copies, and an `AMEND` just those that are due a correction. Nothing else removes a waiting copy or alters its text, except to put plain letters in or take them out. A copy is never made again unless its bulletin is withdrawn or amended, and the oldest is offered first.

It's proved that after a `PUBLISH` or an `AMEND`, the report has a line for everyone who subscribes or is in the table. Nothing is queued that the report doesn't show. A copy is `waiting` or `delivered` only if it was queued, and `delivered` only once it has stopped waiting. A new copy's number is above every number that the saved data has used, above the broker's start time in microseconds, and below 2^53.

It's only tested that a listener is told of a new copy, that a hold has the right reason, and that it stays in the report until its bulletin is published again or amended. Reading the clock is only tested, and so is that numbers are positive, and are still new after the data is restored or lost. Races, crashes and disk faults are tested in a simulation.

### Publishing again and amending
It's proved that publishing again is refused if it would change anyone's newest copy, unless they're outdated. A `PUBLISH` or an `AMEND` is refused unless its table has every clinic that has had a copy. Each that's accepted saves its table's clinics and number of rows, and a later table with fewer rows is refused unless it has all of those clinics.

It's proved that after an `AMEND`, everyone who has had a copy is outdated, or their newest copy agrees with the new table. Only that newest copy can be waiting, and other bulletins' copies and reports don't change. Someone gets a correction only if they were outdated, or their text has changed or can't be made. It's the notice in their language, a line break and their whole text, and their count goes up by one. A first copy has no notice. The store is told to discard what a `TRY` does, and not what an `AMEND` does.

It's only tested:
- that the broker can tell whether a text has changed, which it does by a saved SHA-256 digest of the earlier one;
- that a refusal names a missing clinic, and that no other command alters what was saved of the table;
- that someone who is outdated is given the right reason, and that a listener moves on from a replaced copy;
- that notices count toward the limits;
- that the store does discard a `TRY`, and that it gets the reply that an `AMEND` would.

### Where all of the proofs stop
- It's only tested that a valid request is accepted, and, apart from `indivisible`, that nobody is held or outdated without cause.
- It's only tested that each command is read correctly and carried out on the bulletin that it names, and that the replies and the parts' JSON are written correctly.
- The proofs trust the store to keep what it's given. Those about delivery and amendments also need the saved copies to agree with the saved reports. That's proved of an empty store and of every change, but data on disk isn't checked for it at startup.
- It isn't proved that a request finishes without a panic.

The broker also checks some of this as it runs. Before it saves a change, it checks that new copies agree with the report, and that no copy is dropped or replaced except by an `ACK`, a `WITHDRAW` or an `AMEND` of its bulletin. It checks too that the texts it compares have no invisible character and no spare space.

test/load.py runs the built broker with 510 listeners, amendments, plain letters, its largest inputs and lost data.

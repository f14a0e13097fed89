# Reviews

## 2027-01-09, at ee61e4a
Below, `␣` stands for a no-break space (U+00A0).

### What I tried
All of it was on the built broker, and only the bugs below went wrong.
- 1,200 generated French texts, to five sizes of each unit. `plain` had just the ticket's replacements, its parts fitted, and no number was cut. `sms`, `bytes`, and `plain` copies that aren't all GSM, were the same as from the broker before `plain`.
- Odd numbers, dates, tables and templates: byte order marks, CRLF, blank lines, stray quotation marks, a table pasted twice, and the limits on tags.
- The old broker's data, a kill and restart, a second broker on the same data, a data file cut short, a command cut short, and a copy that arrives in the middle of a command.
- Two offices amending and trying while the subscriber kept changing its gateway.
- 5,000 `plain` listeners, and nearly 16 MiB of copies by `PUBLISH`, `TRY` and `AMEND`. None took over 2 s.

### Bugs
Both are reported to the office, so nothing is lost silently. Both use this table, in which clinic `a` has a row for each day from 1 February:

    clinic,district,due:date
    a,n,2027-02-01
    a,n,2027-02-02
    …

**1. `plain` holds a copy that `sms` sends, if numbers are separated by a mark with a no-break space on each side.**
- **Input:** 13 rows, `SUBSCRIBE fr 160 plain`, and the `[clinic fr]` wording `Livraisons : {each due}{due}{between}␣–␣{end}`. The separators `␣/␣` and `␣;␣` are held too, as seen with 28 rows. At `fr 40 plain`, `Du 20/01/2027␣–␣25/01/2027␣–␣30/01/2027 merci` is enough.
- **Right answer:** the copy is sent, with a cut between two of the dates. The ticket says that `plain` works as `sms` does apart from the replacements, and `fr 160 sms` gets this copy in four parts. README.md keeps digits together "only if no more than one space or mark stands between them", and here there are three. Typed with ` - `, the same list goes to `plain` in two parts.
- **What it did:** `clinic a held indivisible`, and nothing was sent. If the copy is waiting for `fr 160 sms`, then `SUBSCRIBE fr 160 plain` gets `ERR size`, though the ticket says that waiting copies are then sent plainly. An `AMEND` from 12 rows to 13, with a notice, drops the waiting copy and reports `outdated indivisible`.

**2. In every unit, numbers that are separated by a comma and a no-break space are taken for one number.**
- **Input:** 6 rows, `SUBSCRIBE fr 160 sms`, and the wording `Livraisons : {each due}{due}{between},␣{end}`. For `plain` and `bytes` at 160, 14 rows do it.
- **Right answer:** the copy is sent, with a cut between two of the dates. Two characters stand between the digits, so by the same sentence of README.md, and the owner's decision on `(020) 123 4567`, they aren't one number. On the screen this looks just like the `, ` that NOTES.md recommends for such a list.
- **What it did:** `clinic a held indivisible`, and nothing was sent. It also costs parts: 5 rows take two, where the same list with `, ` takes one. Note that the ticket asks for `sms` and `bytes` to get what they get today.

### For the owner to decide
I saw each of these. The first three are the open questions in NOTES.md.
- **`plain` can part a dose from its unit.** 37 of `mot ` and then `à 500␣mg par jour`, at `fr 160 plain`, ends one part with `500 ` and starts the next with `mg`. The office typed the no-break space to prevent that, and `sms` moves `500␣mg` whole to the next part. This one seems the likeliest to hurt.
- **A correction that reads the same.** An `AMEND` that only retypes `d’eau` as `d'eau` sends a `plain` subscriber a correction, which the ministry pays for. Retyping is what the ticket says the office has been doing.
- **`12␣%` can be cut for `sms`.** After 61 letters with no space, at `fr 160 sms`, the second part starts with `%`.
- **`20°C` can be cut before the `°`,** if its part has no space to end at, as with `conservation20°C` at `fr 20 bytes`.
- **A `plain` list can show one name twice.** Rows with `d’eau` and `d'eau` give `d'eau 1, d'eau 2`, and not one sum of 3. The ticket asks for lists to go by the table as it's typed.
- **One `À` turns `plain` off for a whole copy,** as in `À bientôt, d’accord`, and the report doesn't show that it did.
- **A quantity with a word in it isn't summed.** Two clinics with `10 boxes` each give their district `10 boxes`, with no warning, as README.md says.
- **A heading after a line separator (U+2028) isn't a heading.** In a template, `[district fr]` and its wording then go to the clinics as part of theirs, filled in from their own rows.
- **Copies that are held as `indivisible` count toward a bulletin's 16 MiB.** One copy of 2 bytes, with 4,999 of 3,400 bytes that would be held, got `ERR full` and no report. NOTES.md says that the limit counts each recipient's newest copy.

### What's called proved
In a scratch copy I made these four slips together, and `stet prove` still passed. README.md now gives each as only tested.
- A waiting copy is divided again as for `plain`, whichever unit its subscriber changes to. README.md had called the opposite proved, under rules 4, 16 and 17.
- A gateway holds one more byte or GSM character than its size.
- Every `PUBLISH` is saved under the name `jan`.
- A `SUBSCRIBE` of one particular size gets `OK`, and isn't saved.

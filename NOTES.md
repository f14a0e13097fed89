# Notes

## Rules that must always hold
1. A copy with a missing value is held back and reported. It's never sent with a blank.
2. A district's figures equal the sum of its clinics' rows.
3. Dividing a message never splits a character or a number.
4. Every part fits my gateway, and the parts in order are my whole message.
5. I get only my own figures, in my own language, and nothing that I'm told gives away another clinic's.
6. The sender is told what became of every copy.
7. A copy that was made waits for me until I confirm it or its bulletin is withdrawn, even through a crash. Only `AMEND` may replace it, and publishing again never makes me a second one.
8. However I capitalize a name, in the table or in a condition on the `clinic` or `district` column, everyone gets the same branch of that condition.
9. A space or an invisible character that I can't see in a text never changes a branch or splits a sum.
10. A district's column of bare numbers is summed, unless it's headed `:text`.
11. I'm never told a figure from another clinic's line of the table.
12. A copy that's new to me never has a number that I've seen before, even after the broker's data is restored.
13. After an amendment, my newest copy agrees with the new table, or the report says that I'm outdated. The copy that it replaced is never offered to me again. This doesn't reach across a restored backup.
14. I get a correction only if my own text changed or I was outdated, and it always says that it's a correction.
15. `TRY` gives the reply that `AMEND` would, and changes nothing, not even the next copy's number.
16. With `plain`, my message differs from the office's wording only by the replacements in README.md.
17. If I haven't asked for `plain`, nothing in my message is replaced.
18. Once my clinic has had a copy, that bulletin accepts no table that leaves it out.
19. My copy is `indivisible` only if a character, or a number with its marks, is too wide for a part.

A correction is a copy, so every rule holds for it too.

## Other rules that a user would notice
- A blank or unreadable cell holds only the copies that need it. A branch that isn't taken needs nothing, and a condition on a blank is neither true nor false, so it holds the copy.
- A cell that has only spaces or invisible characters is blank. That includes the braille blank, and the mark that a pasted picture leaves.
- A row with no clinic or no district, or a clinic in two districts, gets the whole table refused, since anyone's sum could be wrong. So does a mistake anywhere in the template.
- In a column with no kind, a leading minus is `-` or `−` (U+2212).
- A bulletin that was saved before the broker kept its last table's clinics can lose those that have had no copy, until another table is accepted for it.
- Identical rows are all counted. Texts that differ in case are different entries in a list.
- A language has to match exactly, so `fr-sn` doesn't get `fr`. Dates are day, month, year, in digits.
- Every part is labeled, even `(1/1)`. A part ends after a space where it can, and keeps that space. Each leaves room for the copy's widest label, so a number that would only just fit beside `(1/12)` is `indivisible`.
- Digits with one space or punctuation mark between them count as one number, as in a date or a phone number, and invisible characters among them make no difference. So separate a list of bare numbers with ", " and not " ".
- A number's marks are those that touch its digits, and a percent or currency sign after a no-break space. So is the minus of `-.5`, or of `− 3` with such a space, and any other mark in its place that isn't an earlier number's.
- A part ends between a number and its no-break space, or before the `!` of `12 !` with such a space, only if it can end nowhere else.
- With `plain`, a part that has no ordinary space to end at ends after a no-break one if it can, where `sms` would fill the part.
- With `plain`, what's one character or one number as the office wrote it stays in one part. So no part ends inside the `oe` of `œ`, or inside the `1...5` of `1…5`.
- The limits of 64 KiB for a copy and 16 MiB for a bulletin count the text as it's written, even with `plain`.
- When a subscriber changes its terms, waiting copies keep their language and are divided again, from the office's wording. So leaving `plain` for another unit undoes the replacements. If a copy can't be divided, the change is refused. A connection that was already sent a copy gets the new parts by sending `LISTEN` again.
- Copy numbers have gaps. Each `PUBLISH` or `AMEND` that's accepted uses up one for every subscriber, whether or not it gets a copy, and they jump when the broker starts, so a clinic can tell when that was. If it starts with its clock past June 2255, they would reach 2^53, so both get `ERR full` until it's started with the right time.
- A restored backup doesn't know what was sent since. Publishing such a bulletin again makes new copies, with new numbers. An amendment compares with the copies that the backup knows of, and counts corrections on from those.
- Unsubscribing leaves waiting copies to be collected as they are, plain or not, unless an amendment makes them outdated. A new subscriber gets an earlier bulletin only if it's published again or amended.
- Someone has had a copy once it's made, so they get a correction even if their gateway never collected the first.
- A notice is trimmed as a wording is, may have several lines, and has the same backslash escapes.
- All offices share the bulletins. A withdrawn bulletin's name can be used again, as a new bulletin that everyone gets.
- A connection that isn't listening is closed after a minute of silence, and any connection after a line that isn't one of its commands.

### Decided by the owner
- Texts are compared as the office wrote them. So an `AMEND` that only retypes `’` as `'` sends a `plain` subscriber a correction that reads the same, and such a `PUBLISH` gets `ERR changed`.
- `(020) 123 4567` isn't one number, since two characters stand between its digits, so a part may end after `(020) `. The same goes for the French `12 %`, unless its space is a no-break one.
- A gateway may confirm a copy of its own that it wasn't sent, and the report then says `delivered`. That lets it confirm after it reconnects.
- Nothing limits a subscriber's pace. With 100 long copies waiting, each change of its gateway holds up other writes for 0.2 s.
- The table's `district` column says which district a clinic is in. So a district's sums include clinics that haven't subscribed.
- If one clinic's figure is missing, its district's copy is held too, if it needs that figure.
- If the template lacks a subscriber's language, the copy is held. It isn't sent in another language.
- A held copy gets out when the office publishes the corrected bulletin under the same name. That's refused if it would change anyone's newest copy, unless they're outdated. `AMEND` releases held copies too.
- Capitals count in `{if hub = "Amani"}`, since neither side is the `clinic` or the `district` column. For the same reason, `{hub}` is `ambiguous` if the rows have both `Amani` and `AMANI`.
- The plural rules and separators in src/locales.stet follow Unicode CLDR, but were written without its data to hand. **A speaker should check each language that's in use.**
- A clinic may learn how many others subscribe, from the gaps between its copies' numbers.
- Only holders of a token that the operator gave out may connect. There's no TLS, so anything beyond a private network needs a tunnel.
- Only the seven spreadsheet errors in README.md are `unreadable`, so `#SPILL!`, `#ERROR!` and a French spreadsheet's `#VALEUR!` go out as they are.
- Only LF and CR are line breaks in a cell, since only those can run two rows together. Unicode's line separator (U+2028) counts as a space, and a vertical tab inside a text makes it `unreadable`.
- A notice doesn't need `like`. It has no numbers or plurals, so `[correction lg]` and `[correction lg like sw]` are the same heading.
- An amendment may leave out a district that has had a copy, since its clinics may have moved to another. It's reported as `outdated no_rows`, and isn't told, so its last sum stands on its phone.
- A bulletin's 16 MiB counts each recipient's newest copy, with the notice that it was sent with. Replaced copies don't count, but those that are held as `indivisible` do.
- `10%,20%` and `-1,-2` aren't one number, since two marks stand between the digits, so a long list of them is sent. A part ends between those marks only if it can end nowhere else.
- A percent or currency sign that has a digit and a no-break space before it, and a digit after it, belongs to both numbers, as in the French `12 €50`. So `$12 $13 $14`, with only no-break spaces between, is one number, and a long list like that is `indivisible`.
- A backslash doesn't join a heading to the line before it. That's a line in brackets whose first word is `clinic`, `district` or `correction`. Any other `[` is joined, so a misspelled `[distrct en]` right after a backslash isn't caught.

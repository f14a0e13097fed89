# Notes

## Open questions
SPEC.md is a brief, so these were decided here. The owner may want them otherwise.

- **Who says which district a clinic is in?** The table does, in a `district` column. So a district's sums include clinics that haven't subscribed.
- **What if one clinic's figure is missing?** Its district's copy is held too, if it needs that figure. A partial sum would pass for the whole.
- **What if the template lacks a subscriber's language?** The copy is held. It isn't sent in another language.
- **How does a held copy get out?** The office publishes the corrected bulletin under the same name. That's refused if it would change a copy that was already made.
- **Who may connect?** Only holders of a token that the operator gave out. There's no TLS, so anything beyond a private network needs a tunnel.

## Rules that must always hold
1. A copy with a missing value is held back and reported. It's never sent with a blank.
2. A district's figures equal the sum of its clinics' rows.
3. Dividing a message never splits a character or a number.
4. Every part fits my gateway, and the parts in order are my whole message.
5. I get only my own figures, in my own language.
6. The sender is told what became of every copy.
7. A copy that was made waits for me until I confirm it, even through a crash, and publishing again never makes me a second one.

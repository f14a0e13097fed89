// The names that clinics, districts and bulletins go by.

const max_name_size = 64
const name_characters = ascii_set("abcdefghijklmnopqrstuvwxyz0123456789-_.")

// Each name has one spelling. If "North" and "north" were two districts, each would get part of
// the sum.
pub type Name = Text
  where 1 <= it.size <= max_name_size and it.bytes.all(byte => name_characters.has(byte))

pub fn parse(text: Str) -> Name? { Name.of(text.lower_ascii()) }

pub type Level = clinic | district

// Someone who gets a copy. A clinic and a district may have the same name.
pub data Recipient { level: Level, name: Name }

// A Recipient as the store's tables sort it.
pub data RecipientKey { level: Text, name: Name }
pub RecipientKey is Ordered

pub fn Recipient.key(self) -> RecipientKey { RecipientKey { level: @level.name, name: @name } }

// No two recipients share their rows in the store.
pub proof fn keys_differ(a: Recipient, b: Recipient) { claim (a.key() == b.key()) == (a == b) }

pub fn RecipientKey.recipient(self) -> Recipient {
  Recipient { level: Level.from_name(@level) else panic("a key has a level's name"), name: @name }
}

expect parse("St-Mary_2") == "st-mary_2"
expect parse(each("", "two words", "clínica", "a/b", "x".repeat(65))) is none

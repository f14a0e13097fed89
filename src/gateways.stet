// How much a phone gateway takes in one message.

// The smallest size leaves room for a part's label and a few characters.
pub type MessageSize = Int where 20 <= it <= 65_536

pub type Unit = bytes

pub data Gateway { size: MessageSize, unit: Unit }

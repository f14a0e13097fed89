// Why a request is refused. The client gets `ERR`, the code and a sentence for a person to read.

pub type Code =
  | command   // It isn't a command that this caller has. This closes the connection.
  | token     // The token is wrong. This closes the connection.
  | table     // The table of figures has a mistake.
  | template  // The template has a mistake.
  | unknown   // There's no such bulletin or copy.
  | changed   // It would change a copy that was already made, or leave out an earlier clinic.
  | size      // A waiting copy wouldn't fit the new gateway.
  | full      // It would go over a quota.
  | busy      // Nothing was done, and the request can be sent again later.
  | unsure    // The change may or may not have been saved.

pub data Refusal { code: Code, detail: Text }

pub fn refusal(code: Code, detail: Str) -> Refusal { Refusal { code, detail } }

pub fn Refusal.closes_connection(self) -> Bool { @code is :command | :token }

pub fn Refusal.line(self) -> Text { "ERR {@code.name} {@detail}\n" }

// Who a token stands for. The operator's file names each token's holder as `office/NAME`,
// `clinic/NAME` or `district/NAME`.
import server/config
import ./names { Level, Recipient }

pub type Caller = office | subscriber(Recipient)

pub fn caller_named(holder: Str) -> Caller? {
  (role, rest) = holder.cut('/')
  name = try names.parse(try rest)
  if role == "office" { return :office }
  :subscriber(Recipient { level: try Level.from_name(role), name })
}

pub fn read_tokens(file: Path) -> config.Tokens {
  tokens = config.tokens_from_file(file)
  for holder in tokens.names() {
    if caller_named(holder) is none {
      fail config.exit_error(2, "{holder} isn't office/NAME, clinic/NAME or district/NAME")
    }
  }

  tokens
}

expect caller_named("office/supply") == :office
expect caller_named("district/North") == :subscriber(Recipient { level: :district, name: "north" })
expect caller_named(each("office", "office/", "nurse/ann", "clinic/a/b")) is none

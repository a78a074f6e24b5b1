// Who a token belongs to, and which commands they may send.
import server/auth
import server/config
import ./messages { Command, Sender }

// Names appear in replies, which have to stay short.
pub const max_name_size = 32

// `number` is how the file of tokens writes the role.
pub table Role | number: Int {
  truck        | 0
  office       | 1
}

pub data Caller { name: Sender, role: Role }

pub type Roster { tokens: config.Tokens, roles: Map<Sender, Role> }

pub fn load(file: Path) -> Roster {
  tokens = config.tokens_from_file(file)
  var roles = Map<Sender, Role>()
  for name in tokens.names() {
    if name.size > max_name_size {
      fail config.invalid("--tokens", "the name {name} has over {max_name_size} bytes")
    }

    [role] = Role.all.filter(role => tokens.names_with(role.number).has(name))[..]
      else fail config.invalid("--tokens", "{name} needs one role: 0 (truck) or 1 (office)")
    roles[name] = role
  }

  Roster { tokens, roles }
}

pub fn Roster.caller(self, token: Str) -> Caller? {
  name = (try auth.verify_token_text(token, @tokens)).id
  Caller { name, role: @roles.get(name) else panic("load gives every name a role") }
}

pub table role_for(command: Command) -> Role {
  :next(_) or :park(_)                     => :truck
  :snow(_) or :release(_, _) or :status(_) => :office
}

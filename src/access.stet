// Who a token belongs to, and which commands they may send.
import io
import system
import server/auth
import server/config
import ./messages { Command, Sender }
import ./protocol

// Names appear in replies, which have to stay short.
pub const max_name_size = 32

// What follows the token in the longest request, which is a RELEASE of the longest name.
const longest_request_size = " 9999999999 RELEASE ".size + max_name_size + " 9999999999\r\n".size

// A token has to leave room for that in a message, so it may have 95 bytes.
const max_token_size = protocol.max_message_size - longest_request_size

// `number` is how the file of tokens writes the role.
pub table Role | number: Int {
  truck        | 0
  office       | 1
}

pub data Caller { name: Sender, role: Role }

pub type Roles = Map<Sender, Role>

pub type Roster { tokens: config.Tokens, pub readonly roles: Roles }

// The library only takes tokens from a path. This gives it the text that was checked, since a
// second read could find the file changed, or a pipe empty.
type AlreadyRead { text: Text }

AlreadyRead is Fs {
  fn read(self, _at: system.At, _max_bytes: Int) -> Fs.read { :ok(copy @text.bytes) }

  forward begin,
    write,
    list,
    list_with_stat,
    stat_path,
    prefetch,
    mkdir,
    mkdir_above,
    rename,
    remove
}

pub fn load(file: Path) -> Roster {
  text = io.read_text(file) catch e {
    fail config.invalid("--tokens", "the file can't be read: {e.reason}")
  }

  refuse_repeated_names_and_long_tokens(text)
  tokens = with Fs = AlreadyRead { text } { config.tokens_from_file(file) }
  var roles = Roles()
  for name in tokens.names() {
    if name.size > max_name_size {
      fail config.invalid("--tokens", "the name {name} has over {max_name_size} bytes")
    }

    [role] = Role.all.filter(role => tokens.names_with(role.number).has(name))[..]
      else fail config.invalid("--tokens", "{name} needs one role: 0 (truck) or 1 (office)")
    roles[name] = role
  }

  Roster { tokens, roles }
}

// A line that's malformed is left for the library to refuse, since its first word may be a token.
// One that has a token's hash is always short enough.
fn refuse_repeated_names_and_long_tokens(text: Str) {
  var seen = Set<Sender>()
  for line in text.trim_prefix("\u{feff}").lines() {
    [name, role, token] = line.words().list()[..] else continue
    if name.starts_with("#") or role.to_int() is none { continue }
    if not seen.add(name) {
      fail config.invalid("--tokens", "the name {name} is on more than one line")
    }

    if token.size > max_token_size {
      fail config.invalid("--tokens", "the token of {name} has over {max_token_size} bytes")
    }
  }
}

pub fn Roster.caller(self, token: Str) -> Caller? {
  name = (try auth.verify_token_text(token, @tokens)).id
  Caller { name, role: @roles.get(name) else panic("load gives every name a role") }
}

pub table role_for(command: Command) -> Role {
  :next(_) or :park(_) or :blocked(_, _, _) => :truck
  :snow(_) or :release(_, _) or :status(_)  => :office
  :close(_) or :open(_) or :list_closed(_)  => :office
  :set_rate(_) or :show_rate                => :office
}

// The tokens file, and which tokens are let in.
import server/scenarios {
  count_files_containing, run_command, send_sigterm, start_command, write_file,
}
import ../main { arguments, refused_start, restart, send, send_bytes, usual_tokens, with_server }
import ./sample_maps { main_road_run, two_roads_map }

with scenarios

// ## Tokens

test "a token that's nearly right gets no reply, and no token is saved or sent back" {
  with_server(() => {
    for token in [
      "secret-token-of-offic", "secret-token-of-office2", "SECRET-TOKEN-OF-OFFICE", "office",
    ] {
      expect send_bytes("mallory", "{token} 1 SNOW 20") == ""
    }

    expect send("office", "1 SNOW 20") == "1 OK"
    expect send("ann", "1 NEXT - 1 2000") == main_road_run
    expect send("office", "2 STATUS") == "2 LANES 2 waiting 4 held RUN ann 1 0min"
    send_sigterm()

    // That's the file of tokens itself.
    expect count_files_containing("secret-token") == 1
  })
}

test "a token may be given by its hash" {
  hash = "sha256:b5c6607a3cc1a8bfc2aa5d4105433b851a2080196c2632bcaf1439148b4bdd82"
  with_server(() => {
    write_file("tokens", "{usual_tokens}cy 0 {hash}\n")
    restart()
    expect send("cy", "1 PARK -") == "1 OK"
  })
}

test "a token that's repeated where a name should be isn't shown" {
  line = each("secret-token-of-cy\n", "secret-token-of-cy cy 0\n")
  with_server(() => {
    send_sigterm()
    write_file("tokens", "{usual_tokens}{line}{line}")
    expect not refused_start().contains("token-of")
  })
}

// ## Names

test "the server doesn't start with a name that's too long or has no single role" {
  lines = each(
    "ann 2 secret-token-of-ann\n",
    "ann 0 secret-token-of-ann\nann 1 another-token-of-ann\n",
    "{"a".repeat(33)} 0 secret-token-of-ann\n",
  )
  with_server(tokens: lines, started: false, () => {
    expect run_command(arguments.join(" ")).exit_code == 2
  })
}

test "a name may have 32 bytes" {
  name = "a".repeat(32)
  with_server(tokens: "{usual_tokens}{name} 0 secret-token-of-long\n", () => {
    expect send("office", "1 SNOW 20") == "1 OK"
    expect send("long", "1 NEXT - 1 2000") == main_road_run
    expect send("office", "2 STATUS") == "2 LANES 2 waiting 4 held RUN {name} 1 0min"
  })
}

test "the server doesn't start with a name on two lines, and says which without a token" {
  added = each("0 another-token-of-ann", "1 another-token-of-ann", "0 secret-token-of-ann")
  with_server(() => {
    expect send("office", "1 SNOW 40") == "1 OK"
    send_sigterm()
    write_file("tokens", "{usual_tokens}ann {added}\n")
    errors = refused_start()
    expect errors.contains("ann") and not errors.contains("token-of")
  })
}

type Name = ann | anna | bob

table Layout | before: Str | between: Str | after: Str {
  plain      | ""          | " "          | "\n"
  padded     | " \t"       | "  "         | " \n\n"
  tabbed     | ""          | "\t"         | "\r\n"
}

data TokenLine { name: Name, is_office: Bool, layout: Layout, is_comment: Bool }
type TokenLines = List<TokenLine> where 1 <= it.size <= 6

test "however the tokens file is laid out, it's refused just if it repeats a name" (
  lines: TokenLines,
  has_byte_order_mark: Bool,
) {
  var text = if has_byte_order_mark { "\u{feff}" } else { "" }
  for at, line in lines {
    fields = ["{line.name}", if line.is_office { "1" } else { "0" }, "secret-token-number-{at}"]
    mark = if line.is_comment { "#" } else { "" }
    text.add("{line.layout.before}{mark}{fields.join(line.layout.between)}{line.layout.after}")
  }

  repeated =
    Name.all.filter(name => lines.count(line => line.name == name and not line.is_comment) > 1)
  with_server(tokens: text, started: false, () => {
    process = start_command(arguments.join(" "))
    if repeated.is_empty() {
      expect process.wait_for_exit(1s) is none and process.stdout().starts_with("listening")
    } else {
      expect process.wait_for_exit(1s) == 2
      expect repeated.any(name => process.stderr().contains("the name {name} "))
    }

    expect not process.stderr().contains("secret-token")
  })
}

// ## How long a token may be

test "the server won't start with a token over 95 bytes, and says whose without a token" {
  name = each("ann", "office")
  size = each(96, 128, 5000)
  token = "secret-token-of-{name}"
  with_server(() => {
    send_sigterm()
    write_file("tokens", usual_tokens.replace(token, token.pad_end(size, 'x')))
    errors = refused_start()
    expect errors.contains(" {name} ")
      and not errors.contains("secret")
      and not errors.contains("xx")
  })
}

test "a token of 95 bytes leaves room for the longest request" {
  (name, truck, office) = ("a".repeat(32), "t".repeat(95), "o".repeat(95))
  with_server(two_roads_map, tokens: "{name} 0 {truck}\noffice 1 {office}\n", () => {
    expect send_bytes("office", "{office} 1 SNOW 40") == "1 OK"
    expect send_bytes("truck", "{truck} 9999999999 NEXT - 1 1000")
      == "9999999999 RUN 480kg PLOW E3 U1"
    release = "{office} 9999999999 RELEASE {name} 9999999999\r\n"
    expect release.size == 160 and send_bytes("office", release) == "9999999999 OK"
  })
}

// The longest that each command can be, with single spaces and no leading zeros.
const longest_commands: List<Text> = [
  "NEXT 9999999999 99999 99999",
  "BLOCKED 9999999999 99998 99999 99999",
  "PARK 9999999999",
  "SNOW 1000",
  "STATUS {"a".repeat(32)}",
  "RELEASE {"a".repeat(32)} 9999999999",
  "CLOSE 99998 99999",
  "OPEN 99998 99999",
  "CLOSED 999999",
  "RATE 300",
]

type TokenSize = Int where 16 <= it <= 200

test "the server starts just if every request can be sent with every token that it's given" (
  drawn: TokenSize,
  line: TokenLine,
  is_first: Bool,
  has_accents: Bool,
) {
  size = each(Int(drawn), 95, 96)
  start = if has_accents { "secret{"é".repeat(5)}" } else { "secret" }
  token = start + "x".repeat(size - start.size)
  fields = ["cy", if line.is_office { "1" } else { "0" }, token].join(line.layout.between)
  mark = if line.is_comment { "#" } else { "" }
  added = "{line.layout.before}{mark}{fields}{line.layout.after}"
  text = if is_first { "\u{feff}{added}{usual_tokens}" } else { "{usual_tokens}{added.trim_end()}" }
  requests = longest_commands.map(command => "{token} 9999999999 {command}\r\n")
  with_server(tokens: text, started: false, () => {
    process = start_command(arguments.join(" "))
    if process.wait_for_exit(1s) is some(code) {
      expect code == 2 and not line.is_comment and requests.any(request => request.size > 160)
      expect process.stderr().contains(" cy ") and not process.stderr().contains("secret")
    } else if not line.is_comment {
      for request in requests { expect send_bytes("cy", request).starts_with("9999999999 ") }
    }
  })
}

// The class's lab groups, and the tokens that they sign in with.
import codec
import sha256
import server/store
import ./names { Name }
import ./rejection { Rejection }

const max_groups = 100

// Only a token's hash is stored, so the broker's files don't let anyone sign in.
type TokenHash = [u8; 32]
data Group { token_hash: TokenHash }

pub type Groups { rows: store.Table<Name, Group> = store.Table() }
pub Groups is store.Tables

// Who a client says that it is. The teacher can replace a token while its connections are open, so
// check this at each use.
pub type Badge { pub readonly name: Name, token_hash: TokenHash }

pub type Caller = teacher | group(Badge)

pub fn Badge.new(name: Name, token: Str) -> Badge { Badge { name, token_hash: hash(token) } }

pub fn new_token() -> Text { codec.hex(Random.bytes(16)) }

fn hash(token: Str) -> TokenHash { sha256.sha256(token) }

pub fn Groups.new() -> Groups { Groups {} }

pub fn Groups.add(edit self, name: Name, token: Str) {
  if @rows.has(name) { fail Rejection.exists }
  if @rows.size() >= max_groups { fail Rejection.full }
  @rows.insert(name, Group { token_hash: hash(token) })
}

pub fn Groups.replace_token(edit self, name: Name, token: Str) {
  if not @rows.has(name) { fail Rejection.no_group }
  @rows.put(name, Group { token_hash: hash(token) })
}

pub fn Groups.accepts(self, caller: Caller) -> Bool {
  match caller {
    :teacher => true
    :group(badge) => @rows.get(badge.name) is some(group) and group.token_hash == badge.token_hash
  }
}

pub fn Groups.check(self, caller: Caller) {
  if not @accepts(caller) { fail Rejection.bad_token }
}

// The class's lab groups, and the tokens that they sign in with.
import codec
import sha256
import server/store
import ./names { Name }
import ./rejection { Rejection }

const max_groups = 100

// Only a token's hash is stored, so the broker's files don't let anyone sign in.
type TokenHash = [u8; 32]
data Group { token_hash: TokenHash }

pub type Groups { rows: store.Table<Name, Group> = store.Table() }
pub Groups is store.Tables

// Who a client says that it is. The teacher can replace a token while its connections are open, so
// check this at each use.
pub type Badge { pub readonly name: Name, token_hash: TokenHash }

pub type Caller = teacher | group(Badge)

pub fn Badge.new(name: Name, token: Str) -> Badge { Badge { name, token_hash: hash(token) } }

pub fn new_token() -> Text { codec.hex(Random.bytes(16)) }

fn hash(token: Str) -> TokenHash { sha256.sha256(token) }

pub fn Groups.new() -> Groups { Groups {} }

// Whether the named group is now let in by this token alone, and everyone else just as before.
spec fn Groups.has_just_rekeyed(self, before: Groups, name: Name, token: Str) -> Bool {
  every badge: Badge {
    @accepts(:group(badge))
      == if badge.name == name {
        badge.token_hash == hash(token)
      } else {
        before.accepts(:group(badge))
      }
  }
}

pub fn Groups.add(edit self, name: Name, token: Str) {
  claim succeeds == ((old @rows).row(name) is none and (old @rows).size() < 100)
  claim if succeeds { @has_just_rekeyed(old self, name, token) } else { identical(self, old self) }

  if @rows.has(name) { fail Rejection.exists }
  if @rows.size() >= max_groups { fail Rejection.full }
  @rows.insert(name, Group { token_hash: hash(token) })
}

pub fn Groups.replace_token(edit self, name: Name, token: Str) {
  claim succeeds == ((old @rows).row(name) is not none)
  claim if succeeds { @has_just_rekeyed(old self, name, token) } else { identical(self, old self) }

  if not @rows.has(name) { fail Rejection.no_group }
  @rows.put(name, Group { token_hash: hash(token) })
}

pub fn Groups.names(self) -> List<Name> {
  claim result.strictly_sorted((a, b) => a < b)
  claim every name: Name { result.has(name) == (@rows.row(name) is not none) }

  @rows.all().keys()
}

pub fn Groups.accepts(self, caller: Caller) -> Bool {
  // Nobody can invent a group.
  claim if caller is :group(badge) and @rows.row(badge.name) is none { not result }

  match caller {
    :teacher => true
    :group(badge) => @rows.get(badge.name) is some(group) and group.token_hash == badge.token_hash
  }
}

pub fn Groups.check(self, caller: Caller) {
  if not @accepts(caller) { fail Rejection.bad_token }
}

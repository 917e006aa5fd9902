// The keeper's passphrase. It keeps visitors from wandering into the readings. It doesn't encrypt
// them, so it won't stop someone who opens the browser's developer tools.
import codec
import json { Json }
import sha256

pub const shortest_passphrase = 4

data Secret is Json { salt: Text, digest: Text }

pub type Lock { secret: Secret? = none }
pub Lock is Json

// Only this file can make a key.
pub type Key { is_cut: Bool }

pub fn Lock.new() -> Lock { Lock {} }

pub fn Lock.is_set(self) -> Bool { @secret is not none }

// The first passphrase can be chosen by anyone, but nobody can then choose another over it.
pub fn Lock.choose(edit self, passphrase: Str, salt: Str) {
  claim if (old self).is_set() { identical(self, old self) }

  if not @is_set() and passphrase.char_count() >= shortest_passphrase {
    @secret = Secret { salt, digest: digest_of(passphrase, salt) }
  }
}

pub fn Lock.open(self, passphrase: Str) -> Key? {
  claim (result is not none)
    == (@secret is some(secret) and digest_of(passphrase, secret.salt) == secret.digest)

  secret = try @secret
  if digest_of(passphrase, secret.salt) == secret.digest { Key { is_cut: true } } else { none }
}

fn digest_of(passphrase: Str, salt: Str) -> Text { codec.hex(sha256.sha256("{salt} {passphrase}")) }

test "only the first passphrase opens the lock" {
  var lock = Lock()
  lock.choose("yew", "salt")
  expect not lock.is_set() and lock.open("") is none
  lock.choose("yews", "salt")
  lock.choose("holly", "salt")
  expect lock.open("yews") is not none and lock.open("holly") is none and lock.open("Yews") is none
  expect not json.encode(lock).contains("yews")
}

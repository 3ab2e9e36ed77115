// How a store knows its own files. The page file's header has a roll, which lists a token for each
// log, and each log begins with a seal, which has its token. The seal also has the roll's stamp,
// which moves on before any log is cut, so it shows up an older page file.
//
// A log gets a new random token for its first append after each checkpoint, which shows up an older
// log. Two files can't change at once. So a log gets a new token first, and the roll lists it
// afterward. Until then, the log is known by having the roll's own stamp, and no entries since its
// seal.
//
// A copy that was made during a run has the same token as its log. So if a run finds a log
// overwritten, the roll lists the right file's exact token instead, which is a checksum of its seal
// and its size. The next run that accepts the log lists the seal's own token again.
//
// survey.stet has the rule that judges a log by all this.
import cursor { Cursor }
import error
import system

// Names one roll of one store. The default stands for a file in a format that had no stamps.
pub data Stamp {
  store: u64 = 0,
  salvages: u64 = 0,
  serial: u64 = 0,  // counts the rolls
  nonce: u64 = 0,   // random, so that copies of a folder differ once they're used
}

// `line` stays the same for as long as the log has entries, and `turn` is new in each token.
pub data Token { line: u32 = 0, turn: u32 = 0 }

// A log's token, and the stamp that the roll had when the log was last written whole.
pub data Seal { stamp: Stamp = Stamp {}, token: Token = Token {} }

// What the page file says of one log.
pub data Listing {
  token: Token = Token {},  // the seal's, or else the log's exact token
  is_open: Bool = false,  // the token is new since the last checkpoint, so the log may be added to

  // A digest of the entries that are still needed, if the last checkpoint kept some and there have
  // been no more. An older copy of the log will do if it has the same line, and just those.
  needed: u32? = none,
}

// What the page file says of the archive: the id of the latest backup, how many entries have been
// archived since, and the tag of the last of them.
pub data Mark { backup: u64, count: Size = 0, tag: u32 = 0 }

// `logs` is in the order of the nodes. There's no archive before the first backup, or after a
// salvage.
pub data Roll { stamp: Stamp, logs: List<Listing>, archive: Mark? = none }

// Why a file doesn't belong.
pub table Misfit | reason: LogLine {
  foreign        | "comes from another store"
  unstamped      | "is in an old format, so it's an older copy or another store's"
  before_salvage | "dates from before a salvage"
  rival          | "comes from a copy of the store that was used separately"
  older          | "is an older copy"
}

pub fn Stamp.is_set(self) -> Bool { @store != 0 }

// Salvage may start from an older page file, so later rolls can repeat the serials of earlier ones.
pub fn Stamp.order(self) -> (u64, u64) { (@salvages, @serial) }

pub fn Stamp.is_rival_of(self, other: Stamp) -> Bool { @order() == other.order() and self != other }

// This is never 0, which is what the old formats count as.
pub fn random_number() -> u64 { Random.bytes(8).load_le64(0) | 1 }

pub fn Token.fresh() -> Token {
  Token { line: u32.wrap(random_number()), turn: u32.wrap(random_number()) }
}

pub fn Token.next(self, keeps_entries: Bool) -> Token {
  if keeps_entries { Token { ..Token.fresh(), line: @line } } else { Token.fresh() }
}

// A store gets its id along with its first stamp.
pub fn Stamp.next(self) -> Stamp {
  store = if @is_set() { @store } else { random_number() }
  Stamp { ..self, store, serial: @serial + 1, nonce: random_number() }
}

pub fn Roll.unstamped(nodes: Size) -> Roll {
  Roll { stamp: Stamp {}, logs: List.filled(nodes, Listing {}) }
}

pub fn Roll.fresh(nodes: Size) -> Roll {
  Roll {
    stamp: Stamp {}.next(),
    logs: List.filled_by(nodes, _ => Listing { token: Token.fresh() }),
  }
}

// Stands in for a roll that was lost. It lists the logs of the store that most of them come from,
// apart from any that missed its latest salvage.
pub fn Roll.guess(seals: [Seal?]) -> Roll {
  stamps = seals.filter_map(seal => seal?.stamp).filter(stamp => stamp.is_set())
  latest = stamps.max_by(one => (stamps.count(other => other.store == one.store), one.order()))
  stamp = latest else Stamp {}
  logs = seals.map(found => {
    token = if found is some(seal)
        and seal.stamp.may_share_store(stamp)
        and seal.stamp.salvages == stamp.salvages {
      seal.token
    } else {
      Token.fresh()
    }

    Listing { token, is_open: true }
  })

  Roll { stamp, logs }
}

// Whether nothing says that the stamps are of two stores.
pub fn Stamp.may_share_store(self, other: Stamp) -> Bool {
  @store == other.store or not @is_set() or not other.is_set()
}

// Whether the log at this index can keep its token.
pub fn Roll.is_current(self, at: Size, found: Seal?) -> Bool {
  seal = found else return false
  seal.stamp.store == @stamp.store
    and seal.stamp.salvages == @stamp.salvages
    and seal.token == @logs[at].token
}

pub fn Stamp.encode(self, edit out: List<u8>) {
  out.put_le64(@store)
  out.put_le64(@salvages)
  out.put_le64(@serial)
  out.put_le64(@nonce)
}

pub fn Stamp.decode(edit from: Cursor) -> Stamp {
  Stamp { store: from.le64(), salvages: from.le64(), serial: from.le64(), nonce: from.le64() }
}

pub fn Token.encode(self, edit out: List<u8>) {
  out.put_le32(@line)
  out.put_le32(@turn)
}

pub fn Token.decode(edit from: Cursor) -> Token { Token { line: from.le32(), turn: from.le32() } }

pub fn Roll.encode(self, edit out: List<u8>) {
  @stamp.encode(edit out)
  for listing in @logs {
    listing.token.encode(edit out)
    out.push(if listing.is_open { 1 } else { 0 })
    out.push(if listing.needed is none { 0 } else { 1 })
    out.put_le32(listing.needed else 0)
  }

  if @archive is some(mark) {
    out.put_le64(mark.backup)
    out.put_le64(u64(mark.count))
    out.put_le32(mark.tag)
  }
}

pub fn Roll.decode(edit from: Cursor, nodes: Size, has_archive: Bool) -> Roll {
  stamp = Stamp.decode(edit from)
  logs = List.filled_by(nodes, _ => Listing.decode(edit from))
  Roll { stamp, logs, archive: if has_archive { Mark.decode(edit from) } else { none } }
}

fn Mark.decode(edit from: Cursor) -> Mark? {
  Mark { backup: from.le64(), count: try Size.of(from.le64()), tag: from.le32() }
}

fn Listing.decode(edit from: Cursor) -> Listing {
  (token, is_open) = (Token.decode(edit from), from.u8() == 1)
  (has_needed, digest) = (from.u8() == 1, from.le32())
  Listing { token, is_open, needed: if has_needed { digest } else { none } }
}

// The failure for a file that doesn't belong.
pub fn refusal(names: [Str], misfit: Misfit) -> error.Error {
  fault(names, "{misfit.reason}. Put back the right file, or run `weave salvage`.")
}

// `names` has two files if either might be the wrong one.
pub fn fault(names: [Str], reason: LogLine) -> error.Error {
  quoted = system.unquoted_line(names.map(name => "\"{name}\"").join(" or "))
  error.other("{quoted} {reason}")
}

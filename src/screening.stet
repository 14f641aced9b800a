// Picks out the few questions in a list that match some slot. That changes nothing, so cores can
// share the work.

import parallel
import ./hashing { Hasher }
import ./table { Table }

// How many questions wait for memory together.
const batch_size = 128

// `at` is a position in the list of questions, and `slot` is the first that matches.
pub data Suspect { at: Size, hash: u64, slot: Size }

pub fn find_suspects(serials: [Str], hasher: Hasher, table: Table) -> List<Suspect> {
  if serials.size <= batch_size { return screen_batch(serials, 0, hasher, table) }
  parallel
    .filled_by(serials.size.ceil_div(batch_size), batch => {
      screen_batch(serials.chunk_up_to(batch, batch_size), batch * batch_size, hasher, table)
    })
    .flatten()
}

fn screen_batch(serials: [Str], start: Size, hasher: Hasher, table: Table) -> List<Suspect> {
  require serials.size <= batch_size

  for serial in serials {
    serial.bytes.prefetch(0)
    serial.bytes.prefetch(serial.size - 1)
  }

  var hashes = [u64(0); batch_size], suspects = List<Suspect>()
  for at, serial in serials {
    hashes[at] = hasher.hash(serial)
    table.prefetch(hashes[at])
  }

  for at, hash in hashes[..serials.size] {
    if table.rules_out(hash) or not table.may_hold(hash) { continue }
    slot = table.matches(hash).first() else panic("may_hold found a match")
    suspects.push(Suspect { at: start + at, hash, slot })
  }

  suspects
}

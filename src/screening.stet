// Picks out the few questions in a list that match some slot. That changes nothing, so cores can
// share the work.

import parallel
import ./hashing { Hasher }
import ./table { Table }

// How many questions wait for memory together.
const batch_size = 128

// `at` is a position in the list of questions, and `slot` is the first that matches.
pub data Suspect { at: Size, hash: u64, slot: Size }

pub fn find_suspects(serials: [Str], hasher: Hasher, table: Table) -> List<Suspect> {
  claim are_suspects(result, serials, 0, hasher, table)

  if serials.size <= batch_size { return screen_batch(serials, 0, hasher, table) }
  batches = parallel.filled_by(serials.size.ceil_div(batch_size), batch => {
    screen_batch(serials.chunk_up_to(batch, batch_size), batch * batch_size, hasher, table)
  })

  proof batches_add_up(batches, serials, hasher, table)
  batches.flatten()
}

fn screen_batch(serials: [Str], start: Size, hasher: Hasher, table: Table) -> List<Suspect> {
  require serials.size <= batch_size
  claim are_suspects(result, serials, start, hasher, table)

  for serial in serials {
    serial.bytes.prefetch(0)
    serial.bytes.prefetch(serial.size - 1)
  }

  var hashes = [u64(0); batch_size], suspects = List<Suspect>()
  for at, serial in serials {
    invariant every done in 0..at { hashes[done] == hasher.hash(serials[done]) }

    hashes[at] = hasher.hash(serial)
    table.prefetch(hashes[at])
  }

  for at, hash in hashes[..serials.size] {
    invariant are_suspects(suspects, serials[..at], start, hasher, table)

    if table.rules_out(hash) or not table.may_hold(hash) { continue }
    slot = table.matches(hash).first() else panic("may_hold found a match")
    suspects.push(Suspect { at: start + at, hash, slot })
  }

  suspects
}

// The rest is only for claims, and is never compiled.

// These are the questions that match some slot, all of them and in order. The first question's
// position is `start`.
pub spec fn are_suspects(
  suspects: [Suspect],
  serials: [Str],
  start: Int,
  hasher: Hasher,
  table: Table,
) -> Bool {
  (every next, suspect in suspects {
    start <= suspect.at < start + serials.size
      and suspect.hash == hasher.hash(serials[suspect.at - start])
      and table.matches_at(suspect.slot, suspect.hash)
      and every earlier in 0..next { suspects[earlier].at < suspect.at }
  })
    and every at, serial in serials {
      if table.has_match(hasher.hash(serial)) {
        any suspect in suspects { suspect.at == start + at }
      }
    }
}

proof fn batches_add_up(batches: [List<Suspect>], serials: [Str], hasher: Hasher, table: Table) {
  require batches.size == serials.size.ceil_div(batch_size)
  require every batch, suspects in batches {
    are_suspects(
      suspects,
      serials[batch * batch_size..min((batch + 1) * batch_size, serials.size)],
      batch * batch_size,
      hasher,
      table,
    )
  }

  decreases batches.size
  claim are_suspects(batches.flat_map(list => list), serials, 0, hasher, table)

  if batches.last() is some(last) {
    earlier = batches[..batches.size - 1]
    middle = earlier.size * batch_size
    batches_add_up(earlier, serials[..middle], hasher, table)
  }
}

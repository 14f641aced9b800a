// How a filter answers the questions that a glance can't, and learns from false alarms.

part of recall_filter

import ../fingerprints { Fingerprints, selector_of }
import ../screening { Suspect, are_suspects, find_suspects }
import ../stems { Record, no_record }
import ../table { one_more_change }

// A shorter list isn't worth screening.
const min_screened = 8

// How many questions `check_all` screens at once, at most.
const max_window = 4096

// Answers a question without a glance. `check_all` calls it too, which keeps it from being inlined
// into `check`, where it would cost 8%.
fn Filter.look_closely(edit self, serial: Str, hash: u64) -> Answer {
  proved require hash == @hasher.hash(serial)
  claim @has_answered_one(serial, result, old self)

  // `check_in_windows` relies on this to keep its screening.
  claim if @counts.adaptations == old @counts.adaptations { @table == old @table }

  proof recalls_match(self, serial)
  if not @table.may_hold(hash) {
    @count_unread(1)
    return :safe
  }

  // A remembered number always matches its own slot, so few safe questions get this far.
  if @remembered.refresh(serial) {
    @count_unread(1)
    return :recalled
  }

  answer = @ask_master_list(serial, hash)
  if answer == :recalled { @remembered.add(serial) }
  answer
}

// The plain version of `check_all`, which is proved to do the same. Keep it this plain.
fn Filter.check_each(edit self, serials: [Str]) -> List<Answer> {
  claim @keeps_recalls(old self) and @are_right(result, serials)
  claim @uncounted_reads() == (old self).uncounted_reads()

  var answers = List<Answer>()
  for serial in serials { answers.push(@check(serial)) }
  answers
}

// Screens a window of questions at a time, and looks closely at only those that match some slot.
inline fn Filter.check_in_windows(edit self, serials: [Str]) -> List<Answer> {
  claim same as Filter.check_each
  claim @keeps_recalls(old self) and @are_right(result, serials)
  claim @uncounted_reads() == (old self).uncounted_reads()

  var answers = List.filled(serials.size, Answer.safe), done = 0, window = max_window
  while done < serials.size {
    invariant window > 0 and @has_answered(done, answers, serials, old self)
    invariant identical(self, Filter.check_each.after(done).self)
    invariant answers[..done] == Filter.check_each.after(done).answers

    (start, adaptations) = (done, @counts.adaptations)
    var end = min(start + window, serials.size)
    suspects = @screen(serials[start..end])
    spec screened = @table
    for next, suspect in suspects {
      invariant done == start + if next == 0 { 0 } else { suspects[next - 1].at + 1 }
      invariant end == min(start + window, serials.size)
      invariant @table == screened and @counts.adaptations == adaptations
      invariant @has_answered(done, answers, serials, old self)
      invariant identical(self, Filter.check_each.after(done).self)
      invariant answers[..done] == Filter.check_each.after(done).answers

      at = start + suspect.at
      proof unmatched_are_safe(self, serials, done, at)
      proof unmatched_are_skipped(old self, serials, done, at)
      prove Filter.check_each.reaches(at + 1)
      prove Filter.check_each.after(at).self.counts.questions == @counts.questions + (at - done)
      @count_unread(at - done)
      prove identical(self, Filter.check_each.after(at).self)

      // A suspect matches some slot, so `check` would get past its glance and look closely too.
      prove suspect.hash == @hasher.hash(serials[at]) and not @table.rules_out(suspect.hash)
      answers[at] = @look_closely(serials[at], suspect.hash)
      proof unfold Filter.check
      done = at + 1
      prove identical(self, Filter.check_each.after(done).self)

      // A later question that was screened out could match the new tag, so the window ends here.
      if @counts.adaptations != adaptations {
        end = done
        break
      }
    }

    proof unmatched_are_safe(self, serials, done, end)
    proof unmatched_are_skipped(old self, serials, done, end)
    @count_unread(end - done)
    done = end

    // If slots adapt often, a smaller window wastes less of the screening.
    window = min(4 * (end - start), max_window)
  }

  answers
}

// Finds the questions that match some slot, and starts to load what answering them will read.
fn Filter.screen(self, serials: [Str]) -> List<Suspect> {
  proved require serials.size <= max_window
  claim are_suspects(result, serials, 0, @hasher, @table)
  claim never panics
  claim terminates

  suspects = find_suspects(serials, @hasher, @table)
  for suspect in suspects {
    serials[suspect.at].bytes.prefetch(0)
    @table.prefetch(suspect.hash)
    @master.prefetch(suspect.slot)
  }

  for suspect in suspects { @master.prefetch_stem(suspect.slot) }
  suspects
}

// Counts questions that were answered with no slow read.
inline fn Filter.count_unread(edit self, questions: Size) {
  @counts.questions += questions
  @counts.reads_avoided += questions
}

// Reads the record of each slot that matches, until one has this number.
fn Filter.ask_master_list(edit self, serial: Str, hash: u64) -> Answer {
  proved require @table.has_match(hash)
  claim @keeps_recalls(old self)
  claim if result == :recalled { @is_recalled(serial) }
  claim @has_adapted(serial, hash, old self)
  claim if result == :safe {
    every slot in 0..@table.slot_count() {
      @has_learned(slot, hash)
        and if (old @table).matches_at(slot, hash) { not @master.has_at(slot, serial) }
    }
  }

  claim @master.reads > old @master.reads and @has_counted(result, old self)
  claim if @counts.adaptations == old @counts.adaptations { @table == old @table }

  @counts.questions += 1
  var matches = @table.matches(hash)
  loop {
    invariant @keeps_recalls(old self) and @master.reads >= old @master.reads
    invariant @counts.questions == old @counts.questions + 1
      and @counts.reads_avoided == old @counts.reads_avoided
      and @counts.slow_reads - old @counts.slow_reads == @master.reads - old @master.reads
      and @counts.false_alarms - old @counts.false_alarms == @master.reads - old @master.reads
      and @counts.adaptations - old @counts.adaptations == @table.changes_since(old @table)
    invariant @has_adapted(serial, hash, old self)
    invariant every slot: Int {
      if matches.has_left(slot) {
        (old @table).matches_at(slot, hash) and @table.tag(slot) == (old @table).tag(slot)
      }
    }

    invariant every slot in 0..@table.slot_count() {
      matches.has_left(slot)
        or (@has_learned(slot, hash)
          and if (old @table).matches_at(slot, hash) {
            not @master.has_at(slot, serial) and @master.reads > old @master.reads
          })
    }

    slot = matches.next() else return :safe
    @counts.slow_reads += 1
    owner = @master.read(slot)
    if @master.stems.has_serial(owner, serial) { return :recalled }
    @counts.false_alarms += 1
    spec before = @table
    @adapt(slot, owner, hash)
    proof one_more_change(old @table, before, @table, slot)
  }
}

// Gives a slot another of its owner's fingerprints, unless they all match the mistaken number too.
fn Filter.adapt(edit self, slot: Size, owner: Record, mistaken: u64) {
  proved require slot < @master.slot_count()
    and @master.records()[slot] == owner
    and owner != no_record
  proved require @table.matches_at(slot, mistaken)
  claim @keeps_recalls(old self) and @has_learned(slot, mistaken)
  claim @counts.adaptations
    == old @counts.adaptations + Int(@table.tag(slot) != (old @table).tag(slot))
  claim if @counts.adaptations == old @counts.adaptations { @table == old @table }
  claim @table.matches_at(slot, mistaken) == (@table.tag(slot) == (old @table).tag(slot))
  claim every other in 0..@table.slot_count() {
    other == slot or @table.tag(other) == (old @table).tag(other)
  }

  choices = Fingerprints.of(@master.stems.hash(owner))
  tag = choices.tag_rejecting(Fingerprints.of(mistaken), selector_of(@table.tag(slot))) else return
  @table.adapt(slot, tag)
  @counts.adaptations += 1
}

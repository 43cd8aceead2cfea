// What an application's own closure is given. This is only here to be proved.

import ./chip { Sensor }
import ./ring { Batch, Ring }
import ./sampleclock { Reader }

// The batches and gaps of one `read` account for each of that sensor's unread numbers, once and in
// order.
pub fn read_tells_the_whole_log(edit reader: Reader, sensor: Sensor) -> ProofOnly<Bool> {
  spec before = (old reader).ring(sensor)
  claim result

  var account = Account { source: proof_only(before), next: proof_only(before.reported) }
  reader.read(sensor, batch => {
    invariant account.is_true and account.next == reader.ring(sensor).reported
    invariant identical(account.source, before) and reader.ring(sensor).is_read_from(before)

    account.add(batch)
  })

  proof_only(account.is_true and account.next == before.log.size)
}

// Whether the batches so far are true of a ring's log, and the number that they've reached.
type Account {
  source: ProofOnly<Ring>,
  next: ProofOnly<Int>,
  is_true: ProofOnly<Bool> = proof_only(true),
}

fn Account.add(edit self, batch: Batch) {
  @is_true = proof_only(@is_true and @source.is_told_by(batch, @next))
  @next = proof_only(if @is_true { @source.end_of(batch, @next) } else { @next })
}

fn Ring.add(edit self, time: Int) { @push(time, Value { x: i16(time), y: 0, z: 0 }) }

fn Ring.read_all(edit self) -> List<Text> {
  var read = List<Text>()
  while @peek() is some(batch) {
    read.push(match batch {
      :samples(samples) => samples.map(sample => "{sample.time}").join(" ")
      :gap(:lost(count)) => "lost {count}"
      :gap(:uncounted) => "lost some"
    })

    @release()
  }

  read
}

test "a batch ends at a gap, and at the end of the ring's memory" {
  var ring = Ring(4)
  for time in 1..=2 { ring.add(time) }
  ring.skip(5)
  ring.add(8)
  expect ring.read_all() == ["1 2", "lost 5", "8"]
  for time in 9..=11 { ring.add(time) }
  expect ring.read_all() == ["9", "10 11"]
}

test "a full ring drops its oldest samples, and joins the gaps among them" {
  var ring = Ring(2)
  ring.add(1)
  ring.skip(3)
  for time in 5..=7 { ring.add(time) }
  expect ring.read_all() == ["lost 5", "6 7"]
}

test "a gap is reported though no sample follows it" {
  var ring = Ring(2)
  ring.add(1)
  ring.skip_uncounted()
  expect ring.read_all() == ["1", "lost some"]
  ring.skip(2)
  expect ring.read_all() == ["lost 2"]
}

type Step = push | skip(u8) | skip_uncounted | read
type Entry = kept(Int) | missing | unknown

test "a ring agrees with a list of everything that happened" (room: u8, steps: List<Step>) {
  capacity = room % 4 + 1
  var ring = Ring(capacity), model = List<Entry>()
  for time, step in steps {
    match step {
      :push => {
        ring.add(time)
        model.push(:kept(time))
        if model.count(entry => entry is :kept(_)) > capacity {
          model[try model.find_where(entry => entry is :kept(_))] = :missing
        }
      }
      :skip(count) => {
        ring.skip(count)
        model.grow_by(count, :missing)
      }
      :skip_uncounted => {
        ring.skip_uncounted()
        model.push(:unknown)
      }
      :read => expect_next(edit ring, edit model)
    }
  }

  while not model.is_empty() { expect_next(edit ring, edit model) }
  expect ring.peek() is none
}

fn expect_next(edit ring: Ring, edit model: List<Entry>) {
  match ring.peek() {
    none => expect model.is_empty()
    some(:samples(samples)) => {
      expect samples.size > 0 and samples.all(sample => sample.value.x == sample.time)
      expect samples.map(sample => Entry.kept(sample.time)) == model[..samples.size]
      model.remove_range(0, samples.size)
    }
    some(:gap(gap)) => {
      count = model.find_where(entry => entry is :kept(_)) else model.size
      expect count > 0
      expect gap == if model.has(:unknown) { :uncounted } else { :lost(count) }
      model.remove_range(0, count)
    }
  }

  ring.release()
}

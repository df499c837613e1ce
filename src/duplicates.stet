// Finds the records that repeat one which was printed in full, from any log.
import ./payload { Payload, have_same_bits, zero_fill_is_enough }
import ./places { Place }
import ./timestamps { Time }

// How far a duplicate's time may be from its original's.
pub type Seconds = Int where 0 <= it <= 3600

// Time is cut into slots of `seconds + 1`. Two full records with the same bits can't share a slot,
// and a duplicate's original is in its own slot or the next one either way. So the work is the same
// however often a message repeats, and in whatever order.
data Slot { bits: Payload, number: Int }

// `rank` is how many full records came before it.
data Original { rank: Size, place: Place }

pub data Printed { payload: Payload, place: Place }

pub type Originals {
  pub readonly seconds: Seconds,
  by_slot: Map<Slot, Original> = Map(),
  count: Size = 0,

  // Every record that wasn't a duplicate, in order.
  pub readonly full: ProofOnly<List<Printed>> = proof_only([]),
}
  claim @count == @full.size
  claim every slot, original in @by_slot {
    original.rank < @full.size
      and original.place == @full[original.rank].place
      and slot_of(@full[original.rank], @seconds) == slot
  }

  claim every rank, printed in @full {
    if slot_of(printed, @seconds) is some(slot) { @by_slot.get(slot)?.rank == rank }
  }

spec fn slot_of(printed: Printed, seconds: Seconds) -> Slot? {
  Slot { bits: printed.payload.with_zero_fill(), number: (try printed.place.time) / (seconds + 1) }
}

spec fn is_repeat(earlier: Printed, payload: Payload, place: Place, seconds: Int) -> Bool {
  earlier.place.time is some(first)
    and place.time is some(second)
    and -seconds <= first - second <= seconds
    and have_same_bits(earlier.payload, payload)
}

spec fn is_near(earlier: Printed, bits: Payload, time: Int, seconds: Int) -> Bool {
  earlier.place.time is some(heard)
    and -seconds <= heard - time <= seconds
    and earlier.payload.with_zero_fill() == bits
}

pub fn Originals.new(seconds: Seconds) -> Originals {
  claim result.seconds == seconds and result.full == []

  Originals { seconds }
}

// Takes each record in the order of printing. If it's a duplicate, returns where its original was.
pub fn Originals.add(edit self, payload: Payload, place: Place) -> Place? {
  // That's the first full record with the same bits and a time close enough, if there is one.
  claim result
    == (old @full).first_where(earlier => is_repeat(earlier, payload, place, @seconds))?.place

  // A duplicate is never an original, so a chain of them can't hide a message that's far from any.
  claim @full == if result is none { old @full + [Printed { payload, place }] } else { old @full }
  claim @seconds == old @seconds

  if place.time is some(time) {
    var slot = Slot { bits: payload.with_zero_fill(), number: time / (@seconds + 1) }
    prove every earlier in @full {
      is_repeat(earlier, payload, place, @seconds) == is_near(earlier, slot.bits, time, @seconds)
    } by {
      zero_fill_is_enough(earlier.payload, payload)
    }

    if @first_near(edit slot, time) is some(original) { return original.place }
    @by_slot[slot] = Original { rank: @count, place }
  }

  @count += 1
  @full = proof_only(@full + [Printed { payload, place }])
  none
}

// The slot is changed only to save copying its bits, and is put back.
fn Originals.first_near(self, edit slot: Slot, time: Time) -> Original? {
  proved require slot.number == time / (@seconds + 1)
  claim slot == old slot
  claim if result is some(first) {
    first.rank < @full.size
      and first.place == @full[first.rank].place
      and is_near(@full[first.rank], slot.bits, time, @seconds)
  }

  claim every rank, printed in @full {
    if is_near(printed, slot.bits, time, @seconds) { result is some(first) and first.rank <= rank }
  }

  own = slot.number
  var first: Original? = none
  for number in [own - 1, own + 1, own] {
    slot.number = number
    original = @by_slot.get(slot) else continue
    is_close = original.place.time is some(heard) and (heard - time).abs() <= @seconds
    if is_close and not (first is some(other) and other.rank < original.rank) { first = original }
  }

  first
}

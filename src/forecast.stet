// Who is expected to host the gatherings at home that are still to come. The rites count as the
// gatherings that they'd form with no choices, or choosing a day could change an earlier host.
import ./family { Ancestor, Family }
import ./lunar { Day }
import ./occasions { Agenda }
import ./rites
import ./rules
import ./terms { Terms }

// A household has a gathering ahead of it while the year's occasions `from..until` get their hosts.
pub data Expectation { place: Size, from: Size, until: Size } where from <= until

// A rite's usual host, the position of its real occasion, and the day that it has with no choices.
data Booking { place: Size, held_at: Size, unchosen_day: Day }

// Goes by the usual hosts that are free on the year's first day.
pub fn at_home(family: Family, terms: Terms, agenda: Agenda) -> List<Expectation> {
  claim never panics
  claim every each in result {
    each.place < terms.family.households.size and each.until < agenda.occasions.size
  }

  claim if rules.is_plain(terms.hosting) { result.size == 0 }

  bookings = bookings_in(family, terms, agenda)

  // A gathering counts for the host of its first rite that's still to come. If a choice has that
  // rite held before the others, the next of them takes over.
  var expected = List<Expectation>(), counted_until = Map<Day, Size>()
  for ancestor in family.ancestors {
    booking = bookings.get(ancestor) else continue
    from = counted_until.get(booking.unchosen_day) else 0
    if booking.held_at <= from { continue }

    expected.push(Expectation { place: booking.place, from, until: booking.held_at })
    if family.customs.combine_same_day { counted_until[booking.unchosen_day] = booking.held_at }
  }

  expected
}

// The keys are each rite's first ancestor, since a gathering has its rites in their order.
fn bookings_in(family: Family, terms: Terms, agenda: Agenda) -> Map<Ancestor, Booking> {
  claim never panics
  claim every _, each in result {
    each.place < terms.family.households.size and each.held_at < agenda.occasions.size
  }

  claim if rules.is_plain(terms.hosting) { result.size == 0 }

  var bookings = Map<Ancestor, Booking>()
  for held_at, occasion in agenda.occasions {
    if occasion.is_shared { continue }

    // Of the rites that are together with or without choices, only the first with a host matters.
    var booked_days = List<Day>()
    for rite in occasion.rites {
      unchosen_day = rites.unchosen_day(family, agenda.year, rite)
      if booked_days.has(unchosen_day) { continue }

      place = terms.usual_host_at_home(rite, agenda.year.first_day) else continue
      bookings[rite.ancestors[0]] = Booking { place, held_at, unchosen_day }
      booked_days.push(unchosen_day)
    }
  }

  bookings
}

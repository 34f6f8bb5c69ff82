// What may change from one moment to the next. Every method of Network is proved to obey these.
// They're written without its helpers, so that a slip in one of those can't hide here too.
import ./carrier { Carrier, CarrierId, ReadingId }
import ./network { Network, Reading, buoy }

pub spec fn are_near(a: Carrier, b: Carrier) -> Bool {
  (a.at.x - b.at.x) * (a.at.x - b.at.x) + (a.at.y - b.at.y) * (a.at.y - b.at.y) <= 80 * 80
}

pub spec fn held(network: Network, who: CarrierId, id: ReadingId) -> Int {
  carrier = network.carriers.get(who) else return 0
  carrier.copies.get(id) else 0
}

pub spec fn has_word(carrier: Carrier, reading: Reading) -> Bool {
  reading.delivery is some(number) and number <= carrier.heard
}

// It knows a later time, or the same time through fewer hands. Any time beats none.
spec fn knows_better(carrier: Carrier, other: Carrier) -> Bool {
  match (carrier.sighting, other.sighting) {
    (none, _) => false
    (some(_), none) => true
    (some(a), some(b)) => if a.beat == b.beat { a.hands < b.hands } else { a.beat > b.beat }
  }
}

// Whichever has met the buoy more recently wins, and one that has met it beats one that never has.
// Between two that never have, the one that knows better wins. In a tie, the permit stays.
pub spec fn wins_last_permit(taker: Carrier, giver: Carrier) -> Bool {
  match (taker.met_buoy_at > 0, giver.met_buoy_at > 0) {
    (true, true) => taker.met_buoy_at > giver.met_buoy_at
    (true, false) => true
    (false, true) => false
    (false, false) => knows_better(taker, giver)
  }
}

pub spec fn holds_any_from(network: Network, carrier: Carrier, source: CarrierId) -> Bool {
  opaque
  any id, _ in carrier.copies { network.readings.get(id)?.source == source }
}

// One place is kept for each instrument in the water whose readings it holds none of.
pub spec fn keeps_a_place(network: Network, carrier: Carrier, who: CarrierId) -> Bool {
  network.carriers.get(who)?.kind == :instrument and not holds_any_from(network, carrier, who)
}

pub spec fn places_kept(network: Network, carrier: Carrier) -> Int {
  opaque
  network.carriers.keys().count(who => keeps_a_place(network, carrier, who))
}

// A copy from a source that's new to a submersible only needs room. After any other, the places
// that it keeps have to be free still.
pub spec fn has_a_place_for(network: Network, taker: Carrier, id: ReadingId) -> Bool {
  reading = network.readings.get(id) else return false
  kept = if holds_any_from(network, taker, reading.source) {
    places_kept(network, taker)
  } else {
    0
  }

  taker.copies.size + 1 + kept <= 24
}

// Permits only change hands between two carriers that are in range. The taker is a submersible with
// no copy, and gets half of them, or a last one if it wins that.
pub spec fn trades_divide_permits(before: Network, after: Network) -> Bool {
  every id, _ in before.readings {
    every who, taker in after.carriers {
      if held(after, who, id) > held(before, who, id) {
        held(before, who, id) == 0
          and taker.kind == :submersible
          and any other, giver in before.carriers {
            had = held(before, other, id)
            share = if had == 1 and wins_last_permit(taker, giver) { 1 } else { had / 2 }
            are_near(giver, taker)
              and held(after, who, id) == share
              and held(after, other, id) == had - share
              and every third, _ in before.carriers {
                third == who or third == other or held(after, third, id) == held(before, third, id)
              }
          }
      }
    }
  }
}

// A submersible takes one copy at a time, into a place that it has for it, and pushes nothing out.
pub spec fn trades_leave_places_free(before: Network, after: Network) -> Bool {
  every id, _ in before.readings {
    every who, taker in before.carriers {
      if held(after, who, id) > held(before, who, id) {
        has_a_place_for(before, taker, id) and every other, _ in after.readings {
          other == id or held(after, who, other) == held(before, who, other)
        }
      }
    }
  }
}

// A reading starts with all eight permits at its source, and what it says never changes.
pub spec fn readings_start_whole(before: Network, after: Network) -> Bool {
  every id, reading in after.readings {
    if before.readings.get(id) is some(earlier) {
      reading.patch == earlier.patch
        and reading.source == earlier.source
        and reading.taken_at == earlier.taken_at
    } else {
      held(after, reading.source, id) == 8 and reading.taken_at == before.now
    }
  }
}

// A carrier gives up no permit without word of its delivery, unless one in range gains it and none
// is retired. So it discards no copy without word. A permit that's been retired stays so.
pub spec fn permits_wait_for_word(before: Network, after: Network) -> Bool {
  every id, reading in before.readings {
    retired = after.readings.get(id)?.retired else 8
    retired >= reading.retired and every who, carrier in before.carriers {
      lost = held(before, who, id) - held(after, who, id)
      if lost > 0 and not has_word(carrier, reading) {
        retired == reading.retired and any other, taker in before.carriers {
          are_near(carrier, taker) and held(after, other, id) - held(before, other, id) == lost
        }
      }
    }
  }
}

// Apart from the buoy, a carrier only learns what one within range of it knew already. It never
// forgets.
pub spec fn word_travels_by_meeting(before: Network, after: Network) -> Bool {
  every who, listener in after.carriers {
    knew = before.carriers.get(who)?.heard else 0
    who == buoy or listener.heard == knew or any _, teller in before.carriers {
      are_near(teller, listener) and knew < listener.heard <= teller.heard
    }
  }
}

// A reading is delivered once, by a carrier that has brought a copy within range of the buoy. No
// carrier had word of it before then.
pub spec fn word_starts_at_the_buoy(before: Network, after: Network) -> Bool {
  every id, reading in after.readings {
    earlier = if before.readings.has(id) { before.readings[id].delivery } else { none }
    if reading.delivery != earlier {
      is_news = every _, carrier in before.carriers { not has_word(carrier, reading) }
      earlier is none and is_news and any _, courier in before.carriers {
        courier.copies.has(id) and are_near(courier, before.carriers[buoy])
      }
    }
  }
}

// The buoy's log grows by one for each delivery, and never otherwise.
pub spec fn the_log_counts_deliveries(before: Network, after: Network) -> Bool {
  (logged, now_logged) = (before.carriers[buoy].heard, after.carriers[buoy].heard)
  if now_logged == logged {
    every id, _ in before.readings { not is_delivered_between(before, after, id) }
  } else {
    now_logged == logged + 1 and any id, _ in before.readings {
      after.readings.get(id)?.delivery == now_logged and every other, _ in before.readings {
        is_delivered_between(before, after, other) == (other == id)
      }
    }
  }
}

spec fn is_delivered_between(before: Network, after: Network, id: ReadingId) -> Bool {
  before.readings.get(id)?.delivery is none and after.readings.get(id)?.delivery is not none
}

// A carrier's date for its last meeting with the buoy is only ever set to now, beside the buoy,
// and never on its way out. It's only wiped as the carrier sets out again.
pub spec fn buoy_meetings_are_real(before: Network, after: Network) -> Bool {
  after.now >= before.now and every who, carrier in after.carriers {
    if carrier.met_buoy_at != (before.carriers.get(who)?.met_buoy_at else 0) {
      if carrier.is_outbound {
        carrier.met_buoy_at == 0
      } else {
        carrier.met_buoy_at == before.now and are_near(carrier, before.carriers[buoy])
      }
    }
  }
}

// Every carrier is where it was, with the same copies, permits, word and sighting.
pub spec fn nothing_has_moved(before: Network, after: Network) -> Bool {
  after.readings == before.readings
    and after.carriers.size == before.carriers.size
    and every who, earlier in before.carriers {
      after.carriers.get(who) is some(carrier)
        and carrier.at == earlier.at
        and carrier.copies == earlier.copies
        and carrier.heard == earlier.heard
        and carrier.sighting == earlier.sighting
    }
}

// Nothing moves as a carrier is sent out again.
pub spec fn setting_out_moves_nothing(before: Network, after: Network) -> Bool {
  every who, earlier in before.carriers {
    if not earlier.is_outbound and after.carriers.get(who)?.is_outbound == true {
      nothing_has_moved(before, after)
    }
  }
}

// A sighting only ever gives way to a better one. That's of the submersible's own meeting with the
// buoy, or else it's what a submersible within range knew already, through one more hand.
pub spec fn sightings_travel_by_meeting(before: Network, after: Network) -> Bool {
  every who, listener in after.carriers {
    if before.carriers.get(who) is some(earlier) and listener.sighting != earlier.sighting {
      (beat, hands) = (listener.sighting?.beat else 0, listener.sighting?.hands else 0)
      is_its_own = hands == 0
        and beat == before.now
        and are_near(listener, before.carriers[buoy])
        and not listener.is_outbound
      was_told = any other, teller in before.carriers {
        other != who
          and teller.kind == :submersible
          and are_near(teller, listener)
          and teller.sighting?.beat == beat
          and teller.sighting?.hands == hands - 1
      }

      knows_better(listener, earlier) and (is_its_own or was_told)
    }
  }
}

// A carrier moves at most once on each beat, and then no more than 384 m. The buoy never moves.
pub spec fn carriers_never_jump(before: Network, after: Network) -> Bool {
  every who, carrier in after.carriers {
    if before.carriers.get(who) is some(earlier) {
      (across, down) = (carrier.at.x - earlier.at.x, carrier.at.y - earlier.at.y)
      has_stayed = across == 0 and down == 0 and carrier.moved_at == earlier.moved_at
      is_first_move = earlier.moved_at < before.now and carrier.moved_at == before.now
      has_stayed or (who != buoy and is_first_move and across * across + down * down <= 32 * 32)
    }
  }
}

// A newcomer holds nothing and knows nothing, so neither copies nor word can appear with it.
// It's on its way out, so being launched isn't a meeting with the buoy.
pub spec fn newcomers_start_empty(before: Network, after: Network) -> Bool {
  every who, carrier in after.carriers {
    before.carriers.has(who)
      or (carrier.copies.size == 0
        and carrier.heard == 0
        and carrier.met_buoy_at == 0
        and carrier.sighting is none
        and carrier.is_outbound)
  }
}

// A carrier only leaves with nothing in its memory, and every reading and every other carrier stays
// as it was.
pub spec fn carriers_leave_empty(before: Network, after: Network) -> Bool {
  every who, carrier in before.carriers {
    if not after.carriers.has(who) {
      carrier.copies.size == 0
        and after.readings == before.readings
        and every other, earlier in before.carriers {
          other == who or after.carriers.get(other) == earlier
        }
    }
  }
}

// A carrier can't get more memory by turning into another kind.
pub spec fn kinds_are_fixed(before: Network, after: Network) -> Bool {
  every who, carrier in after.carriers {
    if before.carriers.get(who) is some(earlier) { carrier.kind == earlier.kind }
  }
}

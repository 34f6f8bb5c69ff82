// What may change from one moment to the next. Every method of Network is proved to obey these.
// They're written without its helpers, so that a slip in one of those can't hide here too.
import ./carrier { Carrier, CarrierId, ReadingId }
import ./network { Network, Reading, buoy }

spec fn are_near(a: Carrier, b: Carrier) -> Bool {
  (a.at.x - b.at.x) * (a.at.x - b.at.x) + (a.at.y - b.at.y) * (a.at.y - b.at.y) <= 80 * 80
}

spec fn held(network: Network, who: CarrierId, id: ReadingId) -> Int {
  carrier = network.carriers.get(who) else return 0
  carrier.copies.get(id) else 0
}

spec fn has_word(carrier: Carrier, reading: Reading) -> Bool {
  reading.delivery is some(number) and number <= carrier.heard
}

// Whatever permits a carrier gains, a carrier within range of it has lost.
pub spec fn trades_are_in_range(before: Network, after: Network) -> Bool {
  every id, _ in before.readings {
    every who, taker in after.carriers {
      gained = held(after, who, id) - held(before, who, id)
      gained <= 0 or any other, giver in before.carriers {
        are_near(giver, taker) and held(before, other, id) - held(after, other, id) == gained
      }
    }
  }
}

// A carrier keeps each copy until it has word of its delivery, unless another takes the copy over.
pub spec fn copies_wait_for_word(before: Network, after: Network) -> Bool {
  every id, reading in before.readings {
    every who, carrier in before.carriers {
      if held(before, who, id) > 0 and held(after, who, id) == 0 {
        has_word(carrier, reading) or any other, _ in before.carriers {
          held(before, other, id) == 0 and held(after, other, id) == held(before, who, id)
        }
      }
    }
  }
}

// Nor does it give up a single permit without word, unless one in range gains it and none is
// retired. A permit that's been retired stays so.
pub spec fn permits_wait_for_word(before: Network, after: Network) -> Bool {
  every id, reading in before.readings {
    retired = after.readings.get(id)?.retired else 8
    retired >= reading.retired and every who, carrier in before.carriers {
      lost = held(before, who, id) - held(after, who, id)
      if lost > 0 and not has_word(carrier, reading) {
        retired == reading.retired and any other, taker in before.carriers {
          are_near(carrier, taker) and held(after, other, id) - held(before, other, id) == lost
        }
      }
    }
  }
}

// Apart from the buoy, a carrier only learns what one within range of it knew already. It never
// forgets, and a newcomer knows nothing.
pub spec fn word_travels_by_meeting(before: Network, after: Network) -> Bool {
  every who, listener in after.carriers {
    knew = before.carriers.get(who)?.heard else 0
    who == buoy or listener.heard == knew or any _, teller in before.carriers {
      are_near(teller, listener) and knew < listener.heard <= teller.heard
    }
  }
}

// A reading is delivered once, by a carrier that has brought a copy within range of the buoy. No
// carrier had word of it before then.
pub spec fn word_starts_at_the_buoy(before: Network, after: Network) -> Bool {
  every id, reading in after.readings {
    earlier = if before.readings.has(id) { before.readings[id].delivery } else { none }
    if reading.delivery != earlier {
      is_news = every _, carrier in before.carriers { not has_word(carrier, reading) }
      earlier is none and is_news and any _, courier in before.carriers {
        courier.copies.has(id) and are_near(courier, before.carriers[buoy])
      }
    }
  }
}

// A carrier's date for its last meeting with the buoy is only ever set to now, beside the buoy.
pub spec fn buoy_meetings_are_real(before: Network, after: Network) -> Bool {
  after.now >= before.now and every who, carrier in after.carriers {
    if carrier.met_buoy_at != (before.carriers.get(who)?.met_buoy_at else 0) {
      carrier.met_buoy_at == before.now and are_near(carrier, before.carriers[buoy])
    }
  }
}

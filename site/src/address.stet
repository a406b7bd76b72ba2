// Which bridge the address asks for. Every bridge has its own, so it can be sent to a friend.
import router
import time
import ./rules/puzzle { BridgeName, BridgeNumber, number_for_day }
import ./rules/strait { Strait }

pub live requested = name_in(router.query("strait"), router.query("bridge"))

// Whether the address tries to name a bridge, and doesn't.
pub live is_broken =
  @requested is none and (router.query("strait") is not none or router.query("bridge") is not none)

fn name_in(strait: Str?, number: Str?) -> BridgeName? {
  BridgeName {
    strait: try Strait.from_name(try strait),
    number: try BridgeNumber.of(try (try number).to_int()),
  }
}

pub fn link_to(name: BridgeName) -> Href { "?strait={name.strait.name}&bridge={name.number}" }

// An address that names no bridge may mean another one later. This gives the bridge that's showing
// its own, for a reload or Back to return to.
pub fn pin(showing: BridgeName) {
  if @requested is none { router.replace(link_to(showing)) }
}

pub fn move(from: BridgeName, to: BridgeName) {
  pin(from)
  if to != from { router.push(link_to(to)) }
}

// The day changes at the player's own midnight.
pub fn todays_number() -> BridgeNumber {
  number_for_day(time.date(Clock.now() + 1m * Window.utc_offset_minutes()))
}

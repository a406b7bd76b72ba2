// Which bridge the address asks for. Every bridge has its own, so it can be sent to a friend.
import router
import time
import ./rules/puzzle { BridgeName, BridgeNumber, number_for_day }
import ./rules/strait { Strait }

pub live requested = name_in(router.query("strait"), router.query("bridge"))

fn name_in(strait: Str?, number: Str?) -> BridgeName? {
  BridgeName {
    strait: try Strait.from_name(try strait),
    number: try BridgeNumber.of(try (try number).to_int()),
  }
}

pub fn link_to(name: BridgeName) -> Href { "?strait={name.strait.name}&bridge={name.number}" }

pub fn visit(name: BridgeName) {
  if @requested != name { router.push(link_to(name)) }
}

// The day changes at the player's own midnight.
pub fn todays_number() -> BridgeNumber {
  number_for_day(time.date(Clock.now() + 1m * Window.utc_offset_minutes()))
}

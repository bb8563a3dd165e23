// Picks from the tank's track what a sheet lists: its orders, its deliveries and its Shorts.
import ./diesel { Delivery }
import ./fills { Track }
import ./shorts { Short }
import ./spans { Span }

pub data Order { fill: Span, deadline: Int, litres: Int }

// `spare` is the litres that won't fit.
pub data Arrival { delivery: Delivery, spare: Int }

// `until` is how far the sheet looks, and the deliveries and the Shorts are those that begin before
// it. `later_orders` aren't due before the sheet ends, so they aren't listed.
pub type Plan {
  pub readonly track: Track,
  pub readonly until: Int,
  pub readonly orders: List<Order>,
  pub readonly later_orders: List<Order>,
  pub readonly arrivals: List<Arrival>,
  pub readonly shorts: List<Short>,
}

// The order is for a fill that the track makes, with that fill's own deadline and litres.
spec fn is_planned(order: Order, track: Track) -> Bool {
  spec index = order.fill.from - track.course.diesel.reading.at
  spec supplier = track.course.diesel.supplier
  0 <= index < track.levels.size
    and track.levels[index].is_filled
    and order.fill.to == order.fill.from + supplier.fill_minutes
    and order.deadline == supplier.deadline(order.fill.from)
    and order.litres == track.room_at(index)
}

pub spec fn has_order_at(orders: [Order], time: Int) -> Bool {
  any order in orders { order.fill.from == time }
}

// `runs_end` is when the sheet's last run ends.
pub fn Plan.new(take track: Track, sheet_ends: Int, runs_end: Int) -> Plan {
  claim result.track == old track and result.until >= max(sheet_ends, runs_end)
  claim every order in result.orders {
    is_planned(order, result.track) and order.deadline < sheet_ends
  }

  claim every index, level in result.track.levels {
    spec time = result.track.course.time_of(index)
    if level.is_filled and result.track.course.diesel.supplier.deadline(time) < sheet_ends {
      has_order_at(result.orders, time)
    }
  }

  // Until the list ends, a minute is in a listed Short just when it ends below the reserve.
  claim every index in 0..result.track.levels.size {
    spec time = result.track.course.time_of(index)
    if time < result.until {
      (result.track.after(index) < result.track.tank.reserve)
        == any short in result.shorts { short.span.has(time) }
    }
  }

  // Until then, no order that's placed after the sheet's days can help.
  until = max(track.course.diesel.supplier.first_start(sheet_ends), runs_end)
  planned = orders_on(track)
  Plan {
    until,
    orders: planned.filter(order => order.deadline < sheet_ends),
    later_orders: planned.filter(order => order.deadline >= sheet_ends),
    arrivals: arrivals_on(track, until),
    shorts: shorts.find(track).filter(short => short.span.from < until),
    track,
  }
}

fn orders_on(track: Track) -> List<Order> {
  claim every order in result { is_planned(order, track) }
  claim every index, level in track.levels {
    if level.is_filled { has_order_at(result, track.course.time_of(index)) }
  }

  supplier = track.course.diesel.supplier
  var found = List<Order>()
  for index, level in track.levels {
    if not level.is_filled { continue }
    from = track.course.time_of(index)
    found.push(Order {
      fill: Span { from, to: from + supplier.fill_minutes },
      deadline: supplier.deadline(from),
      litres: track.room_at(index),
    })
  }

  found
}

// Of those that come in the same minute, the first to be entered goes in first.
fn arrivals_on(track: Track, until: Int) -> List<Arrival> {
  claim every delivery in track.course.diesel.deliveries {
    (track.course.diesel.reading.at < delivery.at < until)
      == any arrival in result { arrival.delivery == delivery }
  }

  diesel = track.course.diesel
  due = diesel.deliveries.filter(it => not diesel.reading.takes_in(it) and it.at < until)
  var found = List<Arrival>(), held: Int? = none
  for delivery in due.sorted_by(it => (it.at, it.id)) {
    if found.last()?.delivery.at != delivery.at { held = track.level_at(delivery.at) }
    spare = held.map(litres => max(litres + delivery.litres - track.tank.capacity, 0)) else 0
    held = held.map(litres => litres + delivery.litres - spare)
    found.push(Arrival { delivery, spare })
  }

  found
}

pub fn Plan.litres_ordered(self) -> Int { @orders.sum(order => order.litres) }

pub fn Plan.first_deadline(self) -> Int? { @orders.first()?.deadline }

// What the manager knows of her diesel: what was in the tank, what comes, and who brings it.
import json { Json }
import ./clock { Time }
import ./fuel { Litres }
import ./supplier { Supplier }

pub data TankReading { at: Time, litres: Litres }
TankReading is Json

// It may have been made, or only booked.
pub data Delivery { key id: Int, at: Time, litres: Litres }
Delivery is Json

pub data Diesel { reading: TankReading, deliveries: List<Delivery>, supplier: Supplier }

// A delivery at or before the reading is already in it.
pub fn TankReading.takes_in(self, delivery: Delivery) -> Bool { delivery.at <= @at }

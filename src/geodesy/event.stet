// What technicians record: the known reasons for a step in a station's position.
import time { Date }
import ./place { Place }

pub type Equipment = antenna | radome | receiver | other
pub type Magnitude = F64 where 0.0 <= it <= 10.0
pub type Radius = F64 where 0.0 <= it <= 20_016.0  // In kilometers, up to half of the globe.

pub data EquipmentChange { station: Text, equipment: Equipment }

pub data Earthquake {
  epicenter: Place,
  magnitude: Magnitude,
  radius_km: Radius,
  creep_radius_km: Radius? = none,  // None unless it's marked as creeping.
}

// A confirmation that the ground really moved, from the event's date through this one.
pub data GroundMovement { station: Text, through: Date }

pub type Kind =
  | equipment_change(EquipmentChange)
  | earthquake(Earthquake)
  | ground_movement(GroundMovement)

pub data Event { date: Date, kind: Kind, note: Text }

// How far away an earthquake may move a station, by the Nevada Geodetic Laboratory's rule.
pub fn usual_radius_km(magnitude: Magnitude) -> Radius { F64(10).pow(magnitude / 2.0 - 0.79) }

pub fn Event.creeps_at(self, place: Place) -> Bool {
  @kind is :earthquake(quake)
    and quake.creep_radius_km is some(km)
    and quake.epicenter.km_to(place) <= km
}

pub fn Event.affects(self, code: Str, place: Place) -> Bool {
  match @kind {
    :equipment_change(change) => change.station == code
    :earthquake(quake) => quake.epicenter.km_to(place) <= quake.radius_km
    :ground_movement(movement) => movement.station == code
  }
}

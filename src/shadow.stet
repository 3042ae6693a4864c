// The motion of the asteroid's shadow over the local map.
import json { Json }

pub type Speed = F64 where 0.001 <= it <= 1_000.0, "must be 0.001 to 1000"
pub type Bearing = F64 where 0.0 <= it <= 360.0, "must be 0 to 360"

// The shadow moves toward `direction_deg`, which is measured clockwise from north.
pub data Shadow { speed_km_s: Speed, direction_deg: Bearing }
pub Shadow is Json

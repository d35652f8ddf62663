// What the growers know before planting: their seed, their plots and the hazards to those plots.

// Each id is a position in one of a Survey's lists.
pub type VarietyId = Size
pub type PlotId = Size
pub type ZoneId = Size

pub type Positive = Size where it >= 1
pub type Latitude = F64 where -90.0 <= it <= 90.0, "must be -90 to 90"
pub type Longitude = F64 where -180.0 <= it <= 180.0, "must be -180 to 180"

pub data Variety {
  name: Text,
  stock: Size,       // tubers, including the reserve
  reserve: Size,     // tubers to hold back
  copies: Positive,  // how many plots to plant it in
  min_altitude: Int,
  max_altitude: Int,
  location: (Latitude, Longitude),  // where the seed is stored
  permitted: Set<Text>,             // the communities that its guardians allow
}

pub data Plot {
  name: Text,
  community: Text,
  altitude: Int,   // meters
  capacity: Size,  // tubers
  location: (Latitude, Longitude),
  zones: List<ZoneId>,
}

pub data Survey { varieties: List<Variety>, plots: List<Plot>, zones: List<Text> }

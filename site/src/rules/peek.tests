// The map's secrets, for the page's tests to compare the page with.
import ./grid { Spot }
import ./season { Season }
import ./tile { Tile }

pub fn route(season: Season) -> List<Spot> { season.land.route }
pub fn tiles(season: Season) -> Map<Spot, Tile> { season.land.tiles }

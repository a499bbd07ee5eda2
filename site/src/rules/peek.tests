// The map's secrets, for the page's tests to compare the page with.
import ./grid { Spot }
import ./season { Season }

pub fn route(season: Season) -> List<Spot> { season.land.route }

// The page's address. One such as /?city=prague&pose=12 always opens on the same pose.
import router
import ./rules/tour { City }

pub fn named_city() -> City? { City.from_name(router.query("city") else "") }

pub fn named_seed() -> Int? { (router.query("pose") else "").to_int() }

pub fn address_of(city: City, seed: Int) -> Text { "/?city={city.name}&pose={seed}" }

// Once a link's try for stars is over, a reload mustn't go back to it.
pub fn forget() { router.replace("/") }

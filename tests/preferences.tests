import ellipsoid { Ellipsoid, Registry, Shift, System }
import ./helpers { osgb36, wgs84 }

fn etrs89() -> System { System("ETRS89", Ellipsoid(6378137.0, 1.0 / 298.257222101)) }

fn ed50() -> System { System("ED50", Ellipsoid(6378388.0, 1.0 / 297.0)) }

fn register_four(edit shifts: Registry) {
  shifts.register(ed50(), wgs84(), Shift { translation: [-87.0, -98.0, -121.0] })
  shifts.register(osgb36(), wgs84(), Shift { translation: [375.0, -111.0, 431.0] })
  shifts.register(ed50(), etrs89(), Shift { translation: [-84.0, -97.0, -117.0] })
  shifts.register(osgb36(), etrs89(), Shift { translation: [371.0, -112.0, 434.0] })
}

test "a preference lasts until it's replaced or cleared" {
  var shifts = Registry()
  expect shifts.preferred is none
  shifts.prefer(etrs89())
  register_four(edit shifts)
  expect shifts.preferred == etrs89()
  shifts.prefer(wgs84())
  expect shifts.preferred == wgs84()
  shifts.clear_preference()
  expect shifts.preferred is none
}

test "preferring a system doesn't take its name, and a name that's taken can be preferred" {
  namesake = System("ETRS89", ed50().ellipsoid)
  var shifts = Registry()
  shifts.prefer(namesake)
  expect register_four(edit shifts) succeeds
  expect shifts.preferred == namesake

  shifts.prefer(namesake)
  expect shifts.has_shift(ed50(), etrs89()) and not shifts.has_shift(ed50(), namesake)
}

// Paints one whole moment of a show, from the back to the front.
import browser
import ../camera { Camera, Screen }
import ../colors { Sky, Smoke }
import ../flight { Flight }
import ../geometry { Point }
import ../plane { Wind, strongest_wind }
import ../smoke
import ../timeline
import ./aircraft
import ./land
import ./pen { Pen, placed }
import ./route
import ./sky as backdrop
import ./wisps

// On a small screen the plane is drawn larger than life, at no less than this many pixels a meter.
const least_plane_scale = 0.5

pub data Look { sky: Sky, smoke: Smoke, thickness: F64, wind: Wind, has_guide: Bool }

fn Look.wind_share(self) -> F64 { F64(@wind) / F64(strongest_wind) }

pub fn show(pen: Pen, screen: Screen, camera: Camera, look: Look, flight: Flight, seconds: F64) {
  backdrop.paint(pen, screen, look.sky, seconds)
  placed(pen, camera.origin, camera.scale, () => {
    if look.has_guide {
      route.guide(pen, flight, timeline.tick_at(seconds), 1.0 / camera.scale)
    }

    wisps.paint(
      pen,
      smoke.wisps(flight, 0, seconds, thickness: look.thickness),
      colors.tints(look.smoke, look.sky),
    )
    aircraft.paint(pen, flight, seconds, max(1.0, least_plane_scale / camera.scale))
  })

  walked = min(seconds / timeline.last_lineup(flight), 1.0)
  land.paint(pen, screen, look.sky, look.wind_share(), walked, seconds)
}

// The flight plan, which is what's shown while a greeting is being written.
pub fn plan(
  pen: Pen,
  screen: Screen,
  camera: Camera,
  look: Look,
  flight: Flight?,
  wet_stroke: [Point],
) {
  backdrop.paint(pen, screen, look.sky, 0.0)
  land.paint(pen, screen, look.sky, look.wind_share(), 0.0, 0.0)
  placed(pen, camera.origin, camera.scale, () => {
    pixel = 1.0 / camera.scale
    route.frame(pen, pixel)
    if flight is some(planned) { route.plan(pen, planned, pixel) }
    route.wet_stroke(pen, wet_stroke, pixel)
  })
}

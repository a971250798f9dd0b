// Paints one whole moment of a show, from the back to the front.
import browser
import ../camera { Camera, Screen }
import ../colors { Sky, Smoke }
import ../flight { Flight }
import ../geometry { Point }
import ../plane { Wind, strongest_wind }
import ../smoke
import ../timeline
import ./aircraft
import ./land
import ./pen { Pen, placed }
import ./route
import ./sky as backdrop
import ./wisps

// On a small screen the plane is drawn larger than life, at no less than this many pixels a meter.
const least_plane_scale = 0.5

// A look has an ink for each of the flight's scenes.
pub data Ink { smoke: Smoke, thickness: F64 }
pub data Look { sky: Sky, inks: List<Ink>, wind: Wind }

fn Look.wind_share(self) -> F64 { F64(@wind) / F64(strongest_wind) }

pub fn show(
  pen: Pen,
  screen: Screen,
  camera: Camera,
  look: Look,
  flight: Flight,
  seconds_flown: F64,
  shows_route: Bool,
) {
  backdrop.paint(pen, screen, look.sky, seconds_flown)
  placed(pen, camera.origin, camera.scale, () => {
    if shows_route {
      current = timeline.current(flight, seconds_flown)
      route.guide(pen, flight, current, timeline.tick_at(seconds_flown), 1.0 / camera.scale)
    }

    for scene, ink in look.inks {
      wisps.paint(
        pen,
        smoke.wisps(flight, scene, seconds_flown, thickness: ink.thickness),
        colors.tints(ink.smoke, look.sky),
      )
    }

    aircraft.paint(pen, flight, seconds_flown, max(1.0, least_plane_scale / camera.scale))
  })

  walked = min(seconds_flown / timeline.flown_at_last_lineup(flight), 1.0)
  land.paint(pen, screen, look.sky, look.wind_share(), walked, seconds_flown)
}

// One scene's flight plan, which is what's shown while a greeting is being written.
pub fn plan(
  pen: Pen,
  screen: Screen,
  camera: Camera,
  look: Look,
  flight: Flight?,
  scene: Int?,
  wet_stroke: [Point],
) {
  backdrop.paint(pen, screen, look.sky, 0.0)
  land.paint(pen, screen, look.sky, look.wind_share(), 0.0, 0.0)
  placed(pen, camera.origin, camera.scale, () => {
    pixel = 1.0 / camera.scale
    route.frame(pen, pixel)
    if flight is some(planned) and scene is some(chosen) { route.plan(pen, planned, chosen, pixel) }
    route.wet_stroke(pen, wet_stroke, pixel)
  })
}

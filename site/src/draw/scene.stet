// Draws the whole picture, from the lamp upward.
import browser
import graphics { Frame }
import shading { Camera2d }
import ../sim/hand { Hand }
import ../sim/world { World }
import ./bath
import ./glass { Strip }
import ./lens { Lens, lamp }
import ./details
import ./grains
import ./instruments
import ./marks { Mark }
import ./sap
import ./walls

pub fn draw(
  canvas: HTMLCanvasElement,
  world: World,
  hands: [Hand],
  watched: Int,
  camera: Camera2d,
) {
  var frame = Frame(canvas)
  lens = Lens { pixel: camera.size.y / F32(frame.height), seconds: F32(world.seconds()) }
  surveyed = bath.survey(edit frame, world)
  skin = frame.render_to_texture(frame.width, frame.height, lamp.opaque(), (edit pass) => {
    pass.camera = camera
    walls.draw(edit pass, world.sites, lens)
    marks.draw(edit pass, world.sites.flat_map(site => details.threads(site)), lens)
    sap.draw(edit pass, world.sites, world.slide.cells, lens)
    marks.draw(edit pass, world.drops.flat_map(drop => details.ripples(drop)), lens)
  })

  strip = Strip(world.paper, world.slide.blotted)
  frame.render_to_screen(glass.darkness, (edit pass) => {
    pass.camera = camera
    pass.fill(pixel => {
      place = pixel.position_2d()
      liquid = bath.sample(surveyed, place, lens)
      behind = skin.sample(pixel.uv + liquid.refraction(place, lens) / camera.size).rgb()
      strip.lay_over(glass.frame(liquid.tint(behind), place, lens), place, lens)
    })

    grains.draw(edit pass, world.specks, surveyed, skin, lens)
    marks.draw(edit pass, details.highlight(world.sites[watched]) + signs(world, lens), lens)
    tools = hands.flat_map(hand => instruments.marks(hand, camera.size.y / 125.0, lens.seconds))
    marks.draw(edit pass, tools, lens)
  })
}

fn signs(world: World, lens: Lens) -> List<Mark> {
  world.sites.flat_map(site => details.crossings(site, world.slide, lens.seconds))
    + world.sites.filter_map(site => details.wound(site))
}

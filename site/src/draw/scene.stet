// Draws the whole picture, from the lamp upward.
import browser
import graphics { Frame }
import shading { Camera2d }
import ../sim/world { World }
import ./bath
import ./glass { Strip }
import ./lens { Lens, lamp }
import ./sap
import ./walls

pub fn draw(canvas: HTMLCanvasElement, world: World, camera: Camera2d) {
  var frame = Frame(canvas)
  lens = Lens { pixel: camera.size.y / F32(frame.height), seconds: F32(world.seconds()) }
  surveyed = bath.survey(edit frame, world)
  skin = frame.render_to_texture(frame.width, frame.height, lamp.opaque(), (edit pass) => {
    pass.camera = camera
    walls.draw(edit pass, world.sites, lens)
    sap.draw(edit pass, world.sites, world.slide.cells, lens)
  })

  strip = Strip(world.paper, world.slide.blotted)
  frame.render_to_screen(glass.darkness, (edit pass) => {
    pass.camera = camera
    pass.fill(pixel => {
      place = pixel.position_2d()
      liquid = bath.sample(surveyed, place, lens)
      behind = skin.sample(pixel.uv + liquid.refraction(place, lens) / camera.size).rgb()
      strip.lay_over(glass.frame(liquid.tint(behind), place, lens), place, lens)
    })
  })
}

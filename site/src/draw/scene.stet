// Draws the whole picture, from the lamp upward.
import browser
import graphics { Frame }
import shading { Camera2d }
import ../sim/world { World }
import ./lens { Lens, lamp }
import ./sap
import ./walls

pub fn draw(canvas: HTMLCanvasElement, world: World, camera: Camera2d) {
  frame = Frame(canvas)
  lens = Lens { camera, pixel: camera.size.y / F32(frame.height), seconds: F32(world.seconds()) }
  frame.render_to_screen(lamp, (edit pass) => {
    pass.camera = camera
    walls.draw(edit pass, world.sites, lens)
    sap.draw(edit pass, world.sites, world.slide.cells, lens)
  })
}

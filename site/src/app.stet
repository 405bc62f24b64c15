// The page: it steps the world, and draws it on each frame.
import browser
import gpu
import graphics
import shading { Vec2 }
import extra/gestures
import ./draw/scene
import ./page/eyepiece { Eyepiece }
import ./sim/drop { Solution }
import ./sim/world { World, steps_per_second }

var screen: HTMLCanvasElement? = none
var has_gpu: Bool? = none
var eyepiece = Eyepiece {}
var pressed: Vec2? = none

// A browser may take its GPU away, as after a long sleep, and then have none for a while.
task find_gpu {
  loop {
    @has_gpu = await gpu.start()
    if @has_gpu == true {
      await gpu.lost()
      @has_gpu = none
    }

    await sleep(2s)
  }
}

task play {
  run while @has_gpu == true and @screen is some(canvas)

  var world = World(1)
  var last_frame = await Window.next_frame(), steps_due = 0.25
  loop {
    now = await Window.next_frame()

    // A hidden tab gets no frames, so the gap is limited.
    steps_due = min(steps_due + (now - last_frame) / 1000.0 * F64(steps_per_second), 3.25)
    last_frame = now
    while steps_due >= 1.0 {
      if @pressed is some(place) and world.steps % 10 == 0 {
        world.drip(place, Solution { liquid: :brine, millimolar: 600 })
      }

      world.step()
      steps_due -= 1.0
    }

    graphics.resize_to_display(canvas)
    (@eyepiece.width, @eyepiece.height) = (F64(canvas.client_width), F64(canvas.client_height))
    scene.draw(canvas, world, @eyepiece.camera())
  }
}

view Page() {
  <main>
    <canvas
      role="img"
      aria-label="Red onion skin under a microscope"
      on.mount={@screen = element}
      on.pointerdown={@pressed = @eyepiece.place_at(event.x, event.y)}
      on.pointerup={@pressed = none}
      on.wheel.prevent={@eyepiece.follow(gestures.wheel(event, always_zooms: true))}
    ></canvas>
    if @has_gpu == false { <p>"This page needs WebGPU."</p> }
  </main>
}

// A slide of red onion skin, and all that can be done to it. Nothing here needs a GPU.
import shading { Vec2 }
import ../rules/cell { Cell }
import ../rules/mix { Mix }
import ../rules/slide { Slide, has_same_cells }
import ./current { Current }
import ./drop { Drop, Solution, is_supplied_by }
import ./grid
import ./paper { Paper }
import ./skin
import ./specks { Speck }
import ./tissue { Site }
import ./warmth { Warmth, is_no_warmer }

pub const steps_per_second = 30

pub const last_slide = 1_000_000
pub type SlideNumber = Int where 1 <= it <= last_slide

pub fn slide_after(number: SlideNumber) -> SlideNumber { number % last_slide + 1 }

expect slide_after(1) == 2 and slide_after(999_999) == 1_000_000 and slide_after(1_000_000) == 1

pub type World {
  pub readonly slide: Slide,
  pub readonly sites: List<Site>,
  pub readonly drops: List<Drop> = [],
  pub readonly paper: Paper,
  pub readonly warmth: Warmth,
  pub readonly specks: List<Speck>,
  pub readonly steps: Size = 0,
  current: Current,
}
  // Each cell has one site, at the same position in the list.
  claim @sites.size == @slide.cells.size and every id in 0..@sites.size { @sites[id].id == id }

// Whether no cell is broken, and the glass is nowhere hot enough to break one. A world starts so,
// and stays so until the needle or the flame is used.
pub spec fn World.is_unharmed(self) -> Bool {
  (every cell in @slide.cells { cell.membrane == :whole })
    and every degrees in @warmth.celsius { degrees < 60.0 }
}

// A piece of skin that's mounted in pure water. Each number gives a different one.
pub fn World.new(number: Int) -> World {
  claim result.is_unharmed() and result.drops.is_empty()

  var slide = Slide(grid.square_count), sites = List<Site>()
  for square in 0..grid.square_count { slide.drip(square, Mix { water: grid.depth }) }
  for k, chamber in skin.peel(number) { sites.push(Site(edit slide, chamber, seed_of(number, k))) }

  World {
    slide,
    sites,
    paper: Paper(),
    warmth: Warmth(),
    specks: specks.scatter(),
    current: Current(),
  }
}

// The cells that a new World has, without all that it takes to mount them.
pub fn fresh_cells(number: Int) -> List<Cell> {
  chambers = skin.peel(number)
  List.filled_by(chambers.size, id => tissue.cell_in(chambers[id], seed_of(number, id)))
}

fn seed_of(number: Int, id: Int) -> Int { (number * 100 + id) * 100 }

pub fn World.seconds(self) -> F64 { F64(@steps) / F64(steps_per_second) }

// The id of the cell whose wall is round a place.
pub fn World.cell_at(self, place: Vec2) -> Int? {
  claim if result is some(id) {
    0 <= id < @sites.size and @sites[id].chamber.has(place)
  } else {
    every site in @sites { not site.chamber.has(place) }
  }

  @sites.find_where(site => site.chamber.has(place))
}

pub fn World.cell_nearest(self, place: Vec2) -> Int {
  @sites.min_by(site => (site.chamber.center - place).length())?.id else panic("there's no skin")
}

// A drop that falls beside the coverslip runs in at the nearest edge.
pub fn World.drip(edit self, place: Vec2, solution: Solution) {
  margin = shading.vec2(4, 4)
  @drops.push(Drop { place: place.max(margin).min(grid.size - margin), solution })
  @paper.move_opposite(place)
}

pub fn World.prick(edit self, place: Vec2) {
  if @cell_at(place) is some(id) { @sites[id].prick(edit @slide, place) }
}

// Holds a flame under a place for one step.
pub fn World.warm(edit self, place: Vec2) { @warmth.hold_flame(place) }

pub fn World.step(edit self) {
  // Nothing is added but what a drop pours in, and each drop runs out.
  claim is_supplied_by(old @drops, old @slide.supplied, @slide.supplied)
  claim if old @drops.is_empty() { @slide.supplied == old @slide.supplied and @drops.is_empty() }
  claim every drop in @drops {
    any earlier in old @drops {
      drop.solution == earlier.solution and drop.age == earlier.age + 1
    }
  }

  // A cell breaks if the glass under it is at 60 °C, and not otherwise.
  claim has_same_cells(old @slide, @slide) and is_no_warmer(old @warmth, @warmth)
  claim every id in 0..@sites.size {
    if old @slide.cells[id].membrane == :whole {
      is_hot = @warmth.scalds(old @sites[id].chamber.squares)
      @slide.cells[id].membrane == if is_hot { :scalded } else { :whole }
    }
  }

  claim if old @is_unharmed() {
    @is_unharmed()
      and @slide.blotted.pigment == 0
      and every square in @slide.squares { square.pigment == 0 }
  }

  // Every cell has its turn to soak or to bleed.
  claim every id in 0..@sites.size {
    any Site.step(site, _, turn) returned _ { site.id == id and turn == @steps }
  }

  claim @steps == old @steps + 1

  @steps += 1
  for edit drop in @drops { drop.step(edit @slide) }
  @drops.retain(drop => drop.progress() < 1.0)
  @current.step(edit @slide, @seconds())
  specks.drift(edit @specks, @current, @drops, @steps)
  @paper.step(edit @slide)
  @warmth.step()
  for done, edit site in @sites {
    // Each cell's membrane is settled in its own turn, and in no other's.
    invariant every id in done..@sites.size { @slide.cells[id] == old @slide.cells[id] }
    invariant every id in 0..done {
      if old @slide.cells[id].membrane == :whole {
        is_hot = @warmth.scalds(old @sites[id].chamber.squares)
        @slide.cells[id].membrane == if is_hot { :scalded } else { :whole }
      }
    }

    @slide.heat_to(site.id, @warmth.hottest(site.chamber.squares))
    site.step(edit @slide, @steps)
  }
}

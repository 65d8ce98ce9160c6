// Puts a whole view together, from the back to the front.
import browser
import ./color { Era }
import ./land { Land, paint_water }
import ./lens { Lens, Pen }
import ./sky { paint_sky }

pub type Scene { era: Era, land: Land }

pub fn Scene.new(era: Era) -> Scene { Scene { era, land: Land() } }

pub fn Scene.paint(self, pen: Pen, lens: Lens, water: F64) {
  paint_sky(pen, lens, @era.palette())
  @land.paint(pen, lens, @era)
  paint_water(pen, lens, @era, water, () => {})
}
